// Finds the act for a go, which is either the plain limbo or a scheme.
import ../cast/portraits { portrait }
import ../cast/pose { Pose }
import ../crayon/sketch { Sketch }
import ../rules/cast { Sweetheart }
import ../schemes/carpet
import ../schemes/disguise
import ../schemes/mangle
import ../schemes/springs
import ../schemes/stunt { Act, Stunt }
import ../schemes/tea_tray
import ../schemes/tonic
import ./limbo { Frame }

pub fn act_of(frame: Frame, at_rest: Pose, couple: (Sweetheart, Sweetheart)) -> Act {
  run = frame.run
  scheme = run.scheme else {
    pose = frame.pose(at_rest)
    sketch = frame.staged(portrait(run.who, pose, couple), pose.ripeness)
    return Act { sketch, spot: frame.spot(), is_spilling: pose.lean > 0.9 }
  }

  stunt = Stunt { frame, at_rest, couple }
  Act { sketch, spot, is_spilling } = match scheme {
    :mangle => mangle.act(stunt)
    :disguise => disguise.act(stunt)
    :springs => springs.act(stunt)
    :tea_tray => tea_tray.act(stunt)
    :carpet => carpet.act(stunt)
    :tonic => tonic.act(stunt)
  }

  facing = -run.from.sign
  Act { sketch: sketch.scaled(facing, 1), spot: (facing * spot.0, spot.1), is_spilling }
}

// What a scheme leaves behind. It isn't judged, so it has to keep clear of the bar.
pub fn props_of(frame: Frame) -> Sketch {
  facing = -frame.run.from.sign
  props = match frame.run.scheme {
    some(:mangle) => mangle.machine(frame)
    some(:tonic) => tonic.bottle(frame.progress, facing)
    else => Sketch()
  }

  props.scaled(facing, 1)
}
