// Finds the act for a go, which is either the plain limbo or a scheme.
import ../cast/couples { Sweetheart }
import ../cast/portraits { portrait }
import ../cast/pose { Pose }
import ../schemes/springs
import ../schemes/stunt { Act, Stunt }
import ./limbo { Frame }

pub fn act_of(frame: Frame, at_rest: Pose, couple: (Sweetheart, Sweetheart)) -> Act {
  Frame { run, progress, bar_height, shock } = frame
  scheme = run.scheme else {
    pose = frame.pose(at_rest)
    sketch = frame.staged(portrait(run.who, pose, couple), pose.ripeness)
    return Act { sketch, spot: frame.spot(), is_spilling: pose.lean > 0.9 }
  }

  stunt = Stunt { run, progress, bar_height, shock, at_rest, couple }
  Act { sketch, spot, is_spilling } = match scheme {
    :springs => springs.act(stunt)
  }

  facing = -run.from.sign
  Act { sketch: sketch.scaled(facing, 1), spot: (facing * spot.0, spot.1), is_spilling }
}
