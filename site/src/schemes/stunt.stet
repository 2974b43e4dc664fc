// What every scheme is told about one moment of a go. Each is drawn going from left to right.
import math { pi }
import ../cast/portraits { portrait }
import ../cast/pose { Mood, Pose }
import ../crayon/curves { Spot, mix, ramp }
import ../crayon/sketch { Peg, Sketch }
import ../rules/cast { Sweetheart }
import ../village/limbo { Frame, ceiling }

pub data Stunt { frame: Frame, at_rest: Pose, couple: (Sweetheart, Sweetheart) }

// The sketch has all that they wear, carry or ride, so all of that goes before the judge.
pub data Act { sketch: Sketch, spot: Spot, is_spilling: Bool = false }

// Eases from 0 to 1 over this part of the go.
pub fn Stunt.during(self, from: F64, to: F64) -> F64 { ramp(@frame.progress, from, to) }

// Everyone sets out as low as if they'd kept their nerve. Any higher aim becomes a mishap instead.
pub fn Stunt.aim(self) -> u8 { min(@frame.run.aim, 94) }

// This is 0 when luck is with them, and rises to 1 when the scheme goes as wrong as it can.
pub fn Stunt.mishap(self) -> F64 { F64(@frame.run.aim - @aim()) / 30.0 }

// They keep their own nerve, since it's the scheme that goes wrong.
pub fn Stunt.schemer(self, mood: Mood, lean: F64 = 0.0, stride: F64 = 0.0) -> Sketch {
  var pose = Pose {
    ..@at_rest,
    stride,
    lean,
    mood: if @frame.shock > 0.0 { :startled } else { mood },
  }

  // The sun's own bend would twist whatever is fixed to it.
  if @frame.run.who == :sun { pose.lean = 0.0 }
  portrait(@frame.run.who, pose, @couple)
}

// The tall ones tip forward onto their fronts, and the others get as low as they're built to.
pub fn Stunt.lying(self, mood: Mood, amount: F64) -> Sketch {
  if @frame.run.who is :geese | :dog | :cow | :hedgehog | :sheep | :hare | :sun {
    return @schemer(mood, lean: amount)
  }

  sketch = @schemer(mood).turned(-amount * pi / 2.0)
  bounds = sketch.bounds()
  sketch.moved(
    -amount * (bounds.left + bounds.right) / 2.0,
    -min(bounds.bottom, amount * bounds.bottom),
  )
}

// Squashes a sketch toward the height that they're aiming for.
pub fn Stunt.ducked(self, take sketch: Sketch, amount: F64) -> Sketch {
  squash = mix(1, min(ceiling(@aim(), @frame.headroom) / sketch.bounds().top, 1.0), amount)
  sketch.scaled(1, squash)
}

// Of the geese, this is the leader's.
pub fn head_of(schemer: Sketch) -> Peg {
  schemer.pegs(:head).last() else panic("a schemer has no head")
}

// A contraption appears as a go begins, and is gone as it ends. This is its size, from 0 to 1.
pub fn unpacked(progress: F64) -> F64 { ramp(progress, 0, 0.06) * ramp(progress, 1, 0.94) }
