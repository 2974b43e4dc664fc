// What every scheme is told about one moment of a go. Each is drawn going from left to right.
import math { pi }
import ../cast/couples { Sweetheart }
import ../cast/portraits { portrait }
import ../cast/pose { Mood, Pose }
import ../crayon/curves { Spot, ramp }
import ../crayon/sketch { Sketch }
import ../rules/attempt { Run }

// `progress` goes from 0 to 1, and so does `shock` once they've hit the bar.
pub data Stunt {
  run: Run,
  progress: F64,
  bar_height: F64,
  shock: F64,
  at_rest: Pose,
  couple: (Sweetheart, Sweetheart),
}

// The sketch has all that they wear, carry or ride, so all of that goes before the judge.
pub data Act { sketch: Sketch, spot: Spot, is_spilling: Bool = false }

// Eases from 0 to 1 over this part of the go.
pub fn Stunt.during(self, from: F64, to: F64) -> F64 { ramp(@progress, from, to) }

// This is 0 when luck is with them, and rises to 1 when the scheme goes as wrong as it can.
pub fn Stunt.mishap(self) -> F64 { max(F64(@run.aim) - 94.0, 0.0) / 30.0 }

// They keep their own nerve, since it's the scheme that goes wrong.
pub fn Stunt.schemer(self, mood: Mood, lean: F64 = 0.0, stride: F64 = 0.0) -> Sketch {
  pose = Pose { ..@at_rest, stride, lean, mood: if @shock > 0.0 { :startled } else { mood } }
  portrait(@run.who, pose, @couple)
}

// The tall ones tip forward onto their fronts, and the others get as low as they're built to.
pub fn Stunt.lying(self, mood: Mood, amount: F64) -> Sketch {
  if @run.who is :geese | :dog | :cow | :hedgehog | :sheep | :hare | :cyclist | :moon {
    return @schemer(mood, lean: amount)
  }

  if @run.who == :sun { return @schemer(mood) }
  sketch = @schemer(mood).turned(-amount * pi / 2.0)
  bounds = sketch.bounds()
  sketch.moved(-amount * (bounds.left + bounds.right) / 2.0, -bounds.bottom)
}

// A contraption appears as a go begins, and is gone as it ends. This is its size, from 0 to 1.
pub fn unpacked(progress: F64) -> F64 { ramp(progress, 0, 0.06) * ramp(progress, 1, 0.94) }
