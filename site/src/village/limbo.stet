// How someone looks at each step of a run. Whether that's low enough is for the contest to judge.
import ../cast/pose { Mood, Pose }
import ../crayon/curves { Spot, mix, ramp }
import ../crayon/sketch { Sketch, in_cm }
import ../rules/attempt { Attempt, Run, course }
import ../rules/bar
import ../rules/frost { Growth }
import ../rules/icicles { longest }

// A run starts this far from the middle of the bar, and ends as far beyond it.
pub const run_up = 280.0

// This leaves room for the crayon's wobble.
const allowance = 2.0

// One moment of a go, whether it's plain or has a scheme. Its heights are in centimeters.
pub data Frame {
  run: Run,
  // This goes from 0 to 1 over the go.
  progress: F64,
  bar_height: F64,
  // This is what's left of that beneath the icicles that they allow for.
  headroom: F64,
  // This goes from 0 to 1 once they've hit the bar.
  shock: F64,
}

// They allow for `most_ice`, which may be more than the judge finds hanging.
pub fn next_frame(attempt: Attempt, shock: F64, most_ice: Growth) -> Frame {
  bar_height = in_cm(bar.height(attempt.notch))
  Frame {
    run: attempt.run,
    progress: F64(attempt.next_step()) / F64(course),
    bar_height,
    headroom: bar_height - in_cm(longest(attempt.notch, most_ice)),
    shock: if attempt.verdict == :knocked { shock } else { 0.0 },
  }
}

// How far past the middle of the bar they are. Everyone slows down underneath, and the creepers
// also linger on the way there.
fn Frame.along(self) -> F64 {
  progress = if @run.who.is_a_creeper() { @progress.pow(1.7) } else { @progress }
  even = 2.0 * progress - 1.0
  run_up * (0.8 * even + 0.2 * even.powi(3))
}

fn Frame.duck(self) -> F64 { ramp(@along().abs(), run_up - 4.0, 196) * (1.0 - @shock) }

fn Frame.is_a_leap(self) -> Bool { @run.who == :hare and not @run.is_steady }

pub fn Frame.spot(self) -> Spot {
  x = -@run.from.sign * @along()
  if @is_a_leap() {
    return (x, 1.6 * (@bar_height + 25.0) * max(1.0 - (x / 215.0).powi(2), 0.0))
  }

  // The creepers keep to the far side of the path, so that others can get by.
  (x, if @run.who.is_a_creeper() { 0.13 * @bar_height * @duck() } else { 0.0 })
}

fn Frame.mood(self) -> Mood {
  if @shock > 0.0 { return :startled }
  if @run.who == :grandmother { return :serene }
  if @along() > 190.0 or @is_a_leap() { return :glad }
  if @duck() > 0.5 and @run.is_a_dash() { :straining } else { :calm }
}

pub fn Frame.pose(self, at_rest: Pose) -> Pose {
  Pose {
    ..at_rest,
    stride: @along() / 9.0,
    lean: @duck(),
    mood: @mood(),
    is_steady: @run.is_steady,
  }
}

// How tall they mean to be, to get under something whose underside is at `overhead`.
pub fn ceiling(aim: u8, overhead: F64, floor: F64 = 0.0) -> F64 {
  max(overhead * F64(aim) / 100.0 - allowance - floor, 0.5)
}

// Puts a portrait in its place, squashed by whatever leaning back has left to do.
pub fn Frame.staged(self, take portrait: Sketch, ripeness: F64) -> Sketch {
  (x, y) = @spot()
  facing = -@run.from.sign
  if @is_a_leap() { return portrait.scaled(facing, 1).moved(x, y) }

  // Whoever loses their nerve forgets the icicles too.
  room = ceiling(@run.aim, if @run.is_steady { @headroom } else { @bar_height }, floor: y)
  softness = if @run.who == :snowman { ramp(ripeness, 0.1, 0.34) } else { 1.0 }
  squash = mix(1, min(room / portrait.bounds().top, 1.0), @duck() * softness)
  portrait.scaled(facing, squash).moved(x, y)
}
