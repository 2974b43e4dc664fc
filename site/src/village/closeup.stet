// Who needs the magnifying glass, and how far it has come up.
import ../crayon/curves { ramp }
import ../rules/cast { Who }

// Anyone under 30 cm needs it. The rest is for the crayon's wobble.
const too_flat_to_see = 30.7

// It takes this many ticks to come up, and as many to go.
const focusing_time = 6

// Creepers are never shown, and the others go one at a time, so there's only one runner to follow.
pub type Closeup {
  runner: Who? = none,
  // This counts up to the focusing time while they're too flat to see, and then back down.
  ticks_flat: Int = 0,
}

pub fn Closeup.new() -> Closeup { Closeup {} }

pub fn Closeup.subject(self) -> Who? {
  if @ticks_flat > 0 { @runner } else { none }
}

// This eases from 0 to 1 as the glass comes up.
pub fn Closeup.size(self) -> F64 { ramp(F64(@ticks_flat), 0, F64(focusing_time)) }

pub fn Closeup.measure(edit self, who: Who, height: F64) {
  if who.is_a_creeper() { return }
  @runner = who
  is_flat = height < too_flat_to_see
  @ticks_flat = if is_flat { min(@ticks_flat + 1, focusing_time) } else { max(@ticks_flat - 1, 0) }
}

pub fn Closeup.finish_go(edit self, who: Who) {
  if @runner == who { self = Closeup() }
}
