// The page's state: the village, and how fast its time is going by.
import router
import ./rules/calendar { ticks_per_second }
import ./rules/cast { Who }
import ./village/village { Village }

pub table Speed | factor: F64 {
  paused        | 0.0
  ambling       | 1.0
  hurrying      | 8.0
}

pub var village = Village(chosen_seed())

pub var speed: Speed = if Window.matches_media("(prefers-reduced-motion: reduce)") {
  :paused
} else {
  :ambling
}

// This is how dark the nights get. They're pale in a hurry, or the picture would flash.
pub var gloom = 1.0

// This is the part of a tick that's left over from the last frame.
var ticks_owed = 0.0

fn chosen_seed() -> Int { router.query("seed")?.to_int() else (1 + Random.below(9999)) }

pub fn toggle(wanted: Speed) {
  @speed = if @speed == wanted { :ambling } else { wanted }
}

// Whoever sends someone wants to see how they get on, so time goes back to its usual pace.
pub fn send(who: Who) {
  @village.send(who)
  @speed = :ambling
}

pub fn pass_time(seconds: F64) {
  if @speed == :paused { return }
  @gloom = (@gloom + (if @speed == :hurrying { -seconds } else { seconds })).clamp(0.3, 1.0)
  @ticks_owed += seconds * @speed.factor * F64(ticks_per_second)
  while @ticks_owed >= 1.0 {
    @ticks_owed -= 1.0
    was_wedding_on = @village.is_wedding_on()
    @village.tick()

    // Nobody should hurry past the wedding by accident.
    if @village.is_wedding_on() and not was_wedding_on { @speed = :ambling }
  }
}
