// The page's state: the village, and how fast its time is going by.
import router
import ./rules/calendar { ticks_per_second }
import ./rules/cast { Who }
import ./village/village { Village }

pub var village = Village(chosen_seed())

// This is the part of a tick that's left over from the last frame.
var ticks_owed = 0.0

fn chosen_seed() -> Int { router.query("seed")?.to_int() else (1 + Random.below(9999)) }

pub fn send(who: Who) { @village.send(who) }

pub fn pass_time(seconds: F64) {
  @ticks_owed += seconds * F64(ticks_per_second)
  while @ticks_owed >= 1.0 {
    @ticks_owed -= 1.0
    @village.tick()
  }
}
