// Visitors who tap, for the tests that have to hold whoever is sent.
import random { Rng }
import ../rules/calendar { Hour, dusk }
import ../rules/cast { Who }
import ../village/village { Village }

pub type Tapper { dice: Rng, chance: F64, among: List<Who> }

// They tap with this chance on each tick. A tap for someone who is away does nothing.
pub fn Tapper.new(seed: Int, chance: F64, among: [Who] = Who.all) -> Tapper {
  Tapper { dice: random.new(seed), chance, among }
}

pub fn Tapper.tap(edit self, edit village: Village) {
  if @dice.chance(@chance) { village.send(@among[@dice.below(@among.size)]) }
}

pub fn Tapper.tap_and_tick(edit self, edit village: Village) {
  @tap(edit village)
  village.tick()
}

// This is the last tick on which the sun can be sent.
pub const just_before_dusk: Hour = dusk - 1

// One tick of the tapping that makes the most ribbons. Grandmother never keeps anyone waiting for
// the birds, and a late sun holds up the evening.
pub fn tick_busily(edit village: Village, sun_at: Hour = just_before_dusk, other: Who? = none) {
  if village.hour == sun_at { village.send(:sun) }
  village.send(:grandmother)
  if other is some(who) { village.send(who) }
  village.tick()
}
