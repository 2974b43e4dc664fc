import random

test "the caption doesn't say that the bar stays up while it lies on the grass" {
  var village = Village(1)
  while village.hour < nightfall or village.contest.bar != :lifting(0) {
    village.send(:postman)
    village.tick()
  }

  expect caption(village) == "The birds put the bar back."
}

test "the scarecrow isn't said to go over, when his hat gets there just before he hits the bar" {
  var village = Village(2)
  while not village.contest.attempts.any(
    it => it.run.who == :scarecrow and it.verdict == :went_over
  ) {
    village.tick()
  }

  expect caption(village) == "The scarecrow has no backbone, which ought to help."
}

fn tap_and_tick(edit village: Village, edit dice: random.Rng) {
  if dice.chance(0.005) {
    village.send(village.residents[dice.below(village.residents.size)].who)
  }

  village.tick()
}

test "no caption for a bar that's up is shown while it's down, except a creeper's" {
  set_time_limit(3m)
  seed = each(1..=2)
  var village = Village(seed), dice = random.new(seed), was_up = Map<Text, Bool>()
  while village.day < 24 {
    tap_and_tick(edit village, edit dice)
    if village.contest.attempts.map(it => it.run.pace) == [:creeping] { continue }
    is_up = village.contest.bar == :up
    expect was_up.get_or_insert(caption(village), is_up) == is_up
  }

  expect was_up.get("Night falls, and the bar stays up.") == true
}

test "someone is said to go over just when that's how their go ends" {
  set_time_limit(3m)
  var leaps = 0, near_things = 0
  for seed in 1..=2 {
    var village = Village(seed), dice = random.new(seed), was_said = false
    while village.day < 48 {
      village.send(:hare)
      village.send(:scarecrow)
      if village.month() == :december { village.send(:snowman) }
      runner = village.contest.attempts.first_where(it => it.run.pace != :creeping)
      tap_and_tick(edit village, edit dice)
      attempt = runner else continue
      who = attempt.run.who
      if attempt.verdict == :went_over and who != :hare { near_things += 1 }
      if caption(village) == "Over is not the same as under." { was_said = true }
      if village.contest.find(who) is none {
        ribbon = village.contest.ribbons.last_where(it => it.who == who)
        expect was_said == (ribbon?.verdict == :went_over)
        if was_said { leaps += 1 }
        was_said = false
      }
    }
  }

  expect leaps > 0 and near_things > 0
}
