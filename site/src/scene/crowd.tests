import random
import ../rules/bar { touches }
import ../village/village { village_at }

test "a tap finds whoever is drawn there" {
  village = Village(1)
  expect who_is_at(village, (-555, 130)) == Who.postman
  expect who_is_at(village, (-400, 120)) == Who.grandmother
  expect who_is_at(village, (500, -150)) == Who.geese
  expect who_is_at(village, (0, -100)) is none
}

test "a tap on the vicar's face sends him, and not Grandmother behind him" {
  var village = Village(1)
  while village.hour < 270 { village.tick() }
  village.send(:vicar)
  for _ in 0..60 { village.tick() }
  expect village.resident(:vicar)?.spot == (365, -16)
  expect village.resident(:grandmother)?.spot == (400, 58)
  expect who_is_at(village, (400, 165)) == Who.grandmother
  for x in 350..=376 {
    for y in 105..=131 { expect who_is_at(village, (F64(x), F64(y))) == Who.vicar }
  }
}

test "nobody brushes the bar on the way to a turn, or on the way home" {
  set_time_limit(3m)
  (seed, notch) = each((1, 1), (2, 1), (3, 4), (4, 40))
  var dice = random.new(seed), village = village_at(notch, seed)
  while village.day < 13 {
    if dice.chance(0.01) { village.send(Who.all[dice.below(Who.all.size)]) }
    if dice.chance(0.01) {
      village.send(if dice.chance(0.5) { :sun } else { :moon })
    }

    village.tick()
    for it in bystanders(village).filter(it => it.spot.0.abs() < 230.0) {
      expect not touches(standing(village, it), village.contest.notch)
    }
  }
}

test "the sun misses the bar whenever it's sent, even while the bar is at its highest" {
  set_time_limit(3m)
  var village = Village(1)
  for _ in 0..10 * each(0..50) { village.tick() }
  village.send(:sun)
  for _ in 0..60 {
    village.tick()
    for sun in bystanders(village).filter(it => it.who == :sun) {
      expect not touches(standing(village, sun), village.contest.notch)
    }
  }
}
