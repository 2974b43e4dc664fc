// How the icicles come and go, as a village lives through its winters.
import ../rules/bar { fits_beneath, last_notch }
import ../rules/calendar { day_length, nightfall, noon }
import ../rules/icicles { longest }
import ../testing/steering { wait_until }
import ../testing/tapping { Tapper }
import ./village { Village, village_at }

fn longest_icicle(village: Village) -> Int { longest(village.contest.notch, village.contest.ice) }

test "the bar is bare on November's night, at noon in March and at the second wedding" {
  set_time_limit(120s)
  var village = Village(each(1, 7))
  for (day, hour) in [(5, day_length - 1), (9, noon), (12, noon + 1)] {
    wait_until(edit village, day, hour)
    expect village.day == day and village.contest.ice == 0
  }
}

test "on December's night the longest icicle is 24 cm, and a year later it's 17" {
  set_time_limit(120s)
  var village = Village(1)
  wait_until(edit village, 6, nightfall)
  expect (longest_icicle(village), village.contest.record) == (24_000, 1)
  wait_until(edit village, 18, day_length - 1)
  expect 4_000 < longest_icicle(village) <= 17_000 and village.contest.record == 2
}

test "whoever is tapped, icicles grow for as long as the bar has been up in winter, and then thaw" {
  set_time_limit(5m)
  seed = each(1..=3)
  var tapper = Tapper(seed, 0.004), village = Village(seed), ticks_up = 0, falls = 0
  while village.day < 25 {
    tapper.tap(edit village)
    before = village.contest.ice
    village.tick()
    (month, ice, is_up) = (village.month(), village.contest.ice, village.contest.bar == :up)
    is_winter = month is :december | :january | :february
    ticks_up = if is_winter and is_up { ticks_up + 1 } else { 0 }
    if before > 0 and not is_up { falls += 1 }
    if month == :march and village.hour < noon and is_up {
      expect ice >= before - 2 and (ice < before or ice == 0)
    } else {
      expect ice == min(ticks_up, 246)
    }
  }

  expect falls > 0
}

test "a seed and the same taps give the same icicles" {
  set_time_limit(120s)
  var first = Village(7), second = Village(7)
  while first.day < 10 {
    if first.ticks % 300 == 0 {
      first.send(:postman)
      second.send(:postman)
    }

    first.tick()
    second.tick()
    expect longest_icicle(first) == longest_icicle(second)
  }
}

test "at the very last notch, the snowman fits beneath the bar, but knocks it off by an icicle" {
  set_time_limit(120s)
  var village = village_at(last_notch, 1)
  while not village.contest.attempts.any(it => it.run.who == :snowman and it.verdict == :knocked) {
    village.tick()
    expect village.year() == 1
  }

  snowman = village.contest.attempts[village.contest.find(:snowman) else panic("he has finished")]
  expect village.contest.bar == :fallen(0) and fits_beneath(snowman.figure, last_notch)
}
