import ../rules/bar { Notch, height, last_notch, touches }
import ../rules/calendar { noon }
import ../rules/cast { Who }
import ../rules/contest { contest_at }
import ../rules/frost { full_grown }
import ../testing/figures { Extent, extent }
import ../testing/steering { wait_until }
import ./green { figures_on_the_green }

test "each icicle is painted from the bar's underside to its tip, and just fills its box" {
  notch: Notch = each(1, 2, 15, last_notch)
  var contest = contest_at(notch)
  expect painted_icicles(contest).marks.is_empty()
  for hour in 1..=full_grown {
    contest.tend_icicles(:december, hour)
    figure = painted_icicles(contest)
    for i, box in icicles(notch, hour) {
      Extent { left, right, bottom, top } = extent(Figure { marks: [figure.marks[i]] })
      expect left == box.left and right == box.right
      expect bottom == box.bottom and top == height(notch) - 1
    }

    expect figure.marks.size == 7 and not touches(figure, notch)
  }
}

// The first village in which someone on springs comes down on January's icicles, as they do.
fn crashing_in_january() -> Village {
  for seed in 1..40 {
    var village = Village(seed)
    wait_until(edit village, 7, 0)
    while village.day == 7 {
      village.send([Who.dog, :geese, :postman][seed % 3])
      had_icicles = village.contest.ice > 100
      village.tick()
      is_on_springs = village.contest.attempts.any(it => it.run.scheme == :springs)
      if had_icicles and is_on_springs and village.contest.bar == :fallen(0) { return village }
    }
  }

  panic("no seed has such a go")
}

test "springs shatter the icicles, which begin from nothing once the bar is back" {
  set_time_limit(3m)
  var village = crashing_in_january(), ticks_scattered = 0
  ribbons = village.contest.ribbons.size
  while village.contest.bar != :up {
    expect painted_icicles(village.contest).marks.is_empty()
    scatter = shards(village.contest).inked(version: village.version())
    expect scatter.marks.size == if village.contest.bar is :fallen(0..=19) { 21 } else { 0 }
    if not scatter.marks.is_empty() {
      ticks_scattered += 1
      expect figures_on_the_green(village).has(scatter)
    }

    if village.contest.bar == :fallen(19) { expect extent(scatter).top < 15_000 }
    village.tick()
  }

  expect ticks_scattered == 20 and shards(village.contest).inked().marks.is_empty()
  expect village.contest.ribbons[ribbons..].map(it => (it.scheme, it.verdict))
    == [(:springs, :knocked)]
  Extent { bottom, top, .. } = extent(painted_icicles(village.contest))
  expect top == 95_999 and top - bottom < 100
}

test "all year, only icicles that were hanging shatter, and they only drip in the thaw" {
  set_time_limit(120s)
  var village = Village(7), ticks_dripping = 0, bare_falls = 0
  while village.day < 12 {
    had_icicles = village.contest.ice > 0
    village.tick()
    if village.contest.bar == :fallen(0) {
      expect shards(village.contest).inked().marks.is_empty() == not had_icicles
      if village.day > 9 { bare_falls += 1 }
    }

    drops = drips(village).inked(wobble: 0.3)
    is_thawing = village.month() == :march and village.hour < noon and village.contest.ice > 0
    expect drops.marks.size == if is_thawing { 7 } else { 0 }
    if is_thawing {
      ticks_dripping += 1
      expect figures_on_the_green(village).has(drops) and not touches(drops, 1)
    }
  }

  expect ticks_dripping > 100 and bare_falls > 0
}
