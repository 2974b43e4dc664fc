import ../crayon/sketch { in_cm, in_units }
import ../rules/bar { Notch }
import ../rules/cast { Who }
import ../rules/figure { Point }
import ../rules/fill { covers }
import ../testing/figures { extent }
import ../testing/steering { about_to, finish_go, set_off }
import ../testing/tapping { Tapper }
import ../village/village { village_at }
import ./pointer { who_is_at }
import ./striped_bar { painted_bar }

// Whether this point of the green can be seen in the lens.
fn shows(glass: Glass, point: Point) -> Bool { count_shown(glass, [point]) == 1 }

fn count_shown(glass: Glass, points: [Point]) -> Int {
  lens = glass.figure().marks.last() else panic("no lens")
  points.count(point => {
    x = middle.0 + 3.0 * (in_cm(point.x) - glass.focus.0)
    y = middle.1 + 3.0 * (in_cm(point.y) - glass.focus.1)
    covers(lens, Point { x: in_units(x), y: in_units(y) })
  })
}

fn wait_until_beneath(edit village: Village, who: Who) -> Glass? {
  while village.resident(who) is some(it) and it.spot.0.abs() > 10.0 { village.tick() }
  glass_over(village)
}

test "the glass shows whoever goes under at less than 30 cm, and hides neither them nor the bar" {
  set_time_limit(5m)
  notch: Notch = each(1, 5, 6, 7, 15, 9_999)
  var tapper = Tapper(notch, 0.01), village = village_at(notch, notch)
  var was_missed = false, was_held_up = false, flat_goes = 0
  while village.day < 24 {
    tapper.tap(edit village)
    runner = village.contest.attempts.first_where(it => it.run.who is not :sunflowers | :snowman)
    attempt = runner else {
      expect glass_over(village) is none
      village.tick()
      continue
    }

    is_beneath = (village.resident(attempt.run.who)?.spot.0 else panic("no runner")).abs() < 76.0
    if glass_over(village) is some(glass) {
      was_held_up = true
      bottom = extent(glass.figure()).bottom
      expect bottom > extent(attempt.figure).top
        and bottom > extent(painted_bar(village.contest)).top

      // This allows for a tea tray's handles and its trail.
      points = attempt.figure.marks.flat_map(mark => mark.points)
      if is_beneath and 100 * count_shown(glass, points) < 85 * points.size { was_missed = true }
    } else if is_beneath {
      was_missed = true
    }

    village.tick()
    if village.contest.find(attempt.run.who) is not none { continue }
    if attempt.verdict == :cleared and attempt.top < 30_000 {
      flat_goes += 1
      expect not was_missed
    }

    if attempt.verdict == :cleared and attempt.top > 31_500 { expect not was_held_up }
    was_missed = false
    was_held_up = false
  }

  expect flat_goes > 0
}

test "it shows the mangled postman, and then Grandmother" {
  set_time_limit(120s)
  var village = about_to(:postman, :mangle, :cleared)
  for who in [Who.postman, :grandmother] {
    set_off(edit village, who)
    glass = wait_until_beneath(edit village, who) else panic("no glass")
    points = village.contest.attempts[0].figure.marks.flat_map(mark => mark.points)
    expect count_shown(glass, points) == points.size
    _ = finish_go(edit village, who)
  }
}

test "in year 5 it shows all of Grandmother and her shopping, and the bar, within a phone's width" {
  set_time_limit(120s)
  var village = Village(7), mornings = 0
  for day in 49..60 {
    while village.day < day { village.tick() }
    glass = wait_until_beneath(edit village, :grandmother) else continue
    mornings += 1
    hers = village.contest.attempts.last() else panic("no attempt")
    points = hers.figure.marks.flat_map(mark => mark.points)
    expect hers.run.who == :grandmother and count_shown(glass, points) == points.size
    for x in [-60_000, 0, 60_000] { expect shows(glass, Point { x, y: 49_000 }) }
    expect glass.lens().all(((x, y)) => x.abs() < 337.0 and y < 507.0)
  }

  expect mornings > 5
}

test "a tap on the glass sends nobody, not even the sun behind it" {
  set_time_limit(120s)
  var village = village_at(9, 1), hidden = 0, in_view = 0
  while village.day < 3 {
    village.send(:grandmother)
    village.tick()
    sun = village.resident(:sun) else panic("no sun")
    if sun.spot.0.abs() > 150.0 { continue }
    face = (sun.spot.0, sun.spot.1 + 50.0)
    glass = glass_over(village) else {
      expect who_is_at(village, face) == Who.sun
      in_view += 1
      continue
    }

    if glass.size < 1.0 { continue }
    hidden += 1
    for spot in glass.lens() + [face, middle, (380, 243)] {
      expect who_is_at(village, spot) is none
    }
  }

  expect hidden > 0 and in_view > 0
}
