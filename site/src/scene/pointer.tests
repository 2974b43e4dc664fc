import random
import ../crayon/curves { between }
import ../rules/attempt { Side }
import ../rules/figure
import ../testing/tapping { Tapper }
import ../village/places { home }
import ../village/village
import ./crowd { standing }
import ./green { figures_on_the_green }

test "a tap finds whoever is drawn there" {
  village = Village(1)
  expect who_is_at(village, (-555, 130)) == Who.postman
  expect who_is_at(village, (-400, 120)) == Who.grandmother
  expect who_is_at(village, (500, -150)) == Who.geese
  expect who_is_at(village, (0, -100)) is none
}

test "a tap on the vicar's face sends him, and not Grandmother behind him" {
  var village = Village(1)
  while village.hour < 270 { village.tick() }
  village.send(:vicar)
  for _ in 0..60 { village.tick() }
  expect village.resident(:vicar)?.spot == (365, -16)
  expect village.resident(:grandmother)?.spot == (400, 58)
  expect who_is_at(village, (400, 165)) == Who.grandmother
  for x in 350..=376 {
    for y in 105..=131 { expect who_is_at(village, (F64(x), F64(y))) == Who.vicar }
  }
}

// The cast as the picture has them, from the back to the front.
fn as_painted(village: Village) -> List<(Who, Figure)> {
  figures = figures_on_the_green(village)
  cast = village.residents.map(it => {
    attempt = village.contest.attempts.first_where(attempt => attempt.run.who == it.who)
    (it.who, attempt?.figure else standing(village, it))
  })

  cast.sorted_by(((_, figure)) => figures.find(figure) else -1)
}

// Walks along every stroke, to see whether wax comes within `slack` centimeters of the target.
fn has_wax_at(figure: Figure, target: Point, slack: F64) -> Bool {
  for mark in figure.marks {
    if covers(mark, target) { return true }
    for i, from in mark.points {
      to = mark.point_after(i)
      for step in 0..=20 {
        tip = between((in_cm(from.x), in_cm(from.y)), (in_cm(to.x), in_cm(to.y)), F64(step) / 20.0)
        gap = distance(tip, (in_cm(target.x), in_cm(target.y))) - in_cm(mark.radius)
        if gap < slack { return true }
      }
    }
  }

  false
}

test "in any crowd, a tap on someone's wax finds whoever is painted on top" {
  set_time_limit(3m)
  seed = each(1..=2)
  var tapper = Tapper(seed, 0.02), dice = random.new(seed), village = Village(seed), overlaps = 0
  while village.day < 12 {
    for _ in 0..120 { tapper.tap_and_tick(edit village) }
    cast = as_painted(village).filter(((who, _)) => village.can_send(who))
    for (_, figure) in cast {
      points = figure.marks.flat_map(mark => mark.points)
      near = points[dice.below(points.size)]
      target = Point { x: near.x + dice.below(8_000), y: near.y + dice.below(8_000) }
      hit = cast.filter(it => has_wax_at(it.1, target, 1))
      (on_top, drawing) = hit.last() else continue

      // The walk is too rough to settle a tap on the very edge.
      if not has_wax_at(drawing, target, 0) { continue }
      is_behind_glass = glass_over(village) is some(it) and has_wax_at(it.figure(), target, 0)
      found = who_is_at(village, (in_cm(target.x), in_cm(target.y)))
      expect if is_behind_glass { found is none } else { found == on_top }
      if hit.size > 1 { overlaps += 1 }
    }
  }

  expect overlaps > 20
}

fn is_at_home(village: Village, who: Who, side: Side) -> Bool {
  village.resident(who) is some(it) and it.is_at(home(who, side)) and it.stride == 0.0
}

// The first village in which the geese have a scheme, and they and he are at home on this side.
fn behind_scheming_geese(who: Who, side: Side) -> Village {
  for seed in 7..30 {
    // The geese have one more go in every other village, which puts them on the other side.
    var village = Village(seed)
    if seed % 2 == 0 { village.send(:geese) }
    while village.day < 12 {
      village.tick()
      if village.hour == 100 and is_at_home(village, who, side.opposite()) { village.send(who) }
      are_home = is_at_home(village, who, side) and is_at_home(village, :geese, side)
      if are_home and village.has_scheme(:geese) { return village }
    }
  }

  panic("no seed has them there")
}

test "a tap on the face behind the geese sends its owner, and a tap on their bulb sends them" {
  set_time_limit(3m)
  (who, side) = (each(Who.hare, Who.hedgehog), each(Side.all))
  village = behind_scheming_geese(who, side)
  (eye, nose) = if who == :hare {
    ((414.0, -43.0), (402.0, -47.0))
  } else {
    ((411.0, -81.0), (396.0, -86.0))
  }

  for (x, y) in [eye, nose] { expect who_is_at(village, (side.sign * x, y)) == who }
  expect who_is_at(village, (side.sign * 506.0, -60)) == Who.geese
}
