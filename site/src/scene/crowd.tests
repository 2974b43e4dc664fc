import random
import ../crayon/curves { between, turn }
import ../rules/attempt { Side }
import ../rules/bar { touches }
import ../rules/calendar { Month }
import ../rules/figure { Point }
import ../rules/fill { covers }
import ../testing/steering { about_to, finish_go }
import ../testing/tapping { Tapper }
import ../village/places { home }
import ../village/village { village_at }
import ./green { figures_on_the_green }

test "a tap finds whoever is drawn there" {
  village = Village(1)
  expect who_is_at(village, (-555, 130)) == Who.postman
  expect who_is_at(village, (-400, 120)) == Who.grandmother
  expect who_is_at(village, (500, -150)) == Who.geese
  expect who_is_at(village, (0, -100)) is none
}

test "a tap on the vicar's face sends him, and not Grandmother behind him" {
  var village = Village(1)
  while village.hour < 270 { village.tick() }
  village.send(:vicar)
  for _ in 0..60 { village.tick() }
  expect village.resident(:vicar)?.spot == (365, -16)
  expect village.resident(:grandmother)?.spot == (400, 58)
  expect who_is_at(village, (400, 165)) == Who.grandmother
  for x in 350..=376 {
    for y in 105..=131 { expect who_is_at(village, (F64(x), F64(y))) == Who.vicar }
  }
}

// The cast as the picture has them, from the back to the front.
fn as_painted(village: Village) -> List<(Who, Figure)> {
  figures = figures_on_the_green(village)
  cast = village.residents.map(it => {
    attempt = village.contest.attempts.first_where(attempt => attempt.run.who == it.who)
    (it.who, attempt?.figure else standing(village, it))
  })

  cast.sorted_by(((_, figure)) => figures.find(figure) else -1)
}

// Walks along every stroke, to see whether wax comes within `slack` centimeters of the target.
fn has_wax_at(figure: Figure, target: Point, slack: F64) -> Bool {
  for mark in figure.marks {
    if covers(mark, target) { return true }
    for i, from in mark.points {
      to = mark.point_after(i)
      for step in 0..=20 {
        tip = between((in_cm(from.x), in_cm(from.y)), (in_cm(to.x), in_cm(to.y)), F64(step) / 20.0)
        gap = distance(tip, (in_cm(target.x), in_cm(target.y))) - in_cm(mark.radius)
        if gap < slack { return true }
      }
    }
  }

  false
}

test "in any crowd, a tap on someone's wax finds whoever is painted on top" {
  set_time_limit(3m)
  seed = each(1..=2)
  var tapper = Tapper(seed, 0.02), dice = random.new(seed), village = Village(seed), overlaps = 0
  while village.day < 12 {
    for _ in 0..120 { tapper.tap_and_tick(edit village) }
    cast = as_painted(village).filter(((who, _)) => village.can_send(who))
    for (_, figure) in cast {
      points = figure.marks.flat_map(mark => mark.points)
      near = points[dice.below(points.size)]
      target = Point { x: near.x + dice.below(8_000), y: near.y + dice.below(8_000) }
      hit = cast.filter(it => has_wax_at(it.1, target, 1))
      (on_top, drawing) = hit.last() else continue

      // The walk is too rough to settle a tap on the very edge.
      if not has_wax_at(drawing, target, 0) { continue }
      is_behind_glass = glass_over(village) is some(it) and has_wax_at(it.figure(), target, 0)
      found = who_is_at(village, (in_cm(target.x), in_cm(target.y)))
      expect if is_behind_glass { found is none } else { found == on_top }
      if hit.size > 1 { overlaps += 1 }
    }
  }

  expect overlaps > 20
}

test "nobody brushes the bar on the way to a turn, or on the way home" {
  set_time_limit(3m)
  (seed, notch) = each((1, 1), (2, 1), (3, 4), (4, 40))
  var village = village_at(notch, seed)
  var tapper = Tapper(seed, 0.01), skygazer = Tapper(-seed, 0.01, among: [:sun, :moon])
  while village.day < 13 {
    tapper.tap(edit village)
    skygazer.tap(edit village)
    village.tick()
    for it in bystanders(village).filter(it => it.spot.0.abs() < 230.0) {
      expect not touches(standing(village, it), village.contest.notch)
    }
  }
}

test "the sun misses the bar whenever it's sent, even while the bar is at its highest" {
  set_time_limit(3m)
  var village = Village(1)
  for _ in 0..10 * each(0..50) { village.tick() }
  village.send(:sun)
  for _ in 0..60 {
    village.tick()
    for sun in bystanders(village).filter(it => it.who == :sun) {
      expect not touches(standing(village, sun), village.contest.notch)
    }
  }
}

// A bulb is told by its slate cap, which comes last, after its yellow glass and its filament.
fn has_bulb(figure: Figure) -> Bool {
  figure.marks[figure.marks.size - 3..].map(mark => mark.crayon) == [:yellow, :brown, :slate]
}

test "just those with a scheme coming have a light bulb, and it's inside the picture" {
  set_time_limit(3m)
  var village = Village(7), lit = Set<Who>()
  while village.year() < 8 {
    for _ in 0..100 { village.tick() }
    for it in bystanders(village) {
      figure = standing(village, it)
      expect has_bulb(figure) == village.has_scheme(it.who)
      if not has_bulb(figure) { continue }
      lit.add(it.who)
      expect figure.marks[figure.marks.size - 3].points.all(point => point.y < 515_000)
    }
  }

  expect lit.size == Who.all.size - 3
}

test "after the mangle, the postman walks home in his usual shape and with no bulb" {
  set_time_limit(120s)
  var village = about_to(:postman, :mangle, :cleared)
  _ = finish_go(edit village, :postman)
  postman = standing(village, village.resident(:postman) else panic("no postman"))
  expect not has_bulb(postman)
    and postman.marks.any(it => it.points.any(point => point.y > 160_000))
}

// Where a sketch of someone is painted while they stand in their own place, facing the bar.
fn at_home(take sketch: Sketch, who: Who, side: Side, hop: F64) -> Sketch {
  (x, y) = home(who, side)
  size = min(1.0 - y / 650.0, 1.0)
  sketch.scaled(-side.sign * size, size).moved(x, y + hop)
}

// The creepers have no pegs, so all of them counts as face.
fn face_spots(sketch: Sketch) -> List<Point> {
  if sketch.pegs(:head).is_empty() { return sketch.inked().marks.flat_map(mark => mark.points) }
  sketch.pegs(:head).flat_map(head => List.filled_by(12, i => {
    (x, y) = turn((if i == 0 { 0.0 } else { head.size() }, 0), F64(i))
    Point { x: in_units(head.spot.0 + x), y: in_units(head.spot.1 + y) }
  }))
}

test "while everyone is in their own place, no bulb covers anyone else's face" {
  set_time_limit(3m)
  (side, hop, seconds) = (each(Side.all), each(-9.0, 0.0, 9.0), each(0.0, 0.6, 1.6))
  pose = Pose { seconds, ripeness: 1.0 }
  cast = Who.all.filter(who => not who.lives_in_the_sky())
  for schemer in cast.filter(who => who.can_scheme()) {
    idea = bright_idea(schemer, portrait(schemer, pose, (:ada, :wilf)), pose)
    bulb = at_home(idea, schemer, side, hop).inked()
    for other in cast.filter(who => who != schemer) {
      if not Month.all.any(it => schemer.is_here_in(it) and other.is_here_in(it)) { continue }
      face = face_spots(at_home(portrait(other, pose, (:ada, :wilf)), other, side, 0))
      is_covered = face.any(spot => gap_to(bulb, spot_of(spot)) == 0.0)
      expect (schemer, other, is_covered) == (schemer, other, false)
    }
  }
}

fn is_at_home(village: Village, who: Who, side: Side) -> Bool {
  village.resident(who) is some(it) and it.is_at(home(who, side)) and it.stride == 0.0
}

// The first village in which the geese have a scheme, and they and he are at home on this side.
fn behind_scheming_geese(who: Who, side: Side) -> Village {
  for seed in 7..30 {
    // The geese have one more go in every other village, which puts them on the other side.
    var village = Village(seed)
    if seed % 2 == 0 { village.send(:geese) }
    while village.day < 12 {
      village.tick()
      if village.hour == 100 and is_at_home(village, who, side.opposite()) { village.send(who) }
      are_home = is_at_home(village, who, side) and is_at_home(village, :geese, side)
      if are_home and village.has_scheme(:geese) { return village }
    }
  }

  panic("no seed has them there")
}

test "a tap on the face behind the geese sends its owner, and a tap on their bulb sends them" {
  set_time_limit(3m)
  (who, side) = (each(Who.hare, Who.hedgehog), each(Side.all))
  village = behind_scheming_geese(who, side)
  (eye, nose) = if who == :hare {
    ((414.0, -43.0), (402.0, -47.0))
  } else {
    ((411.0, -81.0), (396.0, -86.0))
  }

  for (x, y) in [eye, nose] { expect who_is_at(village, (side.sign * x, y)) == who }
  expect who_is_at(village, (side.sign * 506.0, -60)) == Who.geese
}

test "the grown sunflowers don't hide the hedgehog's face either" {
  pose = Pose { seconds: F64(each(0..14)) / 2.0, ripeness: 1.0 }
  flowers = at_home(portrait(:sunflowers, pose, (:ada, :wilf)), :sunflowers, :right, 0).inked()
  expect gap_to(flowers, (411, -81)) > 0.0 and gap_to(flowers, (396, -86)) > 0.0
}
