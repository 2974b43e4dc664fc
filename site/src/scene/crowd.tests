import ../crayon/curves { turn }
import ../crayon/sketch { in_cm, in_units }
import ../rules/attempt { Side }
import ../rules/bar { touches }
import ../rules/calendar { Month }
import ../rules/figure { Point }
import ../testing/steering { about_to, finish_go }
import ../testing/tapping { Tapper }
import ../village/places { home }
import ../village/village { village_at }
import ./layers { bystanders }
import ./pointer { gap_to }

test "nobody brushes the bar on the way to a turn, or on the way home" {
  set_time_limit(3m)
  (seed, notch) = each((1, 1), (2, 1), (3, 4), (4, 40))
  var village = village_at(notch, seed)
  var tapper = Tapper(seed, 0.01), skygazer = Tapper(-seed, 0.01, among: [:sun, :moon])
  while village.day < 13 {
    tapper.tap(edit village)
    skygazer.tap(edit village)
    village.tick()
    for it in bystanders(village).filter(it => it.spot.0.abs() < 230.0) {
      expect not touches(standing(village, it), village.contest.notch)
    }
  }
}

test "the sun misses the bar whenever it's sent, even while the bar is at its highest" {
  set_time_limit(3m)
  var village = Village(1)
  for _ in 0..10 * each(0..50) { village.tick() }
  village.send(:sun)
  for _ in 0..60 {
    village.tick()
    for sun in bystanders(village).filter(it => it.who == :sun) {
      expect not touches(standing(village, sun), village.contest.notch)
    }
  }
}

// A bulb is told by its slate cap, which comes last, after its yellow glass and its filament.
fn has_bulb(figure: Figure) -> Bool {
  figure.marks[figure.marks.size - 3..].map(mark => mark.crayon) == [:yellow, :brown, :slate]
}

test "just those with a scheme coming have a light bulb, and it's inside the picture" {
  set_time_limit(3m)
  var village = Village(7), lit = Set<Who>()
  while village.year() < 8 {
    for _ in 0..100 { village.tick() }
    for it in bystanders(village) {
      figure = standing(village, it)
      expect has_bulb(figure) == village.has_scheme(it.who)
      if not has_bulb(figure) { continue }
      lit.add(it.who)
      expect figure.marks[figure.marks.size - 3].points.all(point => point.y < 515_000)
    }
  }

  expect lit.size == Who.all.size - 3
}

test "after the mangle, the postman walks home in his usual shape and with no bulb" {
  set_time_limit(120s)
  var village = about_to(:postman, :mangle, :cleared)
  _ = finish_go(edit village, :postman)
  postman = standing(village, village.resident(:postman) else panic("no postman"))
  expect not has_bulb(postman)
    and postman.marks.any(it => it.points.any(point => point.y > 160_000))
}

// Where a sketch of someone is painted while they stand in their own place, facing the bar.
fn at_home(take sketch: Sketch, who: Who, side: Side, hop: F64) -> Sketch {
  (x, y) = home(who, side)
  size = min(1.0 - y / 650.0, 1.0)
  sketch.scaled(-side.sign * size, size).moved(x, y + hop)
}

// The creepers have no pegs, so all of them counts as face.
fn face_spots(sketch: Sketch) -> List<Point> {
  if sketch.pegs(:head).is_empty() { return sketch.inked().marks.flat_map(mark => mark.points) }
  sketch.pegs(:head).flat_map(head => List.filled_by(12, i => {
    (x, y) = turn((if i == 0 { 0.0 } else { head.size() }, 0), F64(i))
    Point { x: in_units(head.spot.0 + x), y: in_units(head.spot.1 + y) }
  }))
}

test "while everyone is in their own place, no bulb covers anyone else's face" {
  set_time_limit(3m)
  (side, hop, seconds) = (each(Side.all), each(-9.0, 0.0, 9.0), each(0.0, 0.6, 1.6))
  pose = Pose { seconds, ripeness: 1.0 }
  cast = Who.all.filter(who => not who.lives_in_the_sky())
  for schemer in cast.filter(who => who.can_scheme()) {
    idea = bright_idea(schemer, portrait(schemer, pose, (:ada, :wilf)), pose)
    bulb = at_home(idea, schemer, side, hop).inked()
    for other in cast.filter(who => who != schemer) {
      if not Month.all.any(it => schemer.is_here_in(it) and other.is_here_in(it)) { continue }
      face = face_spots(at_home(portrait(other, pose, (:ada, :wilf)), other, side, 0))
      is_covered = face.any(spot => gap_to(bulb, (in_cm(spot.x), in_cm(spot.y))) == 0.0)
      expect (schemer, other, is_covered) == (schemer, other, false)
    }
  }
}

test "the grown sunflowers don't hide the hedgehog's face either" {
  pose = Pose { seconds: F64(each(0..14)) / 2.0, ripeness: 1.0 }
  flowers = at_home(portrait(:sunflowers, pose, (:ada, :wilf)), :sunflowers, :right, 0).inked()
  expect gap_to(flowers, (411, -81)) > 0.0 and gap_to(flowers, (396, -86)) > 0.0
}
