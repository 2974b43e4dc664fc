import random
import ../crayon/curves { between }
import ../rules/bar { touches }
import ../rules/figure { Point }
import ../rules/fill { covers }
import ../village/village { about_to, finish_go, village_at }
import ./green { figures_on_the_green }

test "a tap finds whoever is drawn there" {
  village = Village(1)
  expect who_is_at(village, (-555, 130)) == Who.postman
  expect who_is_at(village, (-400, 120)) == Who.grandmother
  expect who_is_at(village, (500, -150)) == Who.geese
  expect who_is_at(village, (0, -100)) is none
}

test "a tap on the vicar's face sends him, and not Grandmother behind him" {
  var village = Village(1)
  while village.hour < 270 { village.tick() }
  village.send(:vicar)
  for _ in 0..60 { village.tick() }
  expect village.resident(:vicar)?.spot == (365, -16)
  expect village.resident(:grandmother)?.spot == (400, 58)
  expect who_is_at(village, (400, 165)) == Who.grandmother
  for x in 350..=376 {
    for y in 105..=131 { expect who_is_at(village, (F64(x), F64(y))) == Who.vicar }
  }
}

// The cast as the picture has them, from the back to the front.
fn as_painted(village: Village) -> List<(Who, Figure)> {
  figures = figures_on_the_green(village)
  cast = village.residents.map(it => {
    attempt = village.contest.attempts.first_where(attempt => attempt.run.who == it.who)
    (it.who, attempt?.figure else standing(village, it))
  })

  cast.sorted_by(((_, figure)) => figures.find(figure) else -1)
}

// Walks along every stroke, to see whether wax comes within `slack` centimeters of the target.
fn has_wax_at(figure: Figure, target: Point, slack: F64) -> Bool {
  for mark in figure.marks {
    if covers(mark, target) { return true }
    for i, from in mark.points {
      to = mark.point_after(i)
      for step in 0..=20 {
        tip = between((in_cm(from.x), in_cm(from.y)), (in_cm(to.x), in_cm(to.y)), F64(step) / 20.0)
        gap = distance(tip, (in_cm(target.x), in_cm(target.y))) - in_cm(mark.radius)
        if gap < slack { return true }
      }
    }
  }

  false
}

test "in any crowd, a tap on someone's wax finds whoever is painted on top" {
  set_time_limit(3m)
  seed = each(1..=2)
  var dice = random.new(seed), village = Village(seed), overlaps = 0
  while village.day < 12 {
    village.send(village.residents[dice.below(village.residents.size)].who)
    for _ in 0..120 { village.tick() }
    cast = as_painted(village).filter(((who, _)) => village.can_send(who))
    for (_, figure) in cast {
      points = figure.marks.flat_map(mark => mark.points)
      near = points[dice.below(points.size)]
      target = Point { x: near.x + dice.below(8_000), y: near.y + dice.below(8_000) }
      hit = cast.filter(it => has_wax_at(it.1, target, 1))
      (on_top, drawing) = hit.last() else continue

      // The walk is too rough to settle a tap on the very edge.
      if not has_wax_at(drawing, target, 0) { continue }
      is_behind_glass = glass_over(village) is some(it) and has_wax_at(it.figure(), target, 0)
      found = who_is_at(village, (in_cm(target.x), in_cm(target.y)))
      expect if is_behind_glass { found is none } else { found == on_top }
      if hit.size > 1 { overlaps += 1 }
    }
  }

  expect overlaps > 20
}

test "nobody brushes the bar on the way to a turn, or on the way home" {
  set_time_limit(3m)
  (seed, notch) = each((1, 1), (2, 1), (3, 4), (4, 40))
  var dice = random.new(seed), village = village_at(notch, seed)
  while village.day < 13 {
    if dice.chance(0.01) { village.send(Who.all[dice.below(Who.all.size)]) }
    if dice.chance(0.01) {
      village.send(if dice.chance(0.5) { :sun } else { :moon })
    }

    village.tick()
    for it in bystanders(village).filter(it => it.spot.0.abs() < 230.0) {
      expect not touches(standing(village, it), village.contest.notch)
    }
  }
}

test "the sun misses the bar whenever it's sent, even while the bar is at its highest" {
  set_time_limit(3m)
  var village = Village(1)
  for _ in 0..10 * each(0..50) { village.tick() }
  village.send(:sun)
  for _ in 0..60 {
    village.tick()
    for sun in bystanders(village).filter(it => it.who == :sun) {
      expect not touches(standing(village, sun), village.contest.notch)
    }
  }
}

// A bulb is told by its slate cap, which comes last, after its yellow glass and its filament.
fn has_bulb(figure: Figure) -> Bool {
  figure.marks[figure.marks.size - 3..].map(mark => mark.crayon) == [:yellow, :brown, :slate]
}

test "just those with a scheme coming have a light bulb, and it's inside the picture" {
  set_time_limit(3m)
  var village = Village(7), lit = Set<Who>()
  while village.year() < 8 {
    for _ in 0..100 { village.tick() }
    for it in bystanders(village) {
      figure = standing(village, it)
      expect has_bulb(figure) == village.has_scheme(it.who)
      if not has_bulb(figure) { continue }
      lit.add(it.who)
      expect figure.marks[figure.marks.size - 3].points.all(point => point.y < 515_000)
    }
  }

  expect lit.size == Who.all.size - 3
}

test "after the mangle, the postman walks home in his usual shape and with no bulb" {
  set_time_limit(120s)
  var village = about_to(:postman, :mangle, :cleared)
  _ = finish_go(edit village, :postman)
  postman = standing(village, village.resident(:postman) else panic("no postman"))
  expect not has_bulb(postman)
    and postman.marks.any(it => it.points.any(point => point.y > 160_000))
}
