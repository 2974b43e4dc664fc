// Which spots a shape colors in. Like the canvas, it fills wherever its outline winds around.
import ./figure { Mark, Point, farthest }
import ./zone { Zone, missed_zone_is_to_one_side, side_of }

pub fn covers(mark: Mark, spot: Point) -> Bool {
  claim result == (mark.style is :shape | :patch and winding(mark, mark.points.size, spot) != 0)

  if mark.style is not :shape | :patch { return false }
  var turns = 0
  for i, point in mark.points { turns += pass_over(point, mark.point_after(i), spot) }

  turns != 0
}

// How many times the first few strokes of a mark go clockwise over a spot.
spec fn winding(mark: Mark, strokes: Int, spot: Point) -> Int {
  if not 0 < strokes <= mark.points.size { return 0 }
  last = strokes - 1
  winding(mark, last, spot) + pass_over(mark.points[last], mark.point_after(last), spot)
}

// This is 1 if a stroke passes over the spot going right, -1 going left, and otherwise 0.
fn pass_over(from: Point, to: Point, spot: Point) -> Int {
  if from.x <= spot.x < to.x and side_of(from, to, spot.x, spot.y) < 0 { return 1 }
  if to.x <= spot.x < from.x and side_of(from, to, spot.x, spot.y) > 0 { -1 } else { 0 }
}

// An outline that misses a zone colors in all of it or none, and none if it's open to the sky.
pub proof fn all_or_none_is_covered(mark: Mark, zone: Zone, a: Point, b: Point) {
  require zone.has(a) and zone.has(b)
  require every i in 0..mark.points.size {
    not zone.is_crossed(mark.points[i], mark.point_after(i))
  }

  claim covers(mark, a) == covers(mark, b)
  claim if zone.top >= farthest { not covers(mark, a) }

  if mark.points.size > 0 { windings_agree(mark, mark.points.size, zone, a, b) }
}

// Partway round, the two windings differ only if the crayon is over the gap between the spots.
proof fn windings_agree(mark: Mark, strokes: Int, zone: Zone, a: Point, b: Point) {
  require zone.has(a) and zone.has(b) and 0 < strokes <= mark.points.size
  require every i in 0..strokes { not zone.is_crossed(mark.points[i], mark.point_after(i)) }
  claim winding(mark, strokes, a) - winding(mark, strokes, b)
    == over_gap(mark.point_after(strokes - 1), zone, a, b) - over_gap(mark.points[0], zone, a, b)
  claim if zone.top >= farthest { winding(mark, strokes, a) == 0 }

  if strokes > 1 { windings_agree(mark, strokes - 1, zone, a, b) }
  passes_agree(mark.points[strokes - 1], mark.point_after(strokes - 1), zone, a, b)
}

proof fn passes_agree(from: Point, to: Point, zone: Zone, a: Point, b: Point) {
  require zone.has(a) and zone.has(b) and not zone.is_crossed(from, to)
  claim pass_over(from, to, a) - pass_over(from, to, b)
    == over_gap(to, zone, a, b) - over_gap(from, zone, a, b)
  claim if zone.top >= farthest { pass_over(from, to, a) == 0 }

  missed_zone_is_to_one_side(zone, from, to, a)
  missed_zone_is_to_one_side(zone, from, to, b)
  missed_zone_is_to_one_side(zone, from, to, Point { x: from.x, y: a.y })
  missed_zone_is_to_one_side(zone, from, to, Point { x: to.x, y: a.y })
}

spec fn over_gap(point: Point, zone: Zone, a: Point, b: Point) -> Int {
  if point.y <= zone.top { return 0 }
  if a.x < point.x <= b.x { 1 } else if b.x < point.x <= a.x { -1 } else { 0 }
}
