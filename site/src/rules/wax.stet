// What it means to have wax in an area, in plain terms, and that the judge's way of looking agrees.
// The definition is kept apart from the judge's own, so that one slip can't change both.
import ./area { Area, enters }
import ./figure { Mark, Point, farthest }
import ./fill { all_or_none_is_covered, covers }
import ./zone { Fraction, no_crossing_is_made_up, no_spot_is_missed }

// The crayon is drawn through the area, or a shape colors some of it in.
pub spec fn has_wax_in(mark: Mark, area: Area) -> Bool {
  is_drawn_through(mark, area) or any spot: Point { is_inside(spot, area) and covers(mark, spot) }
}

spec fn is_inside(spot: Point, area: Area) -> Bool {
  area.left <= spot.x <= area.right and area.bottom <= spot.y <= area.top
}

spec fn is_drawn_through(mark: Mark, area: Area) -> Bool {
  any i in 0..mark.points.size {
    any along: Fraction { tip_reaches(mark, i, along, area) }
  }
}

// Whether the crayon's square tip reaches the area, when it's this far on from one of its points.
spec fn tip_reaches(mark: Mark, i: Int, along: Fraction, area: Area) -> Bool {
  if not 0 <= i < mark.points.size { return false }
  (from, to, part, whole) = (mark.points[i], mark.point_after(i), along.part, along.whole)
  x = from.x * whole + (to.x - from.x) * part
  y = from.y * whole + (to.y - from.y) * part
  0 <= part <= whole
    and whole > 0
    and (area.left - mark.radius) * whole <= x <= (area.right + mark.radius) * whole
    and (area.bottom - mark.radius) * whole <= y <= (area.top + mark.radius) * whole
}

// The judge only has to follow the outline, and try the fill at any one spot of the area. If the
// area is open to the sky, the outline is enough.
pub proof fn wax_is_found(mark: Mark, area: Area, sample: Point) {
  require is_inside(sample, area)
  claim has_wax_in(mark, area) == (enters(mark, area) or covers(mark, sample))
  claim if area.top >= farthest and covers(mark, sample) { enters(mark, area) }

  outline_is_followed(mark, area)
  if not enters(mark, area) {
    zone = area.widened(mark.radius)
    all_or_none_is_covered(mark, zone, sample, sample)
    prove every spot: Point {
      if is_inside(spot, area) { covers(mark, spot) == covers(mark, sample) }
    } by {
      all_or_none_is_covered(mark, zone, spot, sample)
    }
  }
}

proof fn outline_is_followed(mark: Mark, area: Area) {
  require area.left <= area.right and area.bottom <= area.top
  claim is_drawn_through(mark, area) == enters(mark, area)

  prove every i in 0..mark.points.size {
    area.widened(mark.radius).is_crossed(mark.points[i], mark.point_after(i))
      == any along: Fraction { tip_reaches(mark, i, along, area) }
  } by {
    stroke_is_followed(mark, i, area)
  }
}

proof fn stroke_is_followed(mark: Mark, i: Int, area: Area) {
  require area.left <= area.right and area.bottom <= area.top and 0 <= i < mark.points.size
  claim area.widened(mark.radius).is_crossed(mark.points[i], mark.point_after(i))
    == any along: Fraction { tip_reaches(mark, i, along, area) }

  (zone, from, to) = (area.widened(mark.radius), mark.points[i], mark.point_after(i))
  if zone.is_crossed(from, to) { no_crossing_is_made_up(zone, from, to) }

  prove every along: Fraction {
    if tip_reaches(mark, i, along, area) { zone.is_crossed(from, to) }
  } by {
    // The tip reaches the area just when its middle is in the wider zone, where no spot is missed.
    no_spot_is_missed(zone, from, to, along)
  }
}
