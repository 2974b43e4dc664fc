// What a touch is, and what fitting is, in plain terms. The judge is proved to agree with both.
// These definitions are kept apart from the judge's own, so that one slip can't change both.
part of bar

import ./zone { Fraction, holds_spot, no_crossing_is_made_up, no_spot_is_missed }

// A figure touches the bar if its crayon ever lands on the bar, or it colors in any of the bar.
pub proof fn a_touch_is_wax_on_the_bar(figure: Figure, notch: Notch) {
  claim touches(figure, notch)
    == any mark in figure.marks { leaves_wax(mark, height(notch), height(notch) + thickness) }

  prove every mark in figure.marks {
    (enters(mark, on_bar(notch, mark.radius)) or covers(mark, middle(notch)))
      == leaves_wax(mark, height(notch), height(notch) + thickness)
  } by {
    wax_is_found(mark, on_bar(notch, mark.radius), middle(notch), height(notch) + thickness)
  }
}

// A figure fits if it has no wax on the bar, or anywhere over it.
pub proof fn fitting_is_no_wax_on_or_over_the_bar(figure: Figure, notch: Notch) {
  claim fits_beneath(figure, notch)
    == every mark in figure.marks { not leaves_wax(mark, height(notch), farthest) }

  prove every mark in figure.marks {
    enters(mark, on_or_over_bar(notch, mark.radius)) == leaves_wax(mark, height(notch), farthest)
  } by {
    wax_is_found(mark, on_or_over_bar(notch, mark.radius), middle(notch), farthest)
  }
}

// Whether a mark has any wax between the bar's ends, from one height up to another.
spec fn leaves_wax(mark: Mark, low: Int, high: Int) -> Bool {
  is_drawn_through(mark, low, high) or any spot: Point {
    spot.x.abs() <= half_length and low <= spot.y <= high and covers(mark, spot)
  }
}

spec fn is_drawn_through(mark: Mark, low: Int, high: Int) -> Bool {
  any i in 0..mark.points.size {
    any along: Fraction { tip_reaches(mark, i, along, low, high) }
  }
}

// Whether the crayon's square tip reaches in there, when it's this far on from one of its points.
spec fn tip_reaches(mark: Mark, i: Int, along: Fraction, low: Int, high: Int) -> Bool {
  if not 0 <= i < mark.points.size { return false }
  (from, to, part, whole) = (mark.points[i], mark.point_after(i), along.part, along.whole)
  x = from.x * whole + (to.x - from.x) * part
  y = from.y * whole + (to.y - from.y) * part
  0 <= part <= whole
    and whole > 0
    and x.abs() <= (half_length + mark.radius) * whole
    and (low - mark.radius) * whole <= y <= (high + mark.radius) * whole
}

// The judge only has to follow the outline through a wider zone, and try the fill at one spot.
proof fn wax_is_found(mark: Mark, zone: Zone, foot: Point, high: Int) {
  require foot.x == 0 and is_widened(zone, mark.radius, foot.y, high)
  claim leaves_wax(mark, foot.y, high) == (enters(mark, zone) or covers(mark, foot))
  claim if high >= farthest and covers(mark, foot) { enters(mark, zone) }

  outline_is_followed(mark, zone, foot.y, high)
  if not enters(mark, zone) {
    all_or_none_is_covered(mark, zone, foot, foot)
    prove every spot: Point {
      if zone.has(spot) { covers(mark, spot) == covers(mark, foot) }
    } by {
      all_or_none_is_covered(mark, zone, spot, foot)
    }
  }
}

proof fn outline_is_followed(mark: Mark, zone: Zone, low: Int, high: Int) {
  require is_widened(zone, mark.radius, low, high)
  claim is_drawn_through(mark, low, high) == enters(mark, zone)

  prove every i in 0..mark.points.size {
    zone.is_crossed(mark.points[i], mark.point_after(i))
      == any along: Fraction { tip_reaches(mark, i, along, low, high) }
  } by {
    stroke_is_followed(mark, i, zone, low, high)
  }
}

proof fn stroke_is_followed(mark: Mark, i: Int, zone: Zone, low: Int, high: Int) {
  require is_widened(zone, mark.radius, low, high) and 0 <= i < mark.points.size
  claim zone.is_crossed(mark.points[i], mark.point_after(i))
    == any along: Fraction { tip_reaches(mark, i, along, low, high) }

  (from, to) = (mark.points[i], mark.point_after(i))
  if zone.is_crossed(from, to) { no_crossing_is_made_up(zone, from, to) }

  prove every along: Fraction {
    if tip_reaches(mark, i, along, low, high) { zone.is_crossed(from, to) }
  } by {
    no_spot_is_missed(zone, from, to, along)
  }
}

spec fn is_widened(zone: Zone, radius: Int, low: Int, high: Int) -> Bool {
  low <= high
    and (zone.left, zone.right) == (-half_length - radius, half_length + radius)
    and (zone.bottom, zone.top) == (low - radius, high + radius)
}
