// The icicles on the bar: when they grow, where they hang, and what it means to brush one.
import ./bar {
  Notch, a_touch_is_wax_on_the_bar, enters, fits_beneath, half_length, height, touches,
}
import ./calendar { Hour, Month, day_length, noon }
import ./figure { Figure, Mark, Point, Radius }
import ./fill { all_or_none_is_covered, covers }
import ./flatness {
  Level, ironed, is_only_pressed, mark_is_only_pressed, mark_stays_below, stays_below,
}
import ./zone { Fraction, Zone, holds_spot, no_crossing_is_made_up, no_spot_is_missed, way_in }

pub const full_grown = day_length / 3

// The icicles all grow together, by one of these on each tick. The bar is bare at 0.
pub type Growth = Int where 0 <= it <= full_grown

type Place = Int where -55_000 <= it <= 55_000
type Percent = Int where 50 <= it <= 100

// Its length is a percentage of the longest's.
data Icicle { x: Place, percent: Percent }

const row: List<Icicle> = [
  Icicle { x: -52_000, percent: 72 },
  Icicle { x: -36_000, percent: 91 },
  Icicle { x: -20_000, percent: 56 },
  Icicle { x: -2_000, percent: 100 },
  Icicle { x: 14_000, percent: 65 },
  Icicle { x: 33_000, percent: 84 },
  Icicle { x: 51_000, percent: 60 },
]

// This is how they are on a bar that hasn't fallen all winter.
pub fn most_growth(month: Month, hour: Hour) -> Growth {
  match month {
    :december => min(hour + 1, full_grown)
    :january | :february => full_grown
    :march => full_grown * max(noon - hour, 0) / noon
    else => 0
  }
}

pub fn next_growth(growth: Growth, month: Month, hour: Hour) -> Growth {
  claim result == 0 or is_icy(month, hour)
  claim if month is :december | :january | :february {
    result == min(growth + 1, full_grown)
  } else {
    result < growth or result == 0
  }

  if month.season == :winter { return min(growth + 1, full_grown) }
  min(max(growth - 1, 0), most_growth(month, hour))
}

pub spec fn is_icy(month: Month, hour: Int) -> Bool {
  month is :december | :january | :february or (month == :march and hour < noon)
}

pub fn longest(notch: Notch, growth: Growth) -> Int {
  claim 0 <= result <= height(notch) / 4
  claim if growth == 0 { result == 0 }
  claim if growth == full_grown { result == height(notch) / 4 }

  height(notch) * growth / (4 * full_grown)
}

// The slim box that each icicle is drawn in.
pub fn icicles(notch: Notch, growth: Growth) -> List<Zone> {
  claim result.size == if growth == 0 { 0 } else { 7 }
  claim every box in result {
    box.top == height(notch)
      and 0 < box.top - box.bottom <= longest(notch, growth)
      and -half_length < box.left < box.right < half_length
  }

  if growth == 0 { [] } else { row.map(icicle => icicle.box(notch, growth)) }
}

fn Icicle.box(self, notch: Notch, growth: Growth) -> Zone {
  length = longest(notch, growth) * @percent / 100
  half_width = min(length, 2_500 + length / 8)
  Zone {
    left: @x - half_width,
    right: @x + half_width,
    bottom: height(notch) - length,
    top: height(notch),
  }
}

// A shape can't color in an icicle without crossing it or touching the bar, so only strokes matter.
pub fn brushes(figure: Figure, notch: Notch, growth: Growth) -> Bool {
  figure.marks.any(mark => mark_brushes(mark, notch, growth))
}

fn mark_brushes(mark: Mark, notch: Notch, growth: Growth) -> Bool {
  growth > 0 and row.any(icicle => enters(mark, widened(icicle.box(notch, growth), mark.radius)))
}

// A crayon of this radius leaves wax in the box if its middle comes in here.
fn widened(box: Zone, radius: Radius) -> Zone {
  Zone {
    left: box.left - radius,
    right: box.right + radius,
    bottom: box.bottom - radius,
    top: box.top + radius,
  }
}

// Any mark of Grandmother's that would brush an icicle is ironed down below the longest.
pub fn pressed_under_ice(take figure: Figure, notch: Notch, growth: Growth) -> Figure {
  claim not brushes(result, notch, growth)
  claim is_only_pressed(result, old figure, height(notch) - longest(notch, growth))
  claim if fits_beneath(old figure, notch) { fits_beneath(result, notch) }
  claim every level: Level {
    if stays_below(old figure, level) { stays_below(result, level) }
  }

  if not brushes(figure, notch, growth) { return figure }
  Figure { marks: figure.marks.map(mark => pressed_mark(mark, notch, growth)) }
}

fn pressed_mark(mark: Mark, notch: Notch, growth: Growth) -> Mark {
  claim not mark_brushes(result, notch, growth)
  claim mark_is_only_pressed(result, mark, height(notch) - longest(notch, growth))
  claim result == mark or every point in result.points { point.y + result.radius < height(notch) }
  claim every level: Level {
    if mark_stays_below(mark, level) { mark_stays_below(result, level) }
  }

  if not mark_brushes(mark, notch, growth) { return mark }
  ironed(mark, height(notch) - longest(notch, growth))
}

// Short of touching the bar itself, a figure brushes an icicle just when it has wax in its box.
pub proof fn a_brush_is_wax_on_an_icicle(figure: Figure, notch: Notch, growth: Growth) {
  require not touches(figure, notch)
  claim brushes(figure, notch, growth) == any mark in figure.marks {
    any box in icicles(notch, growth) { has_wax_in(mark, box) }
  }

  a_touch_is_wax_on_the_bar(figure, notch)
  prove every mark in figure.marks {
    every box in icicles(notch, growth) {
      has_wax_in(mark, box) == enters(mark, widened(box, mark.radius))
    }
  } by {
    wax_is_found(mark, box)
  }
}

// The crayon's square tip reaches into the box somewhere along a stroke, or a shape colors some in.
spec fn has_wax_in(mark: Mark, box: Zone) -> Bool {
  (any i in 0..mark.points.size {
    any along: Fraction { tip_reaches(mark, i, along, box) }
  }) or any spot: Point { box.has(spot) and covers(mark, spot) }
}

spec fn tip_reaches(mark: Mark, i: Int, along: Fraction, box: Zone) -> Bool {
  if not 0 <= i < mark.points.size { return false }
  (from, to, part, whole) = (mark.points[i], mark.point_after(i), along.part, along.whole)
  x = from.x * whole + (to.x - from.x) * part
  y = from.y * whole + (to.y - from.y) * part
  0 <= part <= whole
    and whole > 0
    and (box.left - mark.radius) * whole <= x <= (box.right + mark.radius) * whole
    and (box.bottom - mark.radius) * whole <= y <= (box.top + mark.radius) * whole
}

proof fn wax_is_found(mark: Mark, box: Zone) {
  require -half_length < box.left < box.right < half_length and 0 <= box.bottom < box.top <= 180_001
  require not covers(mark, Point { x: box.left, y: box.top })
  claim has_wax_in(mark, box) == enters(mark, widened(box, mark.radius))

  zone = widened(box, mark.radius)
  prove every i in 0..mark.points.size {
    zone.is_crossed(mark.points[i], mark.point_after(i))
      == any along: Fraction { tip_reaches(mark, i, along, box) }
  } by {
    (from, to) = (mark.points[i], mark.point_after(i))
    if zone.is_crossed(from, to) { no_crossing_is_made_up(zone, from, to) }
    prove every along: Fraction {
      if tip_reaches(mark, i, along, box) { zone.is_crossed(from, to) }
    } by {
      no_spot_is_missed(zone, from, to, along)
    }
  }

  if not enters(mark, zone) {
    prove every spot: Point {
      if box.has(spot) { not covers(mark, spot) }
    } by {
      all_or_none_is_covered(mark, zone, spot, Point { x: box.left, y: box.top })
    }
  }
}

// So a thaw never brings an icicle against anyone.
pub proof fn longer_icicles_are_brushed_too(
  figure: Figure,
  notch: Notch,
  less: Growth,
  more: Growth,
) {
  require less <= more
  claim if brushes(figure, notch, less) { brushes(figure, notch, more) }

  prove longest(notch, less) <= longest(notch, more)
  prove every mark in figure.marks {
    every icicle in row {
      if enters(mark, widened(icicle.box(notch, less), mark.radius)) {
        enters(mark, widened(icicle.box(notch, more), mark.radius))
      }
    }
  } by {
    larger_zone_is_entered_too(
      mark,
      widened(icicle.box(notch, less), mark.radius),
      widened(icicle.box(notch, more), mark.radius),
    )
  }
}

proof fn larger_zone_is_entered_too(mark: Mark, inner: Zone, outer: Zone) {
  require outer.left <= inner.left <= inner.right <= outer.right
  require outer.bottom <= inner.bottom <= inner.top <= outer.top
  claim if enters(mark, inner) { enters(mark, outer) }

  prove every i in 0..mark.points.size {
    if inner.is_crossed(mark.points[i], mark.point_after(i)) {
      outer.is_crossed(mark.points[i], mark.point_after(i))
    }
  } by {
    (from, to) = (mark.points[i], mark.point_after(i))
    no_crossing_is_made_up(inner, from, to)
    no_spot_is_missed(outer, from, to, way_in(inner, from, to))
  }
}
