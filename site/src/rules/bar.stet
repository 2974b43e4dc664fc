// Where the bar is, and what it means to touch it or to fit beneath it.
import ./figure { Figure, Mark, Point, Radius, farthest }
import ./fill { all_or_none_is_covered, covers }
import ./flatness {
  Level, ironed, is_only_pressed, mark_is_only_pressed, mark_stays_below, stays_below,
}
import ./zone { Zone, taller_zone_is_crossed_too }

part contact

pub const half_length = 76_000
pub const thickness = 9_000
pub const last_notch = 9_999

// Notches are counted down the posts. The first wedding is won at notch 1.
pub type Notch = Int where 0 <= it <= last_notch

// The height of the bar's underside. The notches get closer together as they near the ground.
pub fn height(notch: Notch) -> Int {
  claim 2_000 < result <= 180_001

  12_001 + 168_000 / (notch + 1) - notch
}

pub proof fn later_notches_are_lower(earlier: Notch, later: Notch) {
  claim if earlier < later { height(later) < height(earlier) }
}

// A crayon of this radius leaves wax on the bar if its middle comes in here.
fn on_bar(notch: Notch, radius: Radius) -> Zone {
  Zone {
    left: -half_length - radius,
    right: half_length + radius,
    bottom: height(notch) - radius,
    top: height(notch) + thickness + radius,
  }
}

fn on_or_over_bar(notch: Notch, radius: Radius) -> Zone {
  Zone { ..on_bar(notch, radius), top: farthest + radius }
}

pub fn enters(mark: Mark, zone: Zone) -> Bool {
  claim result
    == any i in 0..mark.points.size { zone.is_crossed(mark.points[i], mark.point_after(i)) }

  for i, point in mark.points {
    if zone.is_crossed(point, mark.point_after(i)) { return true }
  }

  false
}

// A shape whose outline misses the bar colors in all of the bar or none, so one spot settles that.
pub fn touches(figure: Figure, notch: Notch) -> Bool {
  figure.marks.any(mark => enters(mark, on_bar(notch, mark.radius)) or covers(mark, middle(notch)))
}

fn middle(notch: Notch) -> Point { Point { x: 0, y: height(notch) } }

// Whether all of the figure that's between the bar's ends is lower than the bar.
pub fn fits_beneath(figure: Figure, notch: Notch) -> Bool {
  figure.marks.all(mark => not enters(mark, on_or_over_bar(notch, mark.radius)))
}

// This says what fitting looks like, without the zones: there's daylight over every point.
pub proof fn what_fits_shows_daylight(figure: Figure, notch: Notch) {
  require fits_beneath(figure, notch)
  claim every mark in figure.marks {
    every point in mark.points {
      point.x.abs() - mark.radius > half_length or point.y + mark.radius < height(notch)
    }
  }
}

pub proof fn what_fits_does_not_touch(figure: Figure, notch: Notch) {
  claim not (fits_beneath(figure, notch) and touches(figure, notch))

  prove every mark in figure.marks {
    if enters(mark, on_bar(notch, mark.radius)) { enters(mark, on_or_over_bar(notch, mark.radius)) }
  } by {
    prove every i in 0..mark.points.size {
      (from, to) = (mark.points[i], mark.point_after(i))
      if on_bar(notch, mark.radius).is_crossed(from, to) {
        on_or_over_bar(notch, mark.radius).is_crossed(from, to)
      }
    } by {
      taller_zone_is_crossed_too(
        on_bar(notch, mark.radius),
        farthest + mark.radius,
        mark.points[i],
        mark.point_after(i),
      )
    }
  }

  prove every mark in figure.marks {
    if not enters(mark, on_or_over_bar(notch, mark.radius)) { not covers(mark, middle(notch)) }
  } by {
    all_or_none_is_covered(mark, on_or_over_bar(notch, mark.radius), middle(notch), middle(notch))
  }
}

// Grandmother's secret. Any mark that wouldn't fit is ironed down until it does.
pub fn pressed_under(figure: Figure, notch: Notch) -> Figure {
  claim fits_beneath(result, notch)
  claim is_only_pressed(result, figure, height(notch))
  claim if fits_beneath(figure, notch) { result == figure }
  claim every level: Level {
    if stays_below(figure, level) { stays_below(result, level) }
  }

  Figure { marks: figure.marks.map(mark => pressed_mark(mark, notch)) }
}

fn pressed_mark(mark: Mark, notch: Notch) -> Mark {
  claim not enters(result, on_or_over_bar(notch, result.radius))
  claim mark_is_only_pressed(result, mark, height(notch))
  claim enters(mark, on_or_over_bar(notch, mark.radius)) or result == mark
  claim every level: Level {
    if mark_stays_below(mark, level) { mark_stays_below(result, level) }
  }

  if not enters(mark, on_or_over_bar(notch, mark.radius)) { return mark }
  ironed(mark, height(notch))
}
