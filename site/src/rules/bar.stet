// Where the bar is, and what it means to touch it or to fit beneath it.
import ./area { Area, enters, larger_area_is_entered_too }
import ./figure { Coordinate, Figure, Mark, Point, farthest }
import ./fill { covers }

part contact

pub const half_length = 76_000
pub const thickness = 9_000
pub const last_notch = 9_999

// Notches are counted down the posts. The first wedding is won at notch 1.
pub type Notch = Int where 0 <= it <= last_notch

// The height of the bar's underside. The notches get closer together as they near the ground.
pub fn height(notch: Notch) -> Int {
  claim 2_000 < result <= 180_001

  12_001 + 168_000 / (notch + 1) - notch
}

pub proof fn later_notches_are_lower(earlier: Notch, later: Notch) {
  claim if earlier < later { height(later) < height(earlier) }
}

fn on_bar(notch: Notch) -> Area {
  underside = height(notch)
  Area { left: -half_length, right: half_length, bottom: underside, top: underside + thickness }
}

fn on_or_over_bar(notch: Notch) -> Area { Area { ..on_bar(notch), top: farthest } }

// A shape whose outline misses the bar colors in all of the bar or none, so one spot settles that.
pub fn touches(figure: Figure, notch: Notch) -> Bool {
  (area, spot) = (on_bar(notch), middle(notch))
  figure.marks.any(mark => enters(mark, area) or covers(mark, spot))
}

fn middle(notch: Notch) -> Point { Point { x: 0, y: height(notch) } }

// Whether all of the figure that's between the bar's ends is lower than the bar.
pub fn fits_beneath(figure: Figure, notch: Notch) -> Bool {
  area = on_or_over_bar(notch)
  figure.marks.all(mark => not enters(mark, area))
}

pub fn mark_fits(mark: Mark, notch: Notch) -> Bool { not enters(mark, on_or_over_bar(notch)) }
