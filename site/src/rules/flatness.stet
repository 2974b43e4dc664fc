// How flat someone goes, which is measured at the points of their drawing between the bar's ends.
import ./bar { half_length }
import ./figure { Figure, Mark, farthest, widest_radius }

// No wax is as high as this.
pub const sky_high = farthest + widest_radius + 1

pub type Level = Int where 0 <= it <= sky_high

pub spec fn stays_below(figure: Figure, level: Int) -> Bool {
  every mark in figure.marks { mark_stays_below(mark, level) }
}

pub spec fn mark_stays_below(mark: Mark, level: Int) -> Bool {
  every point in mark.points { point.x.abs() > half_length or point.y + mark.radius < level }
}

// This is 0 if nothing is above the ground there.
pub fn top_between_ends(figure: Figure) -> Level {
  claim stays_below(figure, result + 1)
  claim result == 0 or not stays_below(figure, result)

  var top: Level = 0
  for mark in figure.marks { top = max(top, top_of(mark)) }
  top
}

pub fn top_of(mark: Mark) -> Level {
  claim mark_stays_below(mark, result + 1)
  claim result == 0 or not mark_stays_below(mark, result)

  var top: Level = 0
  for point in mark.points {
    if point.x.abs() <= half_length { top = max(top, point.y + mark.radius) }
  }

  top
}
