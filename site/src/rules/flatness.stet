// How flat someone goes, which is measured at the points of their drawing between the bar's ends.
import ./bar { half_length }
import ./figure { Figure, Mark, Point, farthest, widest_radius }

// No wax is as high as this.
pub const sky_high = farthest + widest_radius + 1

pub type Level = Int where 0 <= it <= sky_high

pub spec fn stays_below(figure: Figure, level: Int) -> Bool {
  every mark in figure.marks { mark_stays_below(mark, level) }
}

pub spec fn mark_stays_below(mark: Mark, level: Int) -> Bool {
  every point in mark.points { point.x.abs() > half_length or point.y + mark.radius < level }
}

// It's the same drawing, except that points may have sunk as far as it takes to be below the level.
pub spec fn is_only_pressed(now: Figure, was: Figure, level: Int) -> Bool {
  now.marks.size == was.marks.size
    and every i, mark in was.marks { mark_is_only_pressed(now.marks[i], mark, level) }
}

pub spec fn mark_is_only_pressed(now: Mark, was: Mark, level: Int) -> Bool {
  (now.radius, now.crayon, now.style) == (was.radius, was.crayon, was.style)
    and now.points.size == was.points.size
    and every i, point in was.points {
      now.points[i].x == point.x
        and min(point.y, level - was.radius - 1) <= now.points[i].y <= point.y
    }
}

// This is 0 if nothing is above the ground there.
pub fn top_between_ends(figure: Figure) -> Level {
  claim stays_below(figure, result + 1)
  claim result == 0 or not stays_below(figure, result)

  var top: Level = 0
  for mark in figure.marks { top = max(top, top_of(mark)) }
  top
}

fn top_of(mark: Mark) -> Level {
  claim mark_stays_below(mark, result + 1)
  claim result == 0 or not mark_stays_below(mark, result)

  var top: Level = 0
  for point in mark.points {
    if point.x.abs() <= half_length { top = max(top, point.y + mark.radius) }
  }

  top
}

// Near the ground the crayon's wobble is more than her ducking can make up for, so it's ironed out.
pub fn pressed_below(take figure: Figure, level: Level) -> Figure {
  claim stays_below(result, level) and is_only_pressed(result, old figure, level)
  claim if stays_below(old figure, level) and level > 0 { result == old figure }

  if top_between_ends(figure) < level { return figure }
  Figure { marks: figure.marks.map(mark => pressed_mark(mark, level)) }
}

fn pressed_mark(mark: Mark, level: Level) -> Mark {
  claim mark_stays_below(result, level) and mark_is_only_pressed(result, mark, level)

  if top_of(mark) < level { mark } else { ironed(mark, level) }
}

// Lowers each point of a mark just enough that its wax is below the level.
pub fn ironed(mark: Mark, level: Level) -> Mark {
  ceiling = level - mark.radius - 1
  Mark { ..mark, points: mark.points.map(point => Point { x: point.x, y: min(point.y, ceiling) }) }
}
