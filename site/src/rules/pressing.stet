// Grandmother's secret. Any mark of hers that wouldn't get by is ironed down until it does.
import ./bar { Notch, fits_beneath, height, mark_fits }
import ./figure { Figure, Mark, Point }
import ./flatness { Level, mark_stays_below, stays_below, top_of }
import ./frost { Growth }
import ./icicles { brushes, longest, mark_brushes }

// She has three things to get under. Each is measured in its own way, so any one can stop a mark
// that the others let by. A mark is only ironed for those that do stop it.
type Obstacle = rival(Level) | bar(Notch) | icicles(Notch, Growth)

pub fn pressed(take drawing: Figure, to_beat: Level, notch: Notch, ice: Growth) -> Figure {
  claim stays_below(result, to_beat) and fits_beneath(result, notch)
  claim not brushes(result, notch, ice)
  claim is_only_pressed(result, old drawing, min(to_beat, height(notch) - longest(notch, ice)))

  // Near the ground, the crayon's wobble is more than her ducking can beat a rival by.
  flatter = pressed_under(drawing, :rival(to_beat))
  fitting = pressed_under(flatter, :bar(notch))

  // The icicles come last, since either of the others may bring a stroke down onto one.
  pressed_under(fitting, :icicles(notch, ice))
}

fn pressed_under(take figure: Figure, obstacle: Obstacle) -> Figure {
  spec was = old figure
  claim match obstacle {
    :rival(level) => stays_below(result, level)
      and is_only_pressed(result, was, level)
      and if stays_below(was, level) and level > 0 { result == was }
    :bar(notch) => fits_beneath(result, notch)
      and is_only_pressed(result, was, height(notch))
      and if fits_beneath(was, notch) { result == was }
    :icicles(notch, ice) => not brushes(result, notch, ice)
      and is_only_pressed(result, was, height(notch) - longest(notch, ice))
      and if fits_beneath(was, notch) { fits_beneath(result, notch) }
  }

  claim every level: Level {
    if stays_below(was, level) { stays_below(result, level) }
  }

  if not figure.marks.any(mark => obstacle.stops(mark)) { return figure }
  Figure { marks: figure.marks.map(mark => pressed_mark(mark, obstacle)) }
}

fn pressed_mark(mark: Mark, obstacle: Obstacle) -> Mark {
  claim mark_is_only_pressed(result, mark, obstacle.underside())
  claim if obstacle.stops(mark) {
    every point in result.points { point.y + result.radius < obstacle.underside() }
  } else {
    result == mark
  }

  claim match obstacle {
    :rival(level) => mark_stays_below(result, level)
    :bar(notch) => mark_fits(result, notch)
    :icicles(notch, ice) => not mark_brushes(result, notch, ice)
  }

  claim every level: Level {
    if mark_stays_below(mark, level) { mark_stays_below(result, level) }
  }

  if obstacle.stops(mark) { ironed(mark, obstacle.underside()) } else { mark }
}

fn Obstacle.stops(self, mark: Mark) -> Bool {
  match self {
    :rival(level) => top_of(mark) >= level
    :bar(notch) => not mark_fits(mark, notch)
    :icicles(notch, ice) => mark_brushes(mark, notch, ice)
  }
}

fn Obstacle.underside(self) -> Level {
  match self {
    :rival(level) => level
    :bar(notch) => height(notch)
    :icicles(notch, ice) => height(notch) - longest(notch, ice)
  }
}

// Lowers each point of a mark just enough that its wax is below the level.
fn ironed(mark: Mark, level: Level) -> Mark {
  ceiling = level - mark.radius - 1
  Mark { ..mark, points: mark.points.map(point => Point { x: point.x, y: min(point.y, ceiling) }) }
}

// It's the same drawing, except that points may have sunk as far as it takes to be below the level.
pub spec fn is_only_pressed(now: Figure, was: Figure, level: Int) -> Bool {
  now.marks.size == was.marks.size
    and every i, mark in was.marks { mark_is_only_pressed(now.marks[i], mark, level) }
}

spec fn mark_is_only_pressed(now: Mark, was: Mark, level: Int) -> Bool {
  (now.radius, now.crayon, now.style) == (was.radius, was.crayon, was.style)
    and now.points.size == was.points.size
    and every i, point in was.points {
      now.points[i].x == point.x
        and min(point.y, level - was.radius - 1) <= now.points[i].y <= point.y
    }
}
