// Figures for the tests to judge, and ways to measure those that are painted.
import ../rules/contest { Contest }
import ../rules/figure { Coordinate, Figure, Mark, Point, Style }
import ../scene/striped_bar { painted_bar }

// One mark, from a crayon that's 2 cm thick.
pub fn drawn(points: [(Coordinate, Coordinate)], style: Style = :line) -> Figure {
  mark = Mark { points: points.map(((x, y)) => Point { x, y }), radius: 1_000, crayon: :red, style }
  Figure { marks: [mark] }
}

// An upright line that stands beneath the middle of the bar.
pub fn stick(top: Coordinate, bottom: Coordinate = 0) -> Figure { drawn([(0, bottom), (0, top)]) }

// How far a figure's wax reaches, in the judge's units.
pub data Extent { left: Int, right: Int, bottom: Int, top: Int }

pub fn extent(figure: Figure) -> Extent {
  far = Int.max_value()
  var left = far, right = -far, bottom = far, top = -far
  for mark in figure.marks {
    for point in mark.points {
      left = min(left, point.x - mark.radius)
      right = max(right, point.x + mark.radius)
      bottom = min(bottom, point.y - mark.radius)
      top = max(top, point.y + mark.radius)
    }
  }

  Extent { left, right, bottom, top }
}

pub fn is_bar_painted_at(contest: Contest, underside: Int) -> Bool {
  extent(painted_bar(contest))
    == Extent { left: -76_000, right: 76_000, bottom: underside, top: underside + 9_000 }
}
