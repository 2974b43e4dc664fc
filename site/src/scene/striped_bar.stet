// The bar as it's painted. It's drawn in the judge's own units, without any wobble.
import ../crayon/curves { ramp, turn }
import ../crayon/sketch { in_cm, in_units }
import ../rules/bar { half_length, height, thickness }
import ../rules/contest { Contest, lifting_time }
import ../rules/figure { Figure, Mark, Point }

// A fallen bar lies on the grass in front of the path, which is lower down the picture.
const on_the_grass = -46_000

const outline_radius = 1_200

type Underside = Int where on_the_grass <= it <= 180_001

pub fn painted_bar(contest: Contest) -> Figure {
  claim if contest.bar is not :fallen(_) { is_bar_at(result, bar_level(contest)) }

  level = bar_level(contest)
  :fallen(ticks) = contest.bar else return level_bar(level)
  tilt = 0.4 * (F64(ticks) * 0.3).sin() * ramp(F64(ticks), 30, 0)
  if tilt == 0.0 { level_bar(level) } else { tilted(level_bar(0), tilt, level) }
}

// The figure is a red rectangle of just the bar's size, and none of its wax strays outside that.
pub spec fn is_bar_at(figure: Figure, underside: Int) -> Bool {
  body = figure.marks.first() else return false
  (end, low, high) =
    (half_length - body.radius, underside + body.radius, underside + thickness - body.radius)
  body.style == :shape
    and body.crayon == :red
    and body.points.size == 4
    and (every i, corner in [(-end, low), (end, low), (end, high), (-end, high)] {
      (body.points[i].x, body.points[i].y) == corner
    })
    and every mark in figure.marks { is_inside_bar(mark, underside) }
}

spec fn is_inside_bar(mark: Mark, underside: Int) -> Bool {
  every point in mark.points {
    point.x.abs() + mark.radius <= half_length
      and underside + mark.radius <= point.y <= underside + thickness - mark.radius
  }
}

// A bar that's up is where it's judged to be, except that it slides down to there at a wedding.
pub fn bar_level(contest: Contest) -> Underside {
  claim if contest.bar == :up { height(contest.notch) <= result <= height(contest.record) }

  level = height(contest.notch)
  match contest.bar {
    :up => part_way(level, height(contest.record), 1.0 - lowering(contest))
    :fallen(ticks) => part_way(on_the_grass, level, bounce(F64(ticks)))
    :lifting(ticks) => part_way(on_the_grass, level, ramp(F64(ticks), 0, F64(lifting_time - 8)))
  }
}

fn part_way(low: Underside, high: Underside, amount: F64) -> Underside {
  low + (F64(high - low) * amount).to_int_clamped(0, high - low)
}

// The bar slides down to a new notch while Grandmother is still walking up to it.
fn lowering(contest: Contest) -> F64 { ramp(F64(contest.attempts.first()?.step else 0), 0, 170) }

// How much of its height a dropped bar has left.
fn bounce(ticks: F64) -> F64 {
  max(max(1.0 - (ticks / 14.0).powi(2), 0.14 * (1.0 - ((ticks - 19.0) / 5.0).powi(2))), 0.0)
}

fn level_bar(underside: Underside) -> Figure {
  claim is_bar_at(result, underside)

  end = half_length - outline_radius
  (low, high) = (underside + outline_radius, underside + thickness - outline_radius)
  body = Mark {
    points: [
      Point { x: -end, y: low },
      Point { x: end, y: low },
      Point { x: end, y: high },
      Point { x: -end, y: high },
    ],
    radius: outline_radius,
    crayon: :red,
    style: :shape,
  }

  var marks: List<Mark> = [body]
  y = underside + thickness / 2
  for i in -2..3 {
    points: List<Point> = [Point { x: 28_000 * i - 5_000, y }, Point { x: 28_000 * i + 5_000, y }]
    marks.push(Mark { points, radius: 2_300, crayon: :white, style: :line })
  }

  Figure { marks }
}

// Turns a figure about the origin, and then raises it.
fn tilted(take figure: Figure, angle: F64, rise: Int) -> Figure {
  for edit mark in figure.marks {
    for edit point in mark.points {
      (x, y) = turn((in_cm(point.x), in_cm(point.y)), angle)
      point = Point { x: in_units(x), y: in_units(y + in_cm(rise)) }
    }
  }

  figure
}
