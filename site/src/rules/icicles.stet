// The icicles on the bar: when they grow, where they hang, and what it means to brush one.
import ./bar { Notch, enters, fits_beneath, height }
import ./calendar { Hour, Month, day_length, noon }
import ./figure { Figure, Mark, Radius }
import ./flatness { Level, ironed, is_only_pressed, stays_below }
import ./zone { Zone }

pub const full_grown = day_length / 3

// The icicles all grow together, by one of these on each tick. The bar is bare at 0.
pub type Growth = Int where 0 <= it <= full_grown

type Place = Int where -55_000 <= it <= 55_000
type Percent = Int where 50 <= it <= 100

// Its length is a percentage of the longest's.
data Icicle { x: Place, percent: Percent }

const row: List<Icicle> = [
  Icicle { x: -52_000, percent: 72 },
  Icicle { x: -36_000, percent: 91 },
  Icicle { x: -20_000, percent: 56 },
  Icicle { x: -2_000, percent: 100 },
  Icicle { x: 14_000, percent: 65 },
  Icicle { x: 33_000, percent: 84 },
  Icicle { x: 51_000, percent: 60 },
]

// This is how they are on a bar that hasn't fallen all winter.
pub fn most_growth(month: Month, hour: Hour) -> Growth {
  match month {
    :december => min(hour, full_grown)
    :january | :february => full_grown
    :march => full_grown * max(noon - hour, 0) / noon
    else => 0
  }
}

pub fn next_growth(growth: Growth, month: Month, hour: Hour) -> Growth {
  change = if month.season == :winter { 1 } else { -1 }
  (growth + change).clamp(0, most_growth(month, hour))
}

pub fn longest(notch: Notch, growth: Growth) -> Int { height(notch) * growth / (4 * full_grown) }

// The slim box that each icicle is drawn in.
pub fn icicles(notch: Notch, growth: Growth) -> List<Zone> {
  if growth == 0 { [] } else { row.map(icicle => icicle.box(notch, growth)) }
}

fn Icicle.box(self, notch: Notch, growth: Growth) -> Zone {
  length = longest(notch, growth) * @percent / 100
  half_width = min(length, 2_500 + length / 8)
  Zone {
    left: @x - half_width,
    right: @x + half_width,
    bottom: height(notch) - length,
    top: height(notch),
  }
}

// A shape can't color in an icicle without crossing it or touching the bar, so only strokes matter.
pub fn brushes(figure: Figure, notch: Notch, growth: Growth) -> Bool {
  figure.marks.any(mark => mark_brushes(mark, notch, growth))
}

fn mark_brushes(mark: Mark, notch: Notch, growth: Growth) -> Bool {
  growth > 0 and row.any(icicle => enters(mark, widened(icicle.box(notch, growth), mark.radius)))
}

// A crayon of this radius leaves wax in the box if its middle comes in here.
fn widened(box: Zone, radius: Radius) -> Zone {
  Zone {
    left: box.left - radius,
    right: box.right + radius,
    bottom: box.bottom - radius,
    top: box.top + radius,
  }
}

// Any mark of Grandmother's that would brush an icicle is ironed down below the longest.
pub fn pressed_under_ice(take figure: Figure, notch: Notch, growth: Growth) -> Figure {
  if not brushes(figure, notch, growth) { return figure }
  Figure { marks: figure.marks.map(mark => pressed_mark(mark, notch, growth)) }
}

fn pressed_mark(mark: Mark, notch: Notch, growth: Growth) -> Mark {
  if not mark_brushes(mark, notch, growth) { return mark }
  ironed(mark, height(notch) - longest(notch, growth))
}
