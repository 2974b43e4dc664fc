// The icicles on the bar: when they grow, where they hang, and what it means to brush one.
import ./area { Area, enters, larger_area_is_entered_too }
import ./bar { Notch, a_touch_is_wax_on_the_bar, half_length, height, touches }
import ./calendar { Hour, Month, day_length, noon }
import ./figure { Figure, Mark, Point }
import ./wax { has_wax_in, wax_is_found }

pub const full_grown = day_length / 3

// The icicles all grow together, by one of these on each tick. The bar is bare at 0.
pub type Growth = Int where 0 <= it <= full_grown

type Place = Int where -55_000 <= it <= 55_000
type Percent = Int where 50 <= it <= 100

// Its length is a percentage of the longest's.
data Icicle { x: Place, percent: Percent }

const row: List<Icicle> = [
  Icicle { x: -52_000, percent: 72 },
  Icicle { x: -36_000, percent: 91 },
  Icicle { x: -20_000, percent: 56 },
  Icicle { x: -2_000, percent: 100 },
  Icicle { x: 14_000, percent: 65 },
  Icicle { x: 33_000, percent: 84 },
  Icicle { x: 51_000, percent: 60 },
]

// This is how they are on a bar that hasn't fallen all winter.
pub fn most_growth(month: Month, hour: Hour) -> Growth {
  match month {
    :december => min(hour + 1, full_grown)
    :january | :february => full_grown
    :march => full_grown * max(noon - hour, 0) / noon
    else => 0
  }
}

pub fn next_growth(growth: Growth, month: Month, hour: Hour) -> Growth {
  claim result == 0 or is_icy(month, hour)
  claim if month is :december | :january | :february {
    result == min(growth + 1, full_grown)
  } else {
    result < growth or result == 0
  }

  if month.season == :winter { return min(growth + 1, full_grown) }
  min(max(growth - 1, 0), most_growth(month, hour))
}

pub spec fn is_icy(month: Month, hour: Int) -> Bool {
  month is :december | :january | :february or (month == :march and hour < noon)
}

pub fn longest(notch: Notch, growth: Growth) -> Int {
  claim 0 <= result <= height(notch) / 4
  claim if growth == 0 { result == 0 }
  claim if growth == full_grown { result == height(notch) / 4 }

  height(notch) * growth / (4 * full_grown)
}

// The slim box that each icicle is drawn in.
pub fn icicles(notch: Notch, growth: Growth) -> List<Area> {
  claim result.size == if growth == 0 { 0 } else { 7 }
  claim every box in result {
    box.top == height(notch)
      and 0 < box.top - box.bottom <= longest(notch, growth)
      and -half_length < box.left < box.right < half_length
  }

  if growth == 0 { [] } else { row.map(icicle => icicle.box(notch, growth)) }
}

fn Icicle.box(self, notch: Notch, growth: Growth) -> Area {
  length = longest(notch, growth) * @percent / 100
  half_width = min(length, 2_500 + length / 8)
  Area {
    left: @x - half_width,
    right: @x + half_width,
    bottom: height(notch) - length,
    top: height(notch),
  }
}

// A shape can't color in an icicle without crossing it or touching the bar, so only strokes matter.
pub fn brushes(figure: Figure, notch: Notch, growth: Growth) -> Bool {
  figure.marks.any(mark => mark_brushes(mark, notch, growth))
}

pub fn mark_brushes(mark: Mark, notch: Notch, growth: Growth) -> Bool {
  growth > 0 and row.any(icicle => enters(mark, icicle.box(notch, growth)))
}

// Short of touching the bar itself, a figure brushes an icicle just when it has wax in its box.
pub proof fn a_brush_is_wax_on_an_icicle(figure: Figure, notch: Notch, growth: Growth) {
  require not touches(figure, notch)
  claim brushes(figure, notch, growth) == any mark in figure.marks {
    any box in icicles(notch, growth) { has_wax_in(mark, box) }
  }

  a_touch_is_wax_on_the_bar(figure, notch)
  prove every mark in figure.marks {
    every box in icicles(notch, growth) { has_wax_in(mark, box) == enters(mark, box) }
  } by {
    wax_is_found(mark, box, Point { x: box.left, y: box.top })
  }
}

// So a thaw never brings an icicle against anyone.
pub proof fn longer_icicles_are_brushed_too(
  figure: Figure,
  notch: Notch,
  less: Growth,
  more: Growth,
) {
  require less <= more
  claim if brushes(figure, notch, less) { brushes(figure, notch, more) }

  prove longest(notch, less) <= longest(notch, more)
  prove every mark in figure.marks {
    every icicle in row {
      if enters(mark, icicle.box(notch, less)) { enters(mark, icicle.box(notch, more)) }
    }
  } by {
    larger_area_is_entered_too(mark, icicle.box(notch, less), icicle.box(notch, more))
  }
}
