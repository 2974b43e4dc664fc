// The icicles on the bar: where they hang, and whether a drawing brushes one.
import ./area { Area, enters, larger_area_is_entered_too }
import ./bar { Notch, a_touch_is_wax_on_the_bar, half_length, height, touches }
import ./figure { Figure, Mark, Point }
import ./frost { Growth, full_grown }

part brushing

type Place = Int where -55_000 <= it <= 55_000
type Percent = Int where 50 <= it <= 100

// Its length is a percentage of the longest's.
data Icicle { x: Place, percent: Percent }

const row: List<Icicle> = [
  Icicle { x: -52_000, percent: 72 },
  Icicle { x: -36_000, percent: 91 },
  Icicle { x: -20_000, percent: 56 },
  Icicle { x: -2_000, percent: 100 },
  Icicle { x: 14_000, percent: 65 },
  Icicle { x: 33_000, percent: 84 },
  Icicle { x: 51_000, percent: 60 },
]

pub fn longest(notch: Notch, growth: Growth) -> Int {
  claim 0 <= result <= height(notch) / 4
  claim if growth == 0 { result == 0 }
  claim if growth == full_grown { result == height(notch) / 4 }

  height(notch) * growth / (4 * full_grown)
}

// The slim box that each icicle is drawn in.
pub fn icicles(notch: Notch, growth: Growth) -> List<Area> {
  claim result.size == if growth == 0 { 0 } else { 7 }
  claim every box in result {
    box.top == height(notch)
      and 0 < box.top - box.bottom <= longest(notch, growth)
      and -half_length < box.left < box.right < half_length
  }

  if growth == 0 { [] } else { row.map(icicle => icicle.box(notch, growth)) }
}

fn Icicle.box(self, notch: Notch, growth: Growth) -> Area {
  length = longest(notch, growth) * @percent / 100
  half_width = min(length, 2_500 + length / 8)
  Area {
    left: @x - half_width,
    right: @x + half_width,
    bottom: height(notch) - length,
    top: height(notch),
  }
}

// A shape can't color in an icicle without crossing it or touching the bar, so only strokes matter.
pub fn brushes(figure: Figure, notch: Notch, growth: Growth) -> Bool {
  figure.marks.any(mark => mark_brushes(mark, notch, growth))
}

pub fn mark_brushes(mark: Mark, notch: Notch, growth: Growth) -> Bool {
  growth > 0 and row.any(icicle => enters(mark, icicle.box(notch, growth)))
}
