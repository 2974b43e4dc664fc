// The magnifying glass, which is held up in the sky while someone is too flat to make out.
import math { tau }
import ../crayon/curves { Spot }
import ../crayon/sketch { Sketch }
import ../rules/figure { Figure }
import ../village/village { Village }

pub const power = 3.0

// A phone shows 350 cm either side of the bar. The lens is off center, to leave room for the
// handle.
pub const middle: Spot = (-28, 368)
const half_width = 305.0
const half_height = 132.0

// `focus` is the spot on the green that's in the middle of the lens. The glass grows to its full
// `size` of 1 as it appears, but its power never changes.
pub data Glass { focus: Spot, size: F64 }

pub fn glass_over(village: Village) -> Glass? {
  runner = try village.resident(try village.closeup.subject())
  Glass { focus: (runner.spot.0, 17), size: village.closeup.size() }
}

// It's a reading glass, between an oval and a box, so that someone lying flat fits from end to end.
pub fn Glass.lens(self) -> List<Spot> {
  List.filled_by(65, i => {
    (across, up) = ((tau * F64(i) / 64.0).cos(), (tau * F64(i) / 64.0).sin())
    reach = @size / (across.abs().pow(2.6) + up.abs().pow(2.6)).pow(1.0 / 2.6)
    (middle.0 + reach * half_width * across, middle.1 + reach * half_height * up)
  })
}

// This is painted first, and the enlargement then covers all but its rim and its handle.
pub fn Glass.figure(self) -> Figure {
  var handle = Sketch()
  handle.limb(:gold, [(270, -62), (305, -78)], 13)
  handle.limb(:brown, [(312, -81), (415, -128)], 24)
  handle.line(:tan, [(318, -78), (408, -119)], width: 4)

  var sketch = handle.scaled(@size, @size).moved(middle.0, middle.1)
  sketch.line(:black, @lens(), width: 25.0 * @size)
  sketch.line(:gold, @lens(), width: 19.0 * @size)
  sketch.line(:brown, @lens(), width: 4)
  sketch.shape(:frost, @lens())
  sketch.inked()
}

pub fn Glass.gleam(self) -> Figure {
  var sketch = Sketch()
  sketch.curve(:white, [(-272, 40), (-240, 80), (-185, 101)], width: 7)
  sketch.line(:white, [(-165, 106), (-148, 109)], width: 7)
  sketch.scaled(@size, @size).moved(middle.0, middle.1).inked()
}
