// A drawing that's still being posed. It's in centimeters, and y goes up.
import math { tau }
import ../rules/crayons { Crayon }
import ../rules/figure {
  Coordinate, Figure, Mark, Point, Style, farthest, units_per_cm, widest_radius,
}
import ./curves { Spot, distance, jitter, rounded, subdivided, turn }

const outline = 2.4

data Stroke { spots: List<Spot>, width: F64, crayon: Crayon, style: Style }

pub data Bounds { left: F64, right: F64, bottom: F64, top: F64 }

pub type Part = head | hand | waist | foot

// Props are drawn to suit a peg of this size, which is a person's.
const usual_peg = 22.0

// Somewhere to fix a prop to. It moves, turns and grows with the drawing, and is never inked.
pub data Peg { part: Part, spot: Spot, tip: Spot }

pub fn Peg.size(self) -> F64 { distance(@spot, @tip) }

pub fn Peg.hang(self, take prop: Sketch) -> Sketch {
  scale = @size() / usual_peg
  angle = (@spot.0 - @tip.0).atan2(@tip.1 - @spot.1)
  prop.scaled(scale, scale).turned(angle).moved(@spot.0, @spot.1)
}

pub type Sketch { strokes: List<Stroke> = [], all_pegs: List<Peg> = [] }

pub fn Sketch.new() -> Sketch { Sketch {} }

pub fn Sketch.line(edit self, crayon: Crayon, spots: [Spot], width: F64 = outline) {
  @strokes.push(Stroke { spots: subdivided(spots), width, crayon, style: :line })
}

pub fn Sketch.curve(edit self, crayon: Crayon, spots: [Spot], width: F64 = outline) {
  @strokes.push(Stroke { spots: rounded(spots, false), width, crayon, style: :line })
}

// A thick curve with a dark edge, such as an arm or a goose's neck.
pub fn Sketch.limb(edit self, crayon: Crayon, spots: [Spot], width: F64) {
  @curve(:slate, spots, width: width + 3.2)
  @curve(crayon, spots, width: width)
}

pub fn Sketch.wash(edit self, crayon: Crayon, spots: [Spot], width: F64) {
  @strokes.push(Stroke { spots, width, crayon, style: :wash })
}

pub fn Sketch.shape(edit self, crayon: Crayon, corners: [Spot]) {
  @strokes.push(Stroke { spots: subdivided(corners), width: outline, crayon, style: :shape })
}

pub fn Sketch.box(edit self, crayon: Crayon, x: F64, y: F64, width: F64, height: F64) {
  @shape(crayon, [(x, y), (x + width, y), (x + width, y + height), (x, y + height), (x, y)])
}

pub fn Sketch.blob(edit self, crayon: Crayon, spots: [Spot], style: Style = :shape) {
  @strokes.push(Stroke { spots: rounded(spots, true), width: outline, crayon, style })
}

pub fn Sketch.oval(edit self, crayon: Crayon, x: F64, y: F64, across: F64, up: F64) {
  sides = (7.0 + max(across, up) / 2.2).to_int_clamped(8, 30)
  spots = List.filled_by(sides, side => {
    angle = tau * F64(side) / F64(sides)
    (x + across * angle.cos(), y + up * angle.sin())
  })

  @strokes.push(Stroke { spots, width: min(outline, across / 2.5), crayon, style: :shape })
}

pub fn Sketch.dot(edit self, crayon: Crayon, x: F64, y: F64, radius: F64) {
  @strokes.push(Stroke { spots: [(x, y), (x + 0.2, y)], width: 2.0 * radius, crayon, style: :line })
}

// An oval with a scalloped edge, for clouds, wool and leaves.
pub fn Sketch.puff(edit self, crayon: Crayon, x: F64, y: F64, across: F64, up: F64) {
  spots = List.filled_by(54, step => {
    angle = tau * F64(step) / 54.0 + 0.3
    swell = 0.86 + (0.2 + 0.06 * jitter(step / 6, 3)) * (tau * F64(step) / 12.0).sin().abs()
    (x + across * swell * angle.cos(), y + up * swell * angle.sin())
  })

  @strokes.push(Stroke { spots, width: outline, crayon, style: :shape })
}

// The back and forth of a hand that's coloring in, centered on x and y.
pub fn Sketch.scribble(edit self, crayon: Crayon, x: F64, y: F64, across: F64, up: F64) {
  turns = (across / 2.6).to_int_clamped(4, 200)
  hand = (x * 7.0 + y * 13.0).to_int_clamped(-99_999, 99_999)
  slant = 0.9 + 0.35 * jitter(hand, 1)
  spots = List.filled_by(turns, step => {
    swing = (if step % 2 == 0 { up } else { -up }) * (0.8 + 0.3 * jitter(hand, step))
    (
      x + across * (2.0 * F64(step) / F64(turns) - 1.0) + swing * slant + 2.0 * jitter(step, hand),
      y + swing,
    )
  })

  @wash(crayon, spots, 3.6)
}

pub fn Sketch.peg(edit self, part: Part, x: F64, y: F64, size: F64 = usual_peg) {
  @all_pegs.push(Peg { part, spot: (x, y), tip: (x, y + size) })
}

pub fn Sketch.pegs(self, part: Part) -> List<Peg> { @all_pegs.filter(peg => peg.part == part) }

pub fn Sketch.add(edit self, take other: Sketch) {
  Sketch { strokes, all_pegs } = take other
  @strokes.append(strokes)
  @all_pegs.append(all_pegs)
}

pub fn Sketch.warped(take self, warp: fn(F64, F64) -> Spot) -> Sketch {
  for edit stroke in @strokes {
    for edit spot in stroke.spots { spot = warp(spot.0, spot.1) }
  }

  for edit peg in @all_pegs {
    peg.spot = warp(peg.spot.0, peg.spot.1)
    peg.tip = warp(peg.tip.0, peg.tip.1)
  }

  self
}

pub fn Sketch.moved(take self, right: F64, up: F64) -> Sketch {
  @warped((x, y) => (x + right, y + up))
}

// A positive angle tips someone who faces right over backward.
pub fn Sketch.turned(take self, angle: F64) -> Sketch {
  (cos, sin) = turn((1.0, 0.0), angle)
  @warped((x, y) => (x * cos - y * sin, x * sin + y * cos))
}

pub fn Sketch.scaled(take self, across: F64, up: F64) -> Sketch {
  for edit stroke in @strokes { stroke.width = thinned(stroke.width, across, up) }

  @warped((x, y) => (x * across, y * up))
}

// Squashes each part toward the ground, by an amount that depends on how far across it is.
pub fn Sketch.pinched(take self, squash: fn(F64) -> F64) -> Sketch {
  for edit stroke in @strokes {
    var least = 1.0
    for (x, _) in stroke.spots { least = min(least, squash(x)) }
    stroke.width = thinned(stroke.width, 1, least)
  }

  @warped((x, y) => (x, y * squash(x)))
}

// Thick limbs have to flatten with the body, but fine lines would vanish if they did.
fn thinned(width: F64, across: F64, up: F64) -> F64 {
  thinning = (across * up).abs().sqrt()
  max(width * min(up.abs(), thinning), min(width, outline) * thinning.sqrt())
}

pub fn Sketch.bounds(self) -> Bounds {
  far = F64.max_value()
  var left = far, right = -far, bottom = far, top = -far
  for stroke in @strokes {
    radius = stroke.width / 2.0
    for (x, y) in stroke.spots {
      left = min(left, x - radius)
      right = max(right, x + radius)
      bottom = min(bottom, y - radius)
      top = max(top, y + radius)
    }
  }

  Bounds { left, right, bottom, top }
}

// Finishes the drawing with an unsteady hand. Each version wobbles in its own way, which makes the
// lines shimmer as they do in a hand-drawn film.
pub fn Sketch.inked(self, version: Int = 0, wobble: F64 = 0.7) -> Figure {
  var marks = List<Mark>()
  for number, stroke in @strokes {
    hand = number * 2 + version * 1001
    points = List.filled_by(stroke.spots.size, i => {
      (x, y) = stroke.spots[i]
      Point {
        x: in_units(x + wobble * jitter(hand, i)),
        y: in_units(y + wobble * jitter(hand + 1, i)),
      }
    })

    radius = in_units(stroke.width / 2.0).clamp(0, widest_radius)
    marks.push(Mark { points, radius, crayon: stroke.crayon, style: stroke.style })
  }

  Figure { marks }
}

pub fn in_units(cm: F64) -> Coordinate {
  (cm * F64(units_per_cm)).to_int_clamped(-farthest, farthest)
}

pub fn in_cm(units: Int) -> F64 { F64(units) / F64(units_per_cm) }
