// The little bits of geometry that the drawings are made from.
import random

pub type Spot = (F64, F64)

const jitters: List<F64> = shuffled_jitters()

fn shuffled_jitters() -> List<F64> {
  var dice = random.new(1)
  List.filled_by(1021, _ => (dice.float() * 2.0 - 1.0).round_to(3))
}

// A number from -1 to 1 that looks random, but is always the same for the same arguments.
pub fn jitter(first: Int, second: Int) -> F64 {
  jitters[(first * 37 + second * 211).floor_mod(1021)]
}

pub fn mix(from: F64, to: F64, amount: F64) -> F64 { from + (to - from) * amount }

// Eases from 0 to 1 as `value` goes from `from` to `to`.
pub fn ramp(value: F64, from: F64, to: F64) -> F64 {
  amount = ((value - from) / (to - from)).clamp(0.0, 1.0)
  amount * amount * (3.0 - 2.0 * amount)
}

pub fn between(from: Spot, to: Spot, amount: F64) -> Spot {
  (mix(from.0, to.0, amount), mix(from.1, to.1, amount))
}

pub fn distance(from: Spot, to: Spot) -> F64 {
  (across, up) = (to.0 - from.0, to.1 - from.1)
  (across * across + up * up).sqrt()
}

// The spot on a straight stretch that's nearest to the target.
pub fn nearest_between(from: Spot, to: Spot, target: Spot) -> Spot {
  if from == to { return from }
  along = (target.0 - from.0) * (to.0 - from.0) + (target.1 - from.1) * (to.1 - from.1)
  between(from, to, (along / distance(from, to).powi(2)).clamp(0.0, 1.0))
}

pub fn turn(spot: Spot, angle: F64) -> Spot {
  (cos, sin) = (angle.cos(), angle.sin())
  (spot.0 * cos - spot.1 * sin, spot.0 * sin + spot.1 * cos)
}

// Adds spots along each straight stretch, so that it can wobble and bend.
pub fn subdivided(corners: [Spot]) -> List<Spot> {
  var spots = List<Spot>()
  for i, corner in corners {
    if i > 0 {
      pieces = (distance(corners[i - 1], corner) / 14.0).to_int_clamped(1, 200)
      for piece in 1..pieces {
        spots.push(between(corners[i - 1], corner, F64(piece) / F64(pieces)))
      }
    }

    spots.push(corner)
  }

  spots
}

// A Catmull-Rom curve through the given spots.
pub fn rounded(guides: [Spot], is_loop: Bool) -> List<Spot> {
  var spots = List<Spot>()
  for i, from in guides {
    spots.push(from)
    if not is_loop and i == guides.size - 1 { break }
    before = guide_at(guides, i - 1, is_loop)
    to = guide_at(guides, i + 1, is_loop)
    after = guide_at(guides, i + 2, is_loop)
    pieces = (distance(from, to) / 7.0).to_int_clamped(2, 14)
    for piece in 1..pieces {
      t = F64(piece) / F64(pieces)
      spots.push(
        (spline(before.0, from.0, to.0, after.0, t), spline(before.1, from.1, to.1, after.1, t))
      )
    }
  }

  spots
}

fn guide_at(guides: [Spot], index: Int, is_loop: Bool) -> Spot {
  guides[if is_loop { index.floor_mod(guides.size) } else { index.clamp(0, guides.size - 1) }]
}

fn spline(before: F64, from: F64, to: F64, after: F64, t: F64) -> F64 {
  square = 2.0 * before - 5.0 * from + 4.0 * to - after
  cube = 3.0 * (from - to) + after - before
  from + 0.5 * t * (to - before + t * (square + t * cube))
}
