// Whether a straight stroke passes through a rectangle, worked out exactly.
import ./figure { Point, farthest }

pub type Edge = Int where -2 * farthest <= it <= 2 * farthest

// A zone includes its edges.
pub data Zone { left: Edge, right: Edge, bottom: Edge, top: Edge }

pub fn Zone.has(self, spot: Point) -> Bool {
  @left <= spot.x <= @right and @bottom <= spot.y <= @top
}

pub fn Zone.is_crossed(self, from: Point, to: Point) -> Bool {
  claim if @left <= from.x <= @right and @bottom <= from.y <= @top { result }

  not @is_out_of_reach(from, to) and not @is_to_one_side(from, to)
}

fn Zone.is_out_of_reach(self, from: Point, to: Point) -> Bool {
  max(from.x, to.x) < @left
    or min(from.x, to.x) > @right
    or max(from.y, to.y) < @bottom
    or min(from.y, to.y) > @top
}

// A slanting stroke can come within reach of a corner and still miss it.
fn Zone.is_to_one_side(self, from: Point, to: Point) -> Bool {
  a = side_of(from, to, @left, @bottom)
  b = side_of(from, to, @left, @top)
  c = side_of(from, to, @right, @bottom)
  d = side_of(from, to, @right, @top)
  (a > 0 and b > 0 and c > 0 and d > 0) or (a < 0 and b < 0 and c < 0 and d < 0)
}

// This is positive to the left of the stroke, negative to its right, and zero in line with it.
pub fn side_of(from: Point, to: Point, x: Edge, y: Edge) -> Int {
  (to.x - from.x) * (y - from.y) - (to.y - from.y) * (x - from.x)
}

// How far along a stroke something is.
pub spec data Fraction { part: Int, whole: Int }

// Whether the spot that's this far along a stroke is in the zone.
pub spec fn holds_spot(zone: Zone, from: Point, to: Point, along: Fraction) -> Bool {
  (part, whole) = (along.part, along.whole)
  x = from.x * whole + (to.x - from.x) * part
  y = from.y * whole + (to.y - from.y) * part
  0 <= part <= whole
    and whole > 0
    and zone.left * whole <= x <= zone.right * whole
    and zone.bottom * whole <= y <= zone.top * whole
}

// No stroke slips through a zone unnoticed, even if both its ends are outside.
pub proof fn no_spot_is_missed(zone: Zone, from: Point, to: Point, along: Fraction) {
  require holds_spot(zone, from, to, along)
  claim zone.is_crossed(from, to)
}

// Nor is a stroke said to cross a zone unless some spot of it is inside.
pub proof fn no_crossing_is_made_up(zone: Zone, from: Point, to: Point) {
  require zone.left <= zone.right and zone.bottom <= zone.top and zone.is_crossed(from, to)
  claim holds_spot(zone, from, to, way_in(zone, from, to))

  along = way_in(zone, from, to)
  across = arrival(from.x, to.x, zone.left, zone.right)
  up = arrival(from.y, to.y, zone.bottom, zone.top)
  prove is_no_later(across, departure(from.y, to.y, zone.bottom, zone.top))
  prove is_no_later(up, departure(from.x, to.x, zone.left, zone.right))
  is_inside_meanwhile(from.x, to.x, zone.left, zone.right, along)
  is_inside_meanwhile(from.y, to.y, zone.bottom, zone.top, along)
}

proof fn is_inside_meanwhile(from: Int, to: Int, low: Int, high: Int, along: Fraction) {
  require low <= high and max(from, to) >= low and min(from, to) <= high
  require along.part >= 0 and along.whole > 0
  require is_no_later(arrival(from, to, low, high), along)
  require is_no_later(along, departure(from, to, low, high))
  claim low * along.whole <= from * along.whole + (to - from) * along.part <= high * along.whole
}

// A stroke is in a zone as soon as it has come both far enough across and far enough up.
pub spec fn way_in(zone: Zone, from: Point, to: Point) -> Fraction {
  across = arrival(from.x, to.x, zone.left, zone.right)
  up = arrival(from.y, to.y, zone.bottom, zone.top)
  if is_no_later(up, across) { across } else { up }
}

spec fn arrival(from: Int, to: Int, low: Int, high: Int) -> Fraction {
  if from < low { return Fraction { part: low - from, whole: to - from } }
  if from > high { return Fraction { part: from - high, whole: from - to } }
  Fraction { part: 0, whole: 1 }
}

spec fn departure(from: Int, to: Int, low: Int, high: Int) -> Fraction {
  if from < to { return Fraction { part: high - from, whole: to - from } }
  if from > to { return Fraction { part: from - low, whole: from - to } }
  Fraction { part: 1, whole: 1 }
}

spec fn is_no_later(a: Fraction, b: Fraction) -> Bool { a.part * b.whole <= b.part * a.whole }

// A stroke that misses a zone goes over every spot of it that it passes, or else under every one.
pub proof fn missed_zone_is_to_one_side(zone: Zone, from: Point, to: Point, spot: Point) {
  require not zone.is_crossed(from, to)

  spec side = side_of(from, to, spot.x, spot.y)
  claim if zone.has(spot) and min(from.x, to.x) <= spot.x <= max(from.x, to.x) and from.x != to.x {
    side != 0 and (side < 0) == (goes_over(zone, from, to) == (from.x < to.x))
  }
}

spec fn goes_over(zone: Zone, from: Point, to: Point) -> Bool {
  if zone.is_out_of_reach(from, to) { return from.y > zone.top }
  (side_of(from, to, zone.left, zone.top) < 0) == (from.x < to.x)
}
