// Everyone who isn't at the bar, and who is under the pointer.
import ../cast/portraits { portrait }
import ../cast/pose { Pose }
import ../crayon/curves { Spot, distance, nearest_between }
import ../crayon/sketch { Sketch, in_cm, in_units }
import ../rules/cast { Who }
import ../rules/figure { Figure, Point }
import ../rules/fill { covers }
import ../schemes/stunt { head_of }
import ../village/resident { Resident }
import ../village/village { Village }
import ./glass { glass_over }
import ./signs { light_bulb }

// A tap this close to someone's crayon counts, so that a finger needn't hit a stem exactly.
const fingertip = 32.0

// These are listed from the back of the green to the front.
fn bystanders(village: Village) -> List<Resident> {
  village.residents
    .filter(it => village.contest.find(it.who) is none)
    .sorted_by(it => -it.spot.1.to_int_clamped(-999, 999))
}

// These are painted behind anyone who is at the bar, and those on the near side in front.
pub fn far_side(village: Village) -> List<Resident> {
  bystanders(village).filter(it => not it.is_aloft and it.spot.1 > 0.0)
}

pub fn near_side(village: Village) -> List<Resident> {
  bystanders(village).filter(it => not it.is_aloft and it.spot.1 <= 0.0)
}

pub fn standing(village: Village, resident: Resident) -> Figure {
  pose = village.pose_of(resident)
  (x, y) = resident.spot
  size = (1.0 - y / 650.0).clamp(0.8, 1.0)
  hop = if resident.mood == :glad { 9.0 * pose.sway(9).abs() } else { 0.0 }
  var sketch = portrait(resident.who, pose, village.couple)
  if village.has_scheme(resident.who) { sketch.add(bright_idea(resident.who, sketch, pose)) }
  sketch.scaled(resident.facing.sign * size, size)
    .moved(x, y + hop)
    .inked(version: village.version())
}

// The sun and the moon have theirs beside them, since overhead could be out of the picture.
fn bright_idea(who: Who, schemer: Sketch, pose: Pose) -> Sketch {
  bulb = light_bulb(pose.sway(6))
  bounds = schemer.bounds()
  if who.lives_in_the_sky() { return bulb.turned(0.5).moved(bounds.left - 2.0, 68) }

  // The hare and the hedgehog stand just behind the leading goose, and the cow behind the last. A
  // smaller bulb fits between them, over the third.
  if who == :geese { return bulb.scaled(0.8, 0.8).moved(-6, bounds.top) }
  bulb.moved(head_of(schemer).spot.0, bounds.top + 2.0)
}

// This is whoever is painted on top there, or else whoever is nearest. On the glass, it's nobody.
pub fn who_is_at(village: Village, spot: Spot) -> Who? {
  if glass_over(village) is some(held) and gap_to(held.figure(), spot) == 0.0 { return none }
  var nearest: Who? = none, least = fingertip
  for (who, figure) in back_to_front(village) {
    gap = gap_to(figure, spot)
    if gap <= least and village.can_send(who) {
      nearest = who
      least = gap
    }
  }

  nearest
}

fn back_to_front(village: Village) -> List<(Who, Figure)> {
  behind = village.residents.filter(it => it.is_aloft) + far_side(village)
  behind.map(it => (it.who, standing(village, it)))
    + village.contest.attempts.map(it => (it.run.who, it.figure))
    + near_side(village).map(it => (it.who, standing(village, it)))
}

// This is 0 anywhere on the figure's wax.
fn gap_to(figure: Figure, spot: Spot) -> F64 {
  var least = F64.infinity()
  for mark in figure.marks {
    if covers(mark, Point { x: in_units(spot.0), y: in_units(spot.1) }) { return 0.0 }
    for i, point in mark.points {
      tip = nearest_between(spot_of(point), spot_of(mark.point_after(i)), spot)
      least = min(least, distance(tip, spot) - in_cm(mark.radius))
    }
  }

  max(least, 0.0)
}

fn spot_of(point: Point) -> Spot { (in_cm(point.x), in_cm(point.y)) }
