// Who is under the pointer.
import ../crayon/curves { Spot, distance, nearest_between }
import ../crayon/sketch { in_cm, in_units }
import ../rules/cast { Who }
import ../rules/figure { Figure, Point }
import ../rules/fill { covers }
import ../village/village { Village }
import ./glass { glass_over }
import ./layers { Layer, Portrayal, cast_in }

// A tap this close to someone's crayon counts, so that a finger needn't hit a stem exactly.
const fingertip = 32.0

// This is whoever is painted on top there, or else whoever is nearest. On the glass, it's nobody.
pub fn who_is_at(village: Village, spot: Spot) -> Who? {
  if glass_over(village) is some(held) and gap_to(held.figure(), spot) == 0.0 { return none }
  var nearest: Who? = none, least = fingertip
  for Portrayal { who, figure } in Layer.all.flat_map(layer => cast_in(village, layer)) {
    gap = gap_to(figure, spot)
    if gap <= least and village.can_send(who) {
      nearest = who
      least = gap
    }
  }

  nearest
}

// This is 0 anywhere on the figure's wax.
pub fn gap_to(figure: Figure, spot: Spot) -> F64 {
  var least = F64.infinity()
  for mark in figure.marks {
    if covers(mark, Point { x: in_units(spot.0), y: in_units(spot.1) }) { return 0.0 }
    for i, point in mark.points {
      tip = nearest_between(spot_of(point), spot_of(mark.point_after(i)), spot)
      least = min(least, distance(tip, spot) - in_cm(mark.radius))
    }
  }

  max(least, 0.0)
}

fn spot_of(point: Point) -> Spot { (in_cm(point.x), in_cm(point.y)) }
