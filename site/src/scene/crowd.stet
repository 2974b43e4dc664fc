// Everyone who isn't at the bar, and who is under the pointer.
import ../cast/portraits { portrait }
import ../crayon/curves { Spot, distance }
import ../crayon/sketch { Sketch, in_cm }
import ../rules/cast { Who }
import ../rules/figure { Figure }
import ../village/resident { Resident }
import ../village/village { Village }

// A tap this close to someone's crayon counts, so that a finger needn't hit a stem exactly.
const fingertip = 32.0

// These are listed from the back of the green to the front.
pub fn bystanders(village: Village) -> List<Resident> {
  village.residents
    .filter(it => village.contest.find(it.who) is none)
    .sorted_by(it => -it.spot.1.to_int_clamped(-999, 999))
}

pub fn standing(village: Village, resident: Resident) -> Figure {
  pose = village.pose_of(resident)
  (x, y) = resident.spot
  size = (1.0 - y / 650.0).clamp(0.8, 1.0)
  hop = if resident.mood == :glad { 9.0 * pose.sway(9).abs() } else { 0.0 }
  portrait(resident.who, pose, village.couple)
    .scaled(resident.facing.sign * size, size)
    .moved(x, y + hop)
    .inked(version: village.version())
}

pub fn who_is_at(village: Village, spot: Spot) -> Who? {
  var nearest: Who? = none, least = fingertip
  for resident in village.residents {
    if not village.can_send(resident.who) or distance(resident.spot, spot) > 260.0 { continue }
    gap = match village.contest.find(resident.who) {
      some(index) => gap_to(village.contest.attempts[index].figure, spot)
      none => gap_to(standing(village, resident), spot)
    }

    if gap < least {
      nearest = resident.who
      least = gap
    }
  }

  nearest
}

fn gap_to(figure: Figure, spot: Spot) -> F64 {
  var least = F64.infinity()
  for mark in figure.marks {
    for point in mark.points {
      least = min(least, distance((in_cm(point.x), in_cm(point.y)), spot))
    }
  }

  least
}
