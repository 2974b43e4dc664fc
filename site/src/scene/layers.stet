// Who is in front of whom. The cast are painted in this order, and a tap goes by it too.
import ../rules/cast { Who }
import ../rules/figure { Figure }
import ../village/resident { Resident }
import ../village/village { Village }
import ./crowd { standing }

// These go from the back to the front. The sun's sky is behind the land, and the moon's is in front
// of it, so that the night doesn't dim it. Whoever is having a go is on the path.
pub table Layer | is_on_the_green: Bool {
  day_sky       | false
  night_sky     | false
  far_side      | true
  path          | true
  near_side     | true
}

pub data Portrayal { who: Who, figure: Figure }

// Everyone in a layer as they're drawn, from the back to the front.
pub fn cast_in(village: Village, layer: Layer) -> List<Portrayal> {
  claim if layer == :path {
    result.size == village.contest.attempts.size
      and every i, attempt in village.contest.attempts { result[i].figure == attempt.figure }
  }

  if layer == :path {
    return village.contest.attempts.map(it => Portrayal { who: it.run.who, figure: it.figure })
  }

  bystanders(village)
    .filter(it => layer_of(it) == layer)
    .sorted_by(it => -it.spot.1.to_int_clamped(-999, 999))
    .map(it => Portrayal { who: it.who, figure: standing(village, it) })
}

pub fn bystanders(village: Village) -> List<Resident> {
  village.residents.filter(it => village.contest.find(it.who) is none)
}

pub fn layer_of(bystander: Resident) -> Layer {
  if bystander.is_aloft {
    return if bystander.who == :sun { :day_sky } else { :night_sky }
  }

  if bystander.spot.1 > 0.0 { :far_side } else { :near_side }
}
