// Everything that stands on the green, as the figures to paint from the back to the front.
import ../rules/bar { half_length }
import ../rules/contest { Contest }
import ../rules/figure { Figure }
import ../village/acts { props_of }
import ../village/village { Village }
import ./crowd { far_side, near_side, standing }
import ./ice { drips, painted_icicles, shards }
import ./posts
import ./ribbons
import ./signs
import ./striped_bar { painted_bar }
import ./weather { wind }

pub fn figures_on_the_green(village: Village) -> List<Figure> {
  // These are the very figures that were judged. The bar goes in front of them all, so it's on the
  // near side of a creeper as it falls or is lifted.
  claim any bar_at, bar in result {
    bar == painted_bar(village.contest) and every attempt in village.contest.attempts {
      any at in 0..bar_at { result[at] == attempt.figure }
    }
  }

  claim result.has(painted_icicles(village.contest))

  var figures = behind_the_path(village)
  figures.append(village.contest.attempts.map(attempt => attempt.figure))
  figures.append(props(village))
  figures.push(village.litter.sketch(village.ticks).inked())
  figures.push(posts.near_post(village.contest).inked(version: village.version()))
  figures.push(painted_icicles(village.contest))
  figures.push(painted_bar(village.contest))
  figures.append(in_front_of_the_bar(village))
  figures
}

fn behind_the_path(village: Village) -> List<Figure> {
  // The strings run back to the trees, so they're behind everyone.
  strings = ribbons.on_strings(village.contest.ribbons, village.seconds(), wind(village.weather()))
  var figures: List<Figure> = [strings.inked(version: village.version())]
  figures.append(far_side(village).map(it => standing(village, it)))
  figures.push(posts.far_post(village.contest).inked(version: village.version()))
  figures.push(drips(village).inked(wobble: 0.3))
  figures
}

fn props(village: Village) -> List<Figure> {
  village.contest.attempts.map(
    it => props_of(village.next_frame_of(it)).inked(version: village.version())
  )
}

fn in_front_of_the_bar(village: Village) -> List<Figure> {
  contest = village.contest
  (seconds, version) = (village.seconds(), village.version())
  var figures: List<Figure> = [
    ribbons.on_posts(contest.ribbons, seconds, wind(village.weather())).inked(version: version),
    shards(contest).inked(version: version),
    posts.birds(contest, seconds).inked(version: version),
  ]

  figures.append(near_side(village).map(it => standing(village, it)))
  figures.push(signs.record_board(contest.record).inked(wobble: 0.5))
  figures.push(signs.clonk(contest.bar).inked(version: version))
  figures
}

// This is what someone watching sees. While the bar is up, all of its paint is higher than all
// that's between its ends of anyone who is still clear.
pub proof fn daylight_shows_under_the_painted_bar(contest: Contest) {
  require contest.bar == :up
  claim every attempt in contest.attempts {
    attempt.verdict != :cleared or is_lower(attempt.figure, painted_bar(contest))
  }
}

spec fn is_lower(figure: Figure, bar: Figure) -> Bool {
  every mark in figure.marks {
    every point in mark.points {
      point.x.abs() - mark.radius > half_length or is_above(bar, point.y + mark.radius)
    }
  }
}

spec fn is_above(figure: Figure, level: Int) -> Bool {
  every mark in figure.marks {
    every point in mark.points { point.y - mark.radius > level }
  }
}
