// Everything that stands on the green, as the figures to paint from the back to the front.
import ../rules/bar { half_length }
import ../rules/contest { Contest }
import ../rules/figure { Figure }
import ../village/acts { props_of }
import ../village/village { Village }
import ./ice { drips, painted_icicles, shards }
import ./layers { Layer, Portrayal, cast_in }
import ./posts
import ./ribbons
import ./signs
import ./striped_bar { painted_bar }
import ./weather { wind }

pub fn figures_on_the_green(village: Village) -> List<Figure> {
  // These are the very figures that were judged. The bar goes in front of them all, so it's on the
  // near side of a creeper as it falls or is lifted.
  claim has_every_go_behind_the_bar(result, village.contest)
  claim result.has(painted_icicles(village.contest))

  // The strings run back to the trees, so they're behind everyone.
  strings = ribbons.on_strings(village.contest.ribbons, village.seconds(), wind(village.weather()))
  var figures: List<Figure> = [strings.inked(version: village.version())]
  for at, layer in Layer.all {
    invariant at <= Int(Layer.path)
      or (has_every_go_behind_the_bar(figures, village.contest)
        and figures.has(painted_icicles(village.contest)))

    if not layer.is_on_the_green { continue }
    figures.append(figures_of(cast_in(village, layer)))
    figures.append(just_in_front_of(layer, village))
  }

  figures
}

spec fn has_every_go_behind_the_bar(figures: [Figure], contest: Contest) -> Bool {
  any bar_at, bar in figures {
    bar == painted_bar(contest) and every attempt in contest.attempts {
      any at in 0..bar_at { figures[at] == attempt.figure }
    }
  }
}

// This moves each figure, where `map` would copy it on every frame.
fn figures_of(take cast: List<Portrayal>) -> List<Figure> {
  claim result.size == old cast.size and every i, it in old cast { result[i] == it.figure }

  var figures = List<Figure>()
  for it in take cast { figures.push(take it.figure) }
  figures
}

// What's painted over one layer of the cast, and behind the next.
fn just_in_front_of(layer: Layer, village: Village) -> List<Figure> {
  contest = village.contest
  version = village.version()
  match layer {
    :day_sky | :night_sky => []
    :far_side => [
      posts.far_post(contest).inked(version: version),
      drips(village).inked(wobble: 0.3),
    ]
    :path => around_the_bar(village)
    :near_side => [
      signs.record_board(contest.record).inked(wobble: 0.5),
      signs.clonk(contest.bar).inked(version: version),
    ]
  }
}

fn around_the_bar(village: Village) -> List<Figure> {
  claim result.has(painted_bar(village.contest)) and result.has(painted_icicles(village.contest))

  contest = village.contest
  (seconds, version) = (village.seconds(), village.version())
  var figures =
    contest.attempts.map(it => props_of(village.next_frame_of(it)).inked(version: version))
  figures.push(village.litter.sketch(village.ticks).inked())
  figures.push(posts.near_post(contest).inked(version: version))
  figures.push(painted_icicles(contest))
  figures.push(painted_bar(contest))
  figures.push(
    ribbons.on_posts(contest.ribbons, seconds, wind(village.weather())).inked(version: version)
  )
  figures.push(shards(contest).inked(version: version))
  figures.push(posts.birds(contest, seconds).inked(version: version))
  figures
}

// This is what someone watching sees. While the bar is up, all of its paint is higher than all
// that's between its ends of anyone who is still clear.
pub proof fn daylight_shows_under_the_painted_bar(contest: Contest) {
  require contest.bar == :up
  claim every attempt in contest.attempts {
    attempt.verdict != :cleared or is_lower(attempt.figure, painted_bar(contest))
  }
}

spec fn is_lower(figure: Figure, bar: Figure) -> Bool {
  every mark in figure.marks {
    every point in mark.points {
      point.x.abs() - mark.radius > half_length or is_above(bar, point.y + mark.radius)
    }
  }
}

spec fn is_above(figure: Figure, level: Int) -> Bool {
  every mark in figure.marks {
    every point in mark.points { point.y - mark.radius > level }
  }
}
