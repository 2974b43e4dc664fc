import ../rules/bar { fits_beneath, height, touches }
import ../rules/calendar { Weather }
import ../rules/fill { covers }
import ../rules/flatness { top_between_ends }
import ../rules/scheme { Scheme }
import ../testing/figures { Extent, extent, is_bar_painted_at }
import ../testing/steering { about_to }
import ../testing/tapping { Tapper, tick_busily }
import ../village/village { village_at }
import ./crowd { standing }
import ./glass { glass_over }
import ./layers { bystanders, layer_of }

test "a creeper stays clear while the bar falls past it, lies in front of it and is put back" {
  set_time_limit(5m)
  var falling = 0, lying = 0, lifting = 0
  notch = each(1, 3, 15)
  for seed in 1..=3 {
    var tapper = Tapper(seed, 0.01, among: [:postman]), village = village_at(notch, seed)
    while village.day < 12 {
      if seed == 3 { tapper.tap(edit village) }
      village.tick()
      contest = village.contest
      creeper = contest.attempts.first_where(it => it.run.pace == :inching) else continue
      expect creeper.verdict == :cleared and fits_beneath(creeper.figure, contest.notch)
      if top_between_ends(creeper.figure) == 0 { continue }

      match contest.bar {
        :up => expect is_bar_painted_at(contest, height(contest.notch))
        :fallen(0..=29) => falling += 1
        :fallen(_) => {
          lying += 1
          expect extent(painted_bar(contest)).top < extent(creeper.figure).bottom
        }
        :lifting(_) => lifting += 1
      }

      if contest.bar is :fallen(10) | :lifting(10) {
        figures = figures_on_the_green(village)
        bar_at = figures.find(painted_bar(contest)) else panic("the bar isn't painted")
        expect figures[..bar_at].has(creeper.figure)
      }
    }
  }

  expect falling > 0 and lying > 0 and lifting > 0
}

test "at a wedding the bar has slid down to its new notch before Grandmother gets there" {
  notch = each(1, 2, 3, 40, 9_999)
  var village = village_at(notch, 1), ticks_beneath = 0
  while village.contest.record < notch {
    village.tick()
    if village.contest.attempts.any(it => top_between_ends(it.figure) > 0) {
      ticks_beneath += 1
      expect is_bar_painted_at(village.contest, height(notch))
    }
  }

  expect ticks_beneath > 60
}

test "everyone on the green is painted once, whether or not it's their turn" {
  set_time_limit(120s)
  var village = Village(1)
  while village.day < 12 {
    for _ in 0..200 { village.tick() }
    figures = figures_on_the_green(village)
    for it in village.residents.filter(it => not it.is_aloft) {
      attempt = village.contest.attempts.first_where(attempt => attempt.run.who == it.who)
      upright = standing(village, it)
      expect figures.count(figure => figure == upright or figure == attempt?.figure) == 1
    }
  }
}

fn is_drawn_over(upper: Figure, lower: Figure) -> Bool {
  Extent { left, right, bottom, top } = extent(lower)
  upper.marks.any(mark => {
    nearby = mark.points.filter(point => left < point.x < right and bottom < point.y < top)
    nearby.any(point => lower.marks.any(it => covers(it, point)))
  })
}

test "only the cast are painted over anyone who is standing still, even in the busiest years" {
  set_time_limit(3m)
  var village = Village(1)
  while village.day < 25 {
    for _ in 0..150 { tick_busily(edit village) }
    figures = figures_on_the_green(village)
    crowd = bystanders(village).filter(it => not it.is_aloft)
    cast = crowd.map(it => standing(village, it)) + village.contest.attempts.map(it => it.figure)
    for figure in crowd.filter(it => it.stride == 0.0).map(it => standing(village, it)) {
      for later in figures[(figures.find(figure) else panic("someone isn't painted"))..] {
        expect cast.has(later) or not is_drawn_over(later, figure)
      }
    }
  }
}

test "nothing on the green is painted on a bar that's up, except its posts" {
  set_time_limit(5m)
  var village = village_at(each(1, 6, 20, 9_999), 1)
  while village.day < 12 {
    for _ in 0..7 { village.tick() }
    contest = village.contest

    // At a wedding it's still sliding down.
    if contest.bar != :up or not is_bar_painted_at(contest, height(contest.notch)) { continue }
    on_the_bar = figures_on_the_green(village).filter(figure => touches(figure, contest.notch))
    expect on_the_bar.size == 3
    expect on_the_bar == [
      posts.far_post(contest).inked(version: village.version()),
      posts.near_post(contest).inked(version: village.version()),
      painted_bar(contest),
    ]
  }
}

test "the mangle and the bottle are painted all through their go, clear of the bar and bystanders" {
  set_time_limit(120s)
  var village = about_to(:postman, each(Scheme.mangle, Scheme.tonic), :cleared)
  while village.contest.attempts.first_where(it => it.run.who == :postman) is some(attempt) {
    prop = props_of(village.next_frame_of(attempt)).inked(version: village.version())
    expect not prop.marks.is_empty() and figures_on_the_green(village).has(prop)
    expect not touches(prop, attempt.notch)
    for it in bystanders(village).filter(it => layer_of(it) == :far_side and it.stride == 0.0) {
      expect not is_drawn_over(prop, standing(village, it))
    }

    village.tick()
  }
}

test "nothing hides the shrunken postman as he passes the bottle, and the glass follows him" {
  set_time_limit(120s)
  var village = about_to(:postman, :tonic, :cleared), ticks_passing = 0
  while village.contest.attempts.first_where(it => it.run.who == :postman) is some(attempt) {
    x = attempt.run.from.sign * (village.resident(:postman)?.spot.0 else panic("no postman"))
    if 120.0 < x < 260.0 {
      ticks_passing += 1
      figures = figures_on_the_green(village)
      for later in figures[(figures.find(attempt.figure) else panic("he isn't painted")) + 1..] {
        expect not is_drawn_over(later, attempt.figure) and not is_drawn_over(attempt.figure, later)
      }

      expect glass_over(village)?.size == 1.0
    }

    village.tick()
  }

  expect ticks_passing > 25
}

// This goes by the paint alone, and knows nothing of the judge's boxes.
test "whoever is tapped, nobody is painted against an icicle, and the icicles are always painted" {
  set_time_limit(5m)
  notch = each(1, 2, 6, 15, 9_999)
  var tapper = Tapper(notch, 0.005), village = village_at(notch, notch), ticks_beneath = 0
  while village.day < 10 {
    tapper.tap_and_tick(edit village)
    ice = painted_icicles(village.contest)
    if ice.marks.is_empty() { continue }
    if village.ticks % 20 == 0 { expect figures_on_the_green(village).has(ice) }
    letters = village.litter.sketch(village.ticks).inked()
    expect notch > 15 or not is_drawn_over(letters, ice)
    for attempt in village.contest.attempts {
      if top_between_ends(attempt.figure) > 0 { ticks_beneath += 1 }
      expect not is_drawn_over(ice, attempt.figure) and not is_drawn_over(attempt.figure, ice)
    }
  }

  expect ticks_beneath > 100
}

test "the ribbons blow in that day's wind, whatever the weather" {
  set_time_limit(120s)
  var village = Village(7), seen = Set<Weather>()
  while village.day < 12 {
    for _ in 0..400 { village.tick() }
    breeze = match village.weather() {
      :windy => 0.7
      :rainy => 0.2
      :sunny | :cloudy | :snowy => 0.0
    }

    (all, seconds) = (village.contest.ribbons, village.seconds())
    figures = figures_on_the_green(village)
    for hung in [ribbons.on_posts(all, seconds, breeze), ribbons.on_strings(all, seconds, breeze)] {
      expect figures.has(hung.inked(version: village.version()))
    }

    seen.add(village.weather())
  }

  expect seen.size == Weather.all.size
}
