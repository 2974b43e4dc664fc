import ../crayon/curves { distance }
import ../rules/bar { touches }
import ../rules/cast { Who }
import ../rules/fill { covers }
import ../testing/tapping { just_before_dusk, tick_busily }
import ../village/village { Village }
import ./crowd { standing }
import ./green { figures_on_the_green }
import ./weather { wind }

fn ribbons(all: [Ribbon], seconds: F64, breeze: F64) -> Sketch {
  var sketch = on_posts(all, seconds, breeze)
  sketch.add(on_strings(all, seconds, breeze))
  sketch
}

test "each attempt has a bow in its own color" (all: List<Ribbon>) {
  plain = all.map(ribbon => Ribbon { ..ribbon, is_record: false })
  bows = ribbons(plain, 0, 0).inked().marks.filter(mark => mark.style == :shape)
  expect bows.map(bow => bow.crayon) == all.map(ribbon => ribbon.who.ribbon)
}

const curly = Ribbon { who: :dog, verdict: :cleared, notch: 1, is_record: false }

test "a knock leaves a zigzag, any other go leaves curls, and only a record has a rosette" (
  ribbon: Ribbon,
) {
  marks = ribbons([ribbon], 0, 0).inked().marks
  expect (marks[0].points.size < 15) == (ribbon.verdict == :knocked)
  expect marks.any(mark => mark.crayon == :gold and mark.points.size > 50) == ribbon.is_record
}

// A plain go takes 168 ticks, and a scheme 240. So at most five can start in a day, and two more
// while dusk waits for the sun. Ribbons stay up for under 13 days, which makes about 100 with the
// creepers'. Two strings a side hold more.
const room = 118

test "as long as there's room, no ribbon hides another's knot or trails on the bar" {
  for later in 0..room {
    for earlier in 0..later { expect distance(knot(earlier), knot(later)) > 15.0 }
  }

  sketch = ribbons(List.filled(room, curly), F64(each(0..20)) / 10.0, 0.7)
  expect not touches(sketch.inked(), 1) and sketch.bounds().bottom > 105.0
}

test "the busiest year has room for all its ribbons, and they're all painted" {
  set_time_limit(5m)
  var village = Village(1), fullest = Village(1)
  (sun_at, other) = (each(480, just_before_dusk), each(Who.grandmother, Who.geese))
  while village.day < 26 {
    tick_busily(edit village, sun_at: sun_at, other: other)
    if village.contest.ribbons.size > fullest.contest.ribbons.size { fullest = village }
  }

  all = fullest.contest.ribbons
  expect 66 < all.size <= room
  (seconds, breeze) = (fullest.seconds(), wind(fullest.weather()))
  for sketch in [on_posts(all, seconds, breeze), on_strings(all, seconds, breeze)] {
    expect figures_on_the_green(fullest).has(sketch.inked(version: fullest.version()))
  }
}

test "no ribbon hangs over the vicar at the wedding that ends a busy year" {
  set_time_limit(120s)
  var village = Village(1)
  while village.contest.ribbons.size < 88 { tick_busily(edit village) }
  vicar = standing(village, village.resident(:vicar) else panic("no vicar"))
  figures = figures_on_the_green(village)
  later = figures[(figures.find(vicar) else panic("he isn't painted")) + 1..]
  curls = later.flat_map(figure => figure.marks).filter(mark => mark.crayon == :purple)
  expect not curls.any(curl => curl.points.any(point => vicar.marks.any(it => covers(it, point))))
}

test "both rosettes are on the posts at the second wedding, and no ribbon is lost to make room" {
  set_time_limit(120s)
  var village = Village(7)
  while village.contest.record < 2 { village.tick() }
  all = village.contest.ribbons
  expect all.size == 40 and all[39].is_record

  marks = ribbons(all, 0, 0).inked().marks
  rosettes = marks.filter(mark => mark.crayon == :gold and mark.points.size > 50)
  expect rosettes.size == 2
  expect rosettes.all(it => it.points.all(point => (point.x.abs() - 67_000).abs() < 20_000))
  for ribbon in all {
    expect as_hung(all).count(it => it == ribbon) == all.count(it => it == ribbon)
  }
}
