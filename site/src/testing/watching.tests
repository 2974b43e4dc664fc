// Watches a village for days on end, and notes each go. On every tick, it also expects that only a
// touch drops the bar, and that bystanders keep away from it.
import ../rules/bar
import ../rules/calendar { Hour }
import ../rules/cast { Who }
import ../rules/contest { Contest, Ribbon }
import ../rules/figure { Figure }
import ../rules/frost { next_growth }
import ../rules/icicles { brushes }
import ../village/village { Village }
import ./tapping { Tapper }

// A finished attempt. `top` is the highest that any of its wax came between the bar's ends.
pub data Go {
  ribbon: Ribbon,
  began: Int,
  began_at: Hour,
  ended: Int,
  first_tick: Int,
  last_tick: Int,
  top: Int,
}

// Watches until this day dawns, and gives the goes in the order that they ended.
pub fn watch(edit village: Village, until: Int, take tapper: Tapper? = none) -> List<Go> {
  var goes = List<Go>(), starts = Map<Who, (Int, Hour, Int)>(), tops = Map<Who, Int>()
  while village.day < until {
    expect village.ticks < 2000 * until
    if edit tapper is some(visitor) { visitor.tap(edit village) }
    before = village.contest.attempts.map(attempt => attempt.run)
    earlier = village.contest
    village.tick()
    expect_only_a_touch_drops_the_bar(earlier, village)
    expect_bystanders_keep_away(village)
    for attempt in village.contest.attempts {
      who = attempt.run.who
      if not starts.has(who) { starts[who] = (village.day, village.hour, village.ticks) }
      tops[who] = max(tops.get(who) else 0, top_between_posts(attempt.figure))
    }

    for run in before.filter(run => village.contest.find(run.who) is none) {
      who = run.who
      expect village.resident(who)?.side() == run.from.opposite()
      ribbon = village.contest.ribbons.last_where(it => it.who == who) else panic("no ribbon")
      (began, began_at, first_tick) = starts.swap_remove(who) else panic("no start")
      goes.push(Go {
        ribbon,
        began,
        began_at,
        ended: village.day,
        first_tick,
        last_tick: village.ticks,
        top: tops.swap_remove(who) else 0,
      })
    }
  }

  goes
}

pub fn first_go(goes: [Go], who: Who) -> Go {
  goes.first_where(go => go.ribbon.who == who) else panic("{who.title} never had a go")
}

// This is kept apart from the judge's own measure, so that one slip can't change both.
fn top_between_posts(figure: Figure) -> Int {
  var top = 0
  for mark in figure.marks {
    for point in mark.points {
      if point.x.abs() <= 76_000 { top = max(top, point.y + mark.radius) }
    }
  }

  top
}

fn expect_only_a_touch_drops_the_bar(earlier: Contest, village: Village) {
  if earlier.bar is :fallen(_) { return }
  (now, ice) = (village.contest, next_growth(earlier.ice, village.month(), village.hour))
  expect (now.bar is :fallen(_)) == now.attempts.any(it => {
    bar.touches(it.figure, now.notch) or (earlier.bar == :up and brushes(it.figure, now.notch, ice))
  })
}

fn expect_bystanders_keep_away(village: Village) {
  for it in village.residents {
    expect village.contest.find(it.who) is not none or it.spot.0.abs() > 180.0 or it.spot.1 > 140.0
  }
}
