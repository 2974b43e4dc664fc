import ../rules/bar { Notch }
import ../rules/contest { contest_at }
import ../testing/tapping { Tapper }
import ../testing/watching { first_go, watch }

// These two set a village's fields, so they can't be with the other helpers in testing/.

// A village whose opening wedding takes the bar down to this notch, to save waiting years for it.
pub fn village_at(notch: Notch, seed: Int) -> Village {
  Village { ..Village(seed), contest: contest_at(notch - 1) }
}

// A village whose calendar has jumped ahead, with nothing else changed.
pub fn village_on(day: Int, hour: Hour, seed: Int) -> Village {
  Village { ..Village(seed), day, hour }
}

test "left alone, a year goes as the story says" {
  set_time_limit(120s)
  var village = Village(each(1, 2))
  goes = watch(edit village, 12)
  expect goes[0].ribbon
    == Ribbon { who: :grandmother, verdict: :cleared, notch: 1, is_record: true }
  expect village.contest.ribbons == goes.map(go => go.ribbon)
  expect Who.all.all(who => goes.any(go => go.ribbon.who == who))

  // Grandmother goes once a day and two challengers do too, and then there are the two creepers.
  expect goes.size == 12 * 3 + 2
  expect calendar.month_of(first_go(goes, :sun).began) == :december
  for creeper in [first_go(goes, :snowman), first_go(goes, :sunflowers)] {
    expect creeper.ribbon.verdict == :cleared and creeper.ended - creeper.began >= 2
  }
}

test "left alone, every year stays under six minutes and nobody loses a go" {
  set_time_limit(5m)
  var village = Village(each(1, 7))
  for year in 1..=8 {
    start = village.ticks
    goes = watch(edit village, 12 * year)
    expect village.ticks - start < 6 * 60 * ticks_per_second
    expect Who.all.all(who => goes.any(go => go.ribbon.who == who))
    expect goes.count(go => go.ribbon.who != :grandmother) == 12 * 2 + 2
  }
}

test "after fifteen years she's fifteen notches down, and the creepers have always made it" {
  set_time_limit(5m)
  var village = Village(4)
  goes = watch(edit village, 15 * 12)
  expect village.contest.record == 15
  for notch in 1..=15 {
    theirs = goes.filter(go => go.ribbon.notch == notch and go.ribbon.who != :grandmother)
    expect theirs.any(go => go.ribbon.verdict == :knocked)
    expect theirs.count(go => go.ribbon.verdict == :cleared) > 2
  }

  expect goes.count(go => go.ribbon.who is :snowman | :sunflowers and go.ribbon.verdict == :cleared)
    == 30
  expect village.contest.ribbons.size == 12 * 3 + 2
}

test "a seed and the same taps give the same year again, and another seed gives another" {
  set_time_limit(120s)
  years = [7, 7, 8].map(seed => {
    var village = Village(seed)
    watch(edit village, 12, tapper: Tapper(1, 0.01)).map(go => go.ribbon)
  })

  expect years[0] == years[1] and years[0] != years[2]
}
