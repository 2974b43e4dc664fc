import ../rules/attempt { Verdict }
import ../rules/bar { Notch, last_notch }
import ../rules/contest { contest_at }
import ../rules/icicles { longest }
import ../rules/scheme { Scheme }
import ../testing/steering { finish_go, have_a_go, wait_until }
import ../testing/tapping { Tapper }
import ../testing/watching { Go, first_go, watch }

// A village whose opening wedding takes the bar down to this notch, to save waiting years for it.
pub fn village_at(notch: Notch, seed: Int) -> Village {
  Village { ..Village(seed), contest: contest_at(notch - 1) }
}

// A village whose calendar has jumped ahead, with nothing else changed.
pub fn village_on(day: Int, hour: Hour, seed: Int) -> Village {
  Village { ..Village(seed), day, hour }
}

test "left alone, a year goes as the story says" {
  set_time_limit(120s)
  var village = Village(each(1, 2))
  goes = watch(edit village, 12)
  expect goes[0].ribbon
    == Ribbon { who: :grandmother, verdict: :cleared, notch: 1, is_record: true }
  expect village.contest.ribbons == goes.map(go => go.ribbon)
  expect Who.all.all(who => goes.any(go => go.ribbon.who == who))

  // Grandmother goes once a day and two challengers do too, and then there are the two creepers.
  expect goes.size == 12 * 3 + 2
  expect calendar.month_of(first_go(goes, :sun).began) == :december
  for creeper in [first_go(goes, :snowman), first_go(goes, :sunflowers)] {
    expect creeper.ribbon.verdict == :cleared and creeper.ended - creeper.began >= 2
  }
}

test "Grandmother goes flatter than anyone who has cleared the bar since her last go" {
  set_time_limit(120s)
  var village = Village(3), to_beat = Int.max_value()
  for go in watch(edit village, 12) {
    if go.ribbon.who == :grandmother {
      expect go.top < to_beat
      to_beat = Int.max_value()
    } else if go.ribbon.verdict == :cleared {
      to_beat = min(to_beat, go.top)
    }
  }
}

// For each go of Grandmother's, how much flatter it was than the best since her last one began.
fn her_margins(goes: [Go]) -> List<Int> {
  var margins = List<Int>(), last_start = 0
  for hers in goes.filter(go => go.ribbon.who == :grandmother) {
    rivals = goes.filter(go => {
      go.ribbon.who != :grandmother
        and go.ribbon.verdict == :cleared
        and last_start <= go.last_tick < hers.first_tick
    })

    if rivals.map(go => go.top).min() is some(best) { margins.push(best - hers.top) }
    last_start = hers.first_tick
  }

  margins
}

test "she goes flatter by a centimeter or more, through three weddings, tapped or not" {
  set_time_limit(5m)
  seed = each(1..=3)
  var village = Village(seed)
  tapper = Tapper(seed, each(0.0, 0.01))
  margins = her_margins(watch(edit village, 25, tapper: tapper))
  expect margins.size > 10 and margins.all(margin => margin > 1_000)
}

test "she still goes flatter when the bar is so low that everyone is a smear" {
  set_time_limit(5m)
  var village = village_at(each(30, 9_000, last_notch), 1)
  margins = her_margins(watch(edit village, 14, tapper: Tapper(1, 0.01)))
  expect margins.size > 5 and margins.all(margin => margin > 0)
}

test "at a wedding she goes flatter than the dog, who was sent that morning" {
  set_time_limit(120s)
  var village = Village(2)
  _ = watch(edit village, 12)
  village.send(:dog)
  goes = watch(edit village, 13)
  dog = first_go(goes, :dog)
  record = goes.first_where(go => go.ribbon.is_record) else panic("no record")
  expect dog.ribbon.verdict == :cleared and dog.last_tick < record.first_tick
  expect record.top < dog.top - 1_000
}

test "whoever is tapped, the rules hold and Grandmother misses no morning and no wedding" {
  set_time_limit(5m)
  (seed, chance) = each((0, 1.0), (1, 0.025), (2, 0.0125), (3, 0.0085))
  var village = Village(seed)
  goes = watch(edit village, 13, tapper: Tapper(seed, chance))
  for go in goes {
    if go.ribbon.verdict == :cleared { expect 0 < go.top < bar.height(go.ribbon.notch) }
  }

  hers = goes.filter(go => go.ribbon.who == :grandmother)
  expect hers.filter(go => go.began_at == 0).map(go => go.began) == List.filled_by(12, i => i + 1)
  records = goes.filter(go => go.ribbon.is_record)
  expect records.map(go => (go.ribbon.who, go.began, go.ribbon.notch))
    == [(Who.grandmother, 0, 1), (Who.grandmother, 12, 2)]
}

test "tapping one of the cast without a break can't stop the days" {
  var village = Village(1)
  who = each(Who.sun, Who.moon, Who.grandmother)
  goes = watch(edit village, 3, tapper: Tapper(1, 1.0, among: [who]))
  expect goes.count(go => go.ribbon.who == who) >= 2
}

test "a snowman who is hurried knocks the bar off, and then does it his own way" {
  set_time_limit(120s)
  var village = Village(1)
  _ = watch(edit village, 6)
  village.send(:snowman)
  his = watch(edit village, 10).filter(go => go.ribbon.who == :snowman)
  expect his.map(go => go.ribbon.verdict) == [:knocked, :cleared]
}

test "if everyone is tapped as the page opens, Grandmother wins first, and then they go in turn" {
  var village = Village(1)
  tapped: List<Who> = [:vicar, :dog, :second_wed, :tuba, :postman, :geese, :first_wed]
  for who in tapped { village.send(who) }
  village.send(:sun)
  goes = watch(edit village, 5).map(go => go.ribbon)
  expect goes[0].is_record
  theirs = goes.map(go => go.who).filter(who => who is not :grandmother | :sunflowers)
  expect theirs[..8] == [Who.sun] + tapped
}

test "a creeper who is tapped makes a dash for it" {
  set_time_limit(120s)
  var village = Village(1)
  who = each(Who.sunflowers, Who.snowman)
  while village.contest.find(who) is none { village.tick() }
  village.send(who)
  village.tick()
  expect village.contest.attempts.map(it => (it.run.who, it.run.pace)) == [(who, :brisk)]
}

test "a seed and the same taps give the same year again, and another seed gives another" {
  set_time_limit(120s)
  years = [7, 7, 8].map(seed => {
    var village = Village(seed)
    watch(edit village, 12, tapper: Tapper(1, 0.01)).map(go => go.ribbon)
  })

  expect years[0] == years[1] and years[0] != years[2]
}

test "someone who is away for the season can't be sent" {
  var village = Village(1)
  village.send(:snowman)
  village.send(:moon)
  expect village.line.in_order().is_empty()
}

test "after fifteen years she's fifteen notches down, and the creepers have always made it" {
  set_time_limit(5m)
  var village = Village(4)
  goes = watch(edit village, 15 * 12)
  expect village.contest.record == 15
  for notch in 1..=15 {
    theirs = goes.filter(go => go.ribbon.notch == notch and go.ribbon.who != :grandmother)
    expect theirs.any(go => go.ribbon.verdict == :knocked)
    expect theirs.count(go => go.ribbon.verdict == :cleared) > 2
  }

  expect goes.count(go => go.ribbon.who is :snowman | :sunflowers and go.ribbon.verdict == :cleared)
    == 30
  expect village.contest.ribbons.size == 12 * 3 + 2
}

test "at a low notch, the postman's letters don't stick through a bar that stays up" {
  var village = village_at(20, 1)
  while village.day < 3 {
    village.send(:postman)
    village.tick()
    letters = village.litter.sketch(village.ticks).inked()
    expect village.contest.bar != :up or not bar.touches(letters, village.contest.notch)
  }
}

// This knows people by their names, and nothing of how the contest remembers them.
fn goes_by_name(goes: [Go], seed: Int) -> Map<Text, List<Ribbon>> {
  var by_name = Map<Text, List<Ribbon>>()
  for go in goes {
    (first, second) = couple_of(go.began / 12 + 1, seed)
    name = match go.ribbon.who {
      :first_wed => first.title
      :second_wed => second.title
      else => go.ribbon.who.title
    }

    by_name.get_or_insert(name, []).push(go.ribbon)
  }

  by_name
}

test "over eight years, a go has a scheme just when their last failed, and the schemes take turns" {
  set_time_limit(5m)
  seed = each(1, 2, 7)
  var village = Village(seed), most_schemes = 0
  tapper = Tapper(seed, if seed == 7 { 0.0 } else { 0.01 })
  for name, ribbons in goes_by_name(watch(edit village, 8 * 12, tapper: tapper), seed) {
    is_schemer = name is not "Grandmother" | "Sunflowers" | "Snowman"
    for i, ribbon in ribbons {
      has_failed = i > 0 and ribbons[i - 1].verdict != :cleared
      expect (ribbon.scheme is not none) == (is_schemer and has_failed)
    }

    schemes = ribbons.filter_map(ribbon => ribbon.scheme)
    for i in 1..schemes.size { expect schemes[i] != schemes[i - 1] }
    for round in schemes.chunks(6) { expect Set.of(round).size == round.size }
    most_schemes = max(most_schemes, schemes.size)
  }

  expect most_schemes > 12
}

fn dogs_schemes(seed: Int) -> List<Scheme> {
  var village = Village(seed), schemes = List<Scheme>()
  while schemes.size < 12 {
    if have_a_go(edit village, :dog).scheme is some(scheme) { schemes.push(scheme) }
  }

  schemes
}

test "the dog tries every scheme and then every one again, in an order that the seed chooses" {
  set_time_limit(120s)
  schemes = dogs_schemes(7)
  expect Set.of(schemes[..6]).size == 6 and Set.of(schemes[6..]).size == 6
  for i in 1..12 { expect schemes[i] != schemes[i - 1] }
  expect schemes == dogs_schemes(7) and schemes != dogs_schemes(8)
}

// The first seed for which someone's only go in year 1 ends this way.
fn after_first_go(who: Who, verdict: Verdict) -> Village {
  for seed in 1..100 {
    var village = Village(seed)
    if finish_go(edit village, who).verdict == verdict { return village }
  }

  panic("no seed has such a go")
}

test "the hare goes over, and comes back next March with a scheme that he uses untapped" {
  set_time_limit(120s)
  var village = after_first_go(:hare, :went_over)
  while village.resident(:hare) is not none { village.tick() }
  while village.resident(:hare) is none { village.tick() }
  expect (village.month(), village.year()) == (:march, 2) and village.has_scheme(:hare)
  expect village.contest.ribbons.all(ribbon => ribbon.who != :hare)
  expect finish_go(edit village, :hare).scheme is not none
}

test "a snowman who has knocked the bar off has no scheme" {
  set_time_limit(120s)
  var village = Village(1)
  expect have_a_go(edit village, :snowman).verdict == :knocked and not village.has_scheme(:snowman)
  expect have_a_go(edit village, :snowman).scheme is none
}

test "a newlywed's scheme waits six years, until they marry all over again" {
  set_time_limit(120s)
  var village = after_first_go(:second_wed, :knocked)
  while village.year() < 2 { village.tick() }
  for who in [Who.first_wed, :second_wed] {
    expect not village.has_scheme(who) and finish_go(edit village, who).scheme is none
  }

  while village.year() < 7 { village.tick() }
  expect village.has_scheme(:second_wed) and finish_go(edit village, :second_wed).scheme is not none
}

test "a newlywed who is kept on all year doesn't hand a scheme to the next" {
  set_time_limit(120s)
  var had_one = 0
  for seed in 1..=4 {
    var village = Village(seed)
    first = village.entrant(:first_wed)
    while village.year() < 2 {
      village.send(:first_wed)
      village.tick()
    }

    if village.contest.has_scheme(first) { had_one += 1 }
    expect not village.has_scheme(:first_wed) and finish_go(edit village, :first_wed).scheme is none
  }

  expect had_one > 0
}

test "left alone, every year stays under six minutes and nobody loses a go" {
  set_time_limit(5m)
  var village = Village(each(1, 7))
  for year in 1..=8 {
    start = village.ticks
    goes = watch(edit village, 12 * year)
    expect village.ticks - start < 6 * 60 * ticks_per_second
    expect Who.all.all(who => goes.any(go => go.ribbon.who == who))
    expect goes.count(go => go.ribbon.who != :grandmother) == 12 * 2 + 2
  }
}

test "at each of the first 15 notches, every scheme sometimes knocks and sometimes comes off" {
  set_time_limit(5m)
  notch: Notch = each(1..=15)
  var seen = Set<(Scheme, Verdict)>()
  for seed in 1..=20 {
    var village = village_at(notch, seed)
    while village.day < 11 and seen.size < 12 {
      ribbon = have_a_go(edit village, [Who.postman, :geese, :dog][seed % 3])
      if ribbon.scheme is some(scheme) { seen.add((scheme, ribbon.verdict)) }
    }
  }

  for scheme in Scheme.all {
    expect seen.has((scheme, :knocked))
    expect seen.has((scheme, :cleared)) == (scheme != :springs)
    expect seen.has((scheme, :went_over)) == (scheme == :springs)
  }
}

fn longest_icicle(village: Village) -> Int { longest(village.contest.notch, village.contest.ice) }

test "the bar is bare on November's night, at noon in March and at the second wedding" {
  set_time_limit(120s)
  var village = Village(each(1, 7))
  for (day, hour) in [(5, day_length - 1), (9, noon), (12, noon + 1)] {
    wait_until(edit village, day, hour)
    expect village.day == day and village.contest.ice == 0
  }
}

test "on December's night the longest icicle is 24 cm, and a year later it's 17" {
  set_time_limit(120s)
  var village = Village(1)
  wait_until(edit village, 6, nightfall)
  expect (longest_icicle(village), village.contest.record) == (24_000, 1)
  wait_until(edit village, 18, day_length - 1)
  expect 4_000 < longest_icicle(village) <= 17_000 and village.contest.record == 2
}

test "whoever is tapped, icicles grow for as long as the bar has been up in winter, and then thaw" {
  set_time_limit(5m)
  seed = each(1..=3)
  var tapper = Tapper(seed, 0.004), village = Village(seed), ticks_up = 0, falls = 0
  while village.day < 25 {
    tapper.tap(edit village)
    before = village.contest.ice
    village.tick()
    (month, ice, is_up) = (village.month(), village.contest.ice, village.contest.bar == :up)
    is_winter = month is :december | :january | :february
    ticks_up = if is_winter and is_up { ticks_up + 1 } else { 0 }
    if before > 0 and not is_up { falls += 1 }
    if month == :march and village.hour < noon and is_up {
      expect ice >= before - 2 and (ice < before or ice == 0)
    } else {
      expect ice == min(ticks_up, 246)
    }
  }

  expect falls > 0
}

test "a seed and the same taps give the same icicles" {
  set_time_limit(120s)
  var first = Village(7), second = Village(7)
  while first.day < 10 {
    if first.ticks % 300 == 0 {
      first.send(:postman)
      second.send(:postman)
    }

    first.tick()
    second.tick()
    expect longest_icicle(first) == longest_icicle(second)
  }
}

test "a melted snowman who is kept on is a puddle next December, and one who leaves is whole" {
  set_time_limit(120s)
  is_kept_on = each(true, false)
  var village = Village(1), has_left = false
  expect finish_go(edit village, :snowman).verdict == :cleared and village.month() == :march
  while (village.year(), village.month()) != (2, :december) {
    if is_kept_on { village.send(:snowman) }
    village.tick()
    if village.resident(:snowman) is none { has_left = true }
  }

  expect has_left == not is_kept_on
  expect village.resident(:snowman)?.ripeness == if is_kept_on { 1.0 } else { 0.0 }
}
