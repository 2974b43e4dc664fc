// Who schemes, which scheme they choose and how it turns out, as a village lives through its years.
import ../cast/couples { couple_of }
import ../rules/attempt { Verdict }
import ../rules/bar { Notch }
import ../rules/cast { Who }
import ../rules/contest { Ribbon }
import ../rules/scheme { Scheme }
import ../testing/steering { finish_go, have_a_go }
import ../testing/tapping { Tapper }
import ../testing/watching { Go, watch }
import ./village { Village, village_at }

// This knows people by their names, and nothing of how the contest remembers them.
fn goes_by_name(goes: [Go], seed: Int) -> Map<Text, List<Ribbon>> {
  var by_name = Map<Text, List<Ribbon>>()
  for go in goes {
    (first, second) = couple_of(go.began / 12 + 1, seed)
    name = match go.ribbon.who {
      :first_wed => first.title
      :second_wed => second.title
      else => go.ribbon.who.title
    }

    by_name.get_or_insert(name, []).push(go.ribbon)
  }

  by_name
}

test "over eight years, a go has a scheme just when their last failed, and the schemes take turns" {
  set_time_limit(5m)
  seed = each(1, 2, 7)
  var village = Village(seed), most_schemes = 0
  tapper = Tapper(seed, if seed == 7 { 0.0 } else { 0.01 })
  for name, ribbons in goes_by_name(watch(edit village, 8 * 12, tapper: tapper), seed) {
    is_schemer = name is not "Grandmother" | "Sunflowers" | "Snowman"
    for i, ribbon in ribbons {
      has_failed = i > 0 and ribbons[i - 1].verdict != :cleared
      expect (ribbon.scheme is not none) == (is_schemer and has_failed)
    }

    schemes = ribbons.filter_map(ribbon => ribbon.scheme)
    for i in 1..schemes.size { expect schemes[i] != schemes[i - 1] }
    for round in schemes.chunks(6) { expect Set.of(round).size == round.size }
    most_schemes = max(most_schemes, schemes.size)
  }

  expect most_schemes > 12
}

fn dogs_schemes(seed: Int) -> List<Scheme> {
  var village = Village(seed), schemes = List<Scheme>()
  while schemes.size < 12 {
    if have_a_go(edit village, :dog).scheme is some(scheme) { schemes.push(scheme) }
  }

  schemes
}

test "the dog tries every scheme and then every one again, in an order that the seed chooses" {
  set_time_limit(120s)
  schemes = dogs_schemes(7)
  expect Set.of(schemes[..6]).size == 6 and Set.of(schemes[6..]).size == 6
  for i in 1..12 { expect schemes[i] != schemes[i - 1] }
  expect schemes == dogs_schemes(7) and schemes != dogs_schemes(8)
}

test "at each of the first 15 notches, every scheme sometimes knocks and sometimes comes off" {
  set_time_limit(5m)
  notch: Notch = each(1..=15)
  var seen = Set<(Scheme, Verdict)>()
  for seed in 1..=20 {
    var village = village_at(notch, seed)
    while village.day < 11 and seen.size < 12 {
      ribbon = have_a_go(edit village, [Who.postman, :geese, :dog][seed % 3])
      if ribbon.scheme is some(scheme) { seen.add((scheme, ribbon.verdict)) }
    }
  }

  for scheme in Scheme.all {
    expect seen.has((scheme, :knocked))
    expect seen.has((scheme, :cleared)) == (scheme != :springs)
    expect seen.has((scheme, :went_over)) == (scheme == :springs)
  }
}

// The first seed for which someone's only go in year 1 ends this way.
fn after_first_go(who: Who, verdict: Verdict) -> Village {
  for seed in 1..100 {
    var village = Village(seed)
    if finish_go(edit village, who).verdict == verdict { return village }
  }

  panic("no seed has such a go")
}

test "the hare goes over, and comes back next March with a scheme that he uses untapped" {
  set_time_limit(120s)
  var village = after_first_go(:hare, :went_over)
  while village.resident(:hare) is not none { village.tick() }
  while village.resident(:hare) is none { village.tick() }
  expect (village.month(), village.year()) == (:march, 2) and village.has_scheme(:hare)
  expect village.contest.ribbons.all(ribbon => ribbon.who != :hare)
  expect finish_go(edit village, :hare).scheme is not none
}

test "a snowman who has knocked the bar off has no scheme" {
  set_time_limit(120s)
  var village = Village(1)
  expect have_a_go(edit village, :snowman).verdict == :knocked and not village.has_scheme(:snowman)
  expect have_a_go(edit village, :snowman).scheme is none
}

test "a newlywed's scheme waits six years, until they marry all over again" {
  set_time_limit(120s)
  var village = after_first_go(:second_wed, :knocked)
  while village.year() < 2 { village.tick() }
  for who in [Who.first_wed, :second_wed] {
    expect not village.has_scheme(who) and finish_go(edit village, who).scheme is none
  }

  while village.year() < 7 { village.tick() }
  expect village.has_scheme(:second_wed) and finish_go(edit village, :second_wed).scheme is not none
}

test "a newlywed who is kept on all year doesn't hand a scheme to the next" {
  set_time_limit(120s)
  var had_one = 0
  for seed in 1..=4 {
    var village = Village(seed)
    first = village.entrant(:first_wed)
    while village.year() < 2 {
      village.send(:first_wed)
      village.tick()
    }

    if village.contest.has_scheme(first) { had_one += 1 }
    expect not village.has_scheme(:first_wed) and finish_go(edit village, :first_wed).scheme is none
  }

  expect had_one > 0
}
