import ../rules/attempt { Verdict }
import ../rules/bar { fits_beneath }
import ../rules/calendar { Hour, Month }
import ../testing/steering { about_to, finish_go, have_a_go, set_off, wait_until }
import ../testing/tapping { Tapper }

test "the caption doesn't say that the bar stays up while it lies on the grass" {
  var village = Village(1)
  while village.hour < nightfall or village.contest.bar != :lifting(0) {
    village.send(:postman)
    village.tick()
  }

  expect caption(village) == "The birds put the bar back."
}

test "the scarecrow isn't said to go over, when his hat gets there just before he hits the bar" {
  var village = Village(2)
  while not village.contest.attempts.any(
    it => it.run.who == :scarecrow and it.verdict == :went_over
  ) {
    village.tick()
  }

  expect caption(village) == "The scarecrow has no backbone, which ought to help."
}

test "no caption for a bar that's up is shown while it's down, except a creeper's" {
  set_time_limit(3m)
  seed = each(1..=2)
  var village = Village(seed), tapper = Tapper(seed, 0.01), was_up = Map<Text, Bool>()
  while village.day < 24 {
    tapper.tap_and_tick(edit village)
    if village.contest.attempts.map(it => it.run.pace) == [:inching] { continue }
    is_up = village.contest.bar == :up
    expect was_up.get_or_insert(caption(village), is_up) == is_up
  }

  expect was_up.get("Night falls, and the bar stays up.") == true
}

test "someone is said to go over just when that's how their go ends" {
  set_time_limit(3m)
  var leaps = 0, near_things = 0
  for seed in 1..=2 {
    var village = Village(seed), tapper = Tapper(seed, 0.01), was_said = false
    while village.day < 48 {
      village.send(:hare)
      village.send(:scarecrow)
      if village.month() == :december { village.send(:snowman) }
      runner = copy village.contest.dash()
      tapper.tap_and_tick(edit village)
      attempt = runner else continue
      who = attempt.run.who
      if attempt.verdict == :went_over and who != :hare { near_things += 1 }
      if caption(village) == "Over is not the same as under." { was_said = true }
      if village.contest.find(who) is none {
        ribbon = village.contest.ribbons.last_where(it => it.who == who)
        expect was_said == (ribbon?.verdict == :went_over)
        if was_said { leaps += 1 }
        was_said = false
      }
    }
  }

  expect leaps > 0 and near_things > 0
}

test "each scheme has its own captions for trying and for knocking, which name the schemer" {
  set_time_limit(3m)
  (who, name) = each((Who.geese, "the geese"), (Who.first_wed, "Wilf"))
  var captions = Map<(Scheme, Bool), Text>()
  for seed in 1..200 {
    var village = Village(seed)
    if who == :first_wed and village.couple.0 != :wilf { continue }
    while village.day < 11 and captions.size < 12 {
      village.send(who)
      village.tick()
      attempt = village.contest.attempts.first_where(it => it.run.who == who) else continue
      scheme = attempt.run.scheme else continue
      if attempt.verdict == :went_over { continue }
      captions[(scheme, attempt.verdict == :knocked)] = caption(village)
    }
  }

  expect Set.of(captions.values()).size == 12
  expect captions.all((_, words) => words.contains(name))
}

test "the postman gets under after the mangle, and Grandmother goes flatter still" {
  set_time_limit(120s)
  var village = about_to(:postman, :mangle, :cleared)
  expect caption(village) == "A few turns of the mangle should flatten the postman nicely."
  earlier = village.contest.ribbons.size
  ribbon = finish_go(edit village, :postman)
  expect outcome(ribbon) == "Postman got under, after the mangle"
  expect village.contest.ribbons[earlier..] == [ribbon] and not ribbon.is_record

  his_top = village.contest.to_beat
  set_off(edit village, :grandmother)
  for _ in 0..160 { village.tick() }
  expect caption(village) == "Grandmother goes flatter still. She has never needed a mangle."
  hers = village.contest.attempts.last() else panic("she has finished")
  expect 0 < hers.top < his_top - 1_000 and his_top < 30_000
  _ = finish_go(edit village, :grandmother)
  expect height_in_words(village.contest.record) == "96 cm"

  set_off(edit village, :grandmother)
  expect not caption(village).contains("mangle")
}

test "she mentions the mangle just when it has got someone under, at a wedding too" {
  set_time_limit(3m)
  var at_weddings = 0
  for seed in 1..=12 {
    if at_weddings > 0 { break }
    var village = Village(seed), was_mangled = false
    while village.day < 37 {
      village.send(if village.hour % 400 < 200 { :dog } else { :postman })
      runner = copy village.contest.dash()
      village.tick()
      if runner is some(it) and it.run.scheme == :mangle and it.verdict == :cleared {
        if village.contest.find(it.run.who) is none { was_mangled = true }
      }

      if runner is not none or village.contest.find(:grandmother) is none { continue }
      expect caption(village).contains("mangle") == was_mangled
      if was_mangled and village.contest.notch > village.contest.record { at_weddings += 1 }
      was_mangled = false
    }
  }

  expect at_weddings > 0
}

test "geese in disguise get a ribbon of their own, and no rosette" {
  set_time_limit(120s)
  (verdict, words) = each(
    (Verdict.cleared, "Geese got under, in disguise"),
    (Verdict.knocked, "Geese knocked it off, in disguise"),
  )
  var village = about_to(:geese, :disguise, verdict)
  earlier = village.contest.ribbons.size
  expect outcome(finish_go(edit village, :geese)) == words
  expect village.contest.ribbons[earlier..]
    == [Ribbon { who: :geese, verdict, notch: 1, is_record: false, scheme: :disguise }]
}

test "the cow goes over on springs, which leaves the bar up and calls for another scheme" {
  set_time_limit(120s)
  var village = about_to(:cow, :springs, :went_over)
  while village.contest.find(:cow) is not none {
    village.tick()
    expect village.contest.bar == :up
  }

  ribbon = village.contest.ribbons.last() else panic("no ribbon")
  expect outcome(ribbon) == "Cow went over, on springs, which doesn't count"
  expect have_a_go(edit village, :cow).scheme is some(next) and next != :springs
}

test "a newlywed's go keeps their name once the next couple have come" {
  var village = Village(1)
  ribbon = finish_go(edit village, :first_wed)
  while village.year() < 2 { village.tick() }
  expect outcome(ribbon).starts_with("Wilf ") and name_of(village, :first_wed) != "Wilf"
}

test "a waiting bar's caption tells of its icicles, but only by day and while they hang" {
  set_time_limit(120s)
  var village = Village(1)
  wait_until(edit village, 6, 550)
  expect caption(village) == "Icicles hang from the bar, and still nobody takes it down."
  wait_until(edit village, 6, nightfall)
  expect caption(village) == "Night falls, and the bar stays up." and village.contest.ice > 0
  wait_until(edit village, 10, 170)
  expect caption(village) == "The bar waits for whoever comes next."
}

test "in seed 3, the December sun touches only an icicle, and knocks the bar off" {
  set_time_limit(120s)
  var village = Village(3)
  while village.seconds() < 155.0 or village.contest.bar != :fallen(0) { village.tick() }
  sun = village.contest.attempts.first_where(it => it.run.who == :sun)
    else panic("it isn't the sun")
  expect village.month() == :december and village.seconds().is_near(157, 1)
  expect sun.verdict == :knocked and fits_beneath(sun.figure, village.contest.notch)
  expect caption(village) == "The sun rises a little too early."
}

test "left alone, seed 1 tells of the sunflowers, then the snowman, and then her answer to him" {
  set_time_limit(120s)
  var village = Village(1), first_seen = Map<Text, (Month, Hour)>()
  while village.year() < 2 {
    village.tick()
    _ = first_seen.get_or_insert(caption(village), (village.month(), village.hour))
  }

  expected: List<(Month, Text)> = [
    (:august, "The sunflowers have seen the bar, and are growing toward it."),
    (:september, "The sunflowers are growing backward at the knees."),
    (:january, "The snowman has a plan, and it will take a few days."),
    (:february, "The snowman is managing it, by melting."),
    (:april, "Grandmother goes by flatter than a puddle, without looking."),
  ]

  for (month, words) in expected { expect first_seen.get(words)?.0 == month }
  expect first_seen.get(expected[4].1)?.1 == 0
}

test "seed 1's second wedding has a new couple, and its seventh has the first all over again" {
  set_time_limit(3m)
  var village = Village(1)
  while village.contest.notch < 2 { village.tick() }
  expect caption(village) == "Nell has married Fergus, and Grandmother goes one notch lower."
  while village.contest.notch < 7 { village.tick() }
  expect caption(village)
    == "Wilf and Priya have married all over again, and Grandmother goes one notch lower."
  _ = finish_go(edit village, :grandmother)
  expect height_in_words(village.contest.record) == "33 cm"
}

test "if she's sent again at the wedding, she gets a ribbon, but no rosette and no new record" {
  var village = Village(1)
  _ = finish_go(edit village, :grandmother)
  set_off(edit village, :grandmother)
  expect caption(village) == "Grandmother shows them how it's done."
  expect outcome(finish_go(edit village, :grandmother)) == "Grandmother went under, of course"
  expect village.contest.ribbons.map(it => (it.who, it.is_record))
    == [(Who.grandmother, true), (Who.grandmother, false)]
  expect height_in_words(village.contest.record) == "96 cm"
}
