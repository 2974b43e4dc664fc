// What comes of sending people at the bar, however many and however often.
import ../rules/bar
import ../rules/cast { Who }
import ../testing/steering { finish_go }
import ../testing/tapping { Tapper }
import ../testing/watching { watch }
import ./village { Village, village_at }

test "if everyone is tapped as the page opens, Grandmother wins first, and then they go in turn" {
  var village = Village(1)
  tapped: List<Who> = [:vicar, :dog, :second_wed, :tuba, :postman, :geese, :first_wed]
  for who in tapped { village.send(who) }
  village.send(:sun)
  goes = watch(edit village, 5).map(go => go.ribbon)
  expect goes[0].is_record
  theirs = goes.map(go => go.who).filter(who => who is not :grandmother | :sunflowers)
  expect theirs[..8] == [Who.sun] + tapped
}

test "someone who is away for the season can't be sent" {
  var village = Village(1)
  village.send(:snowman)
  village.send(:moon)
  expect village.line.in_order().is_empty()
}

test "whoever is tapped, the rules hold and Grandmother misses no morning and no wedding" {
  set_time_limit(5m)
  (seed, chance) = each((0, 1.0), (1, 0.025), (2, 0.0125), (3, 0.0085))
  var village = Village(seed)
  goes = watch(edit village, 13, tapper: Tapper(seed, chance))
  for go in goes {
    if go.ribbon.verdict == :cleared { expect 0 < go.top < bar.height(go.ribbon.notch) }
  }

  hers = goes.filter(go => go.ribbon.who == :grandmother)
  expect hers.filter(go => go.began_at == 0).map(go => go.began) == List.filled_by(12, i => i + 1)
  records = goes.filter(go => go.ribbon.is_record)
  expect records.map(go => (go.ribbon.who, go.began, go.ribbon.notch))
    == [(Who.grandmother, 0, 1), (Who.grandmother, 12, 2)]
}

test "tapping one of the cast without a break can't stop the days" {
  var village = Village(1)
  who = each(Who.sun, Who.moon, Who.grandmother)
  goes = watch(edit village, 3, tapper: Tapper(1, 1.0, among: [who]))
  expect goes.count(go => go.ribbon.who == who) >= 2
}

test "a creeper who is tapped makes a dash for it" {
  set_time_limit(120s)
  var village = Village(1)
  who = each(Who.sunflowers, Who.snowman)
  while village.contest.find(who) is none { village.tick() }
  village.send(who)
  village.tick()
  expect village.contest.attempts.map(it => (it.run.who, it.run.pace)) == [(who, :brisk)]
}

test "a snowman who is rushed knocks the bar off, and then does it his own way" {
  set_time_limit(120s)
  var village = Village(1)
  _ = watch(edit village, 6)
  village.send(:snowman)
  his = watch(edit village, 10).filter(go => go.ribbon.who == :snowman)
  expect his.map(go => go.ribbon.verdict) == [:knocked, :cleared]
}

test "a melted snowman who is kept on is a puddle next December, and one who leaves is whole" {
  set_time_limit(120s)
  is_kept_on = each(true, false)
  var village = Village(1), has_left = false
  expect finish_go(edit village, :snowman).verdict == :cleared and village.month() == :march
  while (village.year(), village.month()) != (2, :december) {
    if is_kept_on { village.send(:snowman) }
    village.tick()
    if village.resident(:snowman) is none { has_left = true }
  }

  expect has_left == not is_kept_on
  expect village.resident(:snowman)?.ripeness == if is_kept_on { 1.0 } else { 0.0 }
}

test "at a low notch, the postman's letters don't stick through a bar that stays up" {
  var village = village_at(20, 1)
  while village.day < 3 {
    village.send(:postman)
    village.tick()
    letters = village.litter.sketch(village.ticks).inked()
    expect village.contest.bar != :up or not bar.touches(letters, village.contest.notch)
  }
}
