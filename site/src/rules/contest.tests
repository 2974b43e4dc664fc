import ../testing/figures { stick }
import ./figure { Coordinate }
import ./frost { full_grown }

fn go_through(edit contest: Contest, drawing: Figure) -> Ribbon {
  loop {
    if contest.advance(contest.attempts.size - 1, drawing) is some(ribbon) { return ribbon }
  }
}

// A contest as it stands once Grandmother has set this record, but with no ribbons.
pub fn contest_at(notch: Notch) -> Contest { Contest { notch, record: notch } }

fn after_first_wedding() -> Contest {
  var contest = Contest()
  contest.begin_record(:left)
  _ = go_through(edit contest, stick(140_000))
  contest
}

test "Grandmother sets the record however tall she's drawn" {
  contest = after_first_wedding()
  expect contest.record == 1 and contest.bar == :up
  expect contest.ribbons
    == [Ribbon { who: :grandmother, verdict: :cleared, notch: 1, is_record: true }]
}

test "clearing her notch only equals the record" {
  var contest = after_first_wedding()
  contest.begin(Run { who: :hedgehog })
  ribbon = go_through(edit contest, stick(1_000))
  expect ribbon.verdict == :cleared and not ribbon.is_record and contest.bar == :up
}

test "Grandmother is pressed below the flattest who cleared, and only on her next go" {
  var contest = after_first_wedding()
  for top in [30_000, 20_000, 40_000] {
    contest.begin(Run { who: :dog })
    _ = go_through(edit contest, stick(top))
  }

  for expected in [19_999, 60_000] {
    contest.begin(Run { who: :grandmother })
    _ = contest.advance(0, stick(60_000))
    expect contest.attempts[0].figure == stick(expected)
    _ = go_through(edit contest, stick(60_000))
  }
}

test "going over leaves the bar up, and doesn't count" {
  var contest = after_first_wedding()
  contest.begin(Run { who: :hare })
  expect go_through(edit contest, stick(200_000, bottom: 150_000)).verdict == :went_over
  expect contest.bar == :up
}

test "one touch knocks the bar off, and nobody starts until it's back" {
  var contest = after_first_wedding()
  contest.begin(Run { who: :postman })
  _ = contest.advance(0, stick(100_000))
  contest.tend_bar()
  expect contest.bar == :fallen(1)
  expect go_through(edit contest, stick(1_000)).verdict == :knocked

  for _ in 0..=lifting_time {
    contest.tend_bar()
    expect not contest.is_open()
  }

  contest.tend_bar()
  expect contest.is_open()
}

test "someone inching isn't blamed for another's knock" {
  var contest = after_first_wedding()
  contest.begin(Run { who: :snowman, pace: :inching })
  contest.begin(Run { who: :postman })
  expect go_through(edit contest, stick(100_000)).verdict == :knocked
  expect go_through(edit contest, stick(9_000)).verdict == :cleared
}

test "the newlyweds leave only the ribbons from the new notch" {
  var contest = after_first_wedding()
  contest.begin_record(:right)
  ribbon = go_through(edit contest, stick(140_000))
  contest.give_away_old_ribbons()
  expect contest.record == 2 and contest.ribbons == [ribbon]
}

test "they take the old ribbons even when the bar can go no lower" {
  var contest = contest_at(last_notch)
  contest.begin(Run { who: :dog })
  _ = go_through(edit contest, stick(50_000, bottom: 40_000))
  contest.begin_record(:right)
  ribbon = go_through(edit contest, stick(140_000))
  contest.give_away_old_ribbons()
  expect contest.notch == last_notch and contest.ribbons == [ribbon]
}

fn in_midwinter() -> Contest {
  var contest = after_first_wedding()
  for hour in 0..full_grown { contest.tend_icicles(:january, hour) }
  contest
}

test "touching an icicle knocks the bar off, and going beneath its tip clears" {
  var contest = in_midwinter()
  contest.begin(Run { who: :dog })
  expect go_through(edit contest, stick(70_999)).verdict == :cleared and contest.ice == full_grown
  contest.begin(Run { who: :postman })
  expect go_through(edit contest, stick(71_000)).verdict == :knocked
  expect contest.bar == :fallen(0) and contest.ice == 0
}

test "Grandmother is pressed beneath the icicles, and leaves them hanging" {
  var contest = in_midwinter()
  contest.begin(Run { who: :grandmother })
  _ = contest.advance(0, stick(140_000))
  expect contest.attempts[0].figure == stick(70_999) and contest.ice == full_grown
}

test "an icicle waits for someone who is in its way, and then grows on" {
  var contest = after_first_wedding()
  contest.begin(Run { who: :snowman, pace: :inching })
  for (top, growth) in [(83_000, 122), (9_000, full_grown)] {
    _ = contest.advance(0, stick(Coordinate(top)))
    for hour in 0..full_grown { contest.tend_icicles(:january, hour) }
    expect (contest.ice, contest.bar) == (growth, :up)
  }
}
