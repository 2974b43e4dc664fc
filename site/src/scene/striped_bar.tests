import ../rules/attempt { Run }
import ../rules/bar { Notch, last_notch }
import ../rules/contest { contest_at }
import ../testing/figures { is_bar_painted_at, stick }

test "the bar is drawn where it's judged to be, at every notch" {
  expect is_bar_painted_at(Contest(), 180_001) and is_bar_painted_at(contest_at(3), 53_998)
  for notch in 0..=last_notch { expect is_bar_painted_at(contest_at(notch), height(notch)) }
}

test "a knocked bar falls from its notch, lies on the grass, and is lifted back to its notch" {
  notch: Notch = each(1, 3, 40, last_notch)
  var contest = contest_at(notch)
  contest.begin(Run { who: :cow })
  while contest.advance(0, stick(200_000)) is none {
    if contest.bar == :fallen(0) { expect is_bar_painted_at(contest, height(notch)) }
    if contest.bar is :fallen(30..=255) { expect is_bar_painted_at(contest, -46_000) }
    contest.tend_bar()
  }

  for _ in 0..=lifting_time {
    before = bar_level(contest)
    contest.tend_bar()
    expect before <= bar_level(contest) <= before + 15_000
  }

  expect contest.bar is :lifting(_) and is_bar_painted_at(contest, height(notch))
}
