import ../rules/attempt { Run }
import ../rules/bar { Notch, last_notch, stick }
import ../rules/contest { contest_at }

// The left, right, bottom and top of a figure's wax.
pub fn extent(figure: Figure) -> (Int, Int, Int, Int) {
  far = Int.max_value()
  var left = far, right = -far, bottom = far, top = -far
  for mark in figure.marks {
    for point in mark.points {
      left = min(left, point.x - mark.radius)
      right = max(right, point.x + mark.radius)
      bottom = min(bottom, point.y - mark.radius)
      top = max(top, point.y + mark.radius)
    }
  }

  (left, right, bottom, top)
}

pub fn is_painted_at(contest: Contest, underside: Int) -> Bool {
  extent(painted_bar(contest)) == (-76_000, 76_000, underside, underside + 9_000)
}

test "the bar is drawn where it's judged to be, at every notch" {
  expect is_painted_at(Contest(), 180_001) and is_painted_at(contest_at(3), 53_998)
  for notch in 0..=last_notch { expect is_painted_at(contest_at(notch), height(notch)) }
}

test "a knocked bar falls from its notch, lies on the grass, and is lifted back to its notch" {
  notch: Notch = each(1, 3, 40, last_notch)
  var contest = contest_at(notch)
  contest.begin(Run { who: :cow })
  while contest.advance(0, stick(200_000)) is none {
    if contest.bar == :fallen(0) { expect is_painted_at(contest, height(notch)) }
    if contest.bar is :fallen(30..=255) { expect is_painted_at(contest, -46_000) }
    contest.tend_bar()
  }

  for _ in 0..=lifting_time {
    before = bar_level(contest)
    contest.tend_bar()
    expect before <= bar_level(contest) <= before + 15_000
  }

  expect contest.bar is :lifting(_) and is_painted_at(contest, height(notch))
}
