import ../rules/bar { Notch, height, last_notch, touches }
import ../rules/contest { contest_at }
import ../rules/icicles { full_grown }
import ./striped_bar { extent }

test "each icicle is painted from the bar's underside to its tip, and just fills its box" {
  notch: Notch = each(1, 2, 15, last_notch)
  var contest = contest_at(notch)
  expect painted_icicles(contest).marks.is_empty()
  for hour in 1..=full_grown {
    contest.tend_icicles(:december, hour)
    figure = painted_icicles(contest)
    for i, box in icicles(notch, hour) {
      (left, right, bottom, top) = extent(Figure { marks: [figure.marks[i]] })
      expect left == box.left and right == box.right
      expect bottom == box.bottom and top == height(notch) - 1
    }

    expect figure.marks.size == 7 and not touches(figure, notch)
  }
}
