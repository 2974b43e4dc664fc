import ../cast/portraits { portrait }
import ../rules/attempt { Side, Verdict }
import ../rules/bar { Notch, fits_beneath }
import ../rules/cast { Who }
import ../rules/figure { Figure }
import ../rules/frost { no_ice }

fn next_drawing(attempt: Attempt, ripeness: F64) -> Figure {
  frame = next_frame(attempt, 0.0, no_ice)
  pose = frame.pose(Pose { seconds: F64(attempt.step) / 300.0, ripeness })
  frame.staged(portrait(attempt.run.who, pose, (:ada, :wilf)), ripeness).inked()
}

fn verdict_on(run: Run, notch: Notch, ripeness: F64 = 1.0) -> Verdict {
  var attempt = Attempt(run, notch)
  while attempt.step < course { _ = attempt.advance(next_drawing(attempt, ripeness), no_ice) }
  attempt.verdict
}

test "anyone who is steady and aims low enough gets under" {
  set_time_limit(120s)
  expect verdict_on(Run { who: each(Who.all), aim: 94 }, each(1, 12)) == :cleared
}

test "anyone who wobbles and aims too high knocks the bar off, except the hare, who jumps it" {
  set_time_limit(120s)
  who = each(Who.all.filter(who => who is not :grandmother | :snowman))
  verdict = verdict_on(Run { who, from: :right, aim: 115, is_steady: false }, 2)
  expect verdict == (if who == :hare { :went_over } else { :knocked })
}

test "the snowman only fits once he has melted" {
  expect verdict_on(Run { who: :snowman }, 1, ripeness: 0.0) == :knocked
  expect verdict_on(Run { who: :snowman }, 1, ripeness: 0.5) == :cleared
}

test "Grandmother's own ducking is enough, so nothing has to be ironed out of shape" {
  set_time_limit(120s)
  var attempt = Attempt(Run { who: :grandmother, from: each(Side.all) }, each(1, 2, 30, 1000))
  while attempt.step < course {
    drawing = next_drawing(attempt, 0.0)
    expect fits_beneath(drawing, attempt.notch)
    _ = attempt.advance(drawing, no_ice)
  }
}
