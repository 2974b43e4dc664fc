import ../crayon/curves { distance, ramp }
import ../rules/attempt { Attempt, Run, Side, Verdict, course }
import ../rules/bar { Notch, fits_beneath, last_notch, touches }
import ../rules/cast { Who }
import ../rules/figure { Figure }
import ../rules/frost { Growth, full_grown, no_ice }
import ../rules/scheme { Scheme }
import ./limbo { next_frame }
import ./places { starting_mark }

const schemers: List<Who> = Who.all.filter(who => who is not :grandmother | :sunflowers | :snowman)

fn scheming(who: Who, scheme: Scheme, aim: u8, from: Side = :left) -> Run {
  Run { who, from, pace: :scheming, aim, is_steady: aim < 100, scheme }
}

// Each frame of a go, as it was acted and as it was judged.
fn rehearse(run: Run, notch: Notch, ice: Growth = no_ice) -> List<(Act, Attempt)> {
  var attempt = Attempt(run, notch), frames = List<(Act, Attempt)>(), since_knock = 0.0
  while attempt.step < course {
    frame = next_frame(attempt, ramp(since_knock, 0, 22), ice)
    act = act_of(frame, Pose { seconds: F64(frames.size) / 30.0 }, (:ada, :wilf))
    _ = attempt.advance(act.sketch.inked(version: frames.size / 6 % 3), ice)
    if attempt.verdict == :knocked { since_knock += 1.0 }
    frames.push((act, attempt))
  }

  frames
}

fn ending(run: Run, notch: Notch, ice: Growth = no_ice) -> Attempt {
  (rehearse(run, notch, ice: ice).last() else panic("the go had no frames")).1
}

fn props_at(run: Run, progress: F64, headroom: F64 = 96.0) -> Sketch {
  props_of(Frame { run, progress, bar_height: 96, headroom, shock: 0 })
}

test "everyone's springs go over with good luck, and crash with bad" {
  set_time_limit(3m)
  (who, notch) = (each(schemers), Notch(each(1, 15)))
  expect ending(scheming(who, :springs, 94), notch).verdict == :went_over
  expect ending(scheming(who, :springs, 115), notch).verdict == :knocked
}

test "a scheme goes from one starting mark to the other, without a jump that the judge would miss" {
  set_time_limit(3m)
  from = each(Side.all)
  var spot = starting_mark(from)
  for (act, _) in rehearse(scheming(:dog, each(Scheme.all), each(85, 124), from: from), 1) {
    expect distance(spot, act.spot) < 18.0
    spot = act.spot
  }

  expect distance(spot, starting_mark(from.opposite())) < 0.01
}

test "every other scheme gets everyone under with good luck, and knocks with bad" {
  set_time_limit(5m)
  scheme = each(Scheme.all.filter(it => it != :springs))
  for who in schemers {
    for notch in [1, 15] {
      expect (who, ending(scheming(who, scheme, 94), notch).verdict) == (who, :cleared)
      expect (who, ending(scheming(who, scheme, 115), notch).verdict) == (who, :knocked)
    }
  }
}

test "at the very last notch, even good luck doesn't get the mangle or the tea tray under" {
  set_time_limit(3m)
  run = scheming(each(schemers), each(Scheme.mangle, Scheme.tea_tray), 85)
  expect ending(run, last_notch).verdict == :knocked
}

test "the mangle leaves everyone nearly flat, and they're back in shape by the end" {
  set_time_limit(3m)
  who = each(schemers)
  frames = rehearse(scheming(who, :mangle, 90), 1)
  (act, attempt) = frames[frames.size - 1]
  usual = portrait(who, Pose { mood: :glad }, (:ada, :wilf)).bounds().top
  expect 10_000 < attempt.top < 30_000 and act.sketch.bounds().top.is_near(usual, 5)
}

test "whatever stays behind is on the side that they came from, and well short of the bar" {
  (scheme, from) = (each(Scheme.all), each(Side.all))
  for step in 0..=100 {
    run = scheming(:cow, scheme, 90, from: from)
    marks = props_at(run, F64(step) / 100.0).inked().marks
    expect marks.is_empty() == (scheme is not :mangle | :tonic)
    expect marks.all(mark => mark.points.all(point => from.sign * F64(point.x) > 150_000.0))
  }
}

test "whatever stays behind looks the same, however little room the icicles leave" {
  run = scheming(:cow, each(Scheme.all), 90)
  expect props_at(run, 0.5, headroom: 20).inked() == props_at(run, 0.5).inked()
}

test "everyone has somewhere to put a wig, a handbag and springs" {
  sketch = portrait(each(schemers), Pose {}, (:ada, :wilf))
  expect not sketch.pegs(each(:head, :hand, :foot)).is_empty()
}

test "a wig alone knocks the bar off, on the tick that it touches" {
  frames = rehearse(scheming(:geese, :disguise, each(115, 124)), each(1, 5, 15))
  at = frames.find_where(((_, it)) => touches(it.figure, it.notch)) else panic("nothing touched")
  attempt = frames[at].1
  expect frames[at - 1].1.verdict == :cleared and attempt.verdict == :knocked

  // A puff has 54 points, and a goose has none of its own.
  for mark in attempt.figure.marks {
    is_wig = mark.crayon == :white and mark.points.size == 54
    expect is_wig or fits_beneath(Figure { marks: [mark] }, attempt.notch)
  }
}

test "the bottle's label reads from left to right, whichever side they come from" {
  run = scheming(:dog, :tonic, 90, from: each(Side.all))
  bottle = props_at(run, 0.5).inked()
  strokes = bottle.marks.filter(mark => mark.crayon == :red)

  // These are the uprights of its D and its R.
  expect strokes[0].points[0].x < strokes[2].points[0].x
}

test "once their straw is put away, all of whoever drank the tonic is higher than the bottle" {
  set_time_limit(3m)
  run = scheming(each(schemers), :tonic, 85)
  lip = props_at(run, 0.5).bounds().top
  for (act, attempt) in rehearse(run, each(1, 15)) {
    if 0.3 < F64(attempt.step) / F64(course) < 0.8 { expect act.sketch.bounds().bottom > lip + 1.4 }
  }
}

test "under full-grown icicles, good luck still gets everyone across, and bad luck still knocks" {
  set_time_limit(5m)
  (scheme, notch) = (each(Scheme.all), Notch(each(1, 15)))
  lucky: Verdict = if scheme == :springs { :went_over } else { :cleared }
  for who in schemers {
    for (aim, verdict) in [(u8(94), lucky), (u8(115), Verdict.knocked)] {
      expect (who, ending(scheming(who, scheme, aim), notch, ice: full_grown).verdict)
        == (who, verdict)
    }
  }
}

test "anyone who keeps their nerve ducks below the tips of the icicles" {
  set_time_limit(3m)
  (who, (notch, tips)) = (each(schemers + [Who.grandmother]), each((1, 72_000), (15, 16_865)))
  attempt = ending(Run { who, aim: 94 }, Notch(notch), ice: full_grown)
  expect attempt.verdict == :cleared and attempt.top < tips
}
