// The bar, its posts, and the two birds who put it back when it falls.
import ../crayon/curves { Spot, between, mix, ramp }
import ../crayon/sketch { Sketch, in_cm }
import ../rules/bar { half_length, last_notch, thickness }
import ../rules/contest { Contest, lifting_time }
import ../rules/crayons { Crayon }

pub const post_x = 67.0
pub const post_top = 338.0

const fallen_level = -46.0

// The path runs between the posts, so the left one is behind it and the right one is in front.
pub fn far_post(contest: Contest) -> Sketch {
  post(contest, 0.24 * in_cm(bar.height(contest.notch))).moved(-post_x, 0)
}

pub fn near_post(contest: Contest) -> Sketch { post(contest, -24).moved(post_x, 0) }

fn post(contest: Contest, foot: F64) -> Sketch {
  var sketch = Sketch()
  sketch.box(:tan, -5, foot, 10, post_top - foot)
  sketch.oval(:gold, 0, post_top, 8, 7)
  for notch in max(contest.notch - 8, 0)..=min(contest.notch + 3, last_notch) {
    y = in_cm(bar.height(notch))
    sketch.line(:brown, [(-5, y + 2.0), (3, y + 2.0)], width: 2)
  }

  sketch
}

// While the bar is up, this fills the rectangle that the judge uses, outline and all.
pub fn striped_bar(contest: Contest) -> Sketch {
  (half, tall) = (in_cm(half_length) - 1.2, in_cm(thickness) - 2.4)
  var sketch = Sketch()
  sketch.box(:red, -half, 1.2, 2.0 * half, tall)
  for i in -2..=2 {
    sketch.line(:white, [(28.0 * F64(i) - 5.0, 4.5), (28.0 * F64(i) + 5.0, 4.5)], width: 4.6)
  }

  tilt = if contest.bar is :fallen(ticks) {
    0.4 * (F64(ticks) * 0.3).sin() * ramp(F64(ticks), 30, 0)
  } else {
    0.0
  }

  sketch.turned(tilt).moved(0, bar_level(contest))
}

fn bar_level(contest: Contest) -> F64 {
  level = in_cm(bar.height(contest.notch))
  match contest.bar {
    :up => mix(in_cm(bar.height(contest.record)), level, lowering(contest))
    :fallen(ticks) => mix(fallen_level, level, bounce(F64(ticks)))
    :lifting(ticks) => mix(fallen_level, level, ramp(F64(ticks), 0, F64(lifting_time - 8)))
  }
}

// The bar slides down to a new notch while Grandmother is still walking up to it.
fn lowering(contest: Contest) -> F64 { ramp(F64(contest.attempts.first()?.step else 0), 0, 170) }

// How much of its height a dropped bar has left.
fn bounce(ticks: F64) -> F64 {
  max(max(1.0 - (ticks / 14.0).powi(2), 0.14 * (1.0 - ((ticks - 19.0) / 5.0).powi(2))), 0.0)
}

pub fn birds(contest: Contest, seconds: F64) -> Sketch {
  descent = match contest.bar {
    :up => 0.0
    :fallen(ticks) => ramp(F64(ticks), 35, 75)
    :lifting(ticks) => ramp(F64(ticks), F64(lifting_time), F64(lifting_time - 8))
  }

  flap = if contest.bar == :up { 0.0 } else { (seconds * 28.0).sin() }
  (x, y) = between((post_x, post_top + 6.0), (48, bar_level(contest) + 8.0), descent)
  var sketch = bird(:blue, :yellow, flap).moved(-x, y)
  sketch.add(bird(:brown, :red, flap).scaled(-1, 1).moved(x, y))
  sketch
}

fn bird(back: Crayon, breast: Crayon, flap: F64) -> Sketch {
  var sketch = Sketch()
  sketch.line(:black, [(-2, 0), (0, 7), (3, 0)], width: 1.6)
  sketch.line(:orange, [(11, 20), (18, 19)], width: 3.4)
  sketch.blob(back, [(-19, 18), (-3, 18), (5, 27), (13, 21), (9, 8), (-5, 6)])
  sketch.dot(breast, 6, 12, 4.6)
  sketch.dot(:black, 7, 21, 1.6)
  sketch.blob(back, [(2, 16), (-13, 13.0 + 19.0 * flap), (-4, 11)])
  sketch
}

test "the bar is drawn where it's judged to be" {
  bounds = striped_bar(Contest()).bounds()
  expect bounds.bottom.is_near(180, 0.01) and bounds.top.is_near(189, 0.01)
  expect bounds.left.is_near(-76, 0.01) and bounds.right.is_near(76, 0.01)
}
