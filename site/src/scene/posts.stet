// The bar's posts, and the two birds who put it back when it falls.
import ../crayon/curves { between, ramp }
import ../crayon/sketch { Sketch, in_cm }
import ../rules/bar { last_notch }
import ../rules/contest { Contest, lifting_time }
import ../rules/crayons { Crayon }
import ./striped_bar { bar_level }

pub const post_x = 67.0
pub const post_top = 338.0

// The path runs between the posts, so the left one is behind it and the right one is in front.
pub fn far_post(contest: Contest) -> Sketch {
  post(contest, 0.24 * in_cm(bar.height(contest.notch))).moved(-post_x, 0)
}

pub fn near_post(contest: Contest) -> Sketch { post(contest, -24).moved(post_x, 0) }

fn post(contest: Contest, foot: F64) -> Sketch {
  var sketch = Sketch()
  sketch.box(:tan, -5, foot, 10, post_top - foot)
  sketch.oval(:gold, 0, post_top, 8, 7)
  for notch in max(contest.notch - 8, 0)..=min(contest.notch + 3, last_notch) {
    y = in_cm(bar.height(notch))
    sketch.line(:brown, [(-5, y + 2.0), (3, y + 2.0)], width: 2)
  }

  sketch
}

pub fn birds(contest: Contest, seconds: F64) -> Sketch {
  descent = match contest.bar {
    :up => 0.0
    :fallen(ticks) => ramp(F64(ticks), 35, 75)
    :lifting(ticks) => ramp(F64(ticks), F64(lifting_time), F64(lifting_time - 8))
  }

  flap = if contest.bar == :up { 0.0 } else { (seconds * 28.0).sin() }
  (x, y) = between((post_x, post_top + 6.0), (48, in_cm(bar_level(contest)) + 8.0), descent)
  var sketch = bird(:blue, :yellow, flap).moved(-x, y)
  sketch.add(bird(:brown, :red, flap).scaled(-1, 1).moved(x, y))
  sketch
}

fn bird(back: Crayon, breast: Crayon, flap: F64) -> Sketch {
  var sketch = Sketch()
  sketch.line(:black, [(-2, 0), (0, 7), (3, 0)], width: 1.6)
  sketch.line(:orange, [(11, 20), (18, 19)], width: 3.4)
  sketch.blob(back, [(-19, 18), (-3, 18), (5, 27), (13, 21), (9, 8), (-5, 6)])
  sketch.dot(breast, 6, 12, 4.6)
  sketch.dot(:black, 7, 21, 1.6)
  sketch.blob(back, [(2, 16), (-13, 13.0 + 19.0 * flap), (-4, 11)])
  sketch
}
