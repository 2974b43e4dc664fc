// The tea tray: they rock back and forth on it, shoot under with the teapot, and spin to a stop.
import math { pi, tau }
import ../crayon/curves { mix, ramp }
import ../crayon/sketch { Sketch }
import ../village/limbo { ceiling, run_up }
import ./stunt { Act, Stunt, head_of, unpacked }

// The tea things stand on the tray's near side, which is lower down the picture.
const near_side = -13.0
const teapot_height = 44.0

pub fn act(stunt: Stunt) -> Act {
  rocking = 1.0 - (2.0 * tau * stunt.during(0.06, 0.34)).cos()
  slide = 1.0 - (1.0 - stunt.during(0.3, 0.95)).powi(3)
  x = mix(-run_up, run_up, slide) - 20.0 * rocking
  speed = stunt.during(0.33, 0.4) * stunt.during(0.68, 0.56)
  duck = stunt.during(0.03, 0.14) * stunt.during(0.95, 0.84)
  size = unpacked(stunt.frame.progress)

  schemer = stunt.schemer(if speed > 0.0 { :straining } else { :glad }, lean: duck)
  var sketch = tray(speed).scaled(size, size * min(stunt.frame.headroom / 20.0, 1.0))
  sketch.add(stunt.ducked(schemer, stunt.during(0.2, 0.3) * stunt.during(0.72, 0.62)))

  // With bad luck they hit a bump, right under the bar.
  bump = stunt.mishap() * (pi * ramp(x, -70, 190)).sin()
  china = size * min((ceiling(stunt.aim(), stunt.frame.headroom) - near_side) / teapot_height, 1.0)
  away_from_face = if head_of(schemer).spot.0 > 0.0 { -1.0 } else { 1.0 }
  sketch.add(
    teapot()
      .scaled(china, china)
      .turned(-2.0 * bump)
      .moved(62.0 * away_from_face, near_side + 70.0 * bump)
  )
  sketch.add(
    teacup()
      .scaled(china, china)
      .turned(3.0 * bump)
      .moved(-20.0 * away_from_face, near_side + 90.0 * bump)
  )

  spin = (tau * stunt.during(0.62, 0.86)).cos()
  spot = (x, 70.0 * bump)
  Act {
    sketch: sketch.warped((across, up) => (across * spin, up)).turned(0.3 * bump).moved(x, spot.1),
    spot,
    is_spilling: speed > 0.0,
  }
}

fn tray(speed: F64) -> Sketch {
  var sketch = Sketch()
  if speed > 0.0 {
    for (x, y) in [(-96.0, 7.0), (-116.0, -5.0), (-100.0, -17.0)] {
      sketch.line(:white, [(x, y), (x - 95.0 * speed, y)], width: 4)
    }
  }

  for side in [-1.0, 1.0] {
    sketch.limb(:gold, [(84.0 * side, 2), (101.0 * side, -4), (84.0 * side, -12)], 3)
  }

  sketch.oval(:gold, 0, -6, 92, 16)
  sketch.oval(:gray, 0, -5, 84, 11)
  sketch
}

fn teapot() -> Sketch {
  var sketch = Sketch()
  sketch.curve(:blue, [(-14, 27), (-29, 26), (-27, 13), (-15, 9)], width: 4)
  sketch.limb(:white, [(14, 12), (25, 18), (31, 31)], 4.5)
  sketch.oval(:blue, 0, 33, 10, 4)
  sketch.dot(:blue, 0, 39, 3.5)
  sketch.oval(:white, 0, 17, 19, 15)
  for i in 0..4 {
    sketch.dot(:blue, 8.0 * F64(i) - 12.0, 14.0 + 7.0 * F64(i % 2), 2.6)
  }

  sketch
}

fn teacup() -> Sketch {
  var sketch = Sketch()
  sketch.curve(:blue, [(-9, 17), (-18, 14), (-7, 7)], width: 3)
  sketch.shape(:white, [(-12, 20), (12, 20), (7, 3), (-7, 3)])
  sketch.dot(:blue, 0, 12, 2.6)
  sketch.line(:blue, [(-15, 2), (15, 2)], width: 3.4)
  sketch
}
