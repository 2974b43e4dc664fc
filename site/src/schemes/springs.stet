// The springs: two bounces to get going, a big one at the bar, and two to stop.
import math { pi, tau }
import ../crayon/curves { Spot, between, mix, ramp }
import ../crayon/sketch { Sketch }
import ../village/limbo { run_up }
import ./stunt { Act, Stunt, unpacked }

const spring_length = 46.0

// A bounce lasts until this far through the go.
data Bounce { until: F64, lands_at: F64, height: F64 }

pub fn act(stunt: Stunt) -> Act {
  ((x, y), flight) = in_the_air(stunt)
  size = unpacked(stunt.frame.progress)
  stretch = ramp(y, 0, 30)
  length = size * spring_length * mix(0.4, 1, stretch)
  squat = 0.14 * size * (1.0 - stretch)
  schemer = stunt.schemer(:glad, stride: 1.3 * size).scaled(1.0 + squat, 1.0 - squat)

  var sketch = Sketch()
  for foot in schemer.pegs(:foot) {
    sketch.add(spring((foot.spot.0, foot.spot.1 + length), size))
  }

  sketch.add(schemer.moved(0, length))
  rocking = 0.12 * (tau * flight).sin() + 0.7 * (pi * stunt.frame.shock).sin()
  Act { sketch: sketch.turned(rocking * stretch).moved(x, y), spot: (x, y) }
}

// With bad luck the big bounce falls short, and it takes another to get away.
fn bounces(stunt: Stunt) -> List<Bounce> {
  shortfall = ramp(stunt.mishap(), 0, 0.8)
  [
    Bounce { until: 0.12, lands_at: -run_up, height: 30 },
    Bounce { until: 0.27, lands_at: -240, height: 70 },
    Bounce {
      until: mix(0.66, 0.56, shortfall),
      lands_at: mix(240, -15, shortfall),
      height: 1.3 * stunt.frame.bar_height + 115.0,
    },
    Bounce { until: 0.86, lands_at: mix(262, 180, shortfall), height: 75 },
    Bounce { until: 1, lands_at: run_up, height: 30 },
  ]
}

// Where they are, and how far through a bounce that is.
fn in_the_air(stunt: Stunt) -> (Spot, F64) {
  var since = 0.0, from = -run_up
  for bounce in bounces(stunt) {
    flight = (stunt.frame.progress - since) / (bounce.until - since)
    if flight < 1.0 {
      y = 4.0 * bounce.height * flight * (1.0 - flight)
      return ((mix(from, bounce.lands_at, flight), y), flight)
    }

    since = bounce.until
    from = bounce.lands_at
  }

  ((from, 0.0), 0.0)
}

fn spring(top: Spot, size: F64) -> Sketch {
  coil = List.filled_by(29, i => {
    (x, y) = between((top.0, 4), top, F64(i) / 28.0)
    angle = tau * F64(i) / 7.0
    (x + 11.0 * size * angle.sin(), y + 2.5 * size * (angle.cos() - 1.0))
  })

  var sketch = Sketch()
  sketch.line(:black, coil, width: 3)
  sketch.line(:red, [(top.0 - 10.0 * size, 3), (top.0 + 10.0 * size, 3)], width: 5)
  sketch
}
