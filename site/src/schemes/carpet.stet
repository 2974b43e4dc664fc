// The carpet: they're rolled up in it with their head out, and hump along like a caterpillar.
import math { pi, tau }
import ../crayon/curves { mix, ramp }
import ../crayon/sketch { Sketch }
import ../village/limbo { run_up }
import ./stunt { Act, Stunt, head_of }

const girth = 50.0
const wriggles = 7.0

pub fn act(stunt: Stunt) -> Act {
  phase = wriggles * tau * ((stunt.frame.progress - 0.15) / 0.72).clamp(0.0, 1.0)
  x = mix(-run_up, run_up, (phase - phase.sin()) / (wriggles * tau))
  lying = stunt.during(0, 0.08) * stunt.during(1, 0.93)
  rolled = stunt.during(0.07, 0.15) * stunt.during(0.94, 0.87)
  schemer = stunt.lying(if x > 230.0 { :glad } else { :straining }, lying)
  if rolled == 0.0 { return Act { sketch: schemer.moved(x, 0), spot: (x, 0) } }

  (left, right) = ends_of_roll(schemer)
  middle = rolled * (left + schemer.bounds().right) / 2.0

  // Necks, apples and ears are left sticking out at the top.
  var bundle = if stunt.frame.run.who is :geese | :hedgehog | :hare {
    schemer
  } else {
    tucked_in(schemer, left, right, rolled)
  }

  bundle.add(roll(left, right).scaled(1, rolled))

  // With bad luck, the hump grows into a ruck as they pass beneath the bar.
  hump = rolled * (phase / 2.0).cos().powi(2)
  ruck = 75.0 * stunt.mishap() * ramp(x.abs(), 110, 50)
  duck = ramp(x.abs(), 235, 205) * (1.0 - stunt.frame.shock)
  low = stunt.ducked(arched(bundle, left, right, 24.0 * hump), duck)
  sketch = arched(low, left, right, ruck * hump).moved(-middle, 0).scaled(1.0 - 0.16 * hump, 1)
  Act { sketch: sketch.moved(x, 0), spot: (x, 0) }
}

// It runs from their chin to their ankles, or further for someone short.
fn ends_of_roll(schemer: Sketch) -> (F64, F64) {
  head = head_of(schemer)
  chin = head.spot.0 - head.size()
  (min(schemer.bounds().left + 18.0, chin - 88.0), chin)
}

fn tucked_in(take schemer: Sketch, left: F64, right: F64, amount: F64) -> Sketch {
  stoop = min(40.0 / head_of(schemer).spot.1, 1.0)
  schemer.warped((x, y) => {
    inside = ramp(x, left - 30.0, left - 8.0) * ramp(x, right + 8.0, right)
    (x, mix(y, mix(stoop * y, (0.6 * y).clamp(8.0, girth - 8.0), inside), amount))
  })
}

fn arched(take sketch: Sketch, left: F64, right: F64, height: F64) -> Sketch {
  sketch.warped((x, y) => (x, y + height * (pi * ramp(x, left - 15.0, right + 15.0)).sin()))
}

fn roll(left: F64, right: F64) -> Sketch {
  middle = girth / 2.0
  var sketch = Sketch()
  sketch.oval(:red, right - 3.0, middle, 7, middle)
  sketch.box(:red, left, 0, right - left - 3.0, girth)
  for x in [left + 15.0, right - 11.0] { sketch.line(:navy, [(x, 4), (x, girth - 4.0)], width: 5) }
  for i in 0..3 {
    x = mix(left + 30.0, right - 26.0, F64(i) / 2.0)
    sketch.shape(:gold, [(x - 9.0, 30), (x, 44), (x + 9.0, 30), (x, 16)])
    sketch.dot(:teal, x, 30, 3)
  }

  // The loose edge has a fringe, and the end shows the spiral.
  for i in 0..12 {
    x = mix(left + 8.0, right - 5.0, F64(i) / 11.0)
    sketch.line(:white, [(x, 9), (x - 3.0, -5)], width: 3)
  }

  sketch.oval(:pink, left, middle, 10, middle)
  sketch.line(:red, List.filled_by(22, i => {
    reach = F64(i) / 22.0
    (left + 10.0 * reach * (0.7 * F64(i)).cos(), middle * (1.0 + reach * (0.7 * F64(i)).sin()))
  }))

  sketch
}
