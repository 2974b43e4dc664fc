// The shrinking tonic: three gulps through a straw, a tiny scamper, and three hiccups to grow back.
import math { pi }
import ../crayon/curves { Spot, between, mix, ramp }
import ../crayon/lettering { lettered }
import ../crayon/sketch { Sketch }
import ../village/limbo { ceiling, run_up }
import ./stunt { Act, Stunt, head_of, unpacked }

// The bottle stands on the near side of the path, far enough down that its lip is below their feet.
const bottle_foot: Spot = (-192, -110)
const bottle_height = 102.0

// This is as tall as anyone is once they've shrunk, even at the top of a skip.
const tallest = 27.0

pub fn act(stunt: Stunt) -> Act {
  scamper = ((stunt.frame.progress - 0.28) / 0.56).clamp(0.0, 1.0)
  x = mix(-run_up, run_up, scamper)
  shrunk =
    in_three_jerks(stunt.frame.progress, 0.08, 0.28) - in_three_jerks(stunt.frame.progress, 0.85, 1)
  stride = if 0.0 < scamper < 1.0 { x / 4.0 } else { 0.0 }
  schemer = stunt.schemer(if scamper > 0.0 { :glad } else { :serene }, stride: stride)

  // With bad luck, the first hiccup comes early.
  hiccup = stunt.mishap() * (pi * ramp(x, -35, 55)).sin()
  room = min(ceiling(stunt.aim(), stunt.frame.headroom), tallest)
  size = mix(1, 0.85 * room / schemer.bounds().top, shrunk * (1.0 - hiccup))
  y = 0.15 * room * (14.0 * pi * scamper).sin().abs() + 85.0 * hiccup
  var sketch = schemer.scaled(size.pow(0.8), size).moved(x, y)

  reach = stunt.during(0.05, 0.08) * stunt.during(0.29, 0.26)
  if reach > 0.0 { sketch.add(straw(sketch, reach)) }
  Act { sketch, spot: (x, 0) }
}

fn in_three_jerks(progress: F64, from: F64, to: F64) -> F64 {
  jerks = 3.0 * ((progress - from) / (to - from)).clamp(0.0, 1.0)
  (jerks.floor() + ramp(jerks - jerks.floor(), 0, 0.5)) / 3.0
}

fn straw(drinker: Sketch, reach: F64) -> Sketch {
  head = head_of(drinker)
  neck = (bottle_foot.0, bottle_foot.1 + bottle_height)
  mouth = between(neck, (head.spot.0 + 0.4 * head.size(), head.spot.1 - 0.5 * head.size()), reach)
  bend = (neck.0 - 12.0 * reach, max(neck.1, mouth.1) + 18.0 * reach)
  var sketch = Sketch()
  sketch.limb(:pink, [neck, bend, mouth], 3)
  sketch
}

// A go from the right is drawn in a mirror, so then the label has to start out backward.
pub fn bottle(progress: F64, facing: F64) -> Sketch {
  var sketch = Sketch()
  sketch.shape(:frost, [
    (-33, 0),
    (-33, 72),
    (-10, 86),
    (-10, bottle_height),
    (10, bottle_height),
    (10, 86),
    (33, 72),
    (33, 0),
  ])
  sketch.box(:teal, -30, 3, 60, mix(70, 12, in_three_jerks(progress, 0.08, 0.28)))
  sketch.line(:blue, [(-13, bottle_height), (13, bottle_height)], width: 5)
  sketch.box(:white, -33, 22, 66, 43)
  sketch.add(lettered("Drink", 13, [:red]).scaled(facing, 1).moved(0, 46))
  sketch.add(lettered("me", 13, [:red]).scaled(facing, 1).moved(0, 27))
  size = unpacked(progress)
  sketch.scaled(size, size).moved(bottle_foot.0, bottle_foot.1)
}
