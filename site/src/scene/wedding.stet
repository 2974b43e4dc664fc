// What's put out on the green each June.
import math { pi }
import ../crayon/curves { jitter }
import ../crayon/sketch { Sketch }
import ../rules/crayons { Crayon }
import ../scenery/land { flower }
import ./weather { drifted }

const party_colors: List<Crayon> = [:red, :yellow, :pink, :white, :purple, :blue]

pub fn furniture() -> Sketch {
  var sketch = arch().moved(275, 98)
  sketch.add(cake().moved(345, -186))
  sketch
}

fn arch() -> Sketch {
  spots = List.filled_by(17, i => {
    angle = pi * F64(i) / 16.0
    (100.0 * angle.cos(), 186.0 * angle.sin().abs().pow(0.75))
  })

  var sketch = Sketch()
  sketch.limb(:white, spots, 7)
  for i, (x, y) in spots {
    sketch.puff(:green, x, y, 13, 11)
    sketch.add(flower(party_colors[i % 4]).scaled(1.15, 1.15).moved(x, y))
  }

  sketch
}

fn cake() -> Sketch {
  var sketch = Sketch()
  for x in [-44.0, 44.0] { sketch.line(:brown, [(x, 0), (x, 40)], width: 6) }
  sketch.shape(:white, [(-62, 20), (-56, 48), (56, 48), (62, 20), (-62, 20)])
  sketch.line(
    :pink,
    List.filled_by(13, i => (-54.0 + 9.0 * F64(i), 26.0 + 8.0 * F64(i % 2))),
    width: 3,
  )
  for tier in 0..3 {
    (half, y) = (34.0 - 10.0 * F64(tier), 48.0 + 19.0 * F64(tier))
    sketch.box(:pink, -half, y, 2.0 * half, 19)
    sketch.line(:white, [(3.0 - half, y + 15.0), (half - 3.0, y + 15.0)], width: 5)
  }

  sketch.oval(:red, 0, 110, 5, 5)
  sketch
}

pub fn confetti(seconds: F64) -> Sketch {
  var sketch = Sketch()
  for i in 0..110 {
    (x, y) = drifted(i, (22.0 * jitter(i, 21), -55), seconds)
    spin = seconds * 4.0 + F64(i)
    sketch.line(
      party_colors[i % 6],
      [(x, y), (x + 6.0 * spin.cos(), y + 4.0 * spin.sin())],
      width: 4,
    )
  }

  sketch
}
