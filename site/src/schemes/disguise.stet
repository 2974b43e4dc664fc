// The disguise: they totter along as Grandmother, and stop now and then to see if it's working.
import math { tau }
import ../cast/body { spotted_skirt }
import ../cast/people { handbag, spectacles }
import ../crayon/curves { ramp }
import ../crayon/sketch { Sketch }
import ../village/limbo { run_up }
import ./stunt { Act, Stunt, unpacked }

// They get across in this many bursts.
const bursts = 4.0

pub fn act(stunt: Stunt) -> Act {
  phase = bursts * tau * stunt.frame.progress
  x = run_up * (2.0 * (phase - phase.sin()) / (bursts * tau) - 1.0)
  is_peeking = phase.cos() > 0.6
  duck = ramp(x.abs(), 250, 196) * (1.0 - stunt.frame.shock)
  schemer =
    stunt.schemer(if is_peeking { :straining } else { :serene }, lean: duck, stride: x / 4.0)

  tottering = dressed_up(schemer, unpacked(stunt.frame.progress), (x / 7.0).sin())
    .warped((across, up) => (across + 0.07 * up * (x / 4.0).sin(), up))
  body = stunt.ducked(tottering, duck)

  // With bad luck, the wig stands on end with fright at the sight of the bar.
  fright = stunt.mishap() * stunt.during(0.45, 0.53) * stunt.during(0.94, 0.86)
  var sketch = hair_on_end(body, fright * (55.0 + 0.5 * stunt.frame.bar_height))
  sketch.add(body)
  Act { sketch: sketch.moved(x, 0), spot: (x, 0), is_spilling: duck > 0.9 }
}

fn hair_on_end(body: Sketch, height: F64) -> Sketch {
  var sketch = Sketch()
  if height == 0.0 { return sketch }
  for head in body.pegs(:head) {
    sketch.puff(:white, head.tip.0, head.tip.1 + height / 2.0, 15, height / 2.0)
  }

  sketch
}

fn dressed_up(take schemer: Sketch, size: F64, swing: F64) -> Sketch {
  var costume = Sketch()
  for waist in schemer.pegs(:waist) {
    costume.add(waist.hang(spotted_skirt(:purple, 29).scaled(size, size)))
  }

  for head in schemer.pegs(:head) {
    costume.add(head.hang(wig().turned(0.12 * swing).scaled(size, size)))
  }

  // However many geese there are, one handbag is enough.
  if schemer.pegs(:hand).last() is some(hand) {
    costume.add(
      handbag().turned(0.3 * swing).scaled(size, size).moved(hand.spot.0, max(hand.spot.1, 32.0))
    )
  }

  schemer.add(costume)
  schemer
}

// It's rather more hair than Grandmother has, with the shop's ticket still on it.
fn wig() -> Sketch {
  var sketch = Sketch()
  sketch.line(:black, [(-26, 27), (-39, 19)], width: 1.4)
  sketch.box(:yellow, -47, 9, 12, 10)
  sketch.oval(:white, -19, 31, 12, 11)
  sketch.puff(:white, -2, 20, 25, 11)
  for y in [-3.0, 9.0] { sketch.oval(:white, -21, y, 8, 8) }
  for x in [-10.0, 2.0, 13.0] {
    sketch.curve(:lilac, [(x, 17), (x - 4.0, 21), (x + 1.0, 24)], width: 1.8)
  }

  sketch.add(spectacles())
  sketch
}
