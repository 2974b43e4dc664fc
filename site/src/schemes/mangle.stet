// The mangle: they're wound through it, waft along like a sheet, and pop back into shape.
import math { pi, tau }
import ../crayon/curves { mix, ramp, turn }
import ../crayon/sketch { Sketch }
import ../village/limbo { Frame, run_up }
import ./stunt { Act, Stunt, unpacked }

// This is where the rollers meet.
const nip = -210.0
const roller_radius = 21.0

pub fn act(stunt: Stunt) -> Act {
  // The less luck they have, the sooner it wears off.
  pops_at = 0.8 - 0.33 * stunt.mishap()
  pop = stunt.during(pops_at, pops_at + 0.04)
  x = -run_up
    - 35.0 * stunt.during(0, 0.1)
    + 210.0 * winding(stunt.frame.progress)
    + 385.0 * stunt.during(0.42, 0.9)

  flat = thickness(stunt.frame.headroom) * F64(stunt.aim()) / 100.0
  lying = stunt.during(0.02, 0.11) * stunt.during(pops_at + 0.12, pops_at + 0.03)
  schemer = stunt.lying(if pop > 0.0 { :glad } else { :straining }, lying)
  squash = mix(flat / schemer.bounds().top, 1, max(pop, stunt.during(0.1, 0.06)))
  ripple = 0.22 * flat * stunt.during(0.42, 0.5) * (1.0 - pop)
  hop = 48.0 * (pi * stunt.during(pops_at, pops_at + 0.12)).sin()
  sketch = schemer.moved(x, 0)
    .pinched(across => mix(1, squash, ramp(across, nip - 48.0, nip - 8.0)))
    .warped(
      (across, up) => (
        across,
        up + hop + ripple * (across / 26.0 + 30.0 * stunt.frame.progress).sin().powi(2),
      )
    )
  Act { sketch, spot: (x, 0) }
}

// How thick someone can be left, and still get under something whose underside is at `overhead`.
fn thickness(overhead: F64) -> F64 { min(0.56 * overhead, 22.0) }

// The handle goes round in four heaves.
fn winding(progress: F64) -> F64 {
  even = ((progress - 0.11) / 0.33).clamp(0.0, 1.0)
  even - (4.0 * tau * even).sin() / (4.0 * tau)
}

// It stands across the path, so its feet are on the near side.
pub fn machine(frame: Frame) -> Sketch {
  // The rollers are set by the bar alone. Icicles only change how flat the schemer comes out.
  axle = thickness(frame.bar_height) + roller_radius
  angle = 2.0 * tau * winding(frame.progress)
  var sketch = Sketch()
  for side in [-1.0, 1.0] {
    sketch.limb(
      :pine,
      [(42.0 * side, -76), (27.0 * side, -52), (26.0 * side, axle + 6.0), (0, axle + 27.0)],
      4,
    )
  }

  sketch.limb(:pine, [(-28, -54), (28, -54)], 4)
  sketch.add(roller().turned(-angle).moved(0, -roller_radius))
  var crank = roller()
  crank.line(:black, [(0, 0), (36, 0)], width: 5)
  crank.oval(:red, 36, 0, 7, 7)
  sketch.add(crank.turned(angle).moved(0, axle))
  size = unpacked(frame.progress)
  sketch.scaled(size, size).moved(nip, 0)
}

// A wooden roller is seen from its end, in front of its cog.
fn roller() -> Sketch {
  var sketch = Sketch()
  sketch.shape(
    :slate,
    List.filled_by(
      40,
      i => turn((roller_radius - (if i % 4 < 2 { 0.0 } else { 5.0 }), 0), tau * F64(i) / 40.0),
    ),
  )
  sketch.oval(:cream, 0, 0, 14, 14)
  sketch.curve(:tan, [(-9, 0), (0, 8), (7, 0), (0, -4)], width: 2)
  sketch.dot(:black, 0, 0, 3)
  sketch
}
