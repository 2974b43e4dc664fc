// The challengers who really have no business entering.
import math { pi, tau }
import ../crayon/curves { between, mix, ramp, turn }
import ../crayon/sketch { Sketch }
import ../scenery/sky { star }
import ./pose { Pose, eye, face }

pub fn sunflowers(pose: Pose) -> Sketch {
  var sketch = Sketch()
  for (x, size) in [(64.0, 1.0), (10.0, 0.84), (-46.0, 0.68)] {
    sketch.add(sunflower(pose, size * mix(0.55, 1, ramp(pose.ripeness, 0, 0.35))).moved(x, 0))
  }

  sketch
}

// It wears its flowerpot like a boot.
fn sunflower(pose: Pose, size: F64) -> Sketch {
  knee = between((3, 56), (26, 54), pose.lean)
  (x, y) = between((4.0 * pose.sway(1.2 + size), 150), (-52, 62), pose.lean)
  (leaf_x, leaf_y) = between(knee, (x, y), 0.35)
  var leaves = Sketch()
  for side in [-1.0, 1.0] {
    leaves.blob(:green, [(0, 0), (13.0 * side, 13), (29.0 * side, 10), (16.0 * side, -2)])
  }

  var plant = leaves.turned(1.3 * pose.lean + 0.1 * pose.sway(3)).moved(leaf_x, leaf_y)
  plant.line(:pine, [(0, 0), knee, (x, y)], width: 7)
  plant.oval(:green, knee.0, knee.1, 7, 7)
  plant.add(rays(13, 20, 35).turned(0.1 * pose.sway(1)).moved(x, y))
  plant.oval(:tan, x, y, 20, 20)
  plant.add(face(pose).moved(-3, 2).scaled(0.8, 0.8).turned(pose.lean).moved(x, y))

  var sketch = plant.scaled(size, size).moved(0, 16)
  sketch.shape(:orange, [(-10, 1), (10, 1), (14, 20), (-14, 20)])
  sketch.moved(0, 4.0 * (pose.stride * size).sin().abs())
}

fn rays(count: Int, inner: F64, outer: F64) -> Sketch {
  var sketch = Sketch()
  sketch.shape(
    :yellow,
    List.filled_by(
      2 * count,
      i => turn((if i % 2 == 0 { outer } else { inner }, 0), pi * F64(i) / F64(count)),
    ),
  )
  sketch
}

pub fn snowman(pose: Pose) -> Sketch {
  slump = ramp(pose.ripeness, 0.02, 0.7)
  (wide, tall) = (mix(1, 1.6, slump), mix(1, 0.13, slump))
  var snow = Sketch()
  snow.line(:brown, [(-22, 88), (-52, mix(112, 40, slump)), (-62, mix(108, 30, slump))], width: 3.6)
  snow.line(
    :brown,
    [(22, 88), (52, mix(112, 40, slump) + 4.0 * pose.sway(3)), (54, mix(124, 50, slump))],
    width: 3.6,
  )
  snow.oval(:white, 0, 35.0, 42, 34)
  snow.oval(:white, 0, 84, 31, 27)
  for y in [44.0, 70.0, 86.0] { snow.dot(:black, 7, y, 3.4) }

  var sketch = Sketch()
  if slump > 0.05 { sketch.oval(:sky, 0, 4, 38.0 + 48.0 * slump, 6) }
  sketch.add(snow.scaled(mix(1, 1.25, slump), tall))
  head = snowmans_head(pose).scaled(wide.sqrt(), mix(1, 0.45, slump))
  sketch.add(head.turned(0.2 * slump).moved(-8.0 * slump, 4.0 + 122.0 * tall))

  // Having no knees, he can only list a little.
  sketch.warped((x, y) => (x - 0.3 * pose.lean * y, y))
}

fn snowmans_head(pose: Pose) -> Sketch {
  var sketch = Sketch()
  sketch.oval(:white, 0, 0, 23, 22)
  sketch.curve(:red, [(19, -19), (0, -23), (-20, -19), (-36, -26.0 + 3.0 * pose.sway(4))], width: 8)
  sketch.add(face(pose))
  sketch.shape(:orange, [(5, 1), (36, -4), (5, -7)])
  sketch.box(:black, -14, 19, 28, 22)
  sketch.line(:black, [(-24, 19), (24, 19)], width: 5)
  sketch
}

pub fn fir(pose: Pose) -> Sketch {
  var tree = Sketch()
  for (y, half) in [(0.0, 42.0), (36.0, 35.0), (72.0, 26.0)] {
    tree.shape(:green, [(-half, y), (0, y + 62.0), (half, y), (-half, y)])
  }

  for i, (x, y) in [(-24.0, 9.0), (2.0, 17.0), (25.0, 8.0), (-11.0, 82.0), (6.0, 98.0)] {
    tree.oval(if i % 2 == 0 { :red } else { :sky }, x, y, 5, 5)
  }

  tree.add(face(pose).scaled(0.85, 0.85).moved(-2, 56))
  tree.add(star().moved(0, 138))
  tree.peg(:head, -2, 56)
  tree.peg(:hand, -36, 38)
  tree.peg(:waist, 0, 22, size: 18)
  height = mix(28, 44, pose.lean)
  var sketch = Sketch()
  for side in [-1.0, 1.0] {
    foot = side * (8.0 + 8.0 * pose.stride.sin()) + 24.0 * pose.lean
    sketch.line(
      :brown,
      [(0, height), (foot + 12.0 * pose.lean, 0.7 * height), (foot, 4), (foot + 9.0, 4)],
      width: 7,
    )
    sketch.peg(:foot, foot + 3.0, 3)
  }

  sketch.add(tree.turned(pose.lean * (if pose.is_steady { 1.45 } else { 1.0 })).moved(0, height))
  sketch.moved(36.0 * pose.lean, 0)
}

// The middle of the sun or the moon is this far above where its feet would be.
pub const orb_height = 66.0

pub fn sun(pose: Pose) -> Sketch {
  var sketch = rays(14, 45, 65).turned(0.15 * pose.seconds)
  sketch.oval(:gold, 0, 0, 44, 44)
  sketch.add(face(pose, cheeks: :orange).moved(-3, 3).scaled(1.7, 1.7))
  sketch.peg(:head, -5, 5, size: 38)
  sketch.peg(:hand, 56, -16)
  for x in [-22.0, 22.0] { sketch.peg(:foot, x, -46) }
  sketch.warped((x, y) => between((x, y + orb_height), bent_back(x, y), pose.lean))
}

// Wraps an upright disc along an arch, so that its top ends up behind it.
fn bent_back(x: F64, y: F64) -> (F64, F64) {
  (across, up) = turn((58.0 + 0.46 * x, 0), 1.56 + y / 43.0)
  (across * 1.15, up)
}

pub fn moon(pose: Pose) -> Sketch {
  var sketch = Sketch()
  sketch.blob(:cream, [
    (26, 50), (-14, 42), (-36, 0), (-14, -42), (28, -48), (2, -26), (-3, -6), (6, 0), (-3, 9),
    (2, 30),
  ])
  sketch.add(eye(pose).moved(-14, 12))
  sketch.dot(:pink, -21, -5, 5)
  sketch.curve(:red, [(-16, -16), (-9, -20), (-2, -17)])
  sketch.shape(:sky, [(-10, 46), (24, 62), (48, 40), (22, 46), (5, 32)])
  sketch.oval(:white, 49, 37, 6, 6)
  sketch.peg(:head, -15, 9)
  sketch.peg(:hand, 28, -44)
  for x in [-14.0, 16.0] { sketch.peg(:foot, x, -44) }
  sketch.turned(1.35 * pose.lean + 0.08 * pose.sway(2)).moved(0, mix(orb_height, 40, pose.lean))
}

// A penny-farthing has nothing to duck with, so its wheel has to go oval.
pub fn cyclist(pose: Pose) -> Sketch {
  var sketch = wheel(38, -pose.stride / 2.0).moved(16, 40)
  sketch.add(wheel(13, -pose.stride).moved(-46, 15))
  sketch.curve(:red, [(-46, 15), (-30, 62), (12, 86), (16, 40)], width: 4)
  sketch.line(:red, [(14, 84), (17, 98), (28, 98)], width: 4)
  for x in [-46.0, 16.0] { sketch.peg(:foot, x, 2) }

  var rider = Sketch()
  rider.oval(:teal, 0, 20, 14, 22)
  rider.line(:white, [(-12, 14), (12, 14), (12, 25), (-12, 25)], width: 4)
  rider.oval(:peach, 2, 56, 17, 17)
  rider.add(face(pose).scaled(0.75, 0.75).moved(2, 57))
  rider.curve(:brown, [(-8, 55), (-2, 51), (5, 53), (13, 51), (21, 56)], width: 3.6)
  rider.shape(:yellow, [(-19, 68), (-10, 70), (-10, 80), (13, 80), (13, 70), (23, 68)])
  rider.limb(:teal, [(2, 33), (24, 14)], 6)
  rider.peg(:head, 2, 57, size: 17)
  rider.peg(:waist, 2, 8, size: 17)
  sketch.peg(:hand, 36, 96)
  sketch.add(rider.turned(1.75 * pose.lean).moved(-4, 85))
  (x, y) = turn((11, 0), -pose.stride / 2.0)
  sketch.limb(:brown, [(-3, 86), (22.0 + 0.5 * x, 72), (16.0 + x, 42.0 + y)], 7)
  sketch
}

fn wheel(radius: F64, angle: F64) -> Sketch {
  var sketch = Sketch()
  for i in 0..4 {
    (x, y) = turn((radius, 0), angle + pi * F64(i) / 4.0)
    sketch.line(:slate, [(x, y), (-x, -y)], width: 1.4)
  }

  sketch.curve(:black, List.filled_by(13, i => turn((radius, 0), tau * F64(i) / 12.0)), width: 4)
  sketch
}
