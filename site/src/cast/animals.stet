import ../crayon/curves { between, mix, ramp, turn }
import ../crayon/sketch { Sketch }
import ../rules/crayons { Crayon }
import ./pose { Pose, eye }

// Their necks go back one after another. On a bad day, the last goose isn't paying attention.
pub fn geese(pose: Pose) -> Sketch {
  var sketch = Sketch()
  for rank in reverse 0..4 {
    cue = 0.15 * F64(rank)
    lean = if rank == 3 and not pose.is_steady { 0.0 } else { ramp(pose.lean, cue, cue + 0.55) }
    own_pose = Pose { ..pose, lean, seconds: pose.seconds + 0.3 * F64(rank) }
    sketch.add(goose(own_pose).scaled(0.82, 1).moved(63.0 - 44.0 * F64(rank), 0))
  }

  sketch
}

fn goose(pose: Pose) -> Sketch {
  var sketch = Sketch()
  for side in [-1.0, 1.0] {
    x = side * (4.0 + 8.0 * pose.stride.sin())
    sketch.line(:orange, [(3.0 * side, 22), (x, 2), (x + 9.0, 2)], width: 3.6)
  }

  sketch.peg(:foot, 3, 14)
  sketch.peg(:waist, -3, 29, size: 13)
  sketch.blob(:white, [(-31, 46), (-10, 42), (14, 43), (23, 30), (8, 17), (-16, 21)])
  sketch.curve(:slate, [(-16, 35), (-4, 26), (9, 33)], width: 1.8)
  (x, y) = between((17.0 + 2.0 * pose.sway(3), 99), (-13, 60), pose.lean)
  sketch.limb(:white, [(15, 37), between((15, 66), (18, 55), pose.lean), (x, y)], 8)
  var head = Sketch()
  head.shape(:orange, [(6, 4), (23, -1), (6, -5)])
  head.oval(:white, 0, 0, 10, 8)
  head.add(eye(pose).scaled(0.8, 0.8).moved(2, 1))
  head.peg(:head, 0, -1, size: 14)
  sketch.peg(:hand, 30, 44)
  sketch.add(head.turned(0.9 * pose.lean).moved(x, y))
  sketch
}

// Four legs, which slide out from under the body as it sinks.
fn legs(pose: Pose, crayon: Crayon, spread: F64, top: F64, width: F64) -> Sketch {
  var sketch = Sketch()
  for i, place in [-1.0, -0.62, 0.62, 1.0] {
    swing = (if i % 2 == 0 { 7.0 } else { -7.0 }) * pose.stride.sin()
    foot = place * spread * (1.0 + 0.7 * pose.lean) + swing
    sketch.limb(crayon, [(place * spread, top), (foot, 6)], width)
    sketch.dot(:black, foot + 1.0, width * 0.6, width * 0.6)
    if place.abs() == 1.0 { sketch.peg(:foot, foot, 3) }
  }

  sketch
}

pub fn dog(pose: Pose) -> Sketch {
  // A tail that's too pleased with itself stands straight up.
  tip = between((-54, 56), if pose.is_steady { (-72, 28) } else { (-44, 106) }, pose.lean)
  var sketch = legs(pose, :tan, 30, 22, 6)
  sketch.limb(
    :tan,
    [(-38, 28), (-48, 0.5 * (tip.1 + 26.0)), (tip.0 + 7.0 * pose.sway(14), tip.1)],
    4,
  )
  sketch.oval(:tan, -2, 27, 42, 13)
  sketch.line(:red, [(27, 42), (39, 28)], width: 6)
  sketch.blob(:tan, [(30, 44), (40, 56), (53, 50), (68, 44), (60, 36), (42, 34)])
  sketch.blob(:brown, [(37, 54), (27, 45), (29, 30), (38, 38)])
  sketch.line(:pink, [(55, 36), (54, 30)], width: 5)
  sketch.dot(:black, 68, 44, 3.6)
  sketch.add(eye(pose).scaled(0.8, 0.8).moved(47, 47))
  sketch.peg(:head, 44, 45, size: 16)
  sketch.peg(:hand, 62, 36)
  sketch.peg(:waist, -16, 38, size: 18)
  sketch
}

pub fn cow(pose: Pose) -> Sketch {
  var body = Sketch()
  body.curve(:black, [(-56, 14), (-68, 4), (-68.0 + 6.0 * pose.sway(2.5), -20)], width: 3.5)
  body.oval(:pink, -14, -29, 13, 9)
  body.blob(:white, [(-58, 4), (-44, 29), (40, 30), (55, 0), (40, -27), (-44, -27)])
  body.blob(:black, [(-40, 28), (-12, 30), (-16, 8), (-36, 4)])
  body.blob(:black, [(4, -4), (20, 9), (32, -8), (16, -20)])
  body.oval(:gold, 52, -14, 6, 7)
  body.peg(:hand, 66, -8)
  body.peg(:waist, -28, 12, size: 28)
  body.add(cows_head(pose).moved(58.0 + 8.0 * pose.lean, mix(26, 6, pose.lean) + pose.sway(2)))
  height = mix(68, if pose.is_steady { 40 } else { 66 }, pose.lean)
  var sketch = legs(pose, :white, 42, height - 15.0, 9)
  sketch.add(body.moved(0, height))
  sketch
}

fn cows_head(pose: Pose) -> Sketch {
  var sketch = Sketch()
  sketch.limb(:cream, [(-15, 29), (-10, 18), (12, 18), (17, 29)], 3.5)
  sketch.line(:black, [(-26, 10), (0, 14), (27, 10)], width: 8)
  sketch.oval(:white, 0, 2, 18, 20)
  sketch.oval(:pink, 4, -13, 18, 11)
  sketch.peg(:head, -2, 4)
  for x in [-5.0, 9.0] {
    sketch.add(eye(pose).moved(x, 7))
    sketch.dot(:brown, x + 2.0, -12, 2)
  }

  sketch
}

pub fn sheep(pose: Pose) -> Sketch {
  // A nervous sheep fluffs up.
  fluff = if pose.is_steady { 0.0 } else { 22.0 * pose.lean }
  height = mix(48, 35, pose.lean)
  var sketch = legs(pose, :black, 25, height - 10.0, 4)
  sketch.puff(:white, -2, height + fluff, 44.0 + 0.6 * fluff, 28.0 + fluff)
  sketch.oval(:gray, 45, height + 8.0, 16, 13)
  sketch.line(:black, [(35, height + 14.0), (26, height + 6.0)], width: 7)
  sketch.puff(:white, 41, height + 22.0, 11, 7)
  sketch.add(eye(pose).scaled(0.8, 0.8).moved(48, height + 10.0))
  sketch.dot(:pink, 59, height + 5.0, 3)
  sketch.peg(:head, 45, height + 8.0, size: 18)
  sketch.peg(:hand, 58, height)
  sketch.peg(:waist, -14, height + 8.0)
  sketch
}

pub fn hedgehog(pose: Pose) -> Sketch {
  var sketch = legs(pose, :tan, 15, 12, 3)
  sketch.blob(:cream, [(14, 27), (44, 13), (16, 8)])
  sketch.shape(:brown, List.filled_by(21, i => {
    (x, y) = turn((if i % 2 == 0 { 25 } else { 36 }, 0), 0.157 * F64(i))
    (x - 4.0, y + 9.0)
  }))

  sketch.dot(:black, 44, 14, 3)
  sketch.add(eye(pose).scaled(0.7, 0.7).moved(29, 19))
  sketch.peg(:head, 27, 18, size: 14)
  sketch.peg(:hand, 58, 14)
  sketch.peg(:waist, -22, 26, size: 13)

  // He'd have room to spare, if he didn't insist on bringing the apples.
  for i in 0..3 {
    lean = if pose.is_steady { -15.0 * pose.lean } else { 3.0 * pose.sway(9) }
    (x, y) = (-5.0 + F64(i) * (lean + pose.sway(2)), 49.0 + F64(i) * (21.0 - 0.9 * lean.abs()))
    sketch.oval(if i == 1 { :yellow } else { :red }, x, y, 11, 10)
    sketch.line(:pine, [(x, y + 8.0), (x + 3.0, y + 15.0)])
  }

  sketch
}

pub fn hare(pose: Pose) -> Sketch {
  var ears = Sketch()
  for x in [-6.0, 7.0] {
    ears.blob(:tan, [(x * 0.3, 0), (x - 6.0, 26), (x * 1.4, 46), (x + 6.0, 24)])
    ears.line(:pink, [(x * 0.7, 14), (x * 1.1, 33)], width: 3.5)
  }

  var sketch = ears.turned(1.45 * pose.lean + 0.08 * pose.sway(3)).moved(16, 62)
  sketch.puff(:white, -30, 22, 9, 9)
  sketch.limb(:tan, [(12, 26), (20.0 + 14.0 * pose.lean, 5)], 5)
  sketch.oval(:tan, -4, 27, 25, 22)
  sketch.oval(:tan, -6.0 - 22.0 * pose.lean, 6, 18, 5)
  sketch.oval(:tan, 22, 54, 17, 13)
  sketch.add(eye(pose).scaled(0.8, 0.8).moved(26, 57))
  sketch.dot(:pink, 38, 53, 3)
  sketch.peg(:head, 23, 55, size: 17)
  sketch.peg(:hand, 36, 36)
  sketch.peg(:waist, -5, 34, size: 17)
  for x in [-12.0, 20.0] { sketch.peg(:foot, x, 4) }
  sketch.moved(0, 12.0 * (1.0 - pose.lean) * pose.stride.sin().abs())
}
