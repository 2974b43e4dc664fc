import ../crayon/curves { between, turn }
import ../crayon/sketch { Sketch }
import ../rules/crayons { Crayon }
import ../scenery/land { flower }
import ./body { Outfit, far_grip, near_grip, person }
import ./pose { Pose }

pub fn grandmother(pose: Pose) -> Sketch {
  var pearls = Sketch()
  for i in 0..5 {
    pearls.dot(:white, 5.0 * F64(i - 2) + 2.0, 38.0 + 2.0 * F64((i - 2).pow(2)), 2.8)
  }

  outfit = Outfit { coat: :lilac, legs: :tan, skirt: :purple }
  var sketch = person(pose, outfit, pearls, grandmothers_hair(pose))

  if not pose.is_dressed_up {
    sketch.add(shopping().moved(far_grip(pose).0, far_grip(pose).1 + 22.0 * pose.lean))
  }

  sketch.add(handbag().moved(near_grip(pose).0, max(near_grip(pose).1, 29.0)))
  sketch.scaled(0.92, 0.86)
}

fn grandmothers_hair(pose: Pose) -> Sketch {
  var sketch = Sketch()
  sketch.oval(:white, -17, 24, 11, 10)
  sketch.add(fringe(:white))
  sketch.add(spectacles())
  if pose.is_dressed_up {
    sketch.blob(:pink, [(-12, 20), (-8, 33), (13, 33), (18, 19)])
    sketch.line(:purple, [(-22, 19), (29, 19)], width: 5)
    sketch.add(flower(:yellow).moved(13, 28))
  }

  sketch
}

pub fn spectacles() -> Sketch {
  var sketch = Sketch()
  for x in [-3.0, 12.0] {
    sketch.curve(:slate, [(x - 7.0, 3), (x, 10), (x + 7.0, 3), (x, -4), (x - 7.0, 3)], width: 1.6)
  }

  sketch
}

pub fn handbag() -> Sketch {
  var sketch = Sketch()
  sketch.curve(:black, [(-9, -12), (0, 1), (9, -12)])
  sketch.shape(:red, [(-12, -10), (12, -10), (16, -29), (-16, -29)])
  sketch.dot(:yellow, 0, -15, 3)
  sketch
}

fn shopping() -> Sketch {
  var sketch = Sketch()
  sketch.limb(:sand, [(6, -18), (22, 5)], 7)
  sketch.line(:green, [(-16, 2), (-6, -16), (-9, 5)], width: 4)
  sketch.oval(:red, 1, -11, 6, 6)
  sketch.curve(:brown, [(-14, -14), (0, 1), (14, -14)])
  sketch.shape(:tan, [(-18, -13), (18, -13), (14, -33), (-14, -33)])
  sketch.line(:brown, [(-15, -15), (-8, -31), (0, -15), (8, -31), (15, -15)], width: 1.6)
  sketch
}

pub fn fringe(crayon: Crayon) -> Sketch {
  var sketch = Sketch()
  sketch.blob(crayon, [(-22, -6), (-22, 14), (-2, 26), (19, 15), (2, 14), (-12, 9)])
  sketch
}

fn peaked_cap(crayon: Crayon) -> Sketch {
  var sketch = Sketch()
  sketch.shape(crayon, [(-19, 14), (-23, 28), (22, 32), (18, 14)])
  sketch.line(:black, [(-18, 14), (18, 14), (31, 11)], width: 4)
  sketch.dot(:yellow, 9, 23, 3.5)
  sketch
}

pub fn postman(pose: Pose) -> Sketch {
  var satchel = Sketch()
  satchel.line(:brown, [(-9, 50), (12, 12)], width: 4)
  satchel.add(letter().turned(0.5).moved(5, 19))
  satchel.add(letter().turned(-0.3).moved(15, 17))
  satchel.box(:red, -7, -8, 33, 24)
  satchel.dot(:yellow, 10, 6, 3)
  var hair = fringe(:orange)
  hair.add(peaked_cap(:blue))
  person(pose, Outfit { coat: :blue, legs: :navy }, satchel, hair)
}

pub fn letter() -> Sketch {
  var sketch = Sketch()
  sketch.box(:white, -11, -7, 22, 14)
  sketch.line(:slate, [(-11, 7), (0, -1), (11, 7)], width: 1.4)
  sketch.dot(:red, 0, -1, 2.2)
  sketch
}

pub fn vicar(pose: Pose) -> Sketch {
  var collar = Sketch()
  collar.line(:lilac, [(-3, 2), (-4, 46), (10, 46), (11, 2)], width: 5)
  collar.line(:white, [(-5, 47), (11, 47)], width: 5)
  var hat = fringe(:gray)
  hat.blob(:black, [(-15, 19), (-10, 32), (11, 32), (16, 19)])
  hat.line(:black, [(-29, 18), (30, 18)], width: 4)
  var sketch = person(pose, Outfit { coat: :black, legs: :black, skin: :tan }, collar, hat)

  // Whatever happens, the tea stays level.
  (x, y) = far_grip(pose)
  sketch.oval(:white, x + 11.0, y + 15.0, 4.5, 4)
  sketch.shape(:white, [
    (x - 9.0, y + 21.0),
    (x + 9.0, y + 21.0),
    (x + 5.0, y + 8.0),
    (x - 5.0, y + 8.0),
  ])
  sketch.line(:blue, [(x - 12.0, y + 7.0), (x + 12.0, y + 7.0)], width: 3)
  sketch
}

pub fn girl(pose: Pose) -> Sketch {
  var hair = Sketch()
  hair.puff(:black, -25, 17, 12, 12)
  hair.puff(:black, 22, 22, 11, 11)
  hair.add(fringe(:black))
  outfit = Outfit { coat: :yellow, legs: :tan, skirt: :teal, skin: :tan }
  var sketch = person(Pose { ..pose, is_steady: true }, outfit, Sketch(), hair)

  // She always fits. It's a question of whether she remembers the balloon.
  tow = if pose.is_steady { pose.lean } else { 0.4 * pose.lean }
  (x, y) = between((52.0 + 6.0 * pose.sway(1.3), 215), (112, 66), tow)
  (slack_x, slack_y) = between(far_grip(pose), (x, y), 0.5)
  sketch.curve(:black, [far_grip(pose), (slack_x + 6.0, slack_y - 8.0), (x, y - 30.0)], width: 1.6)
  sketch.oval(:red, x, y, 27, 32)
  sketch.curve(:white, [(x - 17.0, y + 5.0), (x - 14.0, y + 15.0), (x - 6.0, y + 21.0)], width: 4)
  sketch.scaled(0.72, 0.7)
}

pub fn tuba(pose: Pose) -> Sketch {
  var brass = Sketch()
  brass.limb(:gold, [(12, 54), (8, 22), (18, 2), (33, 14), (34, 48)], 9)
  brass.shape(:gold, [(27, 36), (28, 78), (62, 64), (40, 34)])
  brass.limb(:yellow, [(26, 80), (64, 64)], 5)
  for i in 0..3 {
    brass.line(:yellow, [(12, 17.0 + 6.0 * F64(i)), (30, 17.0 + 6.0 * F64(i))], width: 3)
  }

  person(pose, Outfit { coat: :red, legs: :black }, brass, peaked_cap(:red))
}

pub fn scarecrow(pose: Pose) -> Sketch {
  var patches = Sketch()
  patches.box(:red, 0, 18, 13, 13)
  patches.line(:gold, [(-19, 3), (19, 3)], width: 4)
  var hat = straw().turned(1.9).moved(-17, 10)
  hat.shape(:brown, [(-33, 12), (-14, 20), (-9, 43), (13, 37), (16, 20), (34, 15)])
  hat.shape(:orange, [(4, 0), (28, -3), (4, -6)])
  var sketch = straw().turned(2.6).moved(near_grip(pose).0, near_grip(pose).1)
  sketch.add(straw().turned(-2.2).moved(far_grip(pose).0, far_grip(pose).1))
  sketch.add(person(pose, Outfit { coat: :pine, legs: :blue, skin: :sand }, patches, hat))
  sketch
}

pub fn straw() -> Sketch {
  var sketch = Sketch()
  for i in 0..5 {
    sketch.line(
      if i % 2 == 0 { :yellow } else { :tan },
      [(0, 0), turn((0, 20), 0.3 * F64(i - 2))],
      width: 3,
    )
  }

  sketch
}
