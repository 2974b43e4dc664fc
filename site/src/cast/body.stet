// The body that all the people share, which does the limbo properly: knees first, and head last.
import ../crayon/curves { Spot, between, mix, turn }
import ../crayon/sketch { Sketch }
import ../rules/crayons { Crayon }
import ./pose { Pose, face }

pub data Outfit { coat: Crayon, legs: Crayon, skirt: Crayon? = none, skin: Crayon = :peach }

// `trim` goes on the coat and is drawn around the hip. `hair` is drawn around the middle of the
// head.
pub fn person(pose: Pose, outfit: Outfit, take trim: Sketch, take hair: Sketch) -> Sketch {
  var upper = arm(outfit, (10, 44), far_hand(pose))
  upper.blob(outfit.coat, [(-19, -2), (-19, 28), (-11, 52), (12, 52), (20, 26), (19, -2)])
  upper.add(trim)
  upper.add(head(pose, outfit.skin, hair).turned(-0.3 * pose.lean).moved(2, 72))
  upper.add(arm(outfit, (-11, 43), near_hand(pose)))
  upper.peg(:hand, near_hand(pose).0, near_hand(pose).1)
  upper.peg(:waist, 0, -4)

  var sketch = leg(pose, outfit, 1)
  sketch.add(leg(pose, outfit, -1))
  if outfit.skirt is some(crayon) { sketch.add(skirt(pose, crayon)) }
  (x, y) = hip(pose)
  sketch.add(upper.turned(tilt(pose)).moved(x, y))
  sketch
}

// These are where to hang whatever the person is carrying.
pub fn near_grip(pose: Pose) -> Spot { on_upper_body(pose, near_hand(pose)) }
pub fn far_grip(pose: Pose) -> Spot { on_upper_body(pose, far_hand(pose)) }

fn on_upper_body(pose: Pose, spot: Spot) -> Spot {
  (x, y) = turn(spot, tilt(pose))
  (hip(pose).0 + x, hip(pose).1 + y)
}

fn hip(pose: Pose) -> Spot {
  between((0, 62.0 - 2.5 * pose.stride.sin().abs()), (12, 38), pose.lean)
}

fn tilt(pose: Pose) -> F64 {
  if pose.is_steady { return 1.32 * pose.lean + 0.02 * pose.sway(1.7) }
  pose.lean * (1.05 + 0.08 * pose.sway(11))
}

fn near_hand(pose: Pose) -> Spot {
  upright: Spot = if pose.mood is :glad | :startled {
    (-42, 72.0 + 5.0 * pose.sway(12))
  } else {
    (-30.0 + 5.0 * pose.stride.sin(), 10)
  }

  between(upright, (-28, 30.0 + 7.0 * pose.sway(5)), pose.lean)
}

fn far_hand(pose: Pose) -> Spot {
  upright: Spot = if pose.mood is :glad | :startled {
    (45, 72.0 - 5.0 * pose.sway(12))
  } else {
    (35.0 - 5.0 * pose.stride.sin(), 16)
  }

  between(upright, (27, -8), pose.lean)
}

fn arm(outfit: Outfit, shoulder: Spot, hand: Spot) -> Sketch {
  (x, y) = between(shoulder, hand, 0.5)
  var sketch = Sketch()
  sketch.limb(outfit.coat, [shoulder, (x * 1.15, y - 2.0), hand], 8)
  sketch.oval(outfit.skin, hand.0, hand.1, 5.5, 5.5)
  sketch
}

fn head(pose: Pose, skin: Crayon, take hair: Sketch) -> Sketch {
  var sketch = Sketch()
  sketch.oval(skin, 22, -2, 5, 4)
  sketch.oval(skin, 0, 0, 22, 22)
  sketch.add(face(pose))
  sketch.add(hair)
  sketch.peg(:head, 0, 0)
  sketch
}

// The two legs are half a cycle apart, so `side` is 1 or -1.
fn leg(pose: Pose, outfit: Outfit, side: F64) -> Sketch {
  swing = side * pose.stride.sin()
  lift = if pose.stride == 0.0 { 0.0 } else { 5.0 * max(side * pose.stride.cos(), 0.0) }
  (x, y) = (mix(0, 34, pose.lean) + 8.0 * side + mix(15, 9, pose.lean) * swing, 6.0 + lift)
  knee =
    between((3.0 + 8.0 * (side + swing), 33), (56.0 + 6.0 * swing, 40.0 + 5.0 * side), pose.lean)
  var sketch = Sketch()
  sketch.limb(outfit.legs, [(hip(pose).0 + 7.0 * side, hip(pose).1), knee, (x, y + 2.0)], 9)
  sketch.oval(:black, x + 5.0, y - 1.0, 11, 4.6)
  sketch.peg(:foot, x + 4.0, y - 3.0)
  sketch
}

fn skirt(pose: Pose, crayon: Crayon) -> Sketch {
  spotted_skirt(crayon, mix(33, 22, pose.lean))
    .turned(1.5 * pose.lean)
    .moved(hip(pose).0, hip(pose).1)
}

pub fn spotted_skirt(crayon: Crayon, flare: F64) -> Sketch {
  var sketch = Sketch()
  sketch.shape(crayon, [(-18, 6), (-flare, -35), (0, -39), (flare, -35), (18, 6)])
  for i in 0..5 {
    sketch.dot(:white, flare * 0.36 * F64(i - 2), -28.0 + 11.0 * F64(i % 2), 2.6)
  }

  sketch
}
