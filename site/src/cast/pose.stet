// What every drawing of the cast is told. Each is drawn facing right, with its feet at the origin.
import ../crayon/sketch { Sketch }
import ../rules/crayons { Crayon }

pub type Mood = calm | serene | straining | glad | startled

pub data Pose {
  seconds: F64 = 0.0,
  // This is the angle reached in the cycle of a walk, and it's zero for someone standing still.
  stride: F64 = 0.0,
  // This goes from 0 when upright to 1 when as low as they get.
  lean: F64 = 0.0,
  mood: Mood = :calm,
  is_steady: Bool = true,
  // This goes from 0 to 1 as the sunflowers grow, or the snowman melts.
  ripeness: F64 = 0.0,
  is_dressed_up: Bool = false,
}

pub fn Pose.sway(self, speed: F64) -> F64 { (@seconds * speed).sin() }

// Eyes, cheeks and a mouth, to suit a head that's about 20 in radius.
pub fn face(pose: Pose, cheeks: Crayon = :pink) -> Sketch {
  var sketch = Sketch()
  sketch.dot(cheeks, -9, -6, 4.2)
  sketch.dot(cheeks, 16, -6, 3.6)
  sketch.add(eye(pose).moved(-3, 3))
  sketch.add(eye(pose).moved(11, 3))
  match pose.mood {
    :calm | :serene => sketch.curve(:red, [(-3, -9), (4, -13), (11, -9)])
    :straining => sketch.line(:red, [(-3, -12), (1, -9), (4, -13), (8, -9), (11, -12)])
    :glad => sketch.shape(:red, [(-4, -7), (-1, -14), (4, -16), (9, -14), (12, -7)])
    :startled => sketch.oval(:black, 4, -12, 4, 5)
  }

  sketch
}

pub fn eye(pose: Pose) -> Sketch {
  var sketch = Sketch()
  is_blinking = pose.seconds.floor_mod(4.3) > 4.15
  if pose.mood is :startled | :straining {
    sketch.oval(:white, 0, 1, 5.5, 6)
    sketch.dot(:black, 1.5, 1, 2.2)
  } else if pose.mood == :serene or is_blinking {
    sketch.line(:black, [(-3.5, 1), (0, -1.5), (3.5, 1)], width: 1.8)
  } else {
    sketch.dot(:black, 0, 0, 2.4)
  }

  sketch
}
