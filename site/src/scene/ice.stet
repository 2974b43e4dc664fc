// The icicles as they're painted, and what falls from them.
import ../crayon/curves { jitter, mix, ramp }
import ../crayon/sketch { Sketch, in_cm }
import ../rules/area { Area }
import ../rules/contest { Contest }
import ../rules/figure { Figure, Mark, Point }
import ../rules/icicles { icicles }
import ../village/village { Village }

// These are in ticks.
const scattering_time = 20
const dripping_time = 28

// Like the bar, they're drawn in the judge's own units, without any wobble.
pub fn painted_icicles(contest: Contest) -> Figure {
  spec boxes = icicles(contest.notch, contest.ice)
  claim result.marks.size == boxes.size
  claim every i, box in boxes { hangs_in(result.marks[i], box) }

  Figure { marks: icicles(contest.notch, contest.ice).map(spike) }
}

// None of its wax strays outside the box, and its tip reaches the bottom.
spec fn hangs_in(mark: Mark, box: Area) -> Bool {
  (every point in mark.points {
    box.left + mark.radius <= point.x <= box.right - mark.radius
      and box.bottom + mark.radius <= point.y <= box.top - mark.radius
  }) and any point in mark.points { point.y - mark.radius == box.bottom }
}

// It tapers unevenly from the bar's underside to the bottom of its box.
fn spike(box: Area) -> Mark {
  length = box.top - box.bottom
  radius = min(length / 4, 900)
  (middle, root) = ((box.left + box.right) / 2, box.top - radius - 1)
  (reach, drop) = (box.right - radius - middle, root - radius - box.bottom)
  points: List<Point> = [
    Point { x: box.left + radius, y: root },
    Point { x: box.right - radius, y: root },
    Point { x: middle + reach / 2, y: root - drop / 4 },
    Point { x: middle, y: root - drop },
    Point { x: middle - reach / 3, y: root - drop / 2 },
  ]

  Mark { points, radius, crayon: :ice, style: :shape }
}

// Each icicle breaks in three as the bar falls, and the pieces are flung out and down to the snow.
pub fn shards(contest: Contest) -> Sketch {
  var sketch = Sketch()
  :fallen(ticks) = contest.bar else return sketch
  if ticks >= scattering_time { return sketch }
  flight = F64(ticks) / F64(scattering_time)
  for i, box in icicles(contest.notch, contest.shattered) {
    size = 0.2 * in_cm(box.right - box.left).sqrt() * ramp(flight, 1.1, 0.7)
    for piece in 0..3 {
      x = in_cm(box.left + box.right) / 2.0
      y = mix(in_cm(box.top), in_cm(box.bottom), 0.2 + 0.3 * F64(piece))
      (fling, toss) = (0.7 * x + 45.0 * jitter(i, piece), 60.0 + 50.0 * jitter(i, piece + 3))
      var shard = Sketch()
      shard.shape(:ice, [(-6, 7), (6, 4), (0, -11)])
      sketch.add(
        shard.scaled(size, size)
          .turned(9.0 * flight * jitter(i, piece + 6))
          .moved(x + fling * flight, mix(y + toss * flight, -20, flight * flight))
      )
    }
  }

  sketch
}

// In the thaw a drop swells beneath each tip, and then falls to the path.
pub fn drips(village: Village) -> Sketch {
  var sketch = Sketch()
  if village.month() != :march { return sketch }
  for i, box in icicles(village.contest.notch, village.contest.ice) {
    age = F64((village.ticks + 11 * i) % dripping_time) / F64(dripping_time)
    size = mix(0.4, 1, ramp(age, 0, 0.4))
    fall = (max(age - 0.4, 0.0) / 0.6).powi(2)
    var drop = Sketch()
    drop.blob(:sky, [(0, -2), (3, -8), (0, -11), (-3, -8)])
    sketch.add(
      drop.scaled(size, size)
        .moved(in_cm(box.left + box.right) / 2.0, mix(in_cm(box.bottom) - 1.0, -5, fall))
    )
  }

  sketch
}
