// The icicles as they're painted. Like the bar, they're in the judge's own units, with no wobble.
import ../rules/contest { Contest }
import ../rules/figure { Figure, Mark, Point }
import ../rules/icicles { icicles }
import ../rules/zone { Zone }

pub fn painted_icicles(contest: Contest) -> Figure {
  Figure { marks: icicles(contest.notch, contest.ice).map(spike) }
}

// It tapers unevenly from the bar's underside to the bottom of its box.
fn spike(box: Zone) -> Mark {
  length = box.top - box.bottom
  radius = min(length / 4, 900)
  (middle, root) = ((box.left + box.right) / 2, box.top - radius - 1)
  (reach, drop) = (box.right - radius - middle, root - radius - box.bottom)
  points: List<Point> = [
    Point { x: box.left + radius, y: root },
    Point { x: box.right - radius, y: root },
    Point { x: middle + reach / 2, y: root - drop / 4 },
    Point { x: middle, y: root - drop },
    Point { x: middle - reach / 3, y: root - drop / 2 },
  ]

  Mark { points, radius, crayon: :ice, style: :shape }
}
