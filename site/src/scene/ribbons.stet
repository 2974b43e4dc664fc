// A scribbled ribbon for every attempt. They fill the posts first, and then spread along strings
// from the tops of the posts to the trees.
import ../crayon/curves { Spot, between, jitter }
import ../crayon/sketch { Sketch }
import ../rules/contest { Ribbon }
import ./posts { post_top, post_x }

const knots_per_post = 7
const knots_per_lap = 13
const knots_per_string = 2 * knots_per_lap

pub fn on_posts(all: [Ribbon], seconds: F64, wind: F64) -> Sketch {
  hung = as_hung(all)
  var sketch = Sketch()
  for index in 0..min(2 * knots_per_post, hung.size) {
    sketch.add(tied(hung[index], index, seconds, wind))
  }

  sketch
}

pub fn on_strings(all: [Ribbon], seconds: F64, wind: F64) -> Sketch {
  hung = as_hung(all)
  var strings = Sketch(), ribbons = Sketch()
  for index in 2 * knots_per_post..hung.size {
    ribbons.add(tied(hung[index], index, seconds, wind))
    (string, place) = place_on_strings(index)
    if place > 0 { continue }
    spots = List.filled_by(9, i => along_string(side_of(index), string, F64(i) / 8.0))
    strings.curve(:brown, spots, width: 2)
  }

  strings.add(ribbons)
  strings
}

// Rosettes take the first knots on the posts, and change places with the ribbons that were there.
fn as_hung(all: [Ribbon]) -> List<Ribbon> {
  var hung: List<Ribbon> = all, rosettes = 0
  for index, ribbon in all {
    if not ribbon.is_record { continue }
    hung.swap(rosettes, index)
    rosettes += 1
  }

  hung
}

fn tied(ribbon: Ribbon, index: Int, seconds: F64, wind: F64) -> Sketch {
  (x, y) = knot(index)

  // Those on the posts stream outward, which keeps them clear of the bar.
  angle = if index / 2 < knots_per_post { 1.35 * side_of(index) } else { wind }
  flutter = (0.08 + 0.2 * wind) * (seconds * 3.0 + F64(index)).sin()
  scribbled(ribbon, index).turned(angle + flutter).moved(x, y)
}

fn side_of(index: Int) -> F64 {
  if index % 2 == 0 { -1.0 } else { 1.0 }
}

// A string takes a second lap of ribbons in the gaps of its first, and then another is put up.
pub fn knot(index: Int) -> Spot {
  row = index / 2
  if row < knots_per_post { return (side_of(index) * post_x, 146.0 + 25.0 * F64(row)) }

  (string, place) = place_on_strings(index)
  gaps = F64(place % knots_per_lap + 1) + 0.53 * F64(place / knots_per_lap)
  along_string(side_of(index), string, gaps / F64(knots_per_lap + 1))
}

// Which of its side's strings a ribbon is on, and how many were tied to that string before it.
fn place_on_strings(index: Int) -> (Int, Int) {
  earlier = index / 2 - knots_per_post
  (earlier / knots_per_string, earlier % knots_per_string)
}

// Each string swags below the one before, and is tied lower on the tree.
fn along_string(side: F64, string: Int, along: F64) -> Spot {
  (x, y) = between((post_x, post_top), (650, 348.0 - 50.0 * F64(string)), along)
  (side * x, y - (50.0 + 270.0 * F64(string)) * along * (1.0 - along))
}

// A knock leaves a zigzag, and any other go leaves curls.
fn scribbled(ribbon: Ribbon, index: Int) -> Sketch {
  length = 58.0 + 10.0 * jitter(index, 1)
  tail = if ribbon.verdict == :knocked { zigzag(length) } else { curls(length) }
  crayon = ribbon.who.ribbon
  var sketch = Sketch()
  sketch.line(:white, tail, width: 7)
  sketch.line(crayon, tail, width: 4.2)
  sketch.shape(crayon, [(0, 0), (-12, 8), (-12, -7), (12, 8), (12, -7)])
  if ribbon.is_record {
    sketch.puff(:gold, 0, 0, 15, 15)
    sketch.oval(crayon, 0, 0, 7, 7)
  }

  sketch
}

fn zigzag(length: F64) -> List<Spot> {
  List.filled_by(
    8,
    i => (F64(min(i, 2)) * (if i % 2 == 0 { 4.0 } else { -4.0 }), -length * F64(i) / 7.0),
  )
}

fn curls(length: F64) -> List<Spot> {
  List.filled_by(27, i => {
    angle = 0.7 * F64(i)
    (8.0 * angle.sin(), -length * F64(i) / 26.0 + 6.5 * (angle.cos() - 1.0))
  })
}
