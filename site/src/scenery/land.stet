// The hills, the green and its trees, colored in afresh for each month.
import ../crayon/curves { Spot, jitter, turn }
import ../crayon/sketch { Sketch }
import ../rules/calendar { Month }
import ../rules/crayons { Crayon }
import ./buildings

// Each pair is a color to fill with, and one to scribble over it.
table grass_in(month: Month) -> (Crayon, Crayon) {
  :june or :july or :may or :april   => (:lime, :green)
  :august                            => (:lime, :yellow)
  :september                         => (:lime, :gold)
  :october                           => (:olive, :gold)
  :november                          => (:olive, :tan)
  :december or :january or :february => (:white, :frost)
  :march                             => (:frost, :lime)
}

table leaves_in(month: Month) -> (Crayon, Crayon)? {
  :june or :july or :august => (:green, :pine)
  :september                => (:olive, :green)
  :october                  => (:orange, :red)
  :november                 => (:tan, :orange)
  :april                    => (:pink, :white)
  :may                      => (:lime, :green)
  else                      => none
}

table flowers_in(month: Month) -> (Crayon, Int) {
  :june   => (:white, 34)
  :july   => (:red, 26)
  :august => (:sky, 14)
  :march  => (:yellow, 16)
  :april  => (:yellow, 34)
  :may    => (:pink, 40)
  else    => (:white, 0)
}

pub fn land(month: Month) -> Sketch {
  var sketch = hills(month)
  sketch.add(green(month))
  sketch.add(buildings.street(month.season == :winter))
  sketch.add(pond(month).moved(560, -178))
  sketch.add(undergrowth(month))
  sketch.add(tree(month).moved(-650, 118))
  sketch.add(tree(month).scaled(-1, 0.94).moved(655, 118))
  sketch
}

fn hills(month: Month) -> Sketch {
  is_white = month.season == :winter
  var sketch = Sketch()
  sketch.blob(if is_white { :frost } else { :teal }, [
    (-900, 130), (-480, 262), (-130, 232), (250, 130),
  ])
  near: Crayon = if is_white { :white } else if month.season == :autumn { :sand } else { :green }
  sketch.blob(near, [(-330, 130), (40, 215), (460, 262), (900, 130)])
  for i in 0..26 {
    x = -690.0 + 56.0 * F64(i)
    sketch.puff(if is_white { :frost } else { :pine }, x, 160, 38, 21.0 + 6.0 * jitter(i, 4))
  }

  sketch
}

fn green(month: Month) -> Sketch {
  (ground, streak) = grass_in(month)
  var sketch = Sketch()
  sketch.box(ground, -720, -240, 1440, 396)
  for i in 0..105 {
    (column, row) = (F64(i % 15), F64(i / 15))
    x = -700.0 + 100.0 * column + 40.0 * jitter(i, 1)
    sketch.scribble(
      streak,
      x,
      120.0 - 55.0 * row + 12.0 * jitter(i, 2),
      46.0 + 18.0 * jitter(i, 3),
      17.0 + 2.0 * row,
    )
  }

  near_edge: List<Spot> = [(-780, -18), (-400, -27), (0, -21), (380, -29), (780, -16)]
  far_edge: List<Spot> = [(780, 22), (420, 17), (0, 26), (-360, 18), (-780, 24)]
  is_white = month.season == :winter
  sketch.blob(if is_white { :frost } else { :cream }, near_edge + far_edge, style: :patch)
  for i in 0..12 {
    sketch.scribble(if is_white { :sky } else { :sand }, -660.0 + 120.0 * F64(i), -3, 48, 15)
  }

  sketch
}

fn pond(month: Month) -> Sketch {
  var sketch = Sketch()
  water: Crayon = if month.season == :winter { :frost } else { :sky }
  sketch.blob(water, [(-125, -8), (-60, 24), (70, 30), (190, 5), (120, -50), (-50, -42)])
  sketch.scribble(if month.season == :winter { :sky } else { :blue }, 25, -8, 90, 14)
  for i in 0..4 {
    (x, height) = (84.0 + 11.0 * F64(i), 74.0 + 12.0 * jitter(i, 8))
    sketch.line(:pine, [(x - 4.0, 20), (x, height)])
    sketch.line(:brown, [(x - 1.0, height - 14.0), (x, height)], width: 6)
  }

  sketch
}

// A place on the grass that's clear of the path and the pond.
fn place_on_grass(number: Int) -> Spot? {
  (x, y) = (680.0 * jitter(number, 11), -38.0 + 172.0 * jitter(number, 12))
  if -48.0 < y < 30.0 or (x > 420.0 and y < -130.0) { none } else { (x, y) }
}

fn undergrowth(month: Month) -> Sketch {
  (petals, flower_count) = flowers_in(month)
  var sketch = Sketch()
  for i in 0..(if month.season == :winter { 16 } else { 110 }) {
    (x, y) = place_on_grass(i) else continue
    if i < flower_count {
      sketch.line(:pine, [(x - 1.0, y), (x, y + 13.0)], width: 2)
      sketch.add(flower(petals).moved(x, y + 16.0))
    } else if month is :october | :november and i % 3 > 0 {
      sketch.oval(if i % 2 == 0 { :orange } else { :red }, x, y, 7, 3)
    } else {
      sketch.line(
        :pine,
        [(x - 7.0, y + 8.0), (x - 2.0, y), (x, y + 12.0), (x + 2.0, y), (x + 8.0, y + 9.0)],
        width: 1.6,
      )
    }
  }

  sketch
}

pub fn flower(petals: Crayon) -> Sketch {
  var sketch = Sketch()
  for i in 0..5 {
    (x, y) = turn((0, 5), 1.257 * F64(i))
    sketch.dot(petals, x, y, 3.4)
  }

  sketch.dot(:orange, 0, 0, 2.6)
  sketch
}

fn tree(month: Month) -> Sketch {
  var sketch = Sketch()
  for i in 0..7 {
    var branch = Sketch()
    branch.curve(:brown, [(0, 0), (5, 60), (-3, 125)], width: 7)
    branch.line(:brown, [(-20, 105), (4, 66), (24, 118)], width: 3.5)
    sketch.add(branch.turned(0.36 * F64(i - 3)).moved(0, 120))
  }

  sketch.shape(:brown, [(-30, 0), (-17, 24), (-13, 135), (13, 135), (17, 24), (32, 0)])
  (leaves, shade) = leaves_in(month) else return sketch
  size = if month == :november { 0.55 } else { 1.0 }
  for (x, y) in [(-58.0, 180.0), (0.0, 232.0), (58.0, 182.0)] {
    sketch.puff(leaves, x, y, 72.0 * size, 58.0 * size)
    sketch.scribble(shade, x, y - 6.0, 36.0 * size, 25.0 * size)
  }

  if month is :august | :september {
    for i in 0..12 {
      sketch.oval(:red, 90.0 * jitter(i, 5), 195.0 + 42.0 * jitter(i, 6), 6, 6)
    }
  }

  sketch
}
