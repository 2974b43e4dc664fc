// The street along the far side of the green.
import ../crayon/curves { Spot }
import ../crayon/sketch { Sketch }
import ../rules/crayons { Crayon }

const street_level = 146.0

// These are kept apart from the walls, so that they can be lit at night.
const window_corners: List<Spot> = [
  (-526, 172), (-436, 172), (-338, 168), (-312, 168), (-334, 226), (-266, 226), (438, 172),
  (486, 172), (208, 170),
]

pub fn street(is_snowy: Bool) -> Sketch {
  var sketch = cottage(if is_snowy { :white } else { :gold }).moved(-470, street_level)
  sketch.add(shop(if is_snowy { :white } else { :slate }).moved(-290, street_level))
  sketch.add(lodge(if is_snowy { :white } else { :red }).moved(240, street_level))
  sketch.add(church(if is_snowy { :white } else { :purple }).moved(380, street_level))
  sketch.add(windows(:sky))
  sketch
}

pub fn windows(glass: Crayon) -> Sketch {
  var sketch = Sketch()
  for (x, y) in window_corners {
    sketch.box(glass, x, y, 23, 25)
    sketch.line(:brown, [(x + 11.5, y), (x + 11.5, y + 25.0)], width: 1.8)
    sketch.line(:brown, [(x, y + 12.5), (x + 23.0, y + 12.5)], width: 1.8)
  }

  sketch
}

fn cottage(roof: Crayon) -> Sketch {
  var sketch = Sketch()
  sketch.box(:pink, -70, 0, 140, 72)
  sketch.box(:red, 28, 100, 18, 40)
  sketch.blob(roof, [(-82, 66), (-52, 118), (50, 120), (83, 66), (0, 64)])
  sketch.add(door(:purple))
  sketch
}

fn shop(roof: Crayon) -> Sketch {
  var sketch = Sketch()
  sketch.box(:cream, -60, 0, 120, 116)
  sketch.shape(roof, [(-70, 114), (-40, 150), (42, 152), (70, 114)])
  sketch.add(door(:pine).moved(34, 0))
  for i in 0..8 {
    sketch.box(if i % 2 == 0 { :red } else { :white }, -64.0 + 16.0 * F64(i), 53, 16, 18)
  }

  sketch.box(:tan, -52, 0, 58, 12)
  for i in 0..6 {
    sketch.dot(if i < 3 { :orange } else { :red }, -46.0 + 9.0 * F64(i), 15, 4.5)
  }

  sketch
}

fn lodge(roof: Crayon) -> Sketch {
  var sketch = Sketch()
  sketch.box(:yellow, -44, 0, 88, 66)
  sketch.shape(roof, [(-55, 62), (2, 116), (55, 62)])
  sketch.add(door(:blue).moved(19, 0))
  sketch
}

fn church(roof: Crayon) -> Sketch {
  var sketch = Sketch()
  sketch.box(:gray, 30, 0, 120, 72)
  sketch.shape(roof, [(28, 70), (28, 112), (134, 110), (160, 70)])
  sketch.box(:gray, -34, 0, 68, 140)
  sketch.shape(roof, [(-42, 138), (2, 222), (42, 138)])
  sketch.oval(:gold, 2, 226, 5, 5)
  sketch.oval(:white, 0, 104, 17, 17)
  sketch.line(:black, [(0, 116), (0, 104), (8, 100)])
  sketch.add(door(:brown).scaled(1.3, 1.25))
  sketch
}

fn door(paint: Crayon) -> Sketch {
  var sketch = Sketch()
  sketch.shape(paint, [(-13, 0), (-13, 36), (-7, 45), (7, 45), (13, 36), (13, 0)])
  sketch.dot(:yellow, 7, 21, 2)
  sketch
}
