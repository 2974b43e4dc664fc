import math { pi }

fn post() -> Sketch {
  var sketch = Sketch()
  sketch.line(:brown, [(0, 0), (0, 100)], width: 10)
  sketch
}

test "bounds include the crayon's thickness" {
  expect post().moved(20, 5).bounds() == Bounds { left: 15, right: 25, bottom: 0, top: 110 }
}

test "squashing a drawing flattens its thick lines too" {
  expect post().scaled(1, 0.5).bounds().top == 52.5
}

test "a quarter turn lays a drawing on its back" {
  expect post().turned(pi / 2.0).bounds().left.is_near(-105, 0.001)
}

test "inking strays no further than the wobble" (version: u8) {
  mark = post().inked(version: version).marks[0]
  expect mark.radius == 5_000 and mark.points.all(point => point.x.abs() <= 700)
}
