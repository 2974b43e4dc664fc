// The sky by day, at sunset and at night.
import ../crayon/curves { jitter, turn }
import ../crayon/sketch { Sketch }
import ../rules/calendar { Month, Weather }
import ../rules/crayons { Crayon }

// The colors overhead and at the horizon.
table shades(weather: Weather, month: Month) -> (Crayon, Crayon) {
  _       | :december => (:lilac, :peach)
  :rainy  | _         => (:slate, :gray)
  :snowy  | _         => (:slate, :lilac)
  :cloudy | _         => (:sky, :gray)
  _       | _         => (:sky, :sky)
}

pub fn day_sky(weather: Weather, month: Month) -> Sketch {
  (high, low) = shades(weather, month)
  colored_in(:frost, high, low)
}

pub fn sunset_sky() -> Sketch { colored_in(:peach, :pink, :orange) }

pub fn night_sky() -> Sketch { colored_in(:navy, :blue, :purple) }

fn colored_in(base: Crayon, high: Crayon, low: Crayon) -> Sketch {
  var sketch = Sketch()
  sketch.box(base, -720, 130, 1440, 410)
  for i in 0..80 {
    (column, row) = (F64(i % 10), F64(i / 10))
    (x, y) = (-700.0 + 155.0 * column + 40.0 * jitter(i, 1), 515.0 - row * (30.0 + 2.4 * row))
    sketch.scribble(if row < 5.0 { high } else { low }, x, y + 10.0 * jitter(i, 2), 92, 30)
  }

  sketch
}

pub fn stars(seconds: F64) -> Sketch {
  var sketch = Sketch()
  for i in 0..22 {
    size = 0.6 + 0.2 * jitter(i, 3) + 0.15 * (seconds * 4.0 + F64(i)).sin()
    (x, y) = (-520.0 + 50.0 * F64(i) + 18.0 * jitter(i, 4), 440.0 + 58.0 * jitter(i, 5))
    sketch.add(star().turned(F64(i)).scaled(size, size).moved(x, y))
  }

  sketch
}

pub fn star() -> Sketch {
  var sketch = Sketch()
  sketch.shape(
    :yellow,
    List.filled_by(10, i => turn((0, if i % 2 == 0 { 12 } else { 5 }), 0.628 * F64(i))),
  )
  sketch
}
