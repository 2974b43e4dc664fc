// Clouds, and whatever is falling or blowing about.
import ../crayon/curves { Spot, jitter }
import ../crayon/sketch { Sketch }
import ../rules/calendar { Season, Weather }
import ../rules/crayons { Crayon }

table cloud_cover(weather: Weather) -> (Crayon, Int) {
  :sunny            => (:white, 2)
  :windy            => (:white, 4)
  :cloudy or :snowy => (:white, 7)
  :rainy            => (:gray, 8)
}

pub table wind(weather: Weather) -> F64 {
  :windy => 0.7
  :rainy => 0.2
  else   => 0.0
}

pub fn clouds(weather: Weather, seconds: F64) -> Sketch {
  (crayon, count) = cloud_cover(weather)
  var sketch = Sketch()
  for i in 0..count {
    start = 1700.0 * F64(i) / F64(count) + 60.0 * jitter(i, 41) + 420.0
    x = (start + seconds * (9.0 + 70.0 * wind(weather))).floor_mod(1700.0) - 850.0
    size = 1.0 + 0.25 * jitter(i, 42)
    sketch.puff(crayon, x, 440.0 + 40.0 * jitter(i, 43), 92.0 * size, 33.0 * size)
  }

  sketch
}

pub fn flurry(weather: Weather, season: Season, seconds: F64) -> Sketch {
  match weather {
    :rainy => rain(seconds)
    :snowy => snow(seconds)
    :windy => gusts(if season == :autumn { :orange } else { :pink }, seconds)
    :sunny | :cloudy => Sketch()
  }
}

// Where one speck has got to. It comes back in at one edge of the picture as it leaves the other.
pub fn drifted(speck: Int, velocity: Spot, seconds: F64) -> Spot {
  travel = seconds * (1.0 + 0.25 * jitter(speck, 44))
  (
    (750.0 * jitter(speck, 45) + velocity.0 * travel).floor_mod(1500.0) - 750.0,
    (380.0 * jitter(speck, 46) + velocity.1 * travel).floor_mod(760.0) - 230.0,
  )
}

pub fn rain(seconds: F64) -> Sketch {
  var sketch = Sketch()
  for i in 0..90 {
    (x, y) = drifted(i, (110, -440), seconds)
    sketch.wash(:blue, [(x, y), (x + 6.0, y - 24.0)], 2.8)
  }

  sketch
}

pub fn snow(seconds: F64) -> Sketch {
  var sketch = Sketch()
  for i in 0..80 {
    (x, y) = drifted(i, (12, -52), seconds)
    size = 3.6 + jitter(i, 47)
    sketch.oval(:white, x + 12.0 * (seconds + F64(i)).sin(), y, size, size)
  }

  sketch
}

pub fn gusts(leaves: Crayon, seconds: F64) -> Sketch {
  var sketch = Sketch()
  for i in 0..30 {
    (x, y) = drifted(i, (260, -24), seconds)
    var blown = Sketch()
    if i < 6 {
      blown.curve(:white, [(-60, 0), (0, -4), (34, 8), (24, 24), (12, 12), (50, -2)], width: 3)
      sketch.add(blown.moved(x, y))
    } else {
      blown.blob(leaves, [(-9, 0), (0, 4), (9, 0), (0, -4)])
      spin = 4.0 * seconds + F64(i)
      sketch.add(blown.turned(spin).moved(x, y + 14.0 * spin.sin()))
    }
  }

  sketch
}

test "the weather is still in the picture after hours of falling" (seconds: u16) {
  bounds = flurry(each(Weather.rainy, Weather.snowy, Weather.windy), :autumn, F64(seconds)).bounds()
  expect -850.0 < bounds.left < 0.0 < bounds.right < 850.0
  expect -280.0 < bounds.bottom < bounds.top < 580.0
}
