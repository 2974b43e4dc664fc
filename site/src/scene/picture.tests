import ../rules/calendar { Season, Weather, day_length, noon }
import ../village/village { village_on }

// This goes by how the marks look, and not by which function drew them.
fn looks_of(sketch: Sketch) -> List<Text> {
  var looks = Set<Text>()
  for mark in sketch.inked().marks {
    looks.add(match (mark.crayon, mark.style) {
      (:blue, :wash) => "raindrops"
      (:white, :shape) => "snowflakes"
      (:white, :line) => "gusts"
      (:orange | :pink, :shape) => "leaves"
      else => "something else"
    })
  }

  looks.keys().sorted()
}

table belongs_in_the_air(weather: Weather) -> List<Text> {
  :rainy            => ["raindrops"]
  :snowy            => ["snowflakes"]
  :windy            => ["gusts", "leaves"]
  :sunny or :cloudy => []
}

test "in any month, what's in the air is that day's weather and no other" (seed: Int, year: u8) {
  for month in Month.all {
    for hour in [0, noon, day_length] {
      village = village_on(12 * Int(year) + Int(month), hour, seed)
      if village.is_wedding_on() {
        expect in_the_air(village).inked().marks.all(mark => mark.style == :line)
      } else {
        expect looks_of(in_the_air(village)) == belongs_in_the_air(village.weather())
      }
    }
  }
}

test "each weather looks like itself in every season" (seconds: u16) {
  weather = each(Weather.all)
  expect looks_of(flurry(weather, each(Season.all), F64(seconds))) == belongs_in_the_air(weather)
}
