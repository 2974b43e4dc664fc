expect [0, 6, 11, 12].map(month_of) == [Month.june, :december, :may, :june]
expect [0, 11, 12].map(year_of) == [1, 1, 2]

fn years_of_weather(seed: Int) -> List<Weather> { List.filled_by(60, day => weather_on(day, seed)) }

test "a seed has its own weather, of every kind" {
  expect years_of_weather(7) == years_of_weather(7)
  expect years_of_weather(7) != years_of_weather(8)
  expect Weather.all.all(kind => years_of_weather(7).has(kind))
}
