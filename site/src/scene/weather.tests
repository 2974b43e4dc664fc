import ../crayon/sketch { in_cm }

test "rain brings gray clouds, a sunny sky has the fewest, and they race in the wind" {
  (weather, crayon, count, cm_a_second) = each(
    (Weather.sunny, Crayon.white, 2, 9.0),
    (Weather.cloudy, Crayon.white, 7, 9.0),
    (Weather.windy, Crayon.white, 4, 58.0),
    (Weather.rainy, Crayon.gray, 8, 23.0),
    (Weather.snowy, Crayon.white, 7, 9.0),
  )

  (first, later) = (clouds(weather, 0).inked().marks, clouds(weather, 1).inked().marks)
  expect first.map(mark => mark.crayon) == List.filled(count, crayon)
  expect in_cm(later[0].points[0].x - first[0].points[0].x).is_near(cm_a_second, 0.1)
}
