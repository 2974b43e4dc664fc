test "the sky is blue on a fine day and dull on a wet one, though December has its own" {
  (weather, overhead, horizon) = each(
    (Weather.sunny, Crayon.sky, Crayon.sky),
    (Weather.windy, Crayon.sky, Crayon.sky),
    (Weather.cloudy, Crayon.sky, Crayon.gray),
    (Weather.rainy, Crayon.slate, Crayon.gray),
    (Weather.snowy, Crayon.slate, Crayon.lilac),
  )

  for month in Month.all {
    scribbles = day_sky(weather, month).inked().marks.filter(mark => mark.style == :wash)
    expected: (Crayon, Crayon) = if month == :december {
      (:lilac, :peach)
    } else {
      (overhead, horizon)
    }

    expect scribbles.max_by(mark => mark.points[0].y)?.crayon == expected.0
    expect scribbles.min_by(mark => mark.points[0].y)?.crayon == expected.1
  }
}
