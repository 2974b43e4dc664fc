test "the caption doesn't say that the bar stays up while it lies on the grass" {
  var village = Village(1)
  while village.hour < nightfall or village.contest.bar != :lifting(0) {
    village.send(:postman)
    village.tick()
  }

  expect caption(village) == "The birds put the bar back."
}

test "the scarecrow isn't said to go over, when his hat gets there just before he hits the bar" {
  var village = Village(2)
  while not village.contest.attempts.any(it => it.verdict == :went_over) { village.tick() }
  expect caption(village) == "The scarecrow has no backbone, which ought to help."
}
