pub const no_ice: Growth = 0

test "however long they are as March dawns, they shorten on each tick and are gone by noon" {
  var growth: Growth = each(1, 100, full_grown)
  for hour in 0..=noon {
    later = next_growth(growth, :march, hour)
    expect later < growth or later == 0
    expect later >= growth - 2
    growth = later
  }

  expect growth == 0
}
