type Small = Int where -6 <= it <= 6

const zone = Zone { left: -2, right: 3, bottom: 1, top: 2 }

test "a stroke crosses a zone just when a walk along it steps inside" (
  x: Small,
  y: Small,
  to_x: Small,
  to_y: Small,
) {
  // With this many steps, the walk lands on every grid line that the stroke meets.
  steps = max((to_x - x).abs(), 1) * max((to_y - y).abs(), 1)
  var is_inside = false
  for step in 0..=steps {
    across = x * steps + (to_x - x) * step
    up = y * steps + (to_y - y) * step
    if -2 * steps <= across <= 3 * steps and steps <= up <= 2 * steps { is_inside = true }
  }

  expect zone.is_crossed(Point { x, y }, Point { x: to_x, y: to_y }) == is_inside
}

test "a slanting stroke can graze a corner, or just miss it" {
  expect zone.is_crossed(Point { x: 1, y: -1 }, Point { x: 5, y: 3 })
  expect not zone.is_crossed(Point { x: 2, y: -1 }, Point { x: 6, y: 3 })
}
