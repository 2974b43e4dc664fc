import ../testing/figures { drawn, stick }
import ./flatness { sky_high }
import ./frost { full_grown }

test "pressing lowers only what's in the way" {
  expect pressed_under(stick(140_000), :bar(1)) == stick(94_999)
  expect pressed_under(stick(50_000), :bar(1)) == stick(50_000)
}

test "a stroke that pressing under the bar brings onto the icicles is pressed again" {
  leap = drawn([(-60_000, 150_000), (60_000, 150_000)])
  expect not brushes(leap, 1, full_grown)
  expect pressed(leap, sky_high, 1, full_grown) == drawn([(-60_000, 70_999), (60_000, 70_999)])
}
