import ../testing/figures { stick }
import ./bar { half_length, last_notch }

fn lengths(notch: Notch, growth: Growth) -> List<Int> {
  icicles(notch, growth).map(it => it.top - it.bottom)
}

expect icicles(1, 0).is_empty()
expect lengths(1, full_grown).max() == 24_000 and lengths(2, full_grown).max() == 16_999

test "seven of uneven lengths hang side by side from the bar's underside" {
  (notch, growth) = (Notch(each(1, 2, 15, last_notch)), Growth(each(60, full_grown)))
  all = icicles(notch, growth)
  expect Set.of(lengths(notch, growth)).size == 7 and all.all(it => it.top == height(notch))
  expect -half_length < all[0].left < -50_000 and 50_000 < all[6].right < half_length
  for i in 1..7 { expect all[i - 1].right < all[i].left }
}

test "the longest grows by the same amount on each tick" {
  for growth in 1..=full_grown {
    expect 97 <= longest(1, growth) - longest(1, growth - 1) <= 98
  }
}

test "a stick brushes the longest icicle as soon as its wax reaches the tip" {
  expect brushes(stick(71_000), 1, full_grown) and not brushes(stick(70_999), 1, full_grown)
  expect not brushes(stick(71_000), 1, full_grown - 1) and not brushes(stick(96_000), 1, 0)
}
