import ../testing/figures { drawn, stick }
import ./figure { Coordinate, Style }

expect [height(1), height(2), height(3)] == [96_000, 67_999, 53_998]

test "the thickness of the crayon counts" {
  expect fits_beneath(stick(94_999), 1) and not touches(stick(94_999), 1)
  expect touches(stick(95_000), 1) and not fits_beneath(stick(95_000), 1)
}

test "at every notch, a stick that reaches the bar touches it, and a shorter one fits" {
  for notch in 0..=last_notch {
    (reaching, shorter) = (stick(height(notch) - 1_000), stick(height(notch) - 1_001))
    expect touches(reaching, notch) and not fits_beneath(reaching, notch)
    expect fits_beneath(shorter, notch) and not touches(shorter, notch)
  }
}

test "something over the bar neither touches nor fits" {
  leaper = stick(150_000, bottom: 106_001)
  expect not touches(leaper, 1) and not fits_beneath(leaper, 1)
  expect touches(stick(150_000, bottom: 106_000), 1)
}

test "something tall may stand just past either end" {
  side = each(-1, 1)
  expect fits_beneath(drawn([(side * 77_001, 0), (side * 77_001, 200_000)]), 1)
  expect touches(drawn([(side * 77_000, 0), (side * 77_000, 200_000)]), 1)
}

test "the edge that closes a shape can touch the bar" {
  corners: List<(Coordinate, Coordinate)> = [(-200_000, 0), (200_000, 0), (200_000, 200_000)]
  expect not touches(drawn(corners), 1)
  expect touches(drawn(corners, style: :shape), 1)
}

const around_the_bar: List<(Coordinate, Coordinate)> = [
  (-200_000, -9_000), (200_000, -9_000), (200_000, 300_000), (-200_000, 300_000),
]

test "a shape that covers the whole bar touches it, whichever way round it's drawn" {
  notch: Notch = each(0, 1, 3, last_notch)
  corners = each(around_the_bar, around_the_bar.reversed(), around_the_bar + around_the_bar)
  blanket = drawn(corners, style: each(Style.shape, Style.patch))
  expect touches(blanket, notch) and not fits_beneath(blanket, notch)
}

test "a hoop around the bar doesn't touch it, and nor does a filled arch over it" {
  expect not touches(drawn(around_the_bar + [around_the_bar[0]]), 1)

  arch: List<(Coordinate, Coordinate)> = [
    (-200_000, 0), (-200_000, 300_000), (200_000, 300_000), (200_000, 0),
    (100_000, 0), (100_000, 200_000), (-100_000, 200_000), (-100_000, 0),
  ]
  expect not touches(drawn(arch, style: :shape), 1)
}
