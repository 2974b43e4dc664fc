import ../crayon/curves { distance }
import ../rules/bar { touches }

test "each attempt has a bow in its own color" (all: List<Ribbon>) {
  plain = all.map(ribbon => Ribbon { ..ribbon, is_record: false })
  bows = ribbons(plain, 0, 0).inked().marks.filter(mark => mark.style == :shape)
  expect bows.map(bow => bow.crayon) == all.map(ribbon => ribbon.who.ribbon)
}

test "even in the busiest year, no ribbon hides another or trails on the bar" {
  for later in 0..66 {
    for earlier in 0..later { expect distance(knot(earlier), knot(later)) > 15.0 }
  }

  all = List.filled(66, Ribbon { who: :dog, verdict: :cleared, notch: 1, is_record: false })
  expect not touches(ribbons(all, F64(each(0..20)) / 10.0, 0.7).inked(), 1)
}
