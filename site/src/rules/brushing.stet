// What it means to brush an icicle, in plain terms. The judge is proved to agree with that.
part of icicles

import ./wax { has_wax_in, wax_is_found }

// Short of touching the bar itself, a figure brushes an icicle just when it has wax in its box.
pub proof fn a_brush_is_wax_on_an_icicle(figure: Figure, notch: Notch, growth: Growth) {
  require not touches(figure, notch)
  claim brushes(figure, notch, growth) == any mark in figure.marks {
    any box in icicles(notch, growth) { has_wax_in(mark, box) }
  }

  a_touch_is_wax_on_the_bar(figure, notch)
  prove every mark in figure.marks {
    every box in icicles(notch, growth) { has_wax_in(mark, box) == enters(mark, box) }
  } by {
    wax_is_found(mark, box, Point { x: box.left, y: box.top })
  }
}

// So a thaw never brings an icicle against anyone.
pub proof fn longer_icicles_are_brushed_too(
  figure: Figure,
  notch: Notch,
  less: Growth,
  more: Growth,
) {
  require less <= more
  claim if brushes(figure, notch, less) { brushes(figure, notch, more) }

  prove longest(notch, less) <= longest(notch, more)
  prove every mark in figure.marks {
    every icicle in row {
      if enters(mark, icicle.box(notch, less)) { enters(mark, icicle.box(notch, more)) }
    }
  } by {
    larger_area_is_entered_too(mark, icicle.box(notch, less), icicle.box(notch, more))
  }
}
