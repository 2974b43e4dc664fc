// What a touch is, and what fitting is, in plain terms. The judge is proved to agree with both.
// These definitions are kept apart from the judge's own, so that one slip can't change both.
part of bar

import ./wax { has_wax_in, wax_is_found }

// A figure touches the bar if its crayon ever lands on the bar, or it colors in any of the bar.
pub proof fn a_touch_is_wax_on_the_bar(figure: Figure, notch: Notch) {
  claim touches(figure, notch)
    == any mark in figure.marks { leaves_wax(mark, height(notch), height(notch) + thickness) }

  prove every mark in figure.marks {
    (enters(mark, on_bar(notch)) or covers(mark, middle(notch)))
      == leaves_wax(mark, height(notch), height(notch) + thickness)
  } by {
    wax_is_found(mark, on_bar(notch), middle(notch))
  }
}

// A figure fits if it has no wax on the bar, or anywhere over it.
pub proof fn fitting_is_no_wax_on_or_over_the_bar(figure: Figure, notch: Notch) {
  claim fits_beneath(figure, notch)
    == every mark in figure.marks { not leaves_wax(mark, height(notch), farthest) }

  prove every mark in figure.marks {
    enters(mark, on_or_over_bar(notch)) == leaves_wax(mark, height(notch), farthest)
  } by {
    wax_is_found(mark, on_or_over_bar(notch), middle(notch))
  }
}

// Whether a mark has any wax between the bar's ends, from one height up to another.
spec fn leaves_wax(mark: Mark, low: Coordinate, high: Coordinate) -> Bool {
  has_wax_in(mark, Area { left: -half_length, right: half_length, bottom: low, top: high })
}

// This says what fitting looks like, without the zones: there's daylight over every point.
pub proof fn what_fits_shows_daylight(figure: Figure, notch: Notch) {
  require fits_beneath(figure, notch)
  claim every mark in figure.marks {
    every point in mark.points {
      point.x.abs() - mark.radius > half_length or point.y + mark.radius < height(notch)
    }
  }
}

pub proof fn what_fits_does_not_touch(figure: Figure, notch: Notch) {
  claim not (fits_beneath(figure, notch) and touches(figure, notch))

  prove every mark in figure.marks {
    enters(mark, on_or_over_bar(notch))
      or not (enters(mark, on_bar(notch)) or covers(mark, middle(notch)))
  } by {
    larger_area_is_entered_too(mark, on_bar(notch), on_or_over_bar(notch))
    wax_is_found(mark, on_or_over_bar(notch), middle(notch))
  }
}
