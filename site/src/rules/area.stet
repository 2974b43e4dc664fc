// How the judge finds a crayon in the bar, in the sky over it or in an icicle's box.
import ./figure { Coordinate, Mark, Radius }
import ./zone { Zone, no_crossing_is_made_up, no_spot_is_missed, way_in }

// A rectangle of the green, which includes its edges.
pub data Area { left: Coordinate, right: Coordinate, bottom: Coordinate, top: Coordinate }

// Whether the crayon comes into the area on any of a mark's strokes, with its thickness included.
pub fn enters(mark: Mark, area: Area) -> Bool {
  claim result == any i in 0..mark.points.size {
    area.widened(mark.radius).is_crossed(mark.points[i], mark.point_after(i))
  }

  zone = area.widened(mark.radius)
  for i, point in mark.points {
    if zone.is_crossed(point, mark.point_after(i)) { return true }
  }

  false
}

// A crayon of this radius leaves wax in the area if its middle comes in here.
pub fn Area.widened(self, radius: Radius) -> Zone {
  Zone {
    left: @left - radius,
    right: @right + radius,
    bottom: @bottom - radius,
    top: @top + radius,
  }
}

pub proof fn larger_area_is_entered_too(mark: Mark, inner: Area, outer: Area) {
  require outer.left <= inner.left <= inner.right <= outer.right
  require outer.bottom <= inner.bottom <= inner.top <= outer.top
  claim if enters(mark, inner) { enters(mark, outer) }

  (smaller, larger) = (inner.widened(mark.radius), outer.widened(mark.radius))
  prove every i in 0..mark.points.size {
    if smaller.is_crossed(mark.points[i], mark.point_after(i)) {
      larger.is_crossed(mark.points[i], mark.point_after(i))
    }
  } by {
    (from, to) = (mark.points[i], mark.point_after(i))
    no_crossing_is_made_up(smaller, from, to)
    no_spot_is_missed(larger, from, to, way_in(smaller, from, to))
  }
}
