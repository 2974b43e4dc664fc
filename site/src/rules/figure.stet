// A finished drawing, in whole numbers. The judge measures the same marks that the canvas paints.
import ./crayons { Crayon }

// The green is measured in centimeters, and a figure in thousandths of one.
pub const units_per_cm = 1000

// This is far outside the picture in every direction.
pub const farthest = 4_000_000
pub const widest_radius = 50_000

pub type Coordinate = Int where -farthest <= it <= farthest
pub type Radius = Int where 0 <= it <= widest_radius

// The origin is on the ground beneath the middle of the bar, and y goes up.
pub data Point { x: Coordinate, y: Coordinate }

// A wash is a faint line, and a patch is a shape that has no outline.
pub type Style = line | wash | shape | patch

// One go of a crayon, whose wax reaches `radius` either side of the path through the points.
pub data Mark { points: List<Point>, radius: Radius, crayon: Crayon, style: Style }

pub data Figure { marks: List<Mark> = [] }

// Where the crayon goes from a point. At the end a line stays put, and a shape closes up.
pub fn Mark.point_after(self, index: Int) -> Point {
  require 0 <= index < @points.size
  claim if @style is :shape | :patch {
    result == @points[(index + 1) % @points.size]
  } else {
    result == @points[min(index + 1, @points.size - 1)]
  }

  if index + 1 < @points.size { return @points[index + 1] }
  if @style is :shape | :patch { @points[0] } else { @points[index] }
}
