// How everyone is drawn while they aren't having a go, with a light bulb if they have a scheme.
import ../cast/portraits { portrait }
import ../cast/pose { Pose }
import ../crayon/sketch { Sketch }
import ../rules/cast { Who }
import ../rules/figure { Figure }
import ../schemes/stunt { head_of }
import ../village/resident { Resident }
import ../village/village { Village }
import ./signs { light_bulb }

pub fn standing(village: Village, resident: Resident) -> Figure {
  pose = village.pose_of(resident)
  (x, y) = resident.spot
  size = (1.0 - y / 650.0).clamp(0.8, 1.0)
  hop = if resident.mood == :glad { 9.0 * pose.sway(9).abs() } else { 0.0 }
  var sketch = portrait(resident.who, pose, village.couple)
  if village.has_scheme(resident.who) { sketch.add(bright_idea(resident.who, sketch, pose)) }
  sketch.scaled(resident.facing.sign * size, size)
    .moved(x, y + hop)
    .inked(version: village.version())
}

// The sun and the moon have theirs beside them, since overhead could be out of the picture.
fn bright_idea(who: Who, schemer: Sketch, pose: Pose) -> Sketch {
  bulb = light_bulb(pose.sway(6))
  bounds = schemer.bounds()
  if who.lives_in_the_sky() { return bulb.turned(0.5).moved(bounds.left - 2.0, 68) }

  // The hare and the hedgehog stand just behind the leading goose, and the cow behind the last. A
  // smaller bulb fits between them, over the third.
  if who == :geese { return bulb.scaled(0.8, 0.8).moved(-6, bounds.top) }
  bulb.moved(head_of(schemer).spot.0, bounds.top + 2.0)
}
