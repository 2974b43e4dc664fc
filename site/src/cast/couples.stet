// Who marries whom, and what they wear.
import random
import ../crayon/sketch { Sketch }
import ../rules/cast { Sweetheart }
import ../scenery/land { flower }
import ./body { Outfit, far_grip, person }
import ./people { fringe }
import ./pose { Pose }

// Nobody is married to two people. Once all six couples are wed, they start renewing their vows.
pub const couple_count = 6

pub fn couple_of(year: Int, seed: Int) -> (Sweetheart, Sweetheart) {
  var dice = random.new(seed)
  var everyone: List<Sweetheart> = Sweetheart.all
  dice.shuffle(edit everyone)
  first = 2 * (year - 1).floor_mod(couple_count)
  (everyone[first], everyone[first + 1])
}

pub fn newlywed(pose: Pose, sweetheart: Sweetheart) -> Sketch {
  suit = sweetheart.suit else return in_gown(pose, sweetheart)
  var shirt = Sketch()
  shirt.shape(:white, [(-5, 51), (4, 20), (13, 51)])
  shirt.shape(:red, [(-3, 48), (11, 40), (11, 48), (-3, 40)])
  var hat = fringe(sweetheart.hair)
  hat.box(suit, -14, 21, 28, 25)
  hat.line(:pink, [(-13, 26), (13, 26)], width: 5)
  hat.line(:black, [(-23, 21), (23, 21)], width: 4)
  person(pose, Outfit { coat: suit, legs: suit, skin: sweetheart.skin }, shirt, hat)
}

fn in_gown(pose: Pose, sweetheart: Sweetheart) -> Sketch {
  var veil = fringe(sweetheart.hair)
  veil.blob(:white, [(-8, 25), (-30, 14), (-44.0 + 3.0 * pose.sway(2), -34), (-23, -28), (-21, 8)])
  for i in 0..3 { veil.add(flower(:pink).moved(-12.0 + 12.0 * F64(i), 24)) }
  outfit = Outfit { coat: :white, legs: :white, skirt: :white, skin: sweetheart.skin }
  var sash = Sketch()
  sash.line(:pink, [(-17, 4), (18, 4)], width: 6)
  var sketch = person(pose, outfit, sash, veil)
  (x, y) = far_grip(pose)
  sketch.puff(:green, x + 2.0, y + 10.0, 15, 12)
  sketch.add(flower(:red).moved(x - 4.0, y + 12.0))
  sketch.add(flower(:yellow).moved(x + 9.0, y + 12.0))
  sketch
}

test "everyone marries once before anyone renews their vows" (seed: u16) {
  var married = Set<Sweetheart>()
  for year in 1..=couple_count {
    (first, second) = couple_of(year, seed)
    married.add(first)
    married.add(second)
  }

  expect married.size == Sweetheart.all.size
  expect couple_of(7, seed) == couple_of(1, seed)
}
