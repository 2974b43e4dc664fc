// Finds the drawing for each of the cast.
import ../crayon/sketch { Sketch }
import ../rules/cast { Sweetheart, Who }
import ./animals
import ./couples { newlywed }
import ./people
import ./pose { Pose }
import ./wonders

pub fn portrait(who: Who, pose: Pose, couple: (Sweetheart, Sweetheart)) -> Sketch {
  match who {
    :grandmother => people.grandmother(pose)
    :postman => people.postman(pose)
    :vicar => people.vicar(pose)
    :girl => people.girl(pose)
    :tuba => people.tuba(pose)
    :scarecrow => people.scarecrow(pose)
    :first_wed => newlywed(pose, couple.0)
    :second_wed => newlywed(pose, couple.1)
    :geese => animals.geese(pose)
    :dog => animals.dog(pose)
    :cow => animals.cow(pose)
    :sheep => animals.sheep(pose)
    :hedgehog => animals.hedgehog(pose)
    :hare => animals.hare(pose)
    :sunflowers => wonders.sunflowers(pose)
    :snowman => wonders.snowman(pose)
    :fir => wonders.fir(pose)
    :cyclist => wonders.cyclist(pose)
    :sun => wonders.sun(pose)
    :moon => wonders.moon(pose)
  }
}

test "everyone stands on the ground, even when leaning" {
  who = each(Who.all)
  bounds = portrait(who, Pose { lean: 1, is_steady: each(true, false) }, (:ada, :wilf)).bounds()
  expect -5.0 < bounds.bottom < 8.0
}
