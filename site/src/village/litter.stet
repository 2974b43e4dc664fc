// What falls out of people when they lean back. It lies on the grass for a while.
import ../cast/people { letter, straw }
import ../crayon/curves { Spot, jitter, mix, ramp }
import ../crayon/sketch { Sketch }
import ../rules/cast { Who }
import ../scenery/land { flower }

// These are in ticks.
const drop_interval = 10
const falling_time = 32.0
const lifetime = 420

// No scrap reaches this many centimeters from its middle, however it's turned.
const reach = 23.0

type Scrap = letter | straw | note | bauble | petal

table scrap_from(who: Who) -> Scrap? {
  :postman                  => :letter
  :scarecrow                => :straw
  :tuba                     => :note
  :fir                      => :bauble
  :first_wed or :second_wed => :petal
  else                      => none
}

data Dropped { scrap: Scrap, from: Spot, tick: Int }

pub type Litter { dropped: List<Dropped> = [] }

pub fn Litter.new() -> Litter { Litter {} }

// This is called on every tick that someone spends leaning right back.
pub fn Litter.shake(edit self, who: Who, pocket: Spot, headroom: F64, tick: Int) {
  scrap = scrap_from(who) else return
  from = (pocket.0, min(pocket.1, headroom - reach))
  if tick % drop_interval == 0 { @dropped.push(Dropped { scrap, from, tick }) }
}

pub fn Litter.sweep(edit self, now: Int) { @dropped.retain(it => now - it.tick < lifetime) }

// Everything starts below the bar and its icicles, and flutters down and toward the front.
pub fn Litter.sketch(self, now: Int) -> Sketch {
  var sketch = Sketch()
  for it in @dropped {
    age = F64(now - it.tick)
    fall = ramp(age, 0, falling_time)
    x = it.from.0 + 60.0 * jitter(it.tick, 1) * fall + 10.0 * (9.0 * fall).sin()
    y = mix(it.from.1, -58.0 + 28.0 * jitter(it.tick, 2), fall)
    size = ramp(age, -3, 6) * ramp(age, F64(lifetime + 1), F64(lifetime - 20))
    sketch.add(
      drawn(it.scrap).turned(7.0 * jitter(it.tick, 3) * fall).scaled(size, size).moved(x, y)
    )
  }

  sketch
}

fn drawn(scrap: Scrap) -> Sketch {
  var sketch = Sketch()
  match scrap {
    :letter => sketch.add(letter().scaled(1.25, 1.25))
    :straw => sketch.add(straw())
    :petal => sketch.add(flower(:pink))
    :bauble => sketch.oval(:red, 0, 0, 6, 6)
    :note => {
      sketch.oval(:black, -4, -8, 6, 4.5)
      sketch.line(:black, [(2, -8), (2, 13), (10, 7)])
    }
  }

  sketch
}

test "the postman's letters land on the grass, and are gone by evening" {
  var litter = Litter()
  for tick in 1..=30 {
    litter.shake(:postman, (0, 50), 96, tick)
    litter.shake(:grandmother, (0, 50), 96, tick)
  }

  expect litter.dropped.map(it => it.scrap) == [Scrap.letter, :letter, :letter]
  expect litter.sketch(100).bounds().top < 0.0
  litter.sweep(450)
  expect litter.dropped.is_empty()
}
