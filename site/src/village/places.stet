// Where everyone stands when it isn't their turn. Each place has a twin on the other side of the
// green, so nobody ever has to cross in front of the bar to get home.
import math { pi }
import ../crayon/curves { Spot, mix }
import ../rules/attempt { Side }
import ../rules/calendar { Hour, Month, day_length, dusk }
import ../rules/cast { Who }
import ./limbo { run_up }

// This is far enough out to hide the widest of the cast.
pub const wings = 800.0

// Those who share a place are never here in the same month.
table first_place(who: Who) -> Spot {
  :grandmother                => (-400, 58)
  :postman                    => (-555, 42)
  :geese                      => (500, -196)
  :dog                        => (-205, -150)
  :vicar                      => (478, 76)
  :second_wed                 => (318, 86)
  :first_wed or :girl or :fir => (232, 86)
  :scarecrow or :sheep        => (-232, 86)
  :tuba or :cow               => (-618, -128)
  :sunflowers                 => (-318, -198)
  :snowman or :cyclist        => (-340, -198)
  :hedgehog or :hare          => (440, -100)
  :sun or :moon               => (-800, 200)
}

pub fn first_side(who: Who) -> Side { side_of(first_place(who)) }

pub fn side_of(spot: Spot) -> Side {
  if spot.0 < 0.0 { :left } else { :right }
}

pub fn home(who: Who, side: Side) -> Spot {
  (x, y) = first_place(who)
  (side.sign * x.abs(), y)
}

pub fn offstage(who: Who, side: Side) -> Spot { (side.sign * wings, first_place(who).1) }

pub fn starting_mark(side: Side) -> Spot { (side.sign * run_up, 0.0) }

pub fn place_in_line(side: Side, rank: Int) -> Spot {
  (side.sign * mix(680, 365, (0.68).powi(rank)), -16.0 - 6.0 * F64(rank))
}

// The sun and the moon cross from left to right, and the sun keeps lowest in December.
pub fn in_the_sky(who: Who, month: Month, hour: Hour) -> Spot {
  if who == :moon {
    return on_arc(F64((hour - dusk - 30).floor_mod(day_length)) / 280.0, 350, 390)
  }

  on_arc(F64(hour) / F64(dusk + 110), 190, 305.0 + 75.0 * (F64(Int(month)) * pi / 6.0).cos())
}

fn on_arc(progress: F64, low: F64, high: F64) -> Spot {
  across = min(progress, 1.0)
  (mix(-wings, wings, across), mix(low, high, (pi * across).sin()))
}

test "no two of the cast ever share a place" {
  month = each(Month.all)
  here = Who.all.filter(who => who.is_here_in(month) and not who.lives_in_the_sky())
  for who in here {
    expect here.count(other => home(other, :left) == home(who, :left)) == 1
  }
}

expect Month.all.min_by(month => in_the_sky(:sun, month, 290).1.to_int_clamped()) == Month.december
