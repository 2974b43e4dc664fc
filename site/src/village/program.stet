// Who comes to the bar without being sent, and how well each go is likely to turn out.
import random { Rng }
import ../rules/attempt { Run, Side }
import ../rules/bar { Notch }
import ../rules/calendar { Hour, Month, nightfall, noon }
import ../rules/cast { Who }

const morning = 60

table challengers(month: Month) -> (Who, Who) {
  :june      => (:first_wed, :second_wed)
  :july      => (:postman, :geese)
  :august    => (:girl, :dog)
  :september => (:cow, :postman)
  :october   => (:scarecrow, :geese)
  :november  => (:hedgehog, :dog)
  :december  => (:sun, :fir)
  :january   => (:postman, :moon)
  :february  => (:sheep, :geese)
  :march     => (:hare, :dog)
  :april     => (:vicar, :cyclist)
  :may       => (:tuba, :sheep)
}

pub fn arriving(month: Month, hour: Hour) -> Who? {
  (first, second) = challengers(month)

  // The newlyweds let Grandmother go first.
  if hour == (if month == :june { noon + 2 } else { morning }) { return first }
  if hour == (if second == :moon { nightfall } else { noon + 20 }) { second } else { none }
}

pub table creeper_in(month: Month) -> Who? {
  :august or :september => :sunflowers
  :january or :february => :snowman
  else                  => none
}

// The lower the bar, the fewer keep their nerve.
pub fn plan_run(who: Who, from: Side, notch: Notch, edit dice: Rng) -> Run {
  poise = if who is :geese | :sun { 0.45 } else { 0.15 }
  is_steady = dice.chance(poise + 0.15 + 0.6 / F64(notch + 1))
  aim = dice.below(10) + (if is_steady { 85 } else { 115 })
  Run { who, from, aim: u8(aim), is_steady }
}

test "everyone has a go in the course of a year, in a month when they're here" {
  who = each(Who.all.filter(who => who != :grandmother))
  months = Month.all.filter(month => {
    creeper_in(month) == who or challengers(month).0 == who or challengers(month).1 == who
  })

  expect not months.is_empty() and months.all(month => who.is_here_in(month))
}
