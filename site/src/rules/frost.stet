// When the icicles grow, and when they thaw.
import ./calendar { Hour, Month, day_length, noon }

pub const full_grown = day_length / 3

// The icicles all grow together, by one of these on each tick. The bar is bare at 0.
pub type Growth = Int where 0 <= it <= full_grown

// This is how they are on a bar that hasn't fallen all winter.
pub fn most_growth(month: Month, hour: Hour) -> Growth {
  match month {
    :december => min(hour + 1, full_grown)
    :january | :february => full_grown
    :march => full_grown * max(noon - hour, 0) / noon
    else => 0
  }
}

pub fn next_growth(growth: Growth, month: Month, hour: Hour) -> Growth {
  claim result == 0 or is_icy(month, hour)
  claim if month is :december | :january | :february {
    result == min(growth + 1, full_grown)
  } else {
    result < growth or result == 0
  }

  if month.season == :winter { return min(growth + 1, full_grown) }
  min(max(growth - 1, 0), most_growth(month, hour))
}

pub spec fn is_icy(month: Month, hour: Int) -> Bool {
  month is :december | :january | :february or (month == :march and hour < noon)
}
