// The village's year. Each month lasts one day, and the year runs from wedding to wedding.
import random

pub const ticks_per_second = 30

// These are times of day. An `Hour` is counted in ticks since dawn.
pub const noon = 230
pub const dusk = 520
pub const nightfall = 600
pub const day_length = 740

pub type Hour = Int where 0 <= it <= day_length

pub type Season = summer | autumn | winter | spring

pub table Month | title: Str  | season: Season {
  june          | "June"      | :summer
  july          | "July"      | :summer
  august        | "August"    | :summer
  september     | "September" | :autumn
  october       | "October"   | :autumn
  november      | "November"  | :autumn
  december      | "December"  | :winter
  january       | "January"   | :winter
  february      | "February"  | :winter
  march         | "March"     | :spring
  april         | "April"     | :spring
  may           | "May"       | :spring
}

pub type Weather = sunny | cloudy | windy | rainy | snowy

// Day 0 is the day of the first wedding.
pub fn month_of(day: Int) -> Month { Month.all[day.floor_mod(12)] }
pub fn year_of(day: Int) -> Int { day / 12 + 1 }

pub fn weather_on(day: Int, seed: Int) -> Weather {
  claim if month_of(day) == :june { result == :sunny }
  claim if result == :snowy { month_of(day).season == :winter }

  var dice = random.stream(seed, day)
  forecast(month_of(day), dice.below(6))
}

// The wedding needs a fine day, and so does the sun's own try in December.
table forecast(month: Month, roll: Int) -> Weather {
  :june or :december                | _     => :sunny
  :january or :february             | 0..=4 => :snowy
  :july or :august or :may          | 0..=3 => :sunny
  :september                        | 0..=1 => :sunny
  :october or :march                | 0..=3 => :windy
  :november or :april               | 0..=3 => :rainy
  :september or :november or :april | 2..=4 => :windy
  _                                 | 4     => :rainy
  _                                 | _     => :cloudy
}
