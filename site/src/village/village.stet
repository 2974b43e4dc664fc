// The life of the green, one tick at a time. A seed and the same taps always give the same story.
// This file has the village's state, what a visitor can do to it, and what each tick promises.
import random { Rng }
import ../cast/couples { couple_of }
import ../cast/pose { Pose }
import ../crayon/curves { Spot, ramp }
import ../rules/attempt { Attempt, Run, Side }
import ../rules/bar
import ../rules/calendar {
  Hour, Month, Weather, day_length, dusk, nightfall, noon, ticks_per_second,
}
import ../rules/cast { Entrant, Sweetheart, Who }
import ../rules/contest { Contest, Ribbon }
import ../rules/frost { is_icy, most_growth }
import ../schemes/stunt { Act }
import ./acts { act_of }
import ./closeup { Closeup }
import ./limbo { Frame, next_frame }
import ./line { Line }
import ./litter { Litter }
import ./places
import ./program
import ./resident { Resident }
import ./rivalry { Rivalry, everyday_aim, wedding_aim }

part bystanders, clock, goes, turns

pub type Village {
  pub readonly seed: Int,
  pub readonly ticks: Int = 0,
  pub readonly day: Int = 0,
  pub readonly hour: Hour = noon - head_start,
  pub readonly couple: (Sweetheart, Sweetheart),
  pub readonly contest: Contest = Contest(),
  pub readonly residents: List<Resident> = [],
  pub readonly line: Line = Line(),
  pub readonly litter: Litter = Litter(),
  pub readonly rivalry: Rivalry = Rivalry(),
  pub readonly closeup: Closeup = Closeup(),
  dice: Rng,
  scheme_dice: Rng,
}
  // A newlywed's go is in their own name from start to finish, since no dash goes on overnight.
  claim every attempt in @contest.attempts {
    run = attempt.run
    match run.who {
      :first_wed => run.sweetheart == @couple.0 and run.is_a_dash()
      :second_wed => run.sweetheart == @couple.1 and run.is_a_dash()
      else => run.sweetheart is none
    }
  }

// It opens at the first wedding, just before the limbo.
pub fn Village.new(seed: Int) -> Village {
  claim result.contest.ice == 0

  var village = Village {
    seed,
    couple: couple_of(1, seed),
    dice: random.new(seed),
    scheme_dice: random.stream(seed, -1),
  }

  village.welcome_visitors()
  for i in 0..village.residents.size {
    village.residents[i].spot = village.home_of(village.residents[i])
  }

  village
}

pub fn Village.month(self) -> Month { calendar.month_of(@day) }
pub fn Village.year(self) -> Int { calendar.year_of(@day) }
pub fn Village.weather(self) -> Weather { calendar.weather_on(@day, @seed) }
pub fn Village.seconds(self) -> F64 { F64(@ticks) / F64(ticks_per_second) }

pub fn Village.is_wedding_on(self) -> Bool { @month() == :june and @hour >= noon - head_start }

// Everything that moves is redrawn in three slightly different ways, in turn.
pub fn Village.version(self) -> Int { @ticks / 6 % 3 }

pub fn Village.resident(self, who: Who) -> Resident? { @residents.first_where(it => it.who == who) }

pub fn Village.entrant(self, who: Who) -> Entrant {
  match who {
    :first_wed => Entrant { who, sweetheart: @couple.0 }
    :second_wed => Entrant { who, sweetheart: @couple.1 }
    else => Entrant { who }
  }
}

pub fn Village.has_scheme(self, who: Who) -> Bool { @contest.has_scheme(@entrant(who)) }

pub fn Village.pose_of(self, resident: Resident) -> Pose {
  is_dozing = @hour > nightfall and resident.stride == 0.0 and resident.mood == :calm
  Pose {
    seconds: @seconds() + 0.7 * F64(Int(resident.who)),
    stride: resident.stride,
    mood: if is_dozing { :serene } else { resident.mood },
    ripeness: resident.ripeness,
    is_dressed_up: @is_wedding_on(),
  }
}

pub fn Village.can_send(self, who: Who) -> Bool {
  resident = @resident(who) else return false

  // The evening waits for the sun, so sending it after dusk could keep the day from ending.
  if who == :sun and @hour >= dusk { return false }
  not resident.is_aloft or resident.spot.0.abs() < places.wings
}

pub fn Village.send(edit self, who: Who) {
  claim @contest == old @contest
  claim every other: Who {
    if old @line.was_tapped(other) { @line.was_tapped(other) }
  }

  // Anyone on the ground can be sent, unless they're already dashing at the bar.
  claim if old @resident(who) is some(resident) and not resident.is_aloft and who != :sun {
    @line.was_tapped(who)
      or any it in @contest.attempts { it.run.who == who and it.run.is_a_dash() }
  }

  if not @can_send(who) { return }
  if @contest.attempts.any(it => it.run.who == who and it.run.is_a_dash()) { return }
  @line.tap(who)
  for edit resident in @residents {
    if resident.who == who {
      resident.feel(:glad)
      resident.is_aloft = false
    }
  }
}

pub fn Village.tick(edit self) {
  claim @contest.record >= old @contest.record
  claim begins_with(@contest.ribbons, ribbons_kept(old self, @day))
  claim is_any_fall_explained(@contest, ribbons_kept(old self, @day).size)

  // No day dawns unless Grandmother sets off.
  claim if @day == old @day {
    @hour >= old @hour
  } else {
    old @hour >= day_length - 1
      and (@day, @hour) == (old @day + 1, 0)
      and has_a_go(:grandmother, @contest, ribbons_kept(old self, @day).size)
  }

  // A tap is kept until they have their go. Grandmother's own will do, if that's about to begin.
  claim every who: Who {
    if old @line.was_tapped(who) and not @line.was_tapped(who) {
      has_a_go(who, @contest, ribbons_kept(old self, @day).size)
        or (who == :grandmother and @is_grandmother_due(head_start))
    }
  }

  // The bar goes one notch down as noon passes in June, and at no other time.
  claim @contest.notch
    == if old @month() == :june and old @hour <= noon < @hour {
      min(old @contest.notch + 1, bar.last_notch)
    } else {
      old @contest.notch
    }

  // Icicles only hang from December's dawn until noon in March, and all winter only a fall shortens
  // them.
  claim @contest.ice == 0 or is_icy(@month(), @hour)
  claim if @month().season == :winter and @contest.bar == :up {
    old @contest.ice <= @contest.ice <= old @contest.ice + 1
  }

  @ticks += 1
  @contest.tend_bar()
  @keep_time()
  if @start_next_go() == :grandmother { @release_clock() }
  @contest.tend_icicles(@month(), @hour)
  @advance_attempts()
  for index in 0..@residents.size { @walk(index) }
  @see_off_visitors()
  @litter.sweep(@ticks)
}

// Ribbons only come down as July dawns, and then just those from before the wedding.
spec fn ribbons_kept(before: Village, day: Int) -> [Ribbon] {
  is_july_dawning = day != before.day and day.floor_mod(12) == Int(Month.july)
  before.contest.ribbons[if is_july_dawning { before.contest.old_ribbons } else { 0 }..]
}

spec fn begins_with(ribbons: [Ribbon], first: [Ribbon]) -> Bool {
  first.size <= ribbons.size and every i, ribbon in first { ribbons[i] == ribbon }
}

// If the bar is down, whoever knocked it is still at it, or has only just been given their ribbon.
spec fn is_any_fall_explained(contest: Contest, earlier_ribbons: Int) -> Bool {
  contest.bar is not :fallen(_)
    or (any attempt in contest.attempts { attempt.verdict == :knocked })
    or any i, ribbon in contest.ribbons { i >= earlier_ribbons and ribbon.verdict == :knocked }
}

// They're on their run, or have only just been given their ribbon.
spec fn has_a_go(who: Who, contest: Contest, earlier_ribbons: Int) -> Bool {
  (any attempt in contest.attempts { attempt.run.who == who })
    or any i, ribbon in contest.ribbons { i >= earlier_ribbons and ribbon.who == who }
}
