// The life of the green, one tick at a time. A seed and the same taps always give the same story.
import random { Rng }
import ../cast/couples { couple_of }
import ../cast/pose { Pose }
import ../crayon/curves { Spot, ramp }
import ../rules/attempt { Attempt, Run, Side }
import ../rules/bar
import ../rules/calendar {
  Hour, Month, Weather, day_length, dusk, nightfall, noon, ticks_per_second,
}
import ../rules/cast { Entrant, Sweetheart, Who }
import ../rules/contest { Contest, Ribbon }
import ../rules/frost { is_icy, most_growth }
import ../schemes/stunt { Act }
import ./acts { act_of }
import ./closeup { Closeup }
import ./limbo { Frame, next_frame }
import ./line { Line }
import ./litter { Litter }
import ./places
import ./program
import ./resident { Resident }
import ./rivalry { Rivalry, everyday_aim, wedding_aim }

// Grandmother sets off for the starting mark this many ticks before she's due there.
const head_start = 45

pub type Village {
  pub readonly seed: Int,
  pub readonly ticks: Int = 0,
  pub readonly day: Int = 0,
  pub readonly hour: Hour = noon - head_start,
  pub readonly couple: (Sweetheart, Sweetheart),
  pub readonly contest: Contest = Contest(),
  pub readonly residents: List<Resident> = [],
  pub readonly line: Line = Line(),
  pub readonly litter: Litter = Litter(),
  pub readonly rivalry: Rivalry = Rivalry(),
  pub readonly closeup: Closeup = Closeup(),
  dice: Rng,
  scheme_dice: Rng,
}
  // A newlywed's go is in their own name from start to finish, since no dash goes on overnight.
  claim every attempt in @contest.attempts {
    run = attempt.run
    match run.who {
      :first_wed => run.sweetheart == @couple.0 and run.is_a_dash()
      :second_wed => run.sweetheart == @couple.1 and run.is_a_dash()
      else => run.sweetheart is none
    }
  }

// It opens at the first wedding, just before the limbo.
pub fn Village.new(seed: Int) -> Village {
  claim result.contest.ice == 0

  var village = Village {
    seed,
    couple: couple_of(1, seed),
    dice: random.new(seed),
    scheme_dice: random.stream(seed, -1),
  }

  village.welcome_visitors()
  for i in 0..village.residents.size {
    village.residents[i].spot = village.home_of(village.residents[i])
  }

  village
}

pub fn Village.month(self) -> Month { calendar.month_of(@day) }
pub fn Village.year(self) -> Int { calendar.year_of(@day) }
pub fn Village.weather(self) -> Weather { calendar.weather_on(@day, @seed) }
pub fn Village.seconds(self) -> F64 { F64(@ticks) / F64(ticks_per_second) }

pub fn Village.is_wedding_on(self) -> Bool { @month() == :june and @hour >= noon - head_start }

// Everything that moves is redrawn in three slightly different ways, in turn.
pub fn Village.version(self) -> Int { @ticks / 6 % 3 }

pub fn Village.resident(self, who: Who) -> Resident? { @residents.first_where(it => it.who == who) }

pub fn Village.entrant(self, who: Who) -> Entrant {
  match who {
    :first_wed => Entrant { who, sweetheart: @couple.0 }
    :second_wed => Entrant { who, sweetheart: @couple.1 }
    else => Entrant { who }
  }
}

pub fn Village.has_scheme(self, who: Who) -> Bool { @contest.has_scheme(@entrant(who)) }

pub fn Village.pose_of(self, resident: Resident) -> Pose {
  is_dozing = @hour > nightfall and resident.stride == 0.0 and resident.mood == :calm
  Pose {
    seconds: @seconds() + 0.7 * F64(Int(resident.who)),
    stride: resident.stride,
    mood: if is_dozing { :serene } else { resident.mood },
    ripeness: resident.ripeness,
    is_dressed_up: @is_wedding_on(),
  }
}

// They duck for the longest icicles that there could be, so nobody bobs up as the bar falls.
pub fn Village.next_frame_of(self, attempt: Attempt) -> Frame {
  shock = if @contest.bar is :fallen(ticks) { ramp(F64(ticks), 0, 22) } else { 0.0 }
  next_frame(attempt, shock, most_growth(@month(), @hour))
}

pub fn Village.can_send(self, who: Who) -> Bool {
  resident = @resident(who) else return false

  // The evening waits for the sun, so sending it after dusk could keep the day from ending.
  if who == :sun and @hour >= dusk { return false }
  not resident.is_aloft or resident.spot.0.abs() < places.wings
}

pub fn Village.send(edit self, who: Who) {
  claim @contest == old @contest
  claim every other: Who {
    if old @line.was_tapped(other) { @line.was_tapped(other) }
  }

  // Anyone on the ground can be sent, unless they're already dashing at the bar.
  claim if old @resident(who) is some(resident) and not resident.is_aloft and who != :sun {
    @line.was_tapped(who)
      or any it in @contest.attempts { it.run.who == who and it.run.is_a_dash() }
  }

  if not @can_send(who) { return }
  if @contest.attempts.any(it => it.run.who == who and it.run.is_a_dash()) { return }
  @line.tap(who)
  for edit resident in @residents {
    if resident.who == who {
      resident.feel(:glad)
      resident.is_aloft = false
    }
  }
}

pub fn Village.tick(edit self) {
  claim @contest.record >= old @contest.record
  claim begins_with(@contest.ribbons, ribbons_kept(old self, @day))
  claim is_any_fall_explained(@contest, ribbons_kept(old self, @day).size)

  // No day dawns unless Grandmother sets off.
  claim if @day == old @day {
    @hour >= old @hour
  } else {
    old @hour >= day_length - 1
      and (@day, @hour) == (old @day + 1, 0)
      and has_a_go(:grandmother, @contest, ribbons_kept(old self, @day).size)
  }

  // A tap is kept until they have their go. Grandmother's own will do, if that's about to begin.
  claim every who: Who {
    if old @line.was_tapped(who) and not @line.was_tapped(who) {
      has_a_go(who, @contest, ribbons_kept(old self, @day).size)
        or (who == :grandmother and @is_grandmother_due(head_start))
    }
  }

  // The bar goes one notch down as noon passes in June, and at no other time.
  claim @contest.notch
    == if old @month() == :june and old @hour <= noon < @hour {
      min(old @contest.notch + 1, bar.last_notch)
    } else {
      old @contest.notch
    }

  // Icicles only hang from December's dawn until noon in March, and all winter only a fall shortens
  // them.
  claim @contest.ice == 0 or is_icy(@month(), @hour)
  claim if @month().season == :winter and @contest.bar == :up {
    old @contest.ice <= @contest.ice <= old @contest.ice + 1
  }

  @ticks += 1
  @contest.tend_bar()
  @keep_time()
  @start_next_go()
  @contest.tend_icicles(@month(), @hour)
  @advance_attempts()
  for index in 0..@residents.size { @walk(index) }
  @see_off_visitors()
  @litter.sweep(@ticks)
}

// Ribbons only come down as July dawns, and then just those from before the wedding.
spec fn ribbons_kept(before: Village, day: Int) -> [Ribbon] {
  is_july_dawning = day != before.day and day.floor_mod(12) == Int(Month.july)
  before.contest.ribbons[if is_july_dawning { before.contest.old_ribbons } else { 0 }..]
}

spec fn begins_with(ribbons: [Ribbon], first: [Ribbon]) -> Bool {
  first.size <= ribbons.size and every i, ribbon in first { ribbons[i] == ribbon }
}

// If the bar is down, whoever knocked it is still at it, or has only just been given their ribbon.
spec fn is_any_fall_explained(contest: Contest, earlier_ribbons: Int) -> Bool {
  contest.bar is not :fallen(_)
    or (any attempt in contest.attempts { attempt.verdict == :knocked })
    or any i, ribbon in contest.ribbons { i >= earlier_ribbons and ribbon.verdict == :knocked }
}

// They're on their run, or have only just been given their ribbon.
spec fn has_a_go(who: Who, contest: Contest, earlier_ribbons: Int) -> Bool {
  (any attempt in contest.attempts { attempt.run.who == who })
    or any i, ribbon in contest.ribbons { i >= earlier_ribbons and ribbon.who == who }
}

// The clock waits for Grandmother at dawn and at the wedding, so no crowd can make her miss either.
fn Village.keep_time(edit self) {
  claim every anyone: Who {
    if old @line.was_tapped(anyone) { @line.was_tapped(anyone) }
  }

  if @contest.attempts.any(it => it.run.pace == :stately) or @is_grandmother_due(0) { return }
  if @hour >= dusk and @residents.any(it => it.who == :sun and not it.is_aloft) { return }
  @hour += 1
  who = program.arriving(@month(), @hour) else return
  if who.lives_in_the_sky() { @send(who) } else { @line.invite(who) }
}

fn Village.is_grandmother_due(self, within: Int) -> Bool {
  @hour >= day_length - within or (@month() == :june and noon - within <= @hour <= noon)
}

fn Village.next_up(self) -> Who? {
  if @is_grandmother_due(head_start) { Who.grandmother } else { @line.in_order().first() }
}

fn Village.wants_to_inch(self, who: Who) -> Bool {
  program.creeper_in(@month()) == who
    and not @line.has(who)
    and @contest.find(who) is none
    and not @contest.ribbons.any(ribbon => ribbon.who == who and ribbon.verdict == :cleared)
}

fn Village.start_next_go(edit self) {
  claim @contest.record == old @contest.record and @contest.bar == old @contest.bar
  claim @contest.ribbons == ribbons_kept(old self, @day)
  claim @contest.ice == old @contest.ice
  claim if @contest.bar != :up { @contest.attempts == old @contest.attempts }
  claim every anyone: Who {
    if old @line.was_tapped(anyone) and not @line.was_tapped(anyone) {
      @contest.find(anyone) is not none
        or (anyone == :grandmother and @is_grandmother_due(head_start))
    }
  }

  claim if @day == old @day {
    @hour >= old @hour
  } else {
    (old @hour, @day, @hour) == (day_length, old @day + 1, 0)
      and @contest.find(:grandmother) is not none
  }

  claim if old @month() == :june and old @hour == noon and @hour == noon + 1 {
    @contest.notch == min(old @contest.notch + 1, bar.last_notch)
  } else {
    @contest.notch == old @contest.notch and (@hour == old @hour or @hour == 0)
  }

  if not @contest.is_open() { return }
  if @residents.first_where(it => it.is_ready() and @wants_to_inch(it.who)) is some(creeper) {
    @contest.begin(Run { who: creeper.who, from: creeper.side(), pace: :inching })
    return
  }

  who = @next_up() else return
  next = @resident(who) else return
  if not next.is_ready() and @contest.find(who) is none { return }
  if who == :grandmother {
    @start_grandmother(next.side())
  } else {
    @line.remove(who)
    run = @plan_run(who, next.side())
    @contest.begin(run)
  }
}

fn Village.plan_run(edit self, who: Who, from: Side) -> Run {
  var run = program.plan_run(who, from, @contest.notch, edit @dice)
  run.sweetheart = @entrant(who).sweetheart
  if @has_scheme(who) {
    schemes = @contest.history_of(@entrant(who)).fresh_schemes()
    run.scheme = schemes[@scheme_dice.below(schemes.size)]
    run.pace = :scheming
  }

  run
}

fn Village.start_grandmother(edit self, from: Side) {
  proved require @contest.is_open()
  claim if @day != old @day { @contest.find(:grandmother) is not none }

  if @month() == :june and @hour == noon {
    if not @contest.attempts.is_empty() { return }
    @contest.begin_record(from, aim: @rivalry.answer(wedding_aim, @contest.notch))
    @hour += 1
  } else if @hour == day_length or not @is_grandmother_due(head_start) {
    aim = @rivalry.answer(everyday_aim, @contest.notch)
    @contest.begin(Run { who: :grandmother, from, aim })
    if @hour == day_length { @begin_day() }
  }

  @line.remove(:grandmother)
}

fn Village.begin_day(edit self) {
  proved require every attempt in @contest.attempts {
    attempt.run.who is not :first_wed | :second_wed
  }

  claim @contest.attempts == old @contest.attempts

  @day += 1
  @hour = 0
  @couple = couple_of(@year(), @seed)
  @line.end_day()
  if @month() == :july { @contest.give_away_old_ribbons() }
  @welcome_visitors()
}

fn Village.welcome_visitors(edit self) {
  for who in Who.all {
    if who.is_here_in(@month()) and @resident(who) is none { @residents.push(Resident(who)) }
  }
}

fn Village.see_off_visitors(edit self) {
  gone = @residents.find_where(it => {
    not it.who.is_here_in(@month()) and it.is_at(@home_of(it)) and not @line.has(it.who)
  })

  if gone is some(index) { _ = @residents.remove(index) }
}

fn Village.advance_attempts(edit self) {
  proved require is_any_fall_explained(@contest, @contest.ribbons.size)
  claim @day == old @day and @contest.record >= old @contest.record
  claim begins_with(@contest.ribbons, old @contest.ribbons)
  claim is_any_fall_explained(@contest, old @contest.ribbons.size)
  claim @hour == old @hour and @contest.notch == old @contest.notch
  claim @contest.ice == old @contest.ice or @contest.bar is :fallen(_)
  claim every attempt in old @contest.attempts {
    has_a_go(attempt.run.who, @contest, old @contest.ribbons.size)
  }

  for index in reverse 0..@contest.attempts.size { @advance_attempt(index) }
}

fn Village.advance_attempt(edit self, index: Int) {
  claim @day == old @day and @contest.record >= old @contest.record
  claim begins_with(@contest.ribbons, old @contest.ribbons)
  claim every earlier in 0..=old @contest.ribbons.size {
    if is_any_fall_explained(old @contest, earlier) { is_any_fall_explained(@contest, earlier) }
  }

  claim @hour == old @hour and @contest.notch == old @contest.notch
  claim (@contest.ice, @contest.bar) == (old @contest.ice, old @contest.bar)
    or @contest.bar is :fallen(_)
  claim every anyone: Who {
    every earlier in 0..=old @contest.ribbons.size {
      if has_a_go(anyone, old @contest, earlier) { has_a_go(anyone, @contest, earlier) }
    }
  }

  frame = @next_frame_of(@contest.attempts[index])
  act = @perform(frame)
  @take_note(frame, act)
  if @contest.advance(index, act.sketch.inked(version: @version())) is some(ribbon) {
    @finish_go(ribbon)
  }
}

// Moves the runner on to this frame, and gives their drawing there.
fn Village.perform(edit self, frame: Frame) -> Act {
  who = frame.run.who
  at = @residents.find_where(it => it.who == who) else panic("a stranger is at the bar")

  // Sunflowers can put on a spurt, but a snowman can't be rushed into melting.
  if not frame.run.is_a_dash() or who == :sunflowers {
    @residents[at].ripeness = max(@residents[at].ripeness, frame.progress)
  }

  act = act_of(frame, @pose_of(@residents[at]), @couple)
  @residents[at].spot = act.spot
  act
}

// Grandmother, the glass and the runner's pockets all go by how tall the drawing is.
fn Village.take_note(edit self, frame: Frame, act: Act) {
  (who, height) = (frame.run.who, act.sketch.bounds().top)
  @rivalry.measure(who, height)
  @closeup.measure(who, height)
  if act.is_spilling {
    @litter.shake(who, (act.spot.0, 0.55 * height), frame.headroom, @ticks)
  }
}

fn Village.finish_go(edit self, ribbon: Ribbon) {
  @rivalry.finish_go(ribbon)
  @closeup.finish_go(ribbon.who)

  // Nobody cheers for the shopping. They see it every day.
  if ribbon.verdict != :cleared or (ribbon.who == :grandmother and not ribbon.is_record) { return }
  for edit resident in @residents {
    if resident.who != :grandmother or ribbon.is_record { resident.feel(:glad) }
  }
}

fn Village.walk(edit self, index: Int) {
  var walker = @residents[index]
  if @contest.find(walker.who) is not none { return }
  walker.calm_down()
  if @contest.bar == :fallen(0) and walker.who != :grandmother { walker.feel(:startled) }
  goal = @goal_of(walker)
  if walker.is_aloft { walker.spot = goal } else { walker.step_toward(goal) }
  walker.is_aloft = walker.who.lives_in_the_sky() and walker.is_at(@home_of(walker))
  @residents[index] = walker
}

fn Village.goal_of(self, resident: Resident) -> Spot {
  (who, side) = (resident.who, resident.side())
  if (@contest.is_open() and @next_up() == who) or @wants_to_inch(who) {
    return places.starting_mark(side)
  }

  if not @line.has(who) { return @home_of(resident) }
  same_side = @line.in_order().filter(other => @resident(other)?.side() == side)
  places.place_in_line(side, same_side.find(who) else 0)
}

fn Village.home_of(self, resident: Resident) -> Spot {
  who = resident.who
  if who.lives_in_the_sky() { return places.in_the_sky(who, @month(), @hour) }
  if who.is_here_in(@month()) {
    places.home(who, resident.side())
  } else {
    places.offstage(who, resident.side())
  }
}
