// The time of day. The clock waits for Grandmother at dawn and at the wedding, so no crowd can make
// her miss either.
part of village

// Grandmother sets off for the starting mark this many ticks before she's due there.
const head_start = 45

fn Village.keep_time(edit self) {
  claim every anyone: Who {
    if old @line.was_tapped(anyone) { @line.was_tapped(anyone) }
  }

  if @contest.attempts.any(it => it.run.pace == :stately) or @is_grandmother_due(0) { return }
  if @hour >= dusk and @residents.any(it => it.who == :sun and not it.is_aloft) { return }
  @hour += 1
  who = program.arriving(@month(), @hour) else return
  if who.lives_in_the_sky() { @send(who) } else { @line.invite(who) }
}

fn Village.is_grandmother_due(self, within: Int) -> Bool {
  @hour >= day_length - within or (@month() == :june and noon - within <= @hour <= noon)
}

fn Village.is_noon_in_june(self) -> Bool { @month() == :june and @hour == noon }

// Grandmother has just set off, so if the clock was waiting for her, noon passes or the day dawns.
fn Village.release_clock(edit self) {
  proved require has_no_newlywed(@contest)
  claim @contest.ribbons == ribbons_kept(old self, @day)
  claim @contest.record == old @contest.record and @contest.notch == old @contest.notch
  claim @contest.bar == old @contest.bar and @contest.ice == old @contest.ice
  claim @contest.attempts == old @contest.attempts
  claim (@day, @hour)
    == if old @hour == day_length {
      (old @day + 1, 0)
    } else if old @month() == :june and old @hour == noon {
      (old @day, noon + 1)
    } else {
      (old @day, old @hour)
    }

  claim every anyone: Who {
    if old @line.was_tapped(anyone) { @line.was_tapped(anyone) }
  }

  if @hour == day_length { @begin_day() } else if @is_noon_in_june() { @hour += 1 }
}

fn Village.begin_day(edit self) {
  proved require has_no_newlywed(@contest)
  claim @contest.attempts == old @contest.attempts

  @day += 1
  @hour = 0
  @couple = couple_of(@year(), @seed)
  @line.end_day()
  if @month() == :july { @contest.give_away_old_ribbons() }
  @welcome_visitors()
}

// The couple may change at dawn, so neither of them can be having a go then.
spec fn has_no_newlywed(contest: Contest) -> Bool {
  every attempt in contest.attempts { attempt.run.who is not :first_wed | :second_wed }
}
