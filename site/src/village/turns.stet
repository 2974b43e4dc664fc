// Whose turn it is, and how they set off.
part of village

// Returns whoever has set off, if anyone has.
fn Village.start_next_go(edit self) -> Who? {
  claim @contest.record == old @contest.record and @contest.bar == old @contest.bar
  claim @contest.ribbons == old @contest.ribbons and @contest.ice == old @contest.ice
  claim (@day, @hour) == (old @day, old @hour)
  claim if @contest.bar != :up { @contest.attempts == old @contest.attempts }
  claim if result is some(who) { @contest.find(who) is not none }
  claim if result == :grandmother { has_no_newlywed(@contest) }
  claim every anyone: Who {
    if old @line.was_tapped(anyone) and not @line.was_tapped(anyone) {
      result == anyone or (anyone == :grandmother and @is_grandmother_due(head_start))
    }
  }

  claim if result == :grandmother and @month() == :june and @hour == noon {
    @contest.notch == min(old @contest.notch + 1, bar.last_notch)
  } else {
    @contest.notch == old @contest.notch and @contest.old_ribbons == old @contest.old_ribbons
  }

  if not @contest.is_open() { return none }
  if @residents.first_where(it => it.is_ready() and @wants_to_inch(it.who)) is some(creeper) {
    @contest.begin(Run { who: creeper.who, from: creeper.side(), pace: :inching })
    return creeper.who
  }

  who = try @next_up()
  next = try @resident(who)
  if not next.is_ready() and @contest.find(who) is none { return none }
  if who == :grandmother {
    return if @start_grandmother(next.side()) { who } else { none }
  }

  @start_challenger(who, next.side())
  who
}

fn Village.next_up(self) -> Who? {
  if @is_grandmother_due(head_start) { Who.grandmother } else { @line.in_order().first() }
}

fn Village.wants_to_inch(self, who: Who) -> Bool {
  program.creeper_in(@month()) == who
    and not @line.has(who)
    and @contest.find(who) is none
    and not @contest.ribbons.any(ribbon => ribbon.who == who and ribbon.verdict == :cleared)
}

// Returns false if she has to wait.
fn Village.start_grandmother(edit self, from: Side) -> Bool {
  proved require @contest.is_open()
  claim if result { @contest.find(:grandmother) is not none }

  // The bar can't be lowered onto a creeper.
  if @is_noon_in_june() and not @contest.attempts.is_empty() { return false }
  @line.remove(:grandmother)
  if @is_noon_in_june() {
    @contest.begin_record(from, aim: @rivalry.answer(wedding_aim, @contest.notch))
    return true
  }

  // If she's sent just before she's due anyway, that go will do.
  if @is_grandmother_due(head_start) and not @is_grandmother_due(0) { return false }
  aim = @rivalry.answer(everyday_aim, @contest.notch)
  @contest.begin(Run { who: :grandmother, from, aim })
  true
}

fn Village.start_challenger(edit self, who: Who, from: Side) {
  proved require @contest.is_open()

  @line.remove(who)
  var run = program.plan_run(who, from, @contest.notch, edit @dice)
  run.sweetheart = @entrant(who).sweetheart
  if @has_scheme(who) {
    schemes = @contest.history_of(@entrant(who)).fresh_schemes()
    run.scheme = schemes[@scheme_dice.below(schemes.size)]
    run.pace = :scheming
  }

  @contest.begin(run)
}
