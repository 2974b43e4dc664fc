// The bar and its icicles, whoever is going under it, the record, the ribbons and who has a scheme
// coming. Nothing else can change them.
import ./attempt { Attempt, Run, Side, Verdict, course }
import ./bar { Notch, fits_beneath, last_notch, touches }
import ./calendar { Hour, Month }
import ./cast { Entrant, Sweetheart, Who }
import ./figure { Figure }
import ./flatness { Level, sky_high, top_between_ends }
import ./frost { Growth, full_grown, is_icy, next_growth }
import ./icicles { brushes, longer_icicles_are_brushed_too }
import ./scheme { History, Scheme }

// The birds take this many ticks to put the bar back.
pub const lifting_time = 26

// Each count is the ticks since the bar began to do that.
pub type Bar = up | fallen(u8) | lifting(u8)

pub data Ribbon {
  who: Who,
  verdict: Verdict,
  notch: Notch,
  is_record: Bool,
  sweetheart: Sweetheart? = none,
  scheme: Scheme? = none,
}

pub fn Ribbon.entrant(self) -> Entrant { Entrant { who: @who, sweetheart: @sweetheart } }

pub type Contest {
  pub readonly notch: Notch = 0,
  // The lowest notch that Grandmother has cleared.
  pub readonly record: Notch = 0,
  pub readonly bar: Bar = :up,
  pub readonly ice: Growth = 0,
  // This is how far the icicles had grown when the bar last fell.
  pub readonly shattered: Growth = 0,
  pub readonly attempts: List<Attempt> = [],
  pub readonly ribbons: List<Ribbon> = [],
  // This many of the ribbons were tied before Grandmother's go at the latest wedding.
  pub readonly old_ribbons: Int = 0,
  // The top of whoever has cleared the bar flattest since Grandmother last set off.
  pub readonly to_beat: Level = sky_high,
  histories: Map<Entrant, History> = Map(),
}
  // Nobody else so much as tries a notch that Grandmother hasn't already cleared.
  claim every attempt in @attempts { attempt.run.who == :grandmother or attempt.notch <= @record }
  claim every ribbon in @ribbons { ribbon.notch <= @record }
  claim every ribbon in @ribbons { ribbon.who == :grandmother or not ribbon.is_record }
  claim every ribbon in @ribbons { ribbon.scheme is none or not ribbon.is_record }
  // Each go has the scheme that it's due. Nobody has two goes at once, so that can't change midway.
  claim every attempt in @attempts {
    is_due(attempt.run, @histories.get(attempt.run.entrant()) else History())
  }
  claim every later in 0..@attempts.size {
    every earlier in 0..later { @attempts[earlier].run.who != @attempts[later].run.who }
  }
  claim @record <= @notch <= @record + 1
  claim 0 <= @old_ribbons <= @ribbons.size
  // Icicles only hang from a bar that's on its notch.
  claim @ice == 0 or @bar == :up
  // Nobody is ever shown touching an icicle that stays where it is.
  claim every attempt in @attempts { not brushes(attempt.figure, @notch, @ice) }
  // Everyone is judged against the bar that's drawn, which is never up while they touch it.
  claim every attempt in @attempts { attempt.notch == @notch }
  claim if @bar is not :fallen(_) {
    every attempt in @attempts { not touches(attempt.figure, @notch) }
  }

pub spec fn is_due(run: Run, history: History) -> Bool {
  is_scheming = history.has_failed and run.who is not :grandmother | :sunflowers | :snowman
  if run.scheme is some(scheme) {
    is_scheming and history.is_fresh(scheme)
  } else {
    not is_scheming
  }
}

pub fn Contest.new() -> Contest {
  claim every entrant: Entrant {
    not result.history_of(entrant).has_failed and result.history_of(entrant).round.is_empty()
  }

  claim result.bar == :up and result.ice == 0 and result.record == 0 and result.ribbons.is_empty()

  Contest {}
}

// Others can go past a creeper who is inching.
pub fn Contest.is_open(self) -> Bool {
  claim if result { @bar == :up }

  @bar == :up and @notch == @record and @dash() is none
}

// Nobody starts while someone else is dashing, so there's no more than one.
pub fn Contest.dash(self) -> read Attempt? {
  @attempts.first_where(attempt => attempt.run.is_a_dash())
}

pub fn Contest.find(self, who: Who) -> Int? {
  @attempts.find_where(attempt => attempt.run.who == who)
}

pub fn Contest.history_of(self, entrant: Entrant) -> History {
  @histories.get(entrant) else History()
}

pub fn Contest.has_scheme(self, entrant: Entrant) -> Bool {
  entrant.who.can_scheme() and @history_of(entrant).has_failed
}

// A creeper who is already inching makes a dash from where they've got to.
pub fn Contest.begin(edit self, run: Run) {
  proved require @is_open() and is_due(run, @history_of(run.entrant()))
  claim identical(self, Contest { ..old self, attempts: @attempts, to_beat: @to_beat })
  claim @attempts.any(attempt => attempt.run.who == run.who)

  claim if old @find(run.who) is none {
    @attempts.last() == Attempt(run, @notch, to_beat: old @to_beat)
  }

  // No go that's under way is dropped, or has its slate wiped.
  claim @attempts.size == old @attempts.size + (if old @find(run.who) is none { 1 } else { 0 })
  claim every i, was in old @attempts {
    now = @attempts[i]
    (now.run.who, now.step, now.verdict, now.top) == (was.run.who, was.step, was.verdict, was.top)
  }

  claim if run.who == :grandmother and old @find(run.who) is none {
    @attempts.last()?.to_beat == old @to_beat and @to_beat == sky_high
  } else {
    @to_beat == old @to_beat
  }

  if @attempts.find_where(attempt => attempt.run.who == run.who) is some(index) {
    @attempts[index].rush()
  } else {
    @attempts.push(Attempt(run, @notch, to_beat: @to_beat))
    if run.who == :grandmother { @to_beat = sky_high }
  }
}

// The bar only ever goes down for Grandmother.
pub fn Contest.begin_record(edit self, from: Side, aim: u8 = 90) {
  proved require @is_open() and @attempts.is_empty()
  claim @notch == min(old @record + 1, last_notch)
  claim @record == old @record and @bar == :up and identical(@histories, old @histories)
  claim @ribbons == old @ribbons and @old_ribbons == @ribbons.size
  claim @attempts.size == 1 and @attempts[0].run.who == :grandmother
  claim @attempts[0].to_beat == old @to_beat and @to_beat == sky_high

  @old_ribbons = @ribbons.size
  @notch = min(@record + 1, last_notch)
  @attempts.push(
    Attempt(Run { who: :grandmother, from, pace: :stately, aim }, @notch, to_beat: @to_beat)
  )
  @to_beat = sky_high
}

// Moves an attempt on by one frame, and returns its ribbon if that was the last.
pub fn Contest.advance(edit self, index: Int, take drawing: Figure) -> Ribbon? {
  require 0 <= index < @attempts.size
  claim @record >= old @record and @notch == old @notch and @old_ribbons == old @old_ribbons
  claim (result is not none) == (old @attempts[index].next_step() == course)
  claim if result is some(ribbon) {
    @ribbons == old @ribbons + [ribbon]
      and ribbon.who == old @attempts[index].run.who
      and ribbon.notch == @notch
      and ribbon.is_record == (@record > old @record)
      and @attempts.size == old @attempts.size - 1
  } else {
    @ribbons == old @ribbons and @attempts.size == old @attempts.size
  }

  // Only this attempt changes, and only by being judged on this drawing.
  claim if result is none {
    @attempts[index] == (old @attempts[index]).advanced(old drawing, old @ice)
  }

  claim every i, other in old @attempts {
    i == index or other == @attempts[if i > index and result is not none { i - 1 } else { i }]
  }

  claim if result is some(ribbon) and ribbon.who == :grandmother {
    ribbon.verdict == :cleared and @record == @notch
  } else {
    @record == old @record
  }

  // A challenger's ribbon tells the truth, and it takes a touch to bring the bar down.
  spec before = old @attempts[index]
  spec is_on_ice = brushes(old drawing, old @notch, old @ice)
  claim if result is some(ribbon) and ribbon.who != :grandmother {
    (ribbon.verdict == :cleared)
        == (before.verdict == :cleared and fits_beneath(old drawing, @notch) and not is_on_ice)
      and (ribbon.verdict == :knocked)
        == (before.verdict == :knocked or touches(old drawing, @notch) or is_on_ice)
  }

  claim if before.run.who != :grandmother and (touches(old drawing, @notch) or is_on_ice) {
    @bar is :fallen(_)
  } else {
    @bar == old @bar and @ice == old @ice
  }

  claim if result is some(ribbon) and ribbon.who != :grandmother and ribbon.verdict == :cleared {
    @to_beat == min(old @to_beat, max(before.top, top_between_ends(old drawing)))
  } else {
    @to_beat == old @to_beat
  }

  // A finished go is remembered for whoever made it, and for nobody else.
  claim if result is some(ribbon) {
    ribbon.entrant() == before.run.entrant() and ribbon.scheme == before.run.scheme
  }

  claim every anyone: Entrant {
    @history_of(anyone)
      == if result is some(ribbon) and ribbon.entrant() == anyone {
        (old @history_of(anyone)).after(ribbon.scheme, ribbon.verdict is :knocked | :went_over)
      } else {
        old @history_of(anyone)
      }
  }

  is_touching = @attempts[index].advance(drawing, @ice)
  if is_touching and @bar is not :fallen(_) {
    @bar = :fallen(0)
    @shattered = replace(edit @ice, 0)
  }

  if @attempts[index].step < course { return none }

  attempt = @attempts.remove(index)
  is_record = attempt.verdict == :cleared and attempt.notch > @record
  if is_record { @record = attempt.notch }
  if attempt.verdict == :cleared and attempt.run.who != :grandmother {
    @to_beat = min(@to_beat, attempt.top)
  }

  entrant = attempt.run.entrant()
  @histories[entrant] = @history_of(entrant).after(attempt.run.scheme, attempt.verdict != :cleared)
  ribbon = Ribbon {
    who: attempt.run.who,
    verdict: attempt.verdict,
    notch: attempt.notch,
    is_record,
    sweetheart: attempt.run.sweetheart,
    scheme: attempt.run.scheme,
  }

  @ribbons.push(ribbon)
  ribbon
}

// The birds wait until whoever knocked the bar off is out of the way.
pub fn Contest.tend_bar(edit self) {
  claim identical(self, Contest { ..old self, bar: @bar })

  // They never drop it.
  claim if old @bar == :up { @bar == :up }
  claim if old @bar is :lifting(ticks) {
    if ticks < lifting_time { @bar is :lifting(later) and later == ticks + 1 } else { @bar == :up }
  }

  claim if old @bar is :fallen(ticks) {
    if @attempts.any(attempt => attempt.verdict == :knocked) {
      @bar is :fallen(later) and later == min(ticks + 1, 255)
    } else {
      @bar == :lifting(0)
    }
  }

  match @bar {
    :up => return
    :fallen(ticks) => {
      is_in_the_way = @attempts.any(attempt => attempt.verdict == :knocked)
      @bar = if is_in_the_way { :fallen(min(ticks, 254) + 1) } else { :lifting(0) }
    }
    :lifting(ticks) => @bar = if ticks < lifting_time { :lifting(ticks + 1) } else { :up }
  }
}

// An icicle never grows into anyone. It waits for them to move.
pub fn Contest.tend_icicles(edit self, month: Month, hour: Hour) {
  claim identical(self, Contest { ..old self, ice: @ice })
  claim @ice == 0 or is_icy(month, hour)
  claim if month is :december | :january | :february {
    old @ice <= @ice <= old @ice + 1
  } else {
    @ice < old @ice or @ice == 0
  }

  claim if month is :december | :january | :february and @bar == :up and old @ice < full_grown {
    @ice == old @ice + 1
      or any attempt in @attempts { brushes(attempt.figure, @notch, old @ice + 1) }
  }

  if @bar != :up { return }
  next = next_growth(@ice, month, hour)
  if next > @ice and @attempts.any(attempt => brushes(attempt.figure, @notch, next)) { return }
  prove every attempt in @attempts { not brushes(attempt.figure, @notch, next) } by {
    if next <= @ice {
      longer_icicles_are_brushed_too(attempt.figure, @notch, next, @ice)
    }
  }

  @ice = next
}

// After a wedding, the couple leave with the ribbons that decorated it.
pub fn Contest.give_away_old_ribbons(edit self) {
  claim identical(self, Contest { ..old self, ribbons: @ribbons, old_ribbons: 0 })
  claim @ribbons == (old @ribbons)[old @old_ribbons..]

  @ribbons.remove_range(0, @old_ribbons)
  @old_ribbons = 0
}
