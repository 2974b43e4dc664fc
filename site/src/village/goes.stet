// One tick of each go that's under way: it's acted, noted and then judged.
part of village

fn Village.advance_attempts(edit self) {
  proved require is_any_fall_explained(@contest, @contest.ribbons.size)
  claim @day == old @day and @contest.record >= old @contest.record
  claim begins_with(@contest.ribbons, old @contest.ribbons)
  claim is_any_fall_explained(@contest, old @contest.ribbons.size)
  claim @hour == old @hour and @contest.notch == old @contest.notch
  claim @contest.ice == old @contest.ice or @contest.bar is :fallen(_)
  claim every attempt in old @contest.attempts {
    has_a_go(attempt.run.who, @contest, old @contest.ribbons.size)
  }

  for index in reverse 0..@contest.attempts.size { @advance_attempt(index) }
}

fn Village.advance_attempt(edit self, index: Int) {
  claim @day == old @day and @contest.record >= old @contest.record
  claim begins_with(@contest.ribbons, old @contest.ribbons)
  claim every earlier in 0..=old @contest.ribbons.size {
    if is_any_fall_explained(old @contest, earlier) { is_any_fall_explained(@contest, earlier) }
  }

  claim @hour == old @hour and @contest.notch == old @contest.notch
  claim (@contest.ice, @contest.bar) == (old @contest.ice, old @contest.bar)
    or @contest.bar is :fallen(_)
  claim every anyone: Who {
    every earlier in 0..=old @contest.ribbons.size {
      if has_a_go(anyone, old @contest, earlier) { has_a_go(anyone, @contest, earlier) }
    }
  }

  frame = @next_frame_of(@contest.attempts[index])
  act = @perform(frame)
  @take_note(frame, act)
  if @contest.advance(index, act.sketch.inked(version: @version())) is some(ribbon) {
    @finish_go(ribbon)
  }
}

// They duck for the longest icicles that there could be, so nobody bobs up as the bar falls.
pub fn Village.next_frame_of(self, attempt: Attempt) -> Frame {
  shock = if @contest.bar is :fallen(ticks) { ramp(F64(ticks), 0, 22) } else { 0.0 }
  next_frame(attempt, shock, most_growth(@month(), @hour))
}

// Moves the runner on to this frame, and gives their drawing there.
fn Village.perform(edit self, frame: Frame) -> Act {
  who = frame.run.who
  at = @residents.find_where(it => it.who == who) else panic("a stranger is at the bar")

  // Sunflowers can put on a spurt, but a snowman can't be rushed into melting.
  if not frame.run.is_a_dash() or who == :sunflowers {
    @residents[at].ripeness = max(@residents[at].ripeness, frame.progress)
  }

  act = act_of(frame, @pose_of(@residents[at]), @couple)
  @residents[at].spot = act.spot
  act
}

// Grandmother, the glass and the runner's pockets all go by how tall the drawing is.
fn Village.take_note(edit self, frame: Frame, act: Act) {
  (who, height) = (frame.run.who, act.sketch.bounds().top)
  @rivalry.measure(who, height)
  @closeup.measure(who, height)
  if act.is_spilling {
    @litter.shake(who, (act.spot.0, 0.55 * height), frame.headroom, @ticks)
  }
}

fn Village.finish_go(edit self, ribbon: Ribbon) {
  @rivalry.finish_go(ribbon)
  @closeup.finish_go(ribbon.who)

  // Nobody cheers for the shopping. They see it every day.
  if ribbon.verdict != :cleared or (ribbon.who == :grandmother and not ribbon.is_record) { return }
  for edit resident in @residents {
    if resident.who != :grandmother or ribbon.is_record { resident.feel(:glad) }
  }
}
