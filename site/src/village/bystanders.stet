// Everyone who isn't having a go: how they arrive, where they're headed and when they leave.
part of village

fn Village.welcome_visitors(edit self) {
  for who in Who.all {
    if who.is_here_in(@month()) and @resident(who) is none { @residents.push(Resident(who)) }
  }
}

fn Village.see_off_visitors(edit self) {
  gone = @residents.find_where(it => {
    not it.who.is_here_in(@month()) and it.is_at(@home_of(it)) and not @line.has(it.who)
  })

  if gone is some(index) { _ = @residents.remove(index) }
}

fn Village.walk(edit self, index: Int) {
  var walker = @residents[index]
  if @contest.find(walker.who) is not none { return }
  walker.calm_down()
  if @contest.bar == :fallen(0) and walker.who != :grandmother { walker.feel(:startled) }
  goal = @goal_of(walker)
  if walker.is_aloft { walker.spot = goal } else { walker.step_toward(goal) }
  walker.is_aloft = walker.who.lives_in_the_sky() and walker.is_at(@home_of(walker))
  @residents[index] = walker
}

fn Village.goal_of(self, resident: Resident) -> Spot {
  (who, side) = (resident.who, resident.side())
  if (@contest.is_open() and @next_up() == who) or @wants_to_inch(who) {
    return places.starting_mark(side)
  }

  if not @line.has(who) { return @home_of(resident) }
  same_side = @line.in_order().filter(other => @resident(other)?.side() == side)
  places.place_in_line(side, same_side.find(who) else 0)
}

fn Village.home_of(self, resident: Resident) -> Spot {
  who = resident.who
  if who.lives_in_the_sky() { return places.in_the_sky(who, @month(), @hour) }
  if who.is_here_in(@month()) {
    places.home(who, resident.side())
  } else {
    places.offstage(who, resident.side())
  }
}
