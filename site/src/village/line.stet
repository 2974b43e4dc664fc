// Who is waiting for a go. Anyone who was tapped goes ahead of those who came by themselves.
// The village taps the sun and the moon itself, so that no crowd keeps them from their winter try.
import ../rules/cast { Who }

pub type Line { tapped: List<Who> = [], invited: List<Who> = [] }

pub fn Line.new() -> Line { Line {} }

pub fn Line.in_order(self) -> List<Who> { @tapped + @invited }

pub fn Line.has(self, who: Who) -> Bool { @tapped.has(who) or @invited.has(who) }

pub spec fn Line.was_tapped(self, who: Who) -> Bool { @tapped.has(who) }

pub fn Line.invite(edit self, who: Who) {
  if not @has(who) { @invited.push(who) }
}

pub fn Line.tap(edit self, who: Who) {
  @invited.retain(other => other != who)
  if @tapped.has(who) { return }

  // The day can't end while the sun is waiting, so it goes straight to the front.
  @tapped.insert(if who == :sun { 0 } else { @tapped.size }, who)
}

pub fn Line.remove(edit self, who: Who) {
  @tapped.retain(other => other != who)
  @invited.retain(other => other != who)
}

// Those who came by themselves don't wait overnight.
pub fn Line.end_day(edit self) { @invited.clear() }

test "taps go first, in order, and nobody is in line twice" {
  var line = Line()
  line.invite(:cow)
  line.invite(:dog)
  line.tap(:geese)
  line.tap(:dog)
  line.tap(:geese)
  line.invite(:geese)
  expect line.in_order() == [Who.geese, :dog, :cow]
  line.end_day()
  line.remove(:geese)
  line.tap(:sun)
  expect line.in_order() == [Who.sun, :dog]
}
