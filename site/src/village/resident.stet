// One of the cast while they're on the green: where they are, how they feel and how they walk.
import ../cast/pose { Mood }
import ../crayon/curves { Spot, between, distance }
import ../rules/attempt { Side }
import ../rules/cast { Who }
import ./places

// These are in centimeters a tick.
const walking_speed = 5.5
const flying_speed = 12.0

// The sun and the moon keep at least this high while they're anywhere near the bar.
const safe_height = 150.0

const mood_ticks = 50

pub data Resident {
  who: Who,
  spot: Spot,
  facing: Side,
  stride: F64 = 0.0,
  ripeness: F64 = 0.0,
  mood: Mood = :calm,
  mood_left: Int = 0,
  // This is true of the sun or the moon while it's on its usual way across the sky.
  is_aloft: Bool,
}

pub fn Resident.new(who: Who) -> Resident {
  side = places.first_side(who)
  Resident {
    who,
    spot: places.offstage(who, side),
    facing: side.opposite(),
    is_aloft: who.lives_in_the_sky(),
  }
}

pub fn Resident.side(self) -> Side { places.side_of(@spot) }

pub fn Resident.is_at(self, spot: Spot) -> Bool { distance(@spot, spot) < 0.01 }

pub fn Resident.is_ready(self) -> Bool { @is_at(places.starting_mark(@side())) }

pub fn Resident.feel(edit self, mood: Mood) {
  @mood = mood
  @mood_left = mood_ticks
}

pub fn Resident.calm_down(edit self) {
  if @mood_left > 0 { @mood_left -= 1 } else { @mood = :calm }
}

pub fn Resident.step_toward(edit self, goal: Spot) {
  if @is_at(goal) {
    @stride = 0.0
    @facing = @side().opposite()
    return
  }

  is_flying = @who.lives_in_the_sky()
  next = if is_flying { @waypoint(goal) } else { goal }
  speed = if is_flying { flying_speed } else { walking_speed }
  if (next.0 - @spot.0).abs() > 1.0 {
    @facing = if next.0 < @spot.0 { :left } else { :right }
  }

  @spot = between(@spot, next, speed / max(distance(@spot, next), speed))
  @stride += 0.45
}

fn Resident.waypoint(self, goal: Spot) -> Spot {
  (x, y) = @spot
  if y < safe_height and goal.1 > safe_height { return (x, goal.1) }
  if x.abs() < 200.0 and goal.1 < safe_height { (goal.0, y) } else { goal }
}

test "someone who walks home ends up standing still and facing the bar" {
  var postman = Resident { ..Resident(:postman), spot: places.starting_mark(:right) }
  for _ in 0..100 { postman.step_toward(places.home(:postman, :right)) }
  expect postman.is_at((555, 42)) and postman.stride == 0.0 and postman.facing == :left
}

test "the sun flies home over the bar, and not through it" {
  var sun = Resident { ..Resident(:sun), spot: places.starting_mark(:right) }
  for _ in 0..100 {
    sun.step_toward((-600, 200))
    expect sun.spot.0.abs() > 200.0 or sun.spot.1 >= safe_height
  }

  expect sun.is_at((-600, 200))
}
