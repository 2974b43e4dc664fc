// One go at the bar. It's judged by nothing but its drawing, one frame at a time.
import ./bar { Notch, fits_beneath, height, touches, what_fits_does_not_touch }
import ./cast { Entrant, Sweetheart, Who }
import ./figure { Figure }
import ./flatness { Level, sky_high, stays_below, top_between_ends }
import ./frost { Growth }
import ./icicles { brushes, longest }
import ./pressing { is_only_pressed, pressed }
import ./scheme { Scheme }

// The way from one side of the bar to the other has this many steps.
pub const course = 1680

pub table Side | sign: F64 {
  left         | -1.0
  right        | 1.0
}

pub fn Side.opposite(self) -> Side {
  if self == :left { :right } else { :left }
}

// A stride is the steps taken in one tick. Only creepers inch, which takes over two days.
pub table Pace | stride: u8 {
  inching      | 1
  stately      | 7
  scheming     | 7
  brisk        | 10
}

// How someone means to go about it. None of this decides how it ends.
pub data Run {
  who: Who,
  sweetheart: Sweetheart? = none,
  from: Side = :left,
  pace: Pace = :brisk,
  // They duck to this many percent of the room that they think they have.
  aim: u8 = 90,
  is_steady: Bool = true,
  scheme: Scheme? = none,
}

pub fn Run.entrant(self) -> Entrant { Entrant { who: @who, sweetheart: @sweetheart } }

// Any go is a dash unless it's at an inching pace, so a creeper's becomes one if they're sent.
pub fn Run.is_a_dash(self) -> Bool {
  claim result == (@pace is :stately | :scheming | :brisk)

  @pace != :inching
}

pub type Verdict = cleared | went_over | knocked

pub type Step = Int where 0 <= it <= course

pub type Attempt {
  pub readonly run: Run,
  pub readonly notch: Notch,
  pub readonly step: Step,
  // This is the frame that's on the screen.
  pub readonly figure: Figure,
  // This is how it has gone so far.
  pub readonly verdict: Verdict,
  // This is the highest that they've been between the bar's ends.
  pub readonly top: Level,
  // This is the top that Grandmother has to beat. It doesn't bind anyone else.
  pub readonly to_beat: Level,
}
  claim if @verdict == :cleared { fits_beneath(@figure, @notch) }
  claim if touches(@figure, @notch) { @verdict == :knocked }
  claim if @run.who == :grandmother { @verdict == :cleared and stays_below(@figure, @to_beat) }

pub fn Attempt.new(run: Run, notch: Notch, to_beat: Level = sky_high) -> Attempt {
  claim (result.step, result.verdict, result.top) == (0, :cleared, 0)

  Attempt { run, notch, step: 0, figure: Figure {}, verdict: :cleared, top: 0, to_beat }
}

pub fn Attempt.next_step(self) -> Step { min(@step + @run.pace.stride, course) }

pub fn Attempt.rush(edit self) {
  claim identical(self, Attempt { ..old self, run: Run { ..old @run, pace: :brisk } })

  @run.pace = :brisk
}

// Takes the next stride, looking like `drawing`. Returns whether that touches the bar, of which
// its icicles are a part.
pub fn Attempt.advance(edit self, take drawing: Figure, hanging_ice: Growth) -> Bool {
  claim result == (touches(@figure, @notch) or brushes(@figure, @notch, hanging_ice))
  claim @run == old @run and @notch == old @notch and @step == old @next_step()
  claim if @run.who != :grandmother { @figure == old drawing }
  claim @top == max(old @top, top_between_ends(@figure)) and @to_beat == old @to_beat

  // Grandmother never gets under by vanishing, stepping aside or sinking further than she has to.
  claim is_only_pressed(
    @figure,
    old drawing,
    min(@to_beat, height(@notch) - longest(@notch, hanging_ice)),
  )

  // It stays clear for just as long as every frame fits, and only a touch is ever a knock.
  claim (@verdict == :cleared)
    == (old @verdict == :cleared
      and fits_beneath(@figure, @notch)
      and not brushes(@figure, @notch, hanging_ice))
  claim (@verdict == :knocked) == (old @verdict == :knocked or result)

  figure = if @run.who == :grandmother {
    pressed(drawing, @to_beat, @notch, hanging_ice)
  } else {
    drawing
  }

  proof what_fits_does_not_touch(figure, @notch)
  fits = fits_beneath(figure, @notch)
  is_touching = (not fits and touches(figure, @notch)) or brushes(figure, @notch, hanging_ice)

  @step = @next_step()
  @top = max(@top, top_between_ends(figure))
  @figure = figure
  if is_touching {
    @verdict = :knocked
  } else if not fits and @verdict == :cleared {
    @verdict = :went_over
  }

  is_touching
}

// A claim can't call a method that edits, so this gives the attempt as `advance` would leave it.
pub fn Attempt.advanced(take self, drawing: Figure, hanging_ice: Growth) -> Attempt {
  _ = @advance(drawing, hanging_ice)
  self
}
