// Whom Grandmother has to answer, and how low she ducks to do it.
//
// The rule that she goes flatter is kept by `Contest.to_beat`, which is a rival's highest wax
// between the bar's ends, and which presses her if it has to. This is for her acting and her
// captions. It measures a rival as she measures her own ducking, by the whole drawing's height, so
// that she can aim to look flatter without being pressed.
import ../crayon/sketch { in_cm }
import ../rules/bar { Notch }
import ../rules/cast { Who }
import ../rules/contest { Ribbon }

// Challengers who keep their nerve aim for 85 to 94 percent of the room. At a wedding she ducks
// about as they do, since the new notch is the feat. On other days she aims just lower than any.
pub const wedding_aim: u8 = 90
pub const everyday_aim: u8 = 84

// She aims for this many percent of her rival's height, so that the gap is plain to see.
const percent_of_rival = 72.0

// `height` is the lowest that their whole drawing got during their go, in centimeters.
pub data Rival { who: Who, height: F64 }

// What the others have managed between one go of hers and the next.
pub data Challenge {
  // Of those who cleared the bar, this one went the flattest.
  rival: Rival? = none,
  // The mangle gets an answer if it got anyone under, even if someone else has gone flatter.
  has_mangle: Bool = false,
}

pub type Rivalry {
  // This has the lowest height so far of everyone who is having a go.
  heights: Map<Who, F64> = Map(),
  unanswered: Challenge = Challenge {},
  // This is what her latest go was an answer to.
  pub readonly answered: Challenge = Challenge {},
}

pub fn Rivalry.new() -> Rivalry { Rivalry {} }

pub fn Rivalry.measure(edit self, who: Who, height: F64) {
  @heights[who] = min(@heights.get(who) else height, height)
}

pub fn Rivalry.finish_go(edit self, ribbon: Ribbon) {
  height = @heights.swap_remove(ribbon.who) else panic("a go was never measured")
  if ribbon.verdict != :cleared or ribbon.who == :grandmother { return }
  if height < (@unanswered.rival?.height else F64.infinity()) {
    @unanswered.rival = Rival { who: ribbon.who, height }
  }

  if ribbon.scheme == :mangle { @unanswered.has_mangle = true }
}

// She takes up the challenge as she sets off. Returns her aim, which is never higher than usual.
pub fn Rivalry.answer(edit self, usual_aim: u8, notch: Notch) -> u8 {
  @answered = replace(edit @unanswered, Challenge {})
  rival = @answered.rival else return usual_aim
  u8((percent_of_rival * rival.height / in_cm(bar.height(notch))).to_int_clamped(0, usual_aim))
}
