// The words under the picture.
import ../cast/couples { couple_count }
import ../crayon/sketch { in_cm }
import ../rules/attempt { Attempt, course }
import ../rules/bar { Notch }
import ../rules/calendar { nightfall }
import ../rules/cast { Entrant, Who }
import ../rules/contest { Ribbon }
import ../rules/scheme { Scheme }
import ./village { Village }

table trying(who: Who) -> Str {
  :grandmother => "Grandmother passes beneath with her shopping, without looking."
  :postman     => "The postman leans back, and loses his letters."
  :geese       => "The geese go at it in formation."
  :dog         => "The dog feels that he was built for this."
  :first_wed   => "has a go, for better or for worse."
  :second_wed  => "has just promised to share everything, and has a go too."
  :tuba        => "The tuba player goes for a low note."
  :vicar       => "The vicar leans back, and doesn't spill a drop."
  :sunflowers  => "The sunflowers put on a spurt."
  :girl        => "A small girl has a go, and so must her balloon."
  :cow         => "The cow has been thinking about this all summer."
  :scarecrow   => "The scarecrow has no backbone, which ought to help."
  :hedgehog    => "The hedgehog won't go without his apples."
  :fir         => "The fir tree tips back, baubles and all."
  :snowman     => "The snowman makes a dash for it."
  :sheep       => "The sheep saw everyone else doing it."
  :hare        => "The hare has had the rules explained twice."
  :cyclist     => "The major sees no reason to dismount."
  :sun         => "Even the sun bends, and has a try."
  :moon        => "The moon rolls onto its back, and has a quiet try."
}

table knocking(who: Who) -> Str? {
  :postman  => "The postman delivers the bar to the grass."
  :geese    => "There is always one goose."
  :dog      => "It would have gone well, if he hadn't been so pleased about it."
  :tuba     => "Oom. Pah. Clonk."
  :vicar    => "The vicar says a word that isn't in the hymn book."
  :girl     => "It was the balloon's fault."
  :cow      => "The cow turns out to be cow-shaped."
  :hedgehog => "That was one apple too many."
  :fir      => "Timber!"
  :snowman  => "A snowman can't be rushed. He'll have to melt a bit first."
  :sheep    => "The sheep gets nervous, and fluffs it."
  :sun      => "The sun rises a little too early."
  else      => none
}

fn trying_scheme(scheme: Scheme, them: Str) -> Text {
  match scheme {
    :mangle => "A few turns of the mangle should flatten {them} nicely."
    :disguise => "Here comes Grandmother, who is certainly not {them} in a wig."
    :springs => "Boing, boing. Somebody has put {them} on springs."
    :tea_tray => "Tea is served, at speed, with {them} on the tray."
    :carpet => "It's only a passing carpet, and nothing to do with {them}."
    :tonic => "The bottle says to drink it, and soon there's much less of {them}."
  }
}

fn knocking_with(scheme: Scheme, them: Str) -> Text {
  match scheme {
    :mangle => "Pop! The mangle wears off {them} a moment too soon."
    :disguise => "The wig stands on end. Why, it was {them} all along!"
    :springs => "The springs deliver {them} straight onto the bar."
    :tea_tray => "The tea tray hits a bump, and spills {them}."
    :carpet => "There's a ruck in the carpet, and it's {them}."
    :tonic => "Hic! The tonic fails, and there's suddenly a lot more of {them}."
  }
}

table manner(scheme: Scheme) -> Str {
  :mangle   => "after the mangle"
  :disguise => "in disguise"
  :springs  => "on springs"
  :tea_tray => "on a tea tray"
  :carpet   => "in a rolled carpet"
  :tonic    => "after the shrinking tonic"
}

pub fn name_of(village: Village, who: Who) -> Text { village.entrant(who).title() }

fn in_a_sentence(entrant: Entrant) -> Text {
  entrant.sweetheart?.title else "the {entrant.who.title.lower_ascii()}"
}

pub fn caption(village: Village) -> Text {
  contest = village.contest
  if contest.dash() is some(attempt) { return about_attempt(village, attempt) }

  if contest.record == 0 {
    return "{marriage(village)}, and somebody has brought a limbo bar."
  }

  if contest.attempts.first() is some(attempt) { return about_inching(attempt) }
  if contest.bar != :up { return "The birds put the bar back." }
  if village.month() == :june { return "Nobody has the heart to take the bar down." }
  if village.hour >= nightfall {
    "Night falls, and the bar stays up."
  } else if contest.ice > 0 {
    "Icicles hang from the bar, and still nobody takes it down."
  } else {
    "The bar waits for whoever comes next."
  }
}

fn marriage(village: Village) -> Text {
  (first, second) = village.couple
  if village.year() <= couple_count { return "{first.title} has married {second.title}" }
  "{first.title} and {second.title} have married all over again"
}

fn about_attempt(village: Village, attempt: Attempt) -> Text {
  who = attempt.run.who
  if who == :grandmother { return about_grandmother(village, attempt) }

  // A hat can be over the bar just before its wearer walks into it.
  is_past_the_middle = village.resident(who)?.side() == attempt.run.from.opposite()
  them = in_a_sentence(attempt.run.entrant())
  match attempt.verdict {
    :knocked if attempt.run.scheme is some(scheme) => knocking_with(scheme, them)
    :knocked => knocking(who) else "Clonk! Down comes the bar."
    :went_over if is_past_the_middle => "Over is not the same as under."
    _ if attempt.run.scheme is some(scheme) => trying_scheme(scheme, them)
    _ if who is :first_wed | :second_wed => "{name_of(village, who)} {trying(who)}"
    else => trying(who)
  }
}

fn about_grandmother(village: Village, attempt: Attempt) -> Text {
  answered = village.rivalry.answered
  if attempt.notch > village.contest.record {
    feat = if attempt.notch == 1 {
      "wins the limbo, handbag and all"
    } else if answered.has_mangle {
      "goes one notch lower, with no need of a mangle"
    } else {
      "goes one notch lower"
    }

    return "{marriage(village)}, and Grandmother {feat}."
  }

  if answered.has_mangle {
    return "Grandmother goes flatter still. She has never needed a mangle."
  }

  if village.is_wedding_on() { return "Grandmother shows them how it's done." }
  if answered.rival?.who == :snowman {
    return "Grandmother goes by flatter than a puddle, without looking."
  }

  trying(:grandmother)
}

fn about_inching(attempt: Attempt) -> Text {
  match (attempt.run.who, attempt.step < course / 2) {
    (:snowman, true) => "The snowman has a plan, and it will take a few days."
    (:snowman, false) => "The snowman is managing it, by melting."
    (_, true) => "The sunflowers have seen the bar, and are growing toward it."
    (_, false) => "The sunflowers are growing backward at the knees."
  }
}

pub fn outcome(ribbon: Ribbon) -> Text {
  how: Text = if ribbon.scheme is some(scheme) { ", {manner(scheme)}" } else { "" }
  result = match ribbon.verdict {
    :cleared if ribbon.is_record => "set the record"
    :cleared if ribbon.who == :grandmother => "went under, of course"
    :cleared => "got under{how}"
    :went_over => "went over{how}, which doesn't count"
    :knocked => "knocked it off{how}"
  }

  "{ribbon.entrant().title()} {result}"
}

// The later notches are so close that it takes decimals to tell them apart.
pub fn height_in_words(notch: Notch) -> Text {
  places = if notch < 12 { 0 } else if notch < 40 { 1 } else { 3 }
  "{in_cm(bar.height(notch)).to_fixed(places)} cm"
}

expect [1, 2, 3, 12].map(notch => height_in_words(Notch(notch)))
  == ["96 cm", "68 cm", "54 cm", "24.9 cm"]

test "every new record reads differently from the one before" {
  for notch in 1..=bar.last_notch { expect height_in_words(notch) != height_in_words(notch - 1) }
}
