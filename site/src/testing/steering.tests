// Ways for a test to bring a village to the moment that it's about.
import ../rules/attempt { Verdict }
import ../rules/bar { Notch }
import ../rules/calendar { Hour }
import ../rules/cast { Who }
import ../rules/contest { Ribbon }
import ../rules/scheme { Scheme }
import ../village/village { Village, village_at }

pub fn wait_until(edit village: Village, day: Int, hour: Hour) {
  while (village.day, village.hour) < (day, hour) { village.tick() }
}

pub fn set_off(edit village: Village, who: Who) {
  while village.contest.find(who) is none {
    village.send(who)
    village.tick()
  }
}

pub fn finish_go(edit village: Village, who: Who) -> Ribbon {
  while village.contest.find(who) is none { village.tick() }
  while village.contest.find(who) is not none { village.tick() }
  village.contest.ribbons.last_where(it => it.who == who) else panic("no ribbon")
}

// Sends someone, and waits for their ribbon.
pub fn have_a_go(edit village: Village, who: Who) -> Ribbon {
  set_off(edit village, who)
  finish_go(edit village, who)
}

// Tries seed after seed for a go that ends this way, and gives the village as that go begins.
pub fn about_to(who: Who, scheme: Scheme?, verdict: Verdict, notch: Notch = 1) -> Village {
  for seed in 1..100 {
    var village = village_at(notch, seed)
    for _ in 0..6 {
      set_off(edit village, who)
      start = copy village
      ribbon = finish_go(edit village, who)
      if ribbon.scheme == scheme and ribbon.verdict == verdict { return start }
    }
  }

  panic("no seed has such a go")
}
