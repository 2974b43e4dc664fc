// The ways in which someone who has failed may try again, and which of them may come next.
pub type Scheme = mangle | disguise | springs | tea_tray | carpet | tonic

// All that's remembered of one entrant's goes.
pub type History {
  // This is true if their last go knocked the bar off or went over.
  pub readonly has_failed: Bool = false,
  // The schemes that they've tried this time round, in order. A full round is kept until the next
  // begins, so it always ends with the one that they used last.
  pub readonly round: List<Scheme> = [],
}

pub fn History.new() -> History { History {} }

fn History.has_tried_them_all(self) -> Bool { Scheme.all.all(scheme => @round.has(scheme)) }

// It isn't the one that they used last, and it doesn't come round again until they've tried them
// all.
pub spec fn History.is_fresh(self, scheme: Scheme) -> Bool {
  @round.last() != scheme and (not @round.has(scheme) or every other: Scheme { @round.has(other) })
}

pub fn History.fresh_schemes(self) -> List<Scheme> {
  claim every scheme: Scheme { result.has(scheme) == @is_fresh(scheme) }
  claim not result.is_empty()

  if @has_tried_them_all() {
    Scheme.all.filter(scheme => @round.last() != scheme)
  } else {
    Scheme.all.filter(scheme => not @round.has(scheme))
  }
}

pub fn History.after(self, used: Scheme?, has_failed: Bool) -> History {
  claim result.has_failed == has_failed
  claim match used {
    none => result.round == @round
    some(it) if (every other: Scheme { @round.has(other) }) => result.round == [it]
    some(it) => result.round == @round + [it]
  }

  scheme = used else return History { has_failed, round: @round }
  History { has_failed, round: if @has_tried_them_all() { [scheme] } else { @round + [scheme] } }
}

test "whatever is chosen, each round has every scheme, and none comes twice running" (
  rolls: List<u8>,
) {
  var history = History(), used = List<Scheme>()
  for roll in rolls {
    fresh = history.fresh_schemes()
    scheme = fresh[Int(roll) % fresh.size]
    expect used.last() != scheme
    used.push(scheme)
    history = history.after(scheme, roll < 128)
    if not history.has_failed { history = history.after(none, true) }
  }

  for round in used.chunks(6) { expect Set.of(round).size == round.size }
}
