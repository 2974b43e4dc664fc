import ../rules/bar { last_notch }
import ../testing/tapping { Tapper }
import ../testing/watching { Go, first_go, watch }
import ./village { Village, village_at }

test "Grandmother goes flatter than anyone who has cleared the bar since her last go" {
  set_time_limit(120s)
  var village = Village(3), to_beat = Int.max_value()
  for go in watch(edit village, 12) {
    if go.ribbon.who == :grandmother {
      expect go.top < to_beat
      to_beat = Int.max_value()
    } else if go.ribbon.verdict == :cleared {
      to_beat = min(to_beat, go.top)
    }
  }
}

// For each go of Grandmother's, how much flatter it was than the best since her last one began.
fn her_margins(goes: [Go]) -> List<Int> {
  var margins = List<Int>(), last_start = 0
  for hers in goes.filter(go => go.ribbon.who == :grandmother) {
    rivals = goes.filter(go => {
      go.ribbon.who != :grandmother
        and go.ribbon.verdict == :cleared
        and last_start <= go.last_tick < hers.first_tick
    })

    if rivals.map(go => go.top).min() is some(best) { margins.push(best - hers.top) }
    last_start = hers.first_tick
  }

  margins
}

test "she goes flatter by a centimeter or more, through three weddings, tapped or not" {
  set_time_limit(5m)
  seed = each(1..=3)
  var village = Village(seed)
  tapper = Tapper(seed, each(0.0, 0.01))
  margins = her_margins(watch(edit village, 25, tapper: tapper))
  expect margins.size > 10 and margins.all(margin => margin > 1_000)
}

test "she still goes flatter when the bar is so low that everyone is a smear" {
  set_time_limit(5m)
  var village = village_at(each(30, 9_000, last_notch), 1)
  margins = her_margins(watch(edit village, 14, tapper: Tapper(1, 0.01)))
  expect margins.size > 5 and margins.all(margin => margin > 0)
}

test "at a wedding she goes flatter than the dog, who was sent that morning" {
  set_time_limit(120s)
  var village = Village(2)
  _ = watch(edit village, 12)
  village.send(:dog)
  goes = watch(edit village, 13)
  dog = first_go(goes, :dog)
  record = goes.first_where(go => go.ribbon.is_record) else panic("no record")
  expect dog.ribbon.verdict == :cleared and dog.last_tick < record.first_tick
  expect record.top < dog.top - 1_000
}
