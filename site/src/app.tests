import test_tabs { BrowserTab, TestColor, css, open_blank_tab, role, wait }
import ./crayon/sketch { Sketch, in_cm }
import ./rules/calendar { Month, Weather, noon }
import ./rules/figure { Mark }
import ./scene/weather { clouds, flurry }
import ./village/village { Village }

with test_tabs

fn open_village(address: Str = "/?seed=1") -> BrowserTab {
  tab = open_blank_tab()
  tab.set_frame_rate(4)
  tab.visit(address)
  tab
}

fn words(tab: BrowserTab, selector: Str) -> Text { tab.texts(css(selector)).join("|") }

fn wait_for(tab: BrowserTab, selector: Str, expected: Str) {
  for _ in 0..240 {
    if words(tab, selector) == expected { return }
    wait(250ms)
  }

  expect words(tab, selector) == expected
}

// Finds a spot on the green, given in centimeters from the foot of the bar, on the canvas.
fn on_canvas(tab: BrowserTab, x: F64, y: F64) -> (F64, F64) {
  scale = tab.bounding_box(css("canvas")).width / 1400.0
  ((700.0 + x) * scale, (520.0 - y) * scale)
}

fn tap_green(tab: BrowserTab, x: F64, y: F64) {
  (across, down) = on_canvas(tab, x, y)
  tab.point_at(css("canvas"), across, down)
  tab.pointer_down()
  tab.pointer_up()
}

fn color_on_green(tab: BrowserTab, x: F64, y: F64) -> TestColor {
  (across, down) = on_canvas(tab, x, y)
  tab.color_at(css("canvas"), across, down)
}

// Looks for the bar's red stripes, allowing for one to be hidden by the paper's grain.
fn shows_bar_at(tab: BrowserTab, underside: F64) -> Bool {
  stripes = [-42.0, -14.0, 14.0, 42.0].map(x => color_on_green(tab, x, underside + 4.5))
  stripes.count(color => color.r > color.g + 50) >= 3
}

// Only Grandmother and her ribbons are purple, near the posts. This looks along 40 cm.
fn shows_purple(tab: BrowserTab, left: F64, y: F64) -> Bool {
  colors = List.filled_by(20, i => color_on_green(tab, left + 2.0 * F64(i), y))
  colors.count(color => color.b > color.r > color.g + 15) >= 4
}

// Only the postman's uniform is deep blue. This looks along 80 cm, in the middle of the green.
fn shows_uniform(tab: BrowserTab, y: F64) -> Bool {
  colors = List.filled_by(20, i => color_on_green(tab, 4.0 * F64(i - 10), y))
  colors.count(color => color.b > color.g + 40 and color.g > color.r + 20) >= 3
}

// Where the red crayon falls along the bottom line of the record board.
fn board_line(tab: BrowserTab) -> List<Bool> {
  colors = List.filled_by(30, i => color_on_green(tab, 3.0 * F64(i - 15), -168))
  colors.map(color => color.r > color.g + 50)
}

test "it opens on Grandmother winning the limbo" {
  set_time_limit(120s)
  tab = open_village()
  expect words(tab, ".facts li") == "June, year 1|0 ribbons"
  wait(5s)
  expect words(tab, ".caption")
    == "Wilf has married Priya, and Grandmother wins the limbo, handbag and all."
  wait(5s)
  expect words(tab, ".facts li")
    == "June, year 1|Record: Grandmother, 96 cm|1 ribbon|Grandmother set the record"
  expect shows_bar_at(tab, 96)
}

test "tapping the postman twice gives him one go, and tapping the grass does nothing" {
  set_time_limit(120s)
  tab = open_village()
  tap_green(tab, 0, -100)
  expect words(tab, ".waiting") == ""
  tap_green(tab, -555, 130)
  tap_green(tab, -555, 130)
  expect words(tab, ".waiting") == "Postman"
  wait_for(tab, ".caption", "The postman leans back, and loses his letters.")
  tab.click("Postman")

  // By now the groom has come up by himself.
  expect words(tab, ".waiting") == "Wilf"
}

test "a knock puts the bar on the grass, and the birds put it back" {
  set_time_limit(120s)
  tab = open_village()
  tab.click("Tuba player")
  wait_for(tab, ".caption", "Oom. Pah. Clonk.")
  wait(1s)
  expect shows_bar_at(tab, -46) and not shows_bar_at(tab, 96)
  wait_for(tab, "#last-go", "Tuba player knocked it off")
  wait(1s)
  expect shows_bar_at(tab, 96) and words(tab, "#ribbons") == "2 ribbons"
}

test "hurrying stops at each summer's wedding, where the bar goes one notch lower" {
  set_time_limit(10m)
  tab = open_village()
  wait_for(tab, "#record", "Record: Grandmother, 96 cm")
  first_board = board_line(tab)
  tab.click("Hurry the year")
  wait_for(tab, "#date", "December, year 1")
  wait_for(tab, "#record", "Record: Grandmother, 68 cm")
  expect tab.attribute("Hurry the year", "aria-pressed") == "false"

  // That's three goes a day, two creepers, this morning's shopping and the record.
  expect words(tab, "#date") == "June, year 2" and words(tab, "#ribbons") == "40 ribbons"
  expect shows_bar_at(tab, 68) and not shows_bar_at(tab, 96)

  // A fleck of confetti could change two of these, so it takes more to show a new number.
  second_board = board_line(tab)
  expect List.filled_by(30, i => i).count(i => first_board[i] != second_board[i]) > 2

  tab.click("Hurry the year")
  wait_for(tab, "#record", "Record: Grandmother, 54 cm")
  expect shows_bar_at(tab, 54) and not shows_bar_at(tab, 68) and not shows_bar_at(tab, 34)
}

test "hurrying takes the 27 seconds of the first day in an eighth of that" {
  set_time_limit(120s)
  tab = open_village()
  tab.click("Hurry the year")
  wait(3250ms)
  expect words(tab, "#date") == "June, year 1"
  wait(500ms)
  expect words(tab, "#date") == "July, year 1"
}

test "pausing holds everything, until someone is sent" {
  set_time_limit(120s)
  tab = open_village()
  tab.click("Hurry the year")
  tab.click("Pause")
  wait(20s)
  expect words(tab, "#ribbons") == "0 ribbons" and tab.is_visible("Play")
  tab.click("Dog")
  wait(10s)
  expect words(tab, "#ribbons") == "1 ribbon" and tab.is_visible("Pause")
}

test "someone who asks for less motion gets a still picture to start with" {
  tab = open_blank_tab()
  tab.set_reduced_motion(true)
  tab.visit("/")
  expect tab.is_visible("Play") and shows_bar_at(tab, 180)
}

test "any seed in the address makes a village" {
  tab = open_village(address: "/?seed={each("geese", "-9223372036854775808")}")
  wait(1s)
  expect words(tab, "#date") == "June, year 1" and shows_bar_at(tab, 180)
}

test "turning to a phone's shape while paused keeps the bar drawn, and in the middle" {
  set_time_limit(120s)
  tab = open_village()
  tab.click("Pause")
  tab.resize(390, 800)
  wait(1s)
  box = tab.bounding_box(css("canvas"))
  expect (box.x + box.width / 2.0).is_near(195, 10) and shows_bar_at(tab, 180)
  expect not tab.overflows_horizontally(css("html"))
  tap_green(tab, -205, -120)
  expect words(tab, ".waiting") == "Dog"
}

test "Grandmother is painted beneath the bar, and then her ribbon is painted on the post" {
  set_time_limit(120s)
  tab = open_village()
  wait(5500ms)
  expect shows_purple(tab, -20, 42) and shows_bar_at(tab, 96)
  expect not shows_purple(tab, -20, 92) and not shows_purple(tab, -125, 138)
  wait(5s)
  expect not shows_purple(tab, -20, 42) and shows_purple(tab, -125, 138)
}

test "a challenger is painted as he goes at the bar" {
  set_time_limit(120s)
  tab = open_village()
  tab.click("Postman")
  wait_for(tab, ".caption", "The postman leans back, and loses his letters.")
  expect not shows_uniform(tab, 60)
  wait(2750ms)
  expect shows_uniform(tab, 60)
}

test "the month's name stands out from the sky at night" {
  set_time_limit(120s)
  tab = open_village()
  tab.click("Hurry the year")
  wait_for(tab, "#date", "July, year 1")
  tab.click("Hurry the year")
  wait_for(tab, ".caption", "Night falls, and the bar stays up.")
  wait(2s)
  across_the_name = List.filled_by(34, i => color_on_green(tab, -650.0 + 3.0 * F64(i), 478))
  below_it = List.filled_by(10, i => color_on_green(tab, -650.0 + 9.0 * F64(i), 435))
  expect across_the_name.count(color => color.g > 200) >= 12
  expect across_the_name.count(color => color.g < 140) >= 5
  expect below_it.all(color => color.g < 200)
}

// The postman knocks the bar off, and is sent again.
fn send_postman_twice(tab: BrowserTab) {
  tab.click("Postman")
  wait_for(tab, ".caption", "The postman leans back, and loses his letters.")
  expect words(tab, ".scheme") == ""
  wait_for(tab, "#last-go", "Postman knocked it off")
  expect words(tab, ".scheme") == "scheme"
  tab.click(role(:button, "Postman, with a scheme"))
}

test "the postman's button says that he has a scheme, until one gets him under" {
  set_time_limit(3m)
  tab = open_village()
  send_postman_twice(tab)
  wait_for(tab, ".caption", "A few turns of the mangle should flatten the postman nicely.")
  wait_for(tab, "#last-go", "Postman got under, after the mangle")
  expect words(tab, ".scheme") == "" and words(tab, "#ribbons") == "3 ribbons"
  tab.click(role(:button, "Postman"))
  wait_for(tab, ".caption", "Grandmother goes flatter still. She has never needed a mangle.")
  wait_for(tab, ".caption", "The postman leans back, and loses his letters.")
  expect words(tab, "#record") == "Record: Grandmother, 96 cm"
}

test "if his scheme fails, his button says that he has another" {
  set_time_limit(3m)
  tab = open_village(address: "/?seed=6")
  send_postman_twice(tab)
  wait_for(tab, ".caption", "The wig stands on end. Why, it was the postman all along!")
  wait_for(tab, "#last-go", "Postman knocked it off, in disguise")
  expect tab.is_visible(role(:button, "Postman, with a scheme"))
}

// How many centimeters of the postman's red satchel there are along a line.
fn satchel_width(tab: BrowserTab, middle: F64, y: F64, step: F64) -> F64 {
  colors = List.filled_by(50, i => color_on_green(tab, middle + step * F64(i - 25), y))
  step * F64(colors.count(color => color.r > color.g + 70 and color.g < color.b + 20))
}

test "on a phone, the glass paints the mangled postman at three times his size, and takes no tap" {
  set_time_limit(3m)
  tab = open_village()
  tab.resize(390, 800)
  send_postman_twice(tab)
  wait_for(tab, ".caption", "A few turns of the mangle should flatten the postman nicely.")

  // Until the glass is up, the only red there is the robin's breast.
  expect satchel_width(tab, -28, 354, 6) < 20.0
  wait(4500ms)
  (real, enlarged) = (satchel_width(tab, 0, 12, 2), satchel_width(tab, -28, 354, 6))
  expect real > 20.0 and enlarged.is_near(3.0 * real, 15) and shows_bar_at(tab, 96)

  waiting = words(tab, ".waiting")
  tap_green(tab, -28, 354)
  expect words(tab, ".waiting") == waiting
}

// This looks around the lowest knot of the near post.
fn shows_rosette(tab: BrowserTab) -> Bool {
  colors = [(-11.0, 0.0), (11.0, 0.0), (-8.0, -8.0), (8.0, -8.0), (0.0, -11.0), (8.0, 8.0)].map(
    ((x, y)) => color_on_green(tab, 67.0 + x, 146.0 + y)
  )
  colors.count(color => color.r > color.g + 25 and color.g > color.b + 70) >= 4
}

test "on a phone, the second wedding's rosette is painted on a post" {
  set_time_limit(10m)
  tab = open_village()
  tab.resize(390, 800)
  tab.click("Hurry the year")
  wait_for(tab, "#date", "June, year 2")
  expect not shows_rosette(tab)
  wait_for(tab, "#record", "Record: Grandmother, 68 cm")
  expect shows_rosette(tab)
  expect 0.0 < tab.bounding_box(css("canvas")).x + on_canvas(tab, 67, 146).0 < 390.0
}

// Counts the icicles that cross this height, by their dark edges.
fn icicles_at(tab: BrowserTab, y: F64) -> Int {
  [-52.0, -36.0, -20.0, -2.0, 14.0, 33.0, 51.0].count(x => {
    colors = List.filled_by(9, i => color_on_green(tab, x + 1.2 * F64(i - 4), y))
    lightest = colors.map(color => color.g).max() else 0
    colors.any(color => color.b > color.r + 20 and color.g < 125 and color.g < lightest - 30)
  })
}

test "on a phone, icicles show by day and by night in December, and Pause stops them growing" {
  set_time_limit(10m)
  tab = open_village()
  tab.resize(390, 800)
  tab.click("Hurry the year")
  wait_for(tab, "#date", "December, year 1")
  tab.click("Hurry the year")
  wait(2s)
  tab.click("Pause")
  wait(20s)
  expect icicles_at(tab, 94) >= 5 and icicles_at(tab, 80) == 0

  tab.click("Play")
  wait_for(tab, "#last-go", "Fir tree got under")
  expect words(tab, ".caption") == "Icicles hang from the bar, and still nobody takes it down."
  expect icicles_at(tab, 89) == 7 and 0 < icicles_at(tab, 77) < 5 and icicles_at(tab, 69) == 0

  wait_for(tab, ".caption", "Night falls, and the bar stays up.")
  wait(2s)
  expect icicles_at(tab, 89) >= 5 and icicles_at(tab, 69) == 0
  expect words(tab, "#record") == "Record: Grandmother, 96 cm" and shows_bar_at(tab, 96)
  left = tab.bounding_box(css("canvas")).x
  expect 0.0 < left + on_canvas(tab, -60, 96).0 and left + on_canvas(tab, 60, 96).0 < 390.0
}

fn middle_of(mark: Mark) -> (F64, F64) {
  count = F64(mark.points.size)
  (in_cm(mark.points.sum(it => it.x)) / count, in_cm(mark.points.sum(it => it.y)) / count)
}

// Whether most of the sketch's marks in the sky have this look, given the color in each one's
// middle and the color just beside it.
fn shows_most(tab: BrowserTab, sketch: Sketch, has_look: fn(TestColor, TestColor) -> Bool) -> Bool {
  middles = sketch.inked().marks.map(middle_of)
  spots = middles.filter(((x, y)) => x.abs() < 660.0 and 200.0 < y < 490.0)
  seen = spots.count(((x, y)) => {
    has_look(color_on_green(tab, x, y), color_on_green(tab, x + 9.0, y))
  })

  2 * seen > spots.size
}

// Looks where each kind of speck would be at this moment.
fn in_the_air(tab: BrowserTab, seconds: F64) -> List<Text> {
  var seen = List<Text>()
  rain = flurry(:rainy, :spring, seconds)
  if shows_most(tab, rain, (on, beside) => on.r + 20 < beside.r) { seen.push("rain") }
  snow = flurry(:snowy, :spring, seconds)
  if shows_most(tab, snow, (on, beside) => on.r > 235 and on.b > 235 and beside.r + 15 < on.r) {
    seen.push("snow")
  }

  leaves = flurry(:windy, :spring, seconds)
  if shows_most(tab, leaves, (on, _) => on.r > on.g + 50) { seen.push("leaves") }
  seen
}

// The middling color of the sky at this height, which leaves out the stars and the clouds.
fn sky_color(tab: BrowserTab, y: F64) -> TestColor {
  colors = List.filled_by(40, i => color_on_green(tab, 25.0 * F64(i - 20), y))
  TestColor {
    r: colors.map(color => color.r).sorted()[20],
    g: colors.map(color => color.g).sorted()[20],
    b: colors.map(color => color.b).sorted()[20],
  }
}

// Names the crayon that's scribbled over most of the sky at this height.
fn sky_at(tab: BrowserTab, y: F64) -> Text {
  TestColor { r: red, g: green, .. } = sky_color(tab, y)
  shades = [
    ("slate", 175, 187), ("blue", 189, 220), ("gray", 209, 218), ("lilac", 211, 207),
    ("peach", 231, 223),
  ]
  shades.first_where(((_, r, g)) => (red - r).abs() <= 6 and (green - g).abs() <= 4)?.0
    else "{red} {green}"
}

test "at noon, each day of seed 7 is painted with its own weather and no other" {
  set_time_limit(10m)
  tab = open_village(address: "/?seed=7")
  tab.click("Hurry the year")
  days: List<(Month, Weather, List<Text>, Text)> = [
    (:july, :rainy, ["rain"], "slate over gray"),
    (:september, :cloudy, [], "blue over gray"),
    (:december, :sunny, [], "lilac over peach"),
    (:january, :snowy, ["snow"], "slate over lilac"),
    (:march, :windy, ["leaves"], "blue over blue"),
  ]

  // This village keeps in step with the page's, which makes 60 ticks a frame.
  var village = Village(7)
  for (month, weather, specks, sky) in days {
    while village.month() != month or village.hour < noon - 30 {
      wait(250ms)
      for _ in 0..60 { village.tick() }
    }

    expect tab.name_of(css(".stage")).ends_with("a {weather.name} day in {month.title}")
    expect in_the_air(tab, village.seconds()) == specks
    expect "{sky_at(tab, 350)} over {sky_at(tab, 300)}" == sky
    expect shows_most(tab, clouds(weather, village.seconds()), (on, _) => {
      if weather == :rainy { 180 < on.r < 225 and on.b < on.r + 20 } else { on.r > 235 }
    })
  }
}

test "the sun's button can be pressed until dusk, and the moon's while it's up" {
  set_time_limit(120s)
  tab = open_village()
  for (time, sun, moon) in [
    (10s, true, false),
    (13s, false, true),
    (5s, true, true),
    (4s, true, false),
  ] {
    wait(time)
    expect (tab.is_enabled("Sun"), tab.is_enabled("Moon")) == (sun, moon)
    if sun and moon { expect words(tab, "#date") == "July, year 1" }
  }
}

test "sending someone ends the hurry, and brings back the caption" {
  set_time_limit(120s)
  tab = open_village()
  tab.click("Hurry the year")
  expect words(tab, ".caption") == "The year hurries on toward the next wedding…"
  wait(500ms)
  tab.click("Dog")
  expect tab.attribute("Hurry the year", "aria-pressed") == "false"
  expect words(tab, ".waiting") == "Dog"
  expect words(tab, ".caption")
    == "Wilf has married Priya, and Grandmother wins the limbo, handbag and all."
}

test "June's night sky is dark blue, and much paler in a hurry" {
  set_time_limit(120s)
  ambling = open_village()
  wait(25s)
  dark = sky_color(ambling, 350)
  expect dark.r < 70 and dark.g < 90 and dark.b > dark.g + 30
  ambling.close()

  hurried = open_village()
  hurried.click("Hurry the year")
  wait(3250ms)
  pale = sky_color(hurried, 350)
  expect words(hurried, "#date") == "June, year 1"
  expect pale.r > dark.r + 50 and pale.g > dark.g + 50
}
