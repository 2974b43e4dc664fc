// Paints the whole village, from the sky forward.
import browser
import ../crayon/curves { ramp }
import ../crayon/paper { Processor, Sheet }
import ../crayon/sketch { Sketch }
import ../rules/calendar { Month, month_of }
import ../rules/figure { Figure }
import ../scenery/buildings { windows }
import ../scenery/land { land }
import ../scenery/sky
import ../village/village { Village }
import ./daylight { darkness, sunset }
import ./glass { Glass, glass_over }
import ./green { figures_on_the_green }
import ./layers { Layer, cast_in }
import ./signs
import ./weather { clouds, flurry, gusts, rain, snow }
import ./wedding

// The scenery takes thousands of strokes, so it's drawn once a day and kept.
type Backdrop { day: Int, sky: Sheet, land: Sheet }

pub type Picture {
  sheet: Sheet,
  grain: Sheet,
  sunset: Sheet,
  night: Sheet,
  today: Backdrop,
  last_land: Sheet,
}

// This has many sheets to draw at once, and perhaps just after the GPU has restarted.
pub fn Picture.new(canvas: HTMLCanvasElement, pixels: Int, village: Village) -> Picture {
  sheet = Sheet(canvas, pixels)
  today = backdrop(sheet, village, :cpu)
  Picture {
    sheet,
    grain: sheet.grain(),
    sunset: sheet.overlay(sky.sunset_sky().inked(), :cpu),
    night: sheet.overlay(sky.night_sky().inked(), :cpu),
    today,
    last_land: if last_land_opacity(village) > 0.0 {
      land_overlay(sheet, month_of(village.day - 1), :cpu)
    } else {
      today.land
    },
  }
}

fn backdrop(sheet: Sheet, village: Village, processor: Processor) -> Backdrop {
  Backdrop {
    day: village.day,
    sky: sheet.overlay(sky.day_sky(village.weather(), village.month()).inked(), processor),
    land: land_overlay(sheet, village.month(), processor),
  }
}

fn land_overlay(sheet: Sheet, month: Month, processor: Processor) -> Sheet {
  var ground = land(month)
  if month == :june { ground.add(wedding.furniture()) }
  sheet.overlay(ground.inked(wobble: 1.2), processor)
}

pub fn Picture.pixels(self) -> Int { @sheet.pixels() }
pub fn Picture.can_paint(self) -> Bool { not @sheet.is_lost() }

// The browser wipes each sheet separately, and a picture that's missing one has to be made anew.
pub fn Picture.is_wiped(self) -> Bool {
  [@sheet, @grain, @sunset, @night, @today.sky, @today.land, @last_land].any(it => it.is_wiped())
}

// `gloom` is how dark the nights are allowed to get, from 0 to 1.
pub fn Picture.paint(edit self, village: Village, gloom: F64) {
  claim Picture.paint_all(figures: figures_on_the_green(village)) called

  // No weather is drawn but the day's own.
  claim before snow(_) { village.weather() == :snowy }
  claim before rain(_) { village.weather() == :rainy }
  claim before gusts(_, _) { village.weather() == :windy }
  claim before clouds(kind, _) { kind == village.weather() }
  claim before sky.day_sky(kind, _) { kind == village.weather() }
  claim if village.weather() == :snowy { snow called }
  claim if village.weather() == :rainy { rain called }
  claim if village.weather() == :windy { gusts called }

  if @today.day != village.day {
    @last_land = @today.land
    @today = backdrop(@sheet, village, :gpu)
  }

  dark = gloom * darkness(village.hour)
  @paint_sky(village, gloom)
  @paint_cast(village, :day_sky)
  @paint_land(village)
  @sheet.dim(0.6 * dark)
  @paint_night_lights(village, dark)
  @paint_cast(village, :night_sky)
  figures = figures_on_the_green(village)
  @paint_all(figures)
  @sheet.paint(in_the_air(village).inked(), opacity: 1.0 - darkness(village.hour))
  if glass_over(village) is some(held) { @paint_glass(held, village, figures, dark) }
  @sheet.dim(0.2 * dark)
  @sheet.lay(@grain)
}

// The glass has no drawings of its own. It shows the same land and figures again, only larger.
fn Picture.paint_glass(self, held: Glass, village: Village, figures: [Figure], dark: F64) {
  @sheet.paint(held.figure())
  @sheet.enlarge(held.lens(), held.focus, glass.middle, glass.power, () => {
    @paint_land(village)
    @sheet.dim(0.6 * dark)
    @paint_all(figures)
  })

  @sheet.paint(held.gleam())
}

fn in_the_air(village: Village) -> Sketch {
  if village.is_wedding_on() { return wedding.confetti(village.seconds()) }
  flurry(village.weather(), village.month().season, village.seconds())
}

fn Picture.draw(self, sketch: Sketch, village: Village) {
  @sheet.paint(sketch.inked(version: village.version()))
}

fn Picture.paint_sky(self, village: Village, gloom: F64) {
  dark = gloom * darkness(village.hour)
  @sheet.lay(@today.sky)
  @draw(clouds(village.weather(), village.seconds()), village)
  @sheet.lay(@sunset, opacity: gloom * sunset(village.hour))
  @sheet.lay(@night, opacity: dark)
}

// These go on after most of the dimming, so that they shine.
fn Picture.paint_night_lights(self, village: Village, dark: F64) {
  if dark > 0.0 {
    @sheet.paint(sky.stars(village.seconds()).inked(), opacity: dark)
    @sheet.paint(windows(:yellow).inked(), opacity: dark)
  }

  @sheet.paint(signs.heading(village, dark).inked(wobble: 1.2))
}

fn Picture.paint_cast(self, village: Village, layer: Layer) {
  for it in cast_in(village, layer) { @sheet.paint(it.figure) }
}

// Each new month fades in over the last one at dawn.
fn Picture.paint_land(self, village: Village) {
  @sheet.lay(@last_land, opacity: last_land_opacity(village))
  @sheet.lay(@today.land, opacity: ramp(F64(village.hour), 0, 30))
}

fn last_land_opacity(village: Village) -> F64 { ramp(F64(village.hour), 50, 30) }

// Paints every figure at full strength, once and in order.
fn Picture.paint_all(self, figures: [Figure]) {
  claim Sheet.paint.calls.size == figures.size
  claim before Sheet.paint(_, figure, opacity) {
    figures.get(Sheet.paint.calls.size) == figure and opacity == 1.0
  }

  for figure in figures { @sheet.paint(figure) }
}
