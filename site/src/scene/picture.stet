// Paints the whole village, from the sky forward.
import ../crayon/curves { ramp }
import ../crayon/paper { Sheet }
import ../crayon/sketch { Sketch }
import ../rules/figure { Figure }
import ../scenery/buildings { windows }
import ../scenery/sky
import ../village/village { Village }
import ./daylight { darkness, sunset }
import ./glass { Glass, glass_over }
import ./green { figures_on_the_green }
import ./layers { Layer, cast_in }
import ./signs
import ./weather { clouds, flurry, gusts, rain, snow }
import ./wedding

part sheets

// `gloom` is how dark the nights are allowed to get, from 0 to 1.
pub fn Picture.paint(edit self, village: Village, gloom: F64) {
  claim Picture.paint_all(figures: figures_on_the_green(village)) called

  // No weather is drawn but the day's own.
  claim before snow(_) { village.weather() == :snowy }
  claim before rain(_) { village.weather() == :rainy }
  claim before gusts(_, _) { village.weather() == :windy }
  claim before clouds(kind, _) { kind == village.weather() }
  claim before sky.day_sky(kind, _) { kind == village.weather() }
  claim if village.weather() == :snowy { snow called }
  claim if village.weather() == :rainy { rain called }
  claim if village.weather() == :windy { gusts called }

  @keep_up_with(village)
  dark = gloom * darkness(village.hour)
  @paint_sky(village, gloom * sunset(village.hour), dark)
  @paint_cast(village, :day_sky)
  @paint_land(village, dark)
  @paint_night_lights(village, dark)
  @paint_cast(village, :night_sky)
  figures = figures_on_the_green(village)
  @paint_all(figures)
  @sheet.paint(in_the_air(village).inked(), opacity: 1.0 - darkness(village.hour))
  if glass_over(village) is some(held) { @paint_glass(held, village, figures, dark) }
  @sheet.dim(0.2 * dark)
  @sheet.lay(@grain)
}

// The glass has no drawings of its own. It shows the same land and figures again, only larger.
fn Picture.paint_glass(self, held: Glass, village: Village, figures: [Figure], dark: F64) {
  @sheet.paint(held.figure())
  @sheet.enlarge(held.lens(), held.focus, glass.middle, glass.power, () => {
    @paint_land(village, dark)
    @paint_all(figures)
  })

  @sheet.paint(held.gleam())
}

fn in_the_air(village: Village) -> Sketch {
  if village.is_wedding_on() { return wedding.confetti(village.seconds()) }
  flurry(village.weather(), village.month().season, village.seconds())
}

fn Picture.draw(self, sketch: Sketch, village: Village) {
  @sheet.paint(sketch.inked(version: village.version()))
}

fn Picture.paint_sky(self, village: Village, glow: F64, dark: F64) {
  @sheet.lay(@today.sky)
  @draw(clouds(village.weather(), village.seconds()), village)
  @sheet.lay(@sunset, opacity: glow)
  @sheet.lay(@night, opacity: dark)
}

// These go on after most of the dimming, so that they shine.
fn Picture.paint_night_lights(self, village: Village, dark: F64) {
  if dark > 0.0 {
    @sheet.paint(sky.stars(village.seconds()).inked(), opacity: dark)
    @sheet.paint(windows(:yellow).inked(), opacity: dark)
  }

  @sheet.paint(signs.heading(village, dark).inked(wobble: 1.2))
}

fn Picture.paint_cast(self, village: Village, layer: Layer) {
  for it in cast_in(village, layer) { @sheet.paint(it.figure) }
}

// Each new month fades in over the last one at dawn. Most of the night's dimming goes on here, so
// that the cast can still be seen.
fn Picture.paint_land(self, village: Village, dark: F64) {
  @sheet.lay(@last_land, opacity: last_land_opacity(village))
  @sheet.lay(@today.land, opacity: ramp(F64(village.hour), 0, 30))
  @sheet.dim(0.6 * dark)
}

fn last_land_opacity(village: Village) -> F64 { ramp(F64(village.hour), 50, 30) }

// Paints every figure at full strength, once and in order.
fn Picture.paint_all(self, figures: [Figure]) {
  claim Sheet.paint.calls.size == figures.size
  claim before Sheet.paint(_, figure, opacity) {
    figures.get(Sheet.paint.calls.size) == figure and opacity == 1.0
  }

  for figure in figures { @sheet.paint(figure) }
}
