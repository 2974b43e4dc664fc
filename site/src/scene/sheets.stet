// The sheets that a picture is painted from: making them, renewing them at dawn, and noticing when
// the browser has wiped one.
part of picture

import browser
import ../crayon/paper { Processor }
import ../rules/calendar { Month, month_of }
import ../scenery/land { land }

// The scenery takes thousands of strokes, so it's drawn once a day and kept.
type Backdrop { day: Int, sky: Sheet, land: Sheet }

pub type Picture {
  sheet: Sheet,
  grain: Sheet,
  sunset: Sheet,
  night: Sheet,
  today: Backdrop,
  last_land: Sheet,
}

// This has many sheets to draw at once, and perhaps just after the GPU has restarted.
pub fn Picture.new(canvas: HTMLCanvasElement, pixels: Int, village: Village) -> Picture {
  sheet = Sheet(canvas, pixels)
  today = backdrop(sheet, village, :cpu)
  Picture {
    sheet,
    grain: sheet.grain(),
    sunset: sheet.overlay(sky.sunset_sky().inked(), :cpu),
    night: sheet.overlay(sky.night_sky().inked(), :cpu),
    today,
    last_land: if last_land_opacity(village) > 0.0 {
      land_overlay(sheet, month_of(village.day - 1), :cpu)
    } else {
      today.land
    },
  }
}

fn Picture.keep_up_with(edit self, village: Village) {
  if @today.day == village.day { return }
  @last_land = @today.land
  @today = backdrop(@sheet, village, :gpu)
}

fn backdrop(sheet: Sheet, village: Village, processor: Processor) -> Backdrop {
  Backdrop {
    day: village.day,
    sky: sheet.overlay(sky.day_sky(village.weather(), village.month()).inked(), processor),
    land: land_overlay(sheet, village.month(), processor),
  }
}

fn land_overlay(sheet: Sheet, month: Month, processor: Processor) -> Sheet {
  var ground = land(month)
  if month == :june { ground.add(wedding.furniture()) }
  sheet.overlay(ground.inked(wobble: 1.2), processor)
}

pub fn Picture.pixels(self) -> Int { @sheet.pixels() }
pub fn Picture.can_paint(self) -> Bool { not @sheet.is_lost() }

// The browser wipes each sheet separately, and a picture that's missing one has to be made anew.
pub fn Picture.is_wiped(self) -> Bool {
  [@sheet, @grain, @sunset, @night, @today.sky, @today.land, @last_land].any(it => it.is_wiped())
}
