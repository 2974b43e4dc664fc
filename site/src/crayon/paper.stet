// Puts figures on a canvas so that they look like wax on rough paper.
import browser
import random
import ../rules/figure { Figure, Mark }
import ./curves { Spot, jitter }
import ./sketch { in_cm }

// The picture's size in centimeters, and how far its top is above the foot of the bar.
pub const width = 1400.0
pub const height = 740.0
pub const top = 520.0

// This matches the page's background in style.css.
const paper_color = "#fdf8ec"
const tile_size = 320.0

pub type Sheet { pen: CanvasRenderingContext2D, streaks: CanvasPattern }

// The GPU draws a sheet without holding up the page, but it's slow to begin with after a restart.
pub type Processor = gpu | cpu

pub fn Sheet.new(canvas: HTMLCanvasElement, pixels: Int) -> Sheet {
  pen = fitted_pen(canvas, pixels, :gpu)
  Sheet { pen, streaks: pattern(pen, streak_tile()) }
}

// A clear sheet of the same size, for something that's drawn once and shown many times.
pub fn Sheet.overlay(self, figure: Figure, processor: Processor) -> Sheet {
  sheet = Sheet { pen: fitted_pen(new_canvas(), @pixels(), processor), streaks: @streaks }
  sheet.paint(figure)
  sheet
}

pub fn Sheet.pixels(self) -> Int { @pen.canvas.width }

// A browser can take any canvas away for a while, as it does to restart its graphics. Nothing can
// be drawn there until it's given back. Not every browser tells.
pub fn Sheet.is_lost(self) -> Bool { @pen.supports("isContextLost") and @pen.is_context_lost() }

// A canvas that's taken away loses its picture, and its pen is reset. So a pen that's no longer
// round tells of that, even if the canvas came back between two frames.
pub fn Sheet.is_wiped(self) -> Bool { @pen.line_cap != :round }

pub fn Sheet.paint(self, figure: Figure, opacity: F64 = 1.0) {
  claim if opacity == 1.0 { Sheet.paint_mark.calls.size == figure.marks.size }
  claim before Sheet.paint_mark(_, mark, strength) {
    figure.marks.get(Sheet.paint_mark.calls.size) == mark and identical(strength, opacity)
  }

  if opacity <= 0.0 { return }
  for mark in figure.marks { @paint_mark(mark, opacity) }
}

fn Sheet.paint_mark(self, mark: Mark, opacity: F64) {
  pen = @pen
  pen.global_alpha = if mark.style == :wash { 0.42 * opacity } else { opacity }
  pen.begin_path()
  for point in mark.points {
    pen.line_to(width / 2.0 + in_cm(point.x), top - in_cm(point.y))
  }

  if mark.style is :shape | :patch {
    pen.close_path()
    pen.fill_style = mark.crayon.color
    pen.fill()
    pen.fill_style = @streaks
    pen.fill()
  }

  if mark.style == :patch { return }
  pen.stroke_style = if mark.style == :shape { mark.crayon.edge } else { mark.crayon.color }
  pen.line_width = 2.0 * in_cm(mark.radius)
  pen.stroke()
}

pub fn Sheet.lay(self, overlay: Sheet, opacity: F64 = 1.0) {
  if opacity <= 0.0 { return }
  pen = @pen
  pen.global_alpha = opacity
  pen.draw_image(overlay.pen.canvas, 0, 0, width, height)
}

// Whatever `paint` paints shows only inside the lens, enlarged, with its `focus` at `middle`.
pub fn Sheet.enlarge(self, lens: [Spot], focus: Spot, middle: Spot, power: F64, paint: fn()) {
  pen = @pen
  pen.save()
  pen.begin_path()
  for (x, y) in lens { pen.line_to(width / 2.0 + x, top - y) }
  pen.clip()
  pen.translate(width / 2.0 + middle.0, top - middle.1)
  pen.scale(power, power)
  pen.translate(-width / 2.0 - focus.0, focus.1 - top)
  paint()
  pen.restore()
}

// Turns everything so far toward the blue of evening.
pub fn Sheet.dim(self, amount: F64) {
  if amount <= 0.0 { return }
  pen = @pen
  pen.global_alpha = amount
  pen.global_composite_operation = :multiply
  pen.fill_style = "#6f8fe0"
  pen.fill_rect(0, 0, width, height)
  pen.global_composite_operation = :source_over
}

// The paper that the wax missed: specks all over, and a ragged margin. It goes on last.
pub fn Sheet.grain(self) -> Sheet {
  sheet = @overlay(Figure {}, :cpu)
  pen = sheet.pen
  pen.fill_style = pattern(pen, speck_tile())
  pen.fill_rect(0, 0, width, height)
  pen.stroke_style = paper_color
  pen.line_width = 4
  pen.begin_path()
  for i in 0..480 {
    along = F64(i) * 3.0 - 20.0
    depth = 7.0 + 4.0 * jitter(i, 1) + 3.0 * jitter(i / 9, 2)
    for (x, y) in [(along, 0.0), (along, height), (0.0, along), (width, along)] {
      pen.move_to(x - depth, y + depth)
      pen.line_to(x + depth, y - depth)
    }
  }

  pen.stroke()
  sheet
}

fn speck_tile() -> HTMLCanvasElement {
  var dice = random.new(2)
  pen = tile_pen()
  pen.fill_style = paper_color
  for _ in 0..17_000 {
    pen.global_alpha = 0.12 + 0.62 * dice.float().powi(2)
    pen.fill_rect(
      dice.float() * tile_size,
      dice.float() * tile_size,
      0.7 + 1.3 * dice.float(),
      0.7 + dice.float(),
    )
  }

  pen.canvas
}

// Pale and dark slants, which make a flat fill look as though it was colored by hand.
fn streak_tile() -> HTMLCanvasElement {
  var dice = random.new(3)
  pen = tile_pen()
  for i in 0..1100 {
    (x, y) = (dice.float() * tile_size, dice.float() * tile_size)
    run = 14.0 + 34.0 * dice.float()
    rise = run * (0.85 + 0.5 * dice.float())
    pen.stroke_style = if i % 4 == 0 { "rgb(60 40 70 / 0.06)" } else { "rgb(255 252 240 / 0.24)" }
    pen.line_width = 0.7 + 1.8 * dice.float()
    pen.begin_path()

    // A streak that runs off one edge of the tile comes back on at the other.
    for (left, down) in [(0.0, 0.0), (tile_size, 0.0), (0.0, tile_size), (tile_size, tile_size)] {
      pen.move_to(x - left, y + down)
      pen.line_to(x - left + run, y + down - rise)
    }

    pen.stroke()
  }

  pen.canvas
}

fn pattern(pen: CanvasRenderingContext2D, tile: HTMLCanvasElement) -> CanvasPattern {
  pen.create_pattern(tile, "repeat") else panic("the tile is empty")
}

fn new_canvas() -> HTMLCanvasElement { document.create_element("canvas") }

fn tile_pen() -> CanvasRenderingContext2D { sized_pen(new_canvas(), tile_size, tile_size, :cpu) }

fn fitted_pen(
  canvas: HTMLCanvasElement,
  pixels: Int,
  processor: Processor,
) -> CanvasRenderingContext2D {
  rows = (F64(pixels) * height / width).round()
  pen = sized_pen(canvas, F64(pixels), rows, processor)
  pen.scale(F64(pixels) / width, rows / height)
  pen
}

fn sized_pen(
  canvas: HTMLCanvasElement,
  columns: F64,
  rows: F64,
  processor: Processor,
) -> CanvasRenderingContext2D {
  canvas.width = columns
  canvas.height = rows
  pen = canvas.get_context("2d", will_read_frequently: if processor == :cpu { true } else { none })
    else panic("this browser can't draw on a canvas")
  pen.line_cap = :round
  pen.line_join = :round
  pen
}
