// The writing and the signs in the picture.
import ../crayon/curves { mix, ramp, turn }
import ../crayon/lettering { lettered }
import ../crayon/sketch { Sketch }
import ../rules/bar { Notch }
import ../rules/contest { Bar }
import ../village/story { height_in_words }
import ../village/village { Village }

// The first day has the title in the sky, and the others have their month. As `dark` goes from 0 to
// 1, a white glow spreads around the letters.
pub fn heading(village: Village, dark: F64) -> Sketch {
  if village.day > 0 { return in_the_corner(village.month().title, dark) }
  var sketch = in_the_corner("The bar", dark)
  sketch.add(in_the_corner("stays up", dark).moved(44, -46))
  sketch
}

fn in_the_corner(words: Str, dark: F64) -> Sketch {
  glow = ramp(dark, 0, 0.4)
  letters = lettered(words, 33, [:red, :purple, :blue, :pine, :orange])
  left = letters.bounds().left
  var sketch =
    lettered(words, 33, [:white], spread: 15.0 * glow).moved(mix(2, 0, glow), mix(-3, 0, glow))
  sketch.add(letters)
  sketch.moved(-655.0 - left, 460)
}

pub fn record_board(record: Notch) -> Sketch {
  var sketch = Sketch()
  for x in [-60.0, 60.0] { sketch.line(:brown, [(1.15 * x, 0), (x, 40)], width: 7) }
  sketch.box(:tan, -92, 14, 184, 90)
  sketch.box(:white, -85, 20, 170, 78)
  (title, holder, feat) = board_words(record)
  sketch.add(lettered(title, 12, [:black]).moved(0, 79))
  sketch.add(lettered(holder, 16, [:purple]).moved(0, 54))
  sketch.add(lettered(feat, 18, [:red]).moved(0, 27))
  sketch.turned(0.025).moved(0, -200)
}

fn board_words(record: Notch) -> (Text, Text, Text) {
  if record == 0 { return ("Today", "Grand limbo", "All try!") }
  ("Record", "Grandmother", height_in_words(record))
}

pub fn clonk(bar: Bar) -> Sketch {
  :fallen(ticks) = bar else return Sketch()
  size = ramp(F64(ticks), -1, 4) * ramp(F64(ticks), 42, 36)
  if size == 0.0 { return Sketch() }
  var sketch = Sketch()
  sketch.puff(:yellow, 0, 14, 96, 40)
  sketch.add(lettered("Clonk!", 29, [:red]).moved(4, 0))
  sketch.scaled(size, size).turned(0.12).moved(0, 226)
}

// Its thought bubble stands on the origin, and its rays pulse as `flicker` goes from -1 to 1.
pub fn light_bulb(flicker: F64) -> Sketch {
  var sketch = Sketch()
  sketch.puff(:white, 0, 0, 32, 34)
  for i in -2..=2 {
    angle = 0.75 * F64(i)
    sketch.line(:orange, [turn((0, 19), angle), turn((0, 25.0 + 2.0 * flicker), angle)], width: 3.2)
  }

  sketch.blob(:yellow, [(-6, -19), (-9, -11), (-14, 2), (0, 14), (14, 2), (9, -11), (6, -19)])
  sketch.line(:brown, [(-2, -18), (-5, 1), (0, -3), (5, 1), (2, -18)], width: 1.6)
  sketch.box(:slate, -6, -28, 12, 9)
  sketch.moved(0, 34)
}

expect board_words(2) == ("Record", "Grandmother", "68 cm")
expect clonk(:up).inked().marks.is_empty() and not clonk(:fallen(9)).inked().marks.is_empty()
