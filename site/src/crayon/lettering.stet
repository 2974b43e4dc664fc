// Capital letters in a child's hand.
import ../rules/crayons { Crayon }
import ./curves { Spot, jitter }
import ./sketch { Sketch }

// Each word is one stroke, and each pair of digits is a spot on a grid that's 4 wide and 6 high.
table strokes_of(letter: u8) -> Str {
  'A'  => "002640 1232"
  'B'  => "0006 063645341333423000"
  'C'  => "4536160402103041"
  'D'  => "0006 062644422000"
  'E'  => "46060040 0333"
  'F'  => "460600 0333"
  'G'  => "45361604021030414323"
  'H'  => "0006 4046 0343"
  'I'  => "2026 1636 1030"
  'J'  => "1646 3631201001"
  'K'  => "0006 460340"
  'L'  => "060040"
  'M'  => "0006224640"
  'N'  => "00064046"
  'O'  => "100204163644423010"
  'P'  => "00063645443202"
  'Q'  => "100204163644423010 2240"
  'R'  => "00063645443303 1340"
  'S'  => "453616050413334241301001"
  'T'  => "0646 2620"
  'U'  => "060110304146"
  'V'  => "062046"
  'W'  => "0610243046"
  'X'  => "0046 0640"
  'Y'  => "062346 2320"
  'Z'  => "06460040"
  '0'  => "100204163644423010"
  '1'  => "142620 1030"
  '2'  => "05163645440040"
  '3'  => "0516364544234241301001"
  '4'  => "30360242"
  '5'  => "460604344341301001"
  '6'  => "36160401103041423303"
  '7'  => "064610"
  '8'  => "2305163645230110304123"
  '9'  => "43130405163645423010"
  '.'  => "2020"
  '!'  => "2622 2020"
  else => ""
}

// The words are centered on the origin, and stand on it. `spread` makes each stroke that much
// wider.
pub fn lettered(words: Str, height: F64, crayons: [Crayon], spread: F64 = 0.0) -> Sketch {
  require not crayons.is_empty()

  grid = height / 6.0
  var sketch = Sketch()
  for i, letter in words.upper_ascii().bytes {
    var drawn = Sketch()
    for stroke in strokes_of(letter).words() {
      spots = stroke.bytes.chunks(2)
        .map(pair => (0.85 * grid * (F64(pair[0] - '0') - 2.0), grid * F64(pair[1] - '0')))
      drawn.line(crayons[i % crayons.size], spots, width: 0.9 + height / 8.0 + spread)
    }

    x = 5.1 * grid * (F64(i) - F64(words.size - 1) / 2.0)
    sketch.add(drawn.turned(0.07 * jitter(i, 31)).moved(x, 0.3 * grid * jitter(i, 32)))
  }

  sketch
}

test "every letter and digit has its own shape" {
  alphabet = "ABCDEFGHIJKLMNPQRSTUVWXYZ0123456789".bytes.map(letter => "{strokes_of(letter)}")
  expect Set.of(alphabet).size == 35 and not alphabet.has("")
  expect lettered("the quick brown fox jumps over a lazy dog 0123456789.!", 12, [:red]).bounds().top
    < 15.0
}
