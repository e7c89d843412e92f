// Draws a very long line and a very large one, and checks that no join has a seam, and that
// drawing doesn't hold the picture in memory.

import lettering { Chain, Entry, Exit, Font, Form, Stretch, Stroke }
import unix
import ../demo/kufi { Name }

// Returns whether one word of many letters has an even, solid stroke from end to end.
fn is_seamless(pixels_per_em: Int, letters: Size) -> Bool {
  middle = [Int(Name.beh_medial), Int(Name.jeem_medial), Int(Name.ain_medial)].repeat(letters / 3)
  chain = Chain.new(kufi.font(pixels_per_em), middle)
  width = chain.fine_width / 12
  :exact(line) = chain.justify(width) else return false
  var is_solid = false
  line.draw((y, row) => if y == line.baseline - 1 {
    is_solid = row.size == width and row.all(pixel => pixel == 255)
  })

  is_solid and line.painter().scratch_bytes() < 5000
}

// Returns whether each row of a word is even, if flattening leaves cracks in all of its joins. Only
// every other join is lengthened.
fn closes_cracks(pixels_per_em: Int, pairs: Size, strokes: [Stroke]) -> Bool {
  exit = Exit { x: 0, y: 0, strokes }
  fixed = Form {
    outline: [
      :quad(100, 100, 100, 200),
      :quad(100, 300, 0, 400),
      :line(1000, 400),
      :quad(1200, 200, 1000, 0),
    ],
    width: 1000,
    entry: Entry { x: 1000, y: 0 },
    exit,
  }

  permitted = Form { ..fixed, exit: Exit { ..exit, stretch: Stretch { rank: 0 } } }
  chain = Chain.new(Font.new([fixed, permitted], 1000, pixels_per_em), [0, 1].repeat(pairs))
  :exact(line) = chain.justify(chain.fine_width / 12) else return false
  var even_rows = 0
  line.draw((_, row) => {
    middle = row[pixels_per_em..row.size - pixels_per_em]
    even_rows += Int(middle[0] > 0 and middle.all(pixel => pixel == middle[0]))
  })

  even_rows == line.height
}

// Returns whether a seam that's four million pixels long, and only a few units high, is closed.
fn closes_level_cracks(strokes: [Stroke]) -> Bool {
  upper = Form {
    outline: [
      :move(-32_000, 9),
      :line(-32_000, 0),
      :quad(-16_000, 3, 0, 3),
      :quad(16_000, 3, 32_000, 0),
      :line(32_000, 9),
    ],
    width: 0,
    exit: Exit { x: 0, y: 3, strokes },
  }

  lower = Form {
    outline: [:move(-32_000, -9), :line(-32_000, 0), :quad(0, 6, 32_000, 0), :line(32_000, -9)],
    width: 0,
    entry: Entry { x: 0, y: 3 },
  }

  line = Chain.new(Font.new([upper, lower], 16, 1024), [0, 1]).line()
  var painter = line.painter(), row = List.filled(line.width, u8(0))
  for y in line.baseline - 3 * 64 - 1..line.baseline by 16 {
    painter.draw_row(0, y, edit row)
    if row.any(pixel => pixel != 255) { return false }
  }

  true
}

fn peak_memory() -> Int {
  :ok(_, _, bytes) = Process.resource_usage() else panic("the system doesn't report memory")
  bytes
}

// Returns whether a picture of over 100 MB is drawn with less than 4 MB added to the peak memory.
// That's more than a few rows, since the system may hand out memory 2 MB at a time.
fn is_drawn_in_little_memory() -> Bool {
  line = Chain.from_text(kufi.alphabet(1024), kufi.club.repeat(20)).line()
  before = peak_memory()
  var pixels = 0
  line.draw((_, row) => { pixels += row.size })
  pixels > 100_000_000 and peak_memory() - before < 4_000_000
}

fn main() -> u8 {
  // This comes first, since an earlier peak would hide what drawing takes.
  if not is_drawn_in_little_memory() {
    Log.line("drawing a large line takes too much memory")
    return 1
  }

  for count in 0..=1 {
    if not closes_level_cracks(List.filled(count, Stroke { bottom: -9, top: 9 })) {
      Log.line("a very long seam with {count} strokes listed has a crack")
      return 1
    }
  }

  for (pixels_per_em, letters) in [(23, 30_000), (1024, 30)] {
    if not is_seamless(pixels_per_em, letters) {
      Log.line("a word of {letters} letters at {pixels_per_em} pixels to the em is wrong")
      return 1
    }

    for count in 0..=1 {
      strokes = List.filled(count, Stroke { bottom: 0, top: 400 })
      if not closes_cracks(pixels_per_em, letters / 2, strokes) {
        Log.line("a word of {letters} letters with {count} strokes listed has a crack")
        return 1
      }
    }
  }

  0
}
