// Draws a very long line and a very large one, and checks that no join has a seam, and that
// drawing doesn't hold the picture in memory.

import lettering { Chain }
import unix
import ../demo/kufi { Name }

// Returns whether one word of many letters has an even, solid stroke from end to end.
fn is_seamless(pixels_per_em: Int, letters: Size) -> Bool {
  middle = [Int(Name.beh_medial), Int(Name.jeem_medial), Int(Name.ain_medial)].repeat(letters / 3)
  chain = Chain.new(kufi.font(pixels_per_em), middle)
  width = chain.fine_width / 12
  :exact(line) = chain.justify(width) else return false
  var is_solid = false
  line.draw((y, row) => if y == line.baseline - 1 {
    is_solid = row.size == width and row.all(pixel => pixel == 255)
  })

  is_solid and line.painter().scratch_bytes() < 5000
}

fn peak_memory() -> Int {
  :ok(_, _, bytes) = Process.resource_usage() else panic("the system doesn't report memory")
  bytes
}

// Returns whether a picture of over 100 MB is drawn with less than 4 MB added to the peak memory.
// That's more than a few rows, since the system may hand out memory 2 MB at a time.
fn is_drawn_in_little_memory() -> Bool {
  line = Chain.new(kufi.font(1024), kufi.club.map(name => Int(name)).repeat(20)).line()
  before = peak_memory()
  var pixels = 0
  line.draw((_, row) => { pixels += row.size })
  pixels > 100_000_000 and peak_memory() - before < 4_000_000
}

fn main() -> u8 {
  // This comes first, since an earlier peak would hide what drawing takes.
  if not is_drawn_in_little_memory() {
    Log.line("drawing a large line takes too much memory")
    return 1
  }

  for (pixels_per_em, letters) in [(23, 30_000), (1024, 30)] {
    if not is_seamless(pixels_per_em, letters) {
      Log.line("a word of {letters} letters at {pixels_per_em} pixels to the em is wrong")
      return 1
    }
  }

  0
}
