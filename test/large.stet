// Draws a very long line and a very large one, and checks that no join has a seam.

import lettering { Chain }
import ../demo/kufi { Name }

// Returns whether one word of many letters has an even, solid stroke from end to end.
fn is_seamless(pixels_per_em: Int, letters: Size) -> Bool {
  middle = [Int(Name.beh_medial), Int(Name.jeem_medial), Int(Name.ain_medial)].repeat(letters / 3)
  chain = Chain.new(kufi.font(pixels_per_em), middle)
  width = chain.fine_width / 12
  :exact(line) = chain.justify(width) else return false
  var is_solid = false
  line.draw((y, row) => if y == line.baseline - 1 {
    is_solid = row.size == width and row.all(pixel => pixel == 255)
  })

  is_solid and line.painter().scratch_bytes() < 5000
}

fn main() -> u8 {
  for (pixels_per_em, letters) in [(23, 30_000), (1024, 30)] {
    if not is_seamless(pixels_per_em, letters) {
      Log.line("a word of {letters} letters at {pixels_per_em} pixels to the em is wrong")
      return 1
    }
  }

  0
}
