// Writes a PGM picture of two headings to standard output, each justified to several widths.

import lettering { Alphabet, Chain, Line, cells_per_pixel }
import ./kufi

const page_width = 760
const margin = 20

fn heading(alphabet: Alphabet, text: Str, width: Int) -> Line {
  chain = Chain.from_text(alphabet, text)
  match chain.justify(width) {
    :exact(line) => line
    :short(line, cells) => {
      Log.line("a heading is {cells.ceil_div(cells_per_pixel)} pixels short of {width}")
      line
    }
    :over(line, cells) => {
      Log.line("a heading is {cells.ceil_div(cells_per_pixel)} pixels wider than {width}")
      line
    }
  }
}

fn write_margin() { Stdout.write(List.filled(margin * page_width, u8(255))) }

fn main() {
  (large, small) = (kufi.alphabet(80), kufi.alphabet(27))
  lines = [
    heading(large, kufi.club, 720),
    heading(large, kufi.new_game, 720),
    heading(large, kufi.club, 540),
    heading(large, kufi.new_game, 540),
    heading(small, kufi.club, 240),
    heading(small, kufi.new_game, 540),
  ]

  height = margin + lines.sum(line => line.height + margin)
  Stdout.write("P5 {page_width} {height} 255\n")
  write_margin()

  // The page is never in memory. Each row is drawn, turned black on white, and written.
  var row = [u8(0); page_width]
  for line in lines {
    var painter = line.painter()
    for y in 0..line.height {
      painter.draw_row(line.width + margin - page_width, y, edit row)
      for edit pixel in row { pixel = 255 - pixel }
      Stdout.write(row)
    }

    write_margin()
  }
}
