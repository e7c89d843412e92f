// Times the making of a font, and the justifying and drawing of lines of several sizes.

import lettering { Chain, Line }
import extra/timing
import ../demo/kufi

fn justified(chain: Chain) -> Line {
  :exact(line) = chain.justify(chain.fine_width / 12) else panic("the joins have room for a third")
  line
}

fn total_ink(line: Line) -> Int {
  var total = 0
  line.draw((_, row) => { total += Int(row[row.size / 2]) })
  total
}

fn main() {
  report = timing.run((edit bench) => {
    for (size, repeats) in [(16, 1), (64, 1), (1024, 1), (64, 1000)] {
      alphabet = kufi.alphabet(size)
      text = kufi.club.repeat(repeats)
      line = justified(Chain.from_text(alphabet, text))
      name = "{text.char_count()} forms, {line.width} x {line.height}"
      once = timing.inputs([0])
      if repeats == 1 {
        bench.time(
          "font at {size}",
          once,
          _ => Chain.from_text(kufi.alphabet(size), text).fine_width,
        )
      }

      bench.time("justify {name}", once, _ => justified(Chain.from_text(alphabet, text)).width)
      bench.time("draw {name}", once, _ => total_ink(line))
    }
  })

  Console.print(report.text())
}
