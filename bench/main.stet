// Times the making of a font, and the justifying and drawing of lines of several sizes.

import lettering { Chain, Line }
import extra/timing
import ../demo/kufi

fn justified(chain: Chain) -> Line {
  :exact(line) = chain.justify(chain.fine_width / 12) else panic("the joins have room for a third")
  line
}

fn total_ink(line: Line) -> Int {
  var total = 0
  line.draw((_, row) => { total += Int(row[row.size / 2]) })
  total
}

fn main() {
  heading = kufi.club.map(name => Int(name))
  report = timing.run((edit bench) => {
    for (size, repeats) in [(16, 1), (64, 1), (1024, 1), (64, 1000)] {
      font = kufi.font(size)
      forms = heading.repeat(repeats)
      line = justified(Chain.new(font, forms))
      name = "{forms.size} forms, {line.width} x {line.height}"
      once = timing.inputs([0])
      if repeats == 1 {
        bench.time("font at {size}", once, _ => Chain.new(kufi.font(size), forms).fine_width)
      }

      bench.time("justify {name}", once, _ => justified(Chain.new(font, forms)).width)
      bench.time("draw {name}", once, _ => total_ink(line))
    }
  })

  Console.print(report.text())
}
