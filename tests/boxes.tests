// Tests of text whose forms are boxes. A font unit is one pixel.

import lettering { Alphabet, Chain, Entry, Exit, Font, Form, Shapes, Stretch }
import ../plain { rectangle }
import ./typing { Picture, beh, dal, joined_positions, picture, typed }

const t_form = Form {
  outline: rectangle(0, 0, 40, 10),
  width: 40,
  entry: Entry { x: 40, y: 5 },
  exit: Exit { x: 0, y: 5, stretch: Stretch { rank: 0 } },
}

fn alphabet() -> Alphabet {
  shapes =
    [beh, dal].map(character => Shapes { character, isolated: 0, initial: 0, medial: 0, final: 0 })
  Alphabet.new(Font.new([t_form], 100, 100), shapes)
}

fn set(characters: [Char]) -> Chain { Chain.from_text(alphabet(), typed(characters)) }

// Returns the picture of one form that has these boxes, each by its left, bottom, right and top.
fn boxes(sides: [(Int, Int, Int, Int)]) -> Picture {
  outline = sides.flat_map(((left, bottom, right, top)) => rectangle(left, bottom, right, top))
  picture(Chain.new(Font.new([Form { outline, width: 0 }], 100, 100), [0]).line())
}

fn exact(chain: Chain, width: Int) -> Picture {
  :exact(line) = chain.justify(width) else panic("the line isn't exact")
  picture(line)
}

test "one form may serve every shape" {
  expect exact(set([beh, beh]), 120) == boxes([(0, 0, 120, 10)])
}

test "letters that can't join stand side by side, though their forms have an exit and an entry" {
  chain = set([dal, beh])
  expect chain.justify(120) is :short(line, 640) and line.width == 80
  expect joined_positions(chain, 2) == []
}
