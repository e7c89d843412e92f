// Tests of one kashida to a word. A font unit is one pixel, unless a test says otherwise.

import lettering {
  Alphabet, Anchor, Anchors, Chain, Entry, Exit, Font, Form, Mark, Shapes, Step, Stretch,
}
import ../helpers { alone, exact, level_form, line_of, picture, rectangle }
import ./typing { beh, dal, fatha, typed }

const toothed = Form { ..level_form, outline: level_form.outline + rectangle(15, 10, 25, 30) }

const forms: List<Form> = [
  toothed,
  Form { width: 20 },
  Form { outline: rectangle(-5, 0, 5, 4), width: 0 },
  Form { width: 0 },
]

const non_joiner: Char = '\u{200c}'

fn set(characters: [Char]) -> Chain {
  shapes = [beh, dal].map(character => Shapes {
    character,
    isolated: 0,
    initial: 0,
    medial: 0,
    final: 0,
  })
    + ['1', '!'].map(character => Shapes { character, isolated: 0 })
    + [Shapes { character: ' ', isolated: 1 }, Shapes { character: non_joiner, isolated: 3 }]
  alphabet = Alphabet.new(
    Font.new(forms, 100, 100),
    shapes,
    marks: [Mark { character: fatha, form: 2 }],
    anchors: [0, 1].map(form => Anchors { form, above: Anchor { x: 20, y: 35 } }),
  )

  Chain.from_text(alphabet, typed(characters))
}

// Returns the outline of a line that has these strokes, each by its ends, and these teeth, each by
// its left side.
fn teeth_on(strokes: [(Int, Int)], teeth: [Int]) -> List<Step> {
  strokes.flat_map(((left, right)) => rectangle(left, 0, right, 10))
    + teeth.flat_map(left => rectangle(left, 10, left + 10, 30))
}

test "a word's last join is lengthened, and one chain can be justified both ways" {
  chain = set([beh, beh, beh])
  for _ in 0..2 {
    expect exact(chain, 150, :one_per_word) == alone(teeth_on([(0, 150)], [125, 85, 15]))
    expect chain.justify(150) is :exact(line)
      and picture(line) == alone(teeth_on([(0, 150)], [125, 70, 15]))
  }
}

test "each word has a kashida, in text or in listed forms" {
  expected = alone(teeth_on([(0, 110), (130, 280)], [255, 215, 145, 85, 15]))
  expect exact(set([beh, beh, beh, ' ', beh, beh]), 280, :one_per_word) == expected
  expect exact(Chain.new(Font.new(forms, 100, 100), [0, 0, 0, 1, 0, 0]), 280, :one_per_word)
    == expected
}

test "a letter that doesn't join the next doesn't end its word" {
  expect exact(set([beh, dal, beh, beh]), 200, :one_per_word)
    == alone(teeth_on([(0, 200)], [175, 135, 95, 15]))
  expect exact(set([beh, dal, dal]), 150, :one_per_word)
    == alone(teeth_on([(0, 150)], [125, 55, 15]))
}

test "a digit or a sign doesn't end a word" {
  expect exact(set([beh, beh, each('1', '!'), beh, beh]), 230, :one_per_word)
    == alone(teeth_on([(0, 230)], [205, 165, 125, 85, 15]))
}

test "a form whose outline inks nothing doesn't end a word, and nor does one with no width" {
  font = Font.new([toothed, Form { outline: [:line(9, 0)], width: 0 }, Form { width: 0 }], 100, 100)
  expect exact(Chain.new(font, [0, 0, each(1, 2), 0, 0]), 180, :one_per_word)
    == alone(teeth_on([(0, 180)], [155, 115, 75, 15]))
}

test "a zero-width non-joiner doesn't end a word, and a space does" {
  expect exact(set([beh, beh, non_joiner, beh, beh]), 200, :one_per_word)
    == alone(teeth_on([(0, 200)], [175, 135, 95, 15]))
  expect exact(set([beh, beh, ' ', beh, beh]), 220, :one_per_word)
    == alone(teeth_on([(0, 100), (120, 220)], [195, 135, 75, 15]))
}

test "a space that carries a mark ends a word" {
  expect exact(set([beh, beh, ' ', fatha, beh, beh]), 200, :one_per_word)
    == alone(teeth_on([(0, 90), (110, 200)], [175, 125, 65, 15]) + rectangle(105, 35, 115, 39))
}

test "a join that's forbidden, or has a limit of 0, is passed over" {
  var chain = set([beh, beh, beh])
  chain.set_stretch(1, each(none, some(Stretch { rank: 0, limit: 0 })))
  expect exact(chain, 150, :one_per_word) == alone(teeth_on([(0, 150)], [125, 55, 15]))
}

test "a join is passed over just if its limit is under a cell" {
  // A cell is 5 units, so the word is 24 cells wide.
  var chain = Chain.new(Font.new(forms, 80, 1), [0, 0, 0])
  chain.set_stretch(1, Stretch { rank: 0, limit: 4 })
  expect chain.justify(2, kashidas: :one_per_word) is :exact(_)
  chain.set_stretch(1, Stretch { rank: 0, limit: 5 })
  expect chain.justify(2, kashidas: :one_per_word) is :short(_, 7)
}

test "a join whose letters only touch at a corner is passed over" {
  above = Form { ..toothed, exit: Exit { x: 0, y: 0, stretch: Stretch { rank: 0 } } }
  below = Form { outline: rectangle(0, -10, 40, 0), width: 40, entry: Entry { x: 40, y: 0 } }
  chain = Chain.new(Font.new([toothed, above, below], 100, 100), [0, 1, 2])
  expect exact(chain, 150, :one_per_word) == picture(line_of(chain.justify(150)))
}

test "what a kashida can't take goes to the other words" {
  var chain = set([beh, beh, ' ', beh, beh, beh])
  chain.set_stretch(0, Stretch { rank: 0, limit: 10 })
  expect exact(chain, 280, :one_per_word)
    == alone(teeth_on([(0, 170), (190, 280)], [255, 205, 145, 105, 15]))
}

test "a word whose kashida is at its limit gets no second one" {
  var chain = set([beh, beh, beh])
  for position in 0..2 { chain.set_stretch(position, Stretch { rank: 0, limit: 10 }) }
  expect chain.justify(150, kashidas: :one_per_word) is :short(line, 320)
    and picture(line) == alone(teeth_on([(0, 130)], [105, 65, 15]))
}

test "the earliest kashida gets the odd cell" {
  // Here a unit is one cell. The last word is the leftmost.
  var outline = List<Step>(), x = 0
  for cells in [5, 5, 6] {
    outline.append(rectangle(x, 0, x + 16 * 120 + cells, 16 * 10))
    for left in [16 * 15, 16 * 55 + cells, 16 * 95 + cells] {
      outline.append(rectangle(x + left, 16 * 10, x + left + 16 * 10, 16 * 30))
    }

    x += 16 * 140 + cells
  }

  expect exact(set([beh, beh, beh, ' ', beh, beh, beh, ' ', beh, beh, beh]), 401, :one_per_word)
    == alone(outline, 1600, 100)
}

test "a mark moves with its letter, and ends no word" {
  expect exact(set([beh, beh, fatha, beh]), 150, :one_per_word)
    == alone(teeth_on([(0, 150)], [125, 85, 15]) + rectangle(85, 35, 95, 39))
}

test "a line with no joins is short, and one that's too wide is left as it is" {
  expect set([dal, ' ', dal]).justify(120, kashidas: :one_per_word) is :short(narrow, 320)
    and picture(narrow) == alone(teeth_on([(0, 40), (60, 100)], [75, 15]))
  expect set([beh, beh, beh]).justify(100, kashidas: :one_per_word) is :over(wide, 320)
    and picture(wide) == alone(teeth_on([(0, 120)], [95, 55, 15]))
  expect set([]).justify(1, kashidas: :one_per_word) is :short(_, 16)
  expect set([' ', ' ']).justify(40, kashidas: :one_per_word) is :exact(_)
}

test "a word's last join gives way to the last of those that are preferred to it" {
  var chain = set([beh, beh, beh, beh])
  expect exact(chain, 190, :one_per_word) == alone(teeth_on([(0, 190)], [165, 125, 85, 15]))
  chain.set_stretch(2, Stretch { rank: 1 })
  expect exact(chain, 190, :one_per_word) == alone(teeth_on([(0, 190)], [165, 125, 55, 15]))
}

test "a preferred join that could take no width doesn't move the kashida" {
  var chain = set([beh, beh, beh])
  chain.set_stretch(0, Stretch { rank: 0, limit: 0 })
  chain.set_stretch(1, Stretch { rank: 65_535 })
  expect exact(chain, 150, :one_per_word) == alone(teeth_on([(0, 150)], [125, 85, 15]))
}

test "kashidas stay on the last joins for as long as no preferred join is passed over" {
  var chain = set([beh, beh, beh, ' ', beh, beh])
  chain.set_stretch(1, Stretch { rank: 1 })
  chain.set_stretch(4, Stretch { rank: 0, limit: 20 })
  expect exact(chain, 240, :one_per_word)
    == alone(teeth_on([(0, 100), (120, 240)], [215, 175, 135, 75, 15]))
  expect exact(chain, 250, :one_per_word)
    == alone(teeth_on([(0, 95), (115, 250)], [225, 170, 130, 70, 15]))
}

test "a kashida of a later rank takes what's left, whatever the rank of a full word's other join" {
  var chain = set([beh, beh, beh, ' ', beh, beh])
  chain.set_stretch(0, Stretch { rank: each(0, 1) })
  chain.set_stretch(1, Stretch { rank: 0, limit: 10 })
  chain.set_stretch(4, Stretch { rank: 1 })
  expect exact(chain, 250, :one_per_word)
    == alone(teeth_on([(0, 100), (120, 250)], [225, 185, 135, 75, 15]))
}

test "a later rank fills the line once a word's preferred kashida is at its limit" {
  var chain = set([beh, beh, beh, ' ', beh, beh])
  chain.set_stretch(0, Stretch { rank: 0, limit: each(some(u32(10)), none) })
  chain.set_stretch(1, Stretch { rank: 0, limit: 10 })
  chain.set_stretch(4, Stretch { rank: 1 })
  expect exact(chain, 280, :one_per_word)
    == alone(teeth_on([(0, 130), (150, 280)], [255, 215, 165, 105, 15]))
  expect exact(chain, 225, :one_per_word)
    == alone(teeth_on([(0, 80), (100, 225)], [200, 160, 115, 55, 15]))
}

test "a join that's preferred to its word's last one still has room" {
  var chain = set([beh, beh, beh])
  chain.set_stretch(1, Stretch { rank: 1, limit: 10 })
  expect exact(chain, 150, :one_per_word) == alone(teeth_on([(0, 150)], [125, 55, 15]))
}
