// Sets texts of 200,000 characters: one vowelled word, words with a kashida each, one number, and
// one letter under all of its marks. Any step that took time for each pair of characters would take
// minutes here.

import lettering {
  Alphabet, Anchor, Anchors, Chain, Entry, Exit, Font, Form, Mark, Shapes, Stretch,
}

const pairs = 100_000

const beh: Char = '\u{628}'
const fatha: Char = '\u{64e}'
const kasra: Char = '\u{650}'
const shadda: Char = '\u{651}'

// Every character but the space is one solid pixel, and a mark goes just above or below it.
fn pixel_alphabet() -> Alphabet {
  pixel = Form {
    outline: [:line(1, 0), :line(1, 1), :line(0, 1)],
    width: 1,
    entry: Entry { x: 1, y: 0 },
    exit: Exit { x: 0, y: 0 },
  }

  Alphabet.new(
    Font.new([pixel, Form { width: 1 }], 1, 1),
    [beh, '1', ','].map(character => Shapes {
      character,
      isolated: 0,
      initial: 0,
      medial: 0,
      final: 0,
    }) + [Shapes { character: ' ', isolated: 1 }],
    marks: [fatha, kasra, shadda].map(character => Mark { character, form: 0 }),
    anchors: [Anchors { form: 0, above: Anchor { x: 0, y: 1 }, below: Anchor { x: 0, y: -1 } }],
  )
}

// Returns whether a word whose joins each get a pixel has a solid stroke, and a mark on each
// letter.
fn sets_word(alphabet: Alphabet) -> Bool {
  var chain = Chain.from_text(alphabet, "{beh}{fatha}".repeat(pairs))
  for letter in 0..pairs - 1 { chain.set_stretch(2 * letter, Stretch { rank: 0 }) }
  :exact(line) = chain.justify(2 * pairs - 1) else return false
  var solid = List<Int>()
  line.draw((_, row) => solid.push(row.count(pixel => pixel == 255)))
  solid == [pairs, 2 * pairs - 1]
}

// Returns whether each word of some size takes just the one pixel that a join may. Its first join
// has rank 0, and the others the given one.
fn gives_kashidas(alphabet: Alphabet, letters: Size, rank: u16) -> Bool {
  words = 2 * pairs / (letters + 1)
  var chain = Chain.from_text(alphabet, ("{beh}".repeat(letters) + " ").repeat(words))
  for word in 0..words {
    for i in 0..letters - 1 {
      stretch = Stretch { rank: if i == 0 { 0 } else { rank }, limit: 1 }
      chain.set_stretch(word * (letters + 1) + i, stretch)
    }
  }

  chain.justify(1 << 31, kashidas: :one_per_word) is :short(line, _)
    and line.width == 2 * pairs + words
}

fn sets_number(alphabet: Alphabet) -> Bool {
  Chain.from_text(alphabet, "1,".repeat(pairs)).line().width == 2 * pairs
}

fn sets_stack(alphabet: Alphabet) -> Bool {
  marks = [fatha, kasra, shadda, fatha].map(mark => "{mark}".repeat(pairs / 2)).join("")
  line = Chain.from_text(alphabet, "{beh}{marks}").line()
  line.height == 2 * pairs + 1 and line.height - line.baseline == pairs / 2
}

fn main() -> u8 {
  alphabet = pixel_alphabet()
  checks = [
    ("word", sets_word(alphabet)),
    (
      "word with one kashida",
      [u16(0), 1].all(rank => gives_kashidas(alphabet, 2 * pairs - 1, rank)),
    ),
    ("line of words", [u16(0), 1].all(rank => gives_kashidas(alphabet, 3, rank))),
    ("number", sets_number(alphabet)),
    ("stack of marks", sets_stack(alphabet)),
  ]
  for (name, is_right) in checks {
    if not is_right {
      Log.line("a long {name} is wrong")
      return 1
    }
  }

  0
}
