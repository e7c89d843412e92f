// Tests of which forms a text gives. In most of them, every shape has a form of its own.

import lettering {
  Alphabet, BadText, Chain, Entry, Exit, Font, Form, LamAlef, Place, Shapes, Stretch,
}
import ../helpers { alone, boxes, exact, level_form, pictures, rectangle }
import ./typing {
  ain, alef, alef_madda, beh, dal, hamza, jeem, joined_positions, lam, meem, noon, peh, seen, sheen,
  teh_marbuta, typed, yeh,
}

const arabic = List.filled_by(42, i => Char.of(u32(0x621 + i)) else panic("it's a letter"))

const digits = "0123456789\u{660}\u{669}\u{6f0}\u{6f9}".char_list()
const signs = " /:.,-()ab\u{65f}\u{66a}\u{66b}\u{66c}\u{6ef}\u{6fa}".char_list()
const characters = arabic + [peh] + digits + signs
const alefs = "\u{622}\u{623}\u{625}\u{627}".char_list()

fn number(character: Char, place: Place) -> Int {
  4 * (characters.find(character) else panic("the font has it")) + Int(place)
}

fn isolated(character: Char) -> Int { number(character, :isolated) }
fn initial(character: Char) -> Int { number(character, :initial) }
fn medial(character: Char) -> Int { number(character, :medial) }
fn final(character: Char) -> Int { number(character, :final) }

fn lam_with(second: Char, place: Place) -> Int {
  4 * (characters.size + (alefs.find(second) else panic("it's an alef"))) + Int(place)
}

// A stroke with just the points that its place needs, under a column that shows its number's bits.
fn numbered_form(form: Int) -> Form {
  place = Place.all[form % 4]
  bits = List.filled_by(9, bit => bit).filter(bit => ((form >> bit) & 1) == 1)
  Form {
    outline: rectangle(0, 0, 3, 1) + bits.flat_map(bit => rectangle(1, bit + 2, 2, bit + 3)),
    width: 3,
    entry: if place is :medial | :final { Entry { x: 3, y: 0 } } else { none },
    exit: if place is :initial | :medial {
      Exit { x: 0, y: 0, stretch: Stretch { rank: 0 } }
    } else {
      none
    },
  }
}

fn font() -> Font {
  Font.new(List.filled_by(4 * (characters.size + alefs.size), form => numbered_form(form)), 1, 1)
}

fn shapes_of(character: Char, places: [Place] = Place.all) -> Shapes {
  Shapes {
    character,
    isolated: if places.has(:isolated) { isolated(character) } else { none },
    initial: if places.has(:initial) { initial(character) } else { none },
    medial: if places.has(:medial) { medial(character) } else { none },
    final: if places.has(:final) { final(character) } else { none },
  }
}

// A space or a sign would join its neighbors if it had more than one shape.
const all_shapes = characters.map(character => {
  if signs.has(character) { shapes_of(character, [:isolated]) } else { shapes_of(character) }
})

const lam_alefs = alefs.map(second => LamAlef {
  alef: second,
  isolated: lam_with(second, :isolated),
  final: lam_with(second, :final),
})

fn whole_alphabet() -> Alphabet { Alphabet.new(font(), all_shapes, lam_alefs) }

fn expect_forms(text: Str, forms: [Int], alphabet: Alphabet = whole_alphabet()) {
  expect pictures(Chain.from_text(alphabet, text)) == pictures(Chain.new(font(), forms))
}

test "each letter takes the shape for its place" {
  game = [initial(lam), medial(ain), medial(beh), final(teh_marbuta)]
  new = [initial(jeem), final(dal), initial(yeh), final(dal), isolated(teh_marbuta)]
  expect_forms("لعبة جديدة", game + [isolated(' ')] + new)
  expect_forms("شيء", [initial(sheen), final(yeh), isolated(hamza)])
  expect_forms("", [])
}

// Sets a text in an alphabet whose shapes are all the same form. A font unit is one pixel.
fn in_one_form(text: [Char]) -> Chain {
  shapes =
    [beh, dal].map(character => Shapes { character, isolated: 0, initial: 0, medial: 0, final: 0 })
  Chain.from_text(Alphabet.new(Font.new([level_form], 100, 100), shapes), typed(text))
}

test "one form may serve every shape" {
  expect exact(in_one_form([beh, beh]), 120) == alone(boxes([(0, 0, 120, 10)]))
}

test "letters that can't join stand side by side, though their forms have an exit and an entry" {
  chain = in_one_form([dal, beh])
  expect chain.justify(120) is :short(line, 640) and line.width == 80
  expect joined_positions(chain, 2) == []
}

test "a letter from beyond Arabic joins if it's given the shapes to" {
  text = typed([beh, peh, beh])
  expect_forms(text, [initial(beh), medial(peh), final(beh)])
  alphabet = Alphabet.new(font(), [shapes_of(beh), shapes_of(peh, [:isolated])])
  expect_forms(text, [isolated(beh), isolated(peh), isolated(beh)], alphabet)
}

test "a letter from beyond Arabic with only a final shape joins just the one before" {
  alphabet = Alphabet.new(font(), [shapes_of(beh), shapes_of(peh, [:final])])
  expect_forms(typed([beh, peh, beh]), [initial(beh), final(peh), isolated(beh)], alphabet)
}

test "either an initial or a medial shape makes such a letter join on both sides" {
  text = typed([beh, peh, beh])
  with_medial = Alphabet.new(font(), [shapes_of(beh), shapes_of(peh, [:medial])])
  expect_forms(text, [initial(beh), medial(peh), final(beh)], with_medial)
  with_initial = Alphabet.new(font(), [shapes_of(beh), shapes_of(peh, [:isolated, :initial])])
  expect Chain.from_text(with_initial, text) fails BadText {
    position: 1,
    character: peh,
    missing: :form(:shape(:medial)),
  }
}

test "each Arabic letter and digit joins as the script says, whatever shapes it's given" {
  alphabet = whole_alphabet()
  for character in arabic + digits {
    joined = joined_positions(Chain.from_text(alphabet, typed([beh, character, beh])), 3)
    if character == hamza or digits.has(character) {
      expect joined == []
    } else if "آأؤإاةدذرزو".char_list().has(character) {
      expect joined == [0]
    } else {
      expect joined == [0, 1]
    }
  }
}

test "text is refused at the first character that lacks the shape that it needs" {
  alphabet = Alphabet.new(font(), [shapes_of(beh, [:isolated, :initial, :final])])
  expect_forms(typed([beh, beh]), [initial(beh), final(beh)], alphabet)
  refusal = BadText { position: 1, character: beh, missing: :form(:shape(:medial)) }
  expect Chain.from_text(alphabet, typed([beh].repeat(each(3, 4)))) fails refusal
  expect "{refusal}" == "U+0628 at position 1 has no medial shape"
}

test "lam and alef are one form, which joins only the letter before" {
  expect_forms("سلام", [initial(seen), lam_with(alef, :final), isolated(meem)])
  expect_forms("الآن", [isolated(alef), lam_with(alef_madda, :isolated), isolated(noon)])
}

test "a lam-alef takes just one lam and one alef" {
  second = each(alefs)
  text = typed([lam, lam, second, second, beh, beh])
  expect_forms(text, [
    initial(lam),
    lam_with(second, :final),
    isolated(second),
    initial(beh),
    final(beh),
  ])
  expect joined_positions(Chain.from_text(whole_alphabet(), text), 6) == [0, 4]
}

test "a missing lam-alef is refused at its lam, and isn't made from its letters" {
  alphabet =
    Alphabet.new(font(), all_shapes, lam_alefs.map(pair => LamAlef { ..pair, final: none }))
  expect Chain.from_text(alphabet, "سلام") fails BadText {
    position: 1,
    character: lam,
    missing: :form(:lam_alef(alef, :final)),
  }
}

// Expects a text to give the isolated shapes of some characters, which are listed from the right.
fn expect_order(text: Str, from_right: Str) {
  expect_forms(text, from_right.char_list().map(character => isolated(character)))
}

test "a number reads from left to right" {
  expect_order("{beh} 12:05, 3", "{beh} 50:21, 3")
  expect_order("1{beh}23{beh}", "1{beh}32{beh}")
  expect_order(typed(digits), typed(digits.reversed()))
}

test "a separator is part of a number only if it's alone between two digits" {
  sign = each(".,:/\u{66b}\u{66c}".char_list())
  expect_order("{sign}12{sign}3{sign}45{sign}", "{sign}54{sign}3{sign}21{sign}")
  expect_order("1{sign}{sign}2", "1{sign}{sign}2")
}

test "everything else runs from right to left, unmirrored" {
  expect_order("(ab)", "(ab)")
  sign = each(" -a\u{65f}\u{66a}\u{6ef}\u{6fa}".char_list())
  expect_order("12{sign}34", "21{sign}43")
}

test "a number is refused at the digit that was typed first" {
  alphabet = Alphabet.new(font(), [shapes_of('1')])
  expect Chain.from_text(alphabet, "1231") fails BadText {
    position: 1,
    character: '2',
    missing: :form(:shape(:isolated)),
  }
}
