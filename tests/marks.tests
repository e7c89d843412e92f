// Tests of vowel marks. The forms are boxes, and a font unit is one pixel.

import lettering {
  Alphabet, Anchor, Anchors, BadText, Chain, Font, Form, LamAlef, Mark, Missing, Shapes, Step,
}
import ../helpers { alone, boxes, double_form, exact, level_form, picture, rectangle }
import ./typing { alef, beh, damma, fatha, joined_positions, kasra, lam, shadda, sukun, typed }

fn alphabet(sukun_outline: [Step] = []) -> Alphabet {
  forms = [
    level_form,
    Form { outline: rectangle(0, 0, 40, 30), width: 40 },
    Form { outline: rectangle(-8, 0, 8, 6), width: 0 },
    Form { outline: rectangle(-5, 0, 5, 4), width: 0 },
    Form { outline: rectangle(-5, -4, 5, 0), width: 0 },
    Form { outline: rectangle(10, 0, 30, 4), width: 0 },
    Form { outline: sukun_outline, width: 0 },
  ]

  shapes = [Shapes { character: beh, isolated: 0, initial: 0, medial: 0, final: 0 }]
  vowels = [shadda, fatha, kasra, damma, sukun]
  marks = List.filled_by(vowels.size, i => Mark { character: vowels[i], form: 2 + i })
  anchors = [
    Anchors { form: 0, above: Anchor { x: 20, y: 20 }, below: Anchor { x: 20, y: -10 } },
    Anchors { form: 1, above: Anchor { x: 30, y: 40 }, alef_above: Anchor { x: 10, y: 35 } },
    Anchors { form: 2, above: Anchor { x: 0, y: 8 } },
  ]

  Alphabet.new(Font.new(forms, 100, 100), shapes, [LamAlef { alef, isolated: 1 }], marks, anchors)
}

fn set(characters: [Char]) -> Chain { Chain.from_text(alphabet(), typed(characters)) }

test "a mark moves with its letter, and its position has no join" {
  var chain = set([beh, fatha, beh, kasra, beh])
  expect exact(chain, 160)
    == alone(boxes([(0, 0, 160, 10), (135, 20, 145, 24), (75, -14, 85, -10)]))
  chain.set_stretch(2, none)
  expect exact(chain, 160)
    == alone(boxes([(0, 0, 160, 10), (135, 20, 145, 24), (55, -14, 65, -10)]))
  expect joined_positions(chain, 5) == [0, 2]
}

test "a mark goes on shadda, whichever is typed first" {
  (first, second) = each((fatha, shadda), (shadda, fatha))
  expect exact(set([beh, first, second, beh, kasra]), 120)
    == alone(boxes([(0, 0, 120, 10), (92, 20, 108, 26), (95, 28, 105, 32), (15, -14, 25, -10)]))
}

test "a mark's ink may hang over" {
  chain = set([beh, damma, beh])
  expect chain.line().width == 90
  expect exact(chain, 120) == alone(boxes([(0, 0, 110, 10), (100, 20, 120, 24)]))
}

test "marks that touch across a join aren't drawn out, and cancel none of their letters' ink" {
  outline = each(rectangle(-20, -12, 20, 0), rectangle(20, -12, -20, 0))
  chain = Chain.from_text(alphabet(outline), typed([beh, sukun, beh, sukun]))
  expect exact(chain, 120) == alone(boxes([(0, 0, 120, 10), (0, 10, 40, 20), (80, 10, 120, 20)]))
}

test "each letter of a lam-alef has its own anchors" {
  expect picture(set([lam, fatha, alef]).line()) == alone(boxes([(0, 0, 40, 30), (25, 40, 35, 44)]))
  expect picture(set([lam, alef, fatha]).line()) == alone(boxes([(0, 0, 40, 30), (5, 35, 15, 39)]))
  expect_refusal([lam, kasra, alef], 1, :anchor)
}

test "an alef doesn't borrow its lam's anchor" {
  forms = [
    Form { outline: rectangle(0, 0, 40, 30), width: 40 },
    Form { outline: rectangle(-5, -4, 5, 0), width: 0 },
  ]

  given = Alphabet.new(
    Font.new(forms, 100, 100),
    [],
    [LamAlef { alef, isolated: 0 }],
    [Mark { character: kasra, form: 1 }],
    [Anchors { form: 0, below: Anchor { x: 30, y: -5 } }],
  )

  refusal = BadText { position: 2, character: kasra, missing: :anchor }
  expect Chain.from_text(given, typed([lam, alef, kasra])) fails refusal
  expect picture(Chain.from_text(given, typed([lam, kasra, alef])).line())
    == alone(boxes([(0, 0, 40, 30), (25, -9, 35, -5)]))
}

fn expect_refusal(characters: [Char], position: Size, missing: Missing) {
  character = characters[position]
  expect Chain.from_text(alphabet(), typed(characters)) fails BadText {
    position,
    character,
    missing,
  }
}

test "a mark needs a form, a character to belong to and an anchor" {
  expect_refusal([beh, '\u{670}'], 1, :form(:mark))
  expect_refusal([fatha, beh], 0, :base)
  expect_refusal([beh, fatha, fatha], 2, :anchor)
  for (missing, words) in [
    (Missing.form(:mark), "form"),
    (:base, "character to belong to"),
    (:anchor, "anchor to go on"),
  ] {
    refusal = BadText { position: 2, character: fatha, missing }
    expect "{refusal}" == "U+064E at position 2 has no {words}"
  }
}

test "the earliest position is the one refused" {
  expect_refusal([beh, fatha, 'x', 'y'], 2, :form(:shape(:isolated)))
  expect_refusal([beh, fatha, damma, shadda, 'x'], 2, :anchor)
  expect_refusal([beh, lam, kasra, alef], 1, :form(:lam_alef(alef, :final)))
}

test "just the vowel marks go on anchors, and only kasra and kasratan go below" {
  font = Font.new([level_form, Form { outline: rectangle(0, 0, 1, 1), width: 0 }], 100, 100)
  anchors = [Anchors { form: 0, above: Anchor { x: 0, y: 20 }, below: Anchor { x: 0, y: -10 } }]
  for number in 0x64b..=0x671 {
    character = Char.of(u32(number)) else panic("it's in the Arabic block")
    given = Alphabet.new(
      font,
      [Shapes { character: beh, isolated: 0 }],
      [],
      [Mark { character, form: 1 }],
      anchors,
    )
    text = typed([beh, character])
    if number <= 0x652 or number == 0x670 {
      y = if number == 0x64d or character == kasra { -10 } else { 20 }
      expect picture(Chain.from_text(given, text).line())
        == alone(boxes([(0, 0, 40, 10), (0, y, 1, y + 1)]))
    } else {
      expect Chain.from_text(given, text) fails BadText {
        position: 1,
        character,
        missing: :form(:shape(:isolated)),
      }
    }
  }
}

test "an alphabet accepts a combining hamza as a mark, but a text that has one is refused" {
  character = each('\u{654}', '\u{655}')
  given = Alphabet.new(
    Font.new([double_form, Form { outline: rectangle(-5, 0, 5, 4), width: 0 }], 100, 100),
    [Shapes { character: beh, isolated: 0, initial: 0, medial: 0, final: 0 }],
    marks: [Mark { character, form: 1 }],
  )

  refusal = BadText { position: 1, character, missing: :form(:shape(:isolated)) }
  expect Chain.from_text(given, typed([beh, character])) fails refusal
}
