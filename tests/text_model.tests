// Compares setting text with a slow version that shares no code with it. That version follows
// "Setting text" in README.md, and "Text" in NOTES.md.

import lettering {
  Alphabet, Anchor, Anchors, BadText, Chain, Entry, Exit, Font, Form, LamAlef, Mark, Missing, Place,
  Role, Shapes, Step, Stretch,
}
import ../helpers { line_of, picture, rectangle }
import ./typing {
  alef, alef_madda, beh, dal, fatha, hamza, joined_positions, kasra, lam, peh, shadda, typed,
}

const kasratan: Char = '\u{64d}'
const vowels: List<Char> = [fatha, kasra, shadda, kasratan, '\u{64b}', '\u{652}', '\u{670}']
const others: List<Char> = [beh, lam, alef, alef_madda, dal, hamza, peh, '1', '2', '.', ' ']

// A form's number is its position here.
const roles: List<(Char, Role)> = others.flat_map(
  character => Place.all.map(place => (character, Role.shape(place)))
)
  + [alef, alef_madda].flat_map(
    second => [Place.isolated, :final].map(place => (lam, Role.lam_alef(second, place)))
  )
  + vowels.map(character => (character, Role.mark))

// Every form, even a mark's, has both points. It's a stroke under a column of its number's bits.
fn outline_at(form: Int, x: Int, y: Int) -> List<Step> {
  bits = List.filled_by(6, bit => bit).filter(bit => ((form >> bit) & 1) == 1)
  rectangle(x, y, x + 4, y + 1)
    + bits.flat_map(bit => rectangle(x + 1, y + bit + 2, x + 2, y + bit + 3))
}

fn font() -> Font {
  (entry, exit) = (Entry { x: 4, y: 0 }, Exit { x: 0, y: 0 })
  Font.new(
    List.filled_by(roles.size, form => Form {
      outline: outline_at(form, 0, 0),
      width: 5,
      entry,
      exit,
    }),
    1,
    1,
  )
}

type FormNumber = Int where 0 <= it <= 54

expect roles.size == 55

type FewForms = List<FormNumber> where it.size <= 6

// The forms that an alphabet leaves out, and those that it gives no anchors.
data Gaps { forms: FewForms = [], anchors: FewForms = [] }

fn Gaps.form(self, character: Char, role: Role) -> Int? {
  form = try roles.find((character, role))
  if @forms.any(gap => gap == form) { none } else { form }
}

fn Gaps.anchor(self, form: Int, is_below: Bool, is_alef: Bool) -> Anchor? {
  if @anchors.any(gap => gap == form) { return none }
  Anchor {
    x: form % 7 - 2 - 5 * Int(is_alef),
    y: if is_below { -9 - form % 2 } else { 9 + form % 3 },
  }
}

fn Gaps.alphabet(self) -> Alphabet {
  shapes = others.map(character => Shapes {
    character,
    isolated: @form(character, :shape(:isolated)),
    initial: @form(character, :shape(:initial)),
    medial: @form(character, :shape(:medial)),
    final: @form(character, :shape(:final)),
  })

  lam_alefs = [alef, alef_madda].map(second => LamAlef {
    alef: second,
    isolated: @form(lam, :lam_alef(second, :isolated)),
    final: @form(lam, :lam_alef(second, :final)),
  })

  marks =
    vowels.filter_map(character => @form(character, :mark).map(form => Mark { character, form }))
  anchors = List.filled_by(roles.size, form => Anchors {
    form,
    above: @anchor(form, is_below: false, is_alef: false),
    below: @anchor(form, is_below: true, is_alef: false),
    alef_above: @anchor(form, is_below: false, is_alef: true),
    alef_below: @anchor(form, is_below: true, is_alef: true),
  })

  Alphabet.new(font(), shapes, lam_alefs, marks, anchors)
}

fn Gaps.can_join_next(self, character: Char) -> Bool {
  [beh, lam].has(character) or @is_given(character, [:initial, :medial])
}

fn Gaps.can_join_previous(self, character: Char) -> Bool {
  [beh, lam, alef, alef_madda, dal].has(character)
    or @is_given(character, [:initial, :medial, :final])
}

fn Gaps.is_given(self, character: Char, places: [Place]) -> Bool {
  [peh, '.', ' '].has(character)
    and places.any(place => @form(character, :shape(place)) is not none)
}

// One form of a text. Its parts are the positions of its one or two characters.
data Unit { parts: List<Int>, joins_next: Bool = false, inks: List<Ink> = [] }

data Ink { form: Int, x: Int, y: Int }

// Returns a text's units as typed, and all of its faults.
fn plain_units(gaps: Gaps, text: [Char]) -> (List<Unit>, List<(Int, Missing)>) {
  var units = List<Unit>(), faults = List<(Int, Missing)>()
  for position, character in text {
    before = text[..position].filter(other => not vowels.has(other))
    if vowels.has(character) {
      if gaps.form(character, :mark) is none { faults.push((position, :form(:mark))) }
      if before.is_empty() { faults.push((position, :base)) }
    } else if [alef, alef_madda].has(character) and before.last() == lam {
      units[units.size - 1].parts.push(position)
    } else {
      units.push(Unit { parts: [position] })
    }
  }

  for i in 1..units.size {
    units[i - 1].joins_next = units[i - 1].parts.all(part => gaps.can_join_next(text[part]))
      and gaps.can_join_previous(text[units[i].parts[0]])
  }

  var is_joined = false
  for edit unit in units {
    place =
      [[Place.isolated, :initial], [Place.final, :medial]][Int(is_joined)][Int(unit.joins_next)]
    is_joined = unit.joins_next
    role: Role = if unit.parts is [_, second] {
      :lam_alef(text[second], place)
    } else {
      :shape(place)
    }

    form = gaps.form(text[unit.parts[0]], role) else {
      faults.push((unit.parts[0], :form(role)))
      continue
    }

    unit.inks.push(Ink { form, x: 0, y: 0 })
    for i, part in unit.parts {
      for is_below in [false, true] {
        first = gaps.anchor(form, is_below, is_alef: i == 1)
        unit.inks.append(plain_stack(gaps, text, part, is_below, first, edit faults))
      }
    }
  }

  (units, faults)
}

// Returns the marks on one side of the character at `base`, from its `first` anchor on.
fn plain_stack(
  gaps: Gaps,
  text: [Char],
  base: Int,
  is_below: Bool,
  first: Anchor?,
  edit faults: List<(Int, Missing)>,
) -> List<Ink> {
  own = List.filled_by(text.size, position => position).filter(position => {
    position > base
      and text[base + 1..position + 1].all(mark => vowels.has(mark))
      and [kasra, kasratan].has(text[position]) == is_below
  })

  var inks = List<Ink>(), free = first, x = 0, y = 0
  for position in own.sorted_by(position => text[position] != shadda) {
    if free is some(anchor) {
      x += anchor.x
      y += anchor.y
    } else {
      faults.push((position, :anchor))
    }

    if gaps.form(text[position], :mark) is some(form) {
      inks.push(Ink { form, x, y })
      free = gaps.anchor(form, is_below, is_alef: false)
    } else {
      // The text is refused for this mark, and not for the one that goes on it.
      free = Anchor { x: 0, y: 0 }
    }
  }

  inks
}

// Each unit goes to the left of all before it, unless it carries on a number.
fn plain_order(units: [Unit], text: [Char]) -> List<Unit> {
  digits = units.map(unit => text[unit.parts[0]] is '1' | '2')
  var from_right = List<Unit>(), number_start = 0
  for i, unit in units {
    is_between = digits.get(i - 1) == true and digits.get(i + 1) == true
    if digits[i] or (is_between and text[unit.parts[0]] == '.') {
      from_right.insert(number_start, unit)
    } else {
      from_right.push(unit)
      number_start = from_right.size
    }
  }

  from_right
}

// Returns all of the ink as one form, with `added` pixels at the join after each position.
fn plain_chain(from_right: [Unit], added: fn(Int) -> Int) -> Chain {
  var outline = List<Step>(), x = 0
  for unit in reverse from_right {
    if unit.joins_next {
      entry = x - 1
      x = entry + added(unit.parts[0])
      outline.append(rectangle(entry, 0, x, 1))
    }

    for ink in unit.inks { outline.append(outline_at(ink.form, x + ink.x, ink.y)) }
    x += 5
  }

  Chain.new(Font.new([Form { outline, width: u16(x) }], 1, 1), [0])
}

fn expect_plain(gaps: Gaps, alphabet: Alphabet, text: [Char]) {
  (units, faults) = plain_units(gaps, text)
  if faults.min_by(fault => fault.0) is some((position, missing)) {
    refusal = BadText { position, character: text[position], missing }
    expect Chain.from_text(alphabet, typed(text)) fails refusal
    return
  }

  from_right = plain_order(units, text)
  var chain = Chain.from_text(alphabet, typed(text))
  expect picture(chain.line()) == picture(plain_chain(from_right, _ => 0).line())

  joined = units.filter(unit => unit.joins_next).map(unit => unit.parts[0])
  expect joined_positions(chain, text.size) == joined
  for position in joined {
    chain.set_stretch(position, Stretch { rank: 0, limit: u32(position + 1) })
  }

  expect picture(line_of(chain.justify(1 << 20)))
    == picture(plain_chain(from_right, position => position + 1).line())
}

// Letters that join, marks that stack and digits come up more often than the rest.
const keys: List<Char> = others + vowels + [beh, lam, lam, alef, shadda, '1', '2', '.']

type Keystroke = Int where 0 <= it <= 25
type Typing = List<Keystroke> where it.size <= 24

expect keys.size == 26

test "any text agrees with the plain version" (typings: [Typing; 4], gaps: Gaps) {
  alphabet = gaps.alphabet()
  for typing in typings { expect_plain(gaps, alphabet, typing.map(key => keys[key])) }
}

fn all_texts(characters: [Char], size: Size) -> List<List<Char>> {
  if size == 0 { return [[]] }
  all_texts(characters, size - 1).flat_map(text => characters.map(character => text + [character]))
}

test "every short text agrees with the plain version" {
  set_time_limit(120s)
  gaps = Gaps {}
  alphabet = gaps.alphabet()
  for text in all_texts([lam, alef, fatha, kasra, shadda, '1', '2', '.'], 4) {
    expect_plain(gaps, alphabet, text)
  }
}

test "every short stack is refused as the plain version says, whatever is missing" {
  set_time_limit(120s)
  stacked = [fatha, kasra, shadda]
  uses = [(beh, Role.shape(:isolated)), (dal, Role.shape(:isolated))]
    + stacked.map(mark => (mark, Role.mark))
  forms = uses.filter_map(use => roles.find(use))
  gaps = Gaps { forms: [each(forms)], anchors: [each(forms), each(forms)] }
  alphabet = gaps.alphabet()
  for marks in all_texts(stacked, 3) { expect_plain(gaps, alphabet, [beh] + marks) }
}
