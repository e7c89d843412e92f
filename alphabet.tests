import ./font { Entry, Exit, Form }
import ./helpers { rectangle }

const beh: Char = '\u{628}'

// Each form has just the points for one place, and its number is `Int(place)`.
fn four_forms() -> Font {
  forms = Place.all.map(place => Form {
    outline: rectangle(0, 0, 4, 1),
    width: 4,
    entry: if place is :medial | :final { Entry { x: 4, y: 0 } } else { none },
    exit: if place is :initial | :medial { Exit { x: 0, y: 0 } } else { none },
  })

  Font.new(forms, 1, 1)
}

fn only(place: Place, form: Int) -> Shapes {
  match place {
    :isolated => Shapes { character: beh, isolated: form }
    :initial => Shapes { character: beh, initial: form }
    :medial => Shapes { character: beh, medial: form }
    :final => Shapes { character: beh, final: form }
  }
}

test "a shape's form needs the points for its place, and may have others" {
  (place, made_for) = (each(Place.all), each(Place.all))
  shapes = [only(place, Int(made_for))]
  if place is :initial | :medial and made_for is :isolated | :final {
    expect Alphabet.new(four_forms(), shapes) fails :no_exit(beh, :shape(place))
  } else if place is :medial | :final and made_for is :isolated | :initial {
    expect Alphabet.new(four_forms(), shapes) fails :no_entry(beh, :shape(place))
  } else {
    expect Alphabet.new(four_forms(), shapes).form(beh, :shape(place)) == Int(made_for)
  }
}

test "a shape's form has to be in the font" {
  place = each(Place.all)
  expect Alphabet.new(four_forms(), [only(place, each(-1, 4))]) fails :unknown_form(
    beh,
    :shape(place),
  )
}

test "a shape that's given twice has the later form, and the others are kept" {
  alphabet = Alphabet.new(four_forms(), [only(:isolated, 0), only(:final, 3), only(:isolated, 2)])
  expect Place.all.map(place => alphabet.form(beh, :shape(place))) == [2, none, none, 3]
}

test "a bad alphabet's message names the character and the reason" {
  expect "{BadAlphabet.no_exit(beh, :shape(:medial))}" == "U+0628's medial shape has no exit"
  expect "{BadAlphabet.no_entry(beh, :shape(:final))}" == "U+0628's final shape has no entry"
  expect "{BadAlphabet.unknown_form('/', :shape(:isolated))}"
    == "U+002F's isolated shape isn't in the font"
}

test "a lam-alef's forms have to be in the font, and its final one needs an entry" {
  alef: Char = '\u{622}'
  expect Alphabet.new(four_forms(), [], [LamAlef { alef, isolated: 0, final: 3 }]) succeeds
  expect Alphabet.new(four_forms(), [], [LamAlef { alef, isolated: 4 }]) fails :unknown_form(
    lam,
    :lam_alef(alef, :isolated),
  )
  refusal = BadAlphabet.no_entry(lam, :lam_alef(alef, :final))
  expect Alphabet.new(four_forms(), [], [LamAlef { alef, final: 1 }]) fails refusal
  expect "{refusal}" == "U+0644's final lam-alef with U+0622 has no entry"
}

test "a mark's form has to be in the font, and so does one that's given anchors" {
  character: Char = '\u{64e}'
  form = each(-1, 4)
  expect Alphabet.new(four_forms(), [], marks: [Mark { character, form }]) fails :unknown_form(
    character, :mark,
  )
  refusal = BadAlphabet.anchors_for_unknown_form(form)
  expect Alphabet.new(four_forms(), [], anchors: [Anchors { form }]) fails refusal
  expect "{refusal}" == "form {form} is given anchors, but isn't in the font"
}
