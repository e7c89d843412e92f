// Divides a text into the parts that each take one form, and puts them in order.

import ./script { is_alef, is_digit, is_mark, is_separator, lam }

// What one form stands for: a character, or a lam and the alef after it.
pub data Sign { character: Char, alef: Char? = none }

// A sign, and where its characters are in the text. Each may have vowel marks after it.
pub data Cluster { sign: Sign, start: Size, alef_at: Size? = none }

// Returns a text's clusters in the order that they were typed.
pub fn clusters_of(text: [Char]) -> List<Cluster> {
  var clusters = List<Cluster>()
  for position, character in text {
    if is_mark(character) { continue }
    if is_alef(character)
        and edit clusters.last() is some(last)
        and last.sign == (Sign { character: lam }) {
      last.sign.alef = character
      last.alef_at = position
    } else {
      clusters.push(Cluster { sign: Sign { character }, start: position })
    }
  }

  clusters
}

// Returns the signs' indexes from right to left. That's how they were typed, except that each
// number is reversed. So it also gives each sign's place from the right.
pub fn right_to_left(signs: [Sign]) -> List<Size> {
  var order = List<Size>()
  while order.size < signs.size {
    start = order.size
    end = run_end(signs, start)
    order.append(List.filled_by(end - start, i => end - 1 - i))
  }

  order
}

// Returns the end of the number that starts here, or else of this one sign.
fn run_end(signs: [Sign], start: Size) -> Size {
  var end = start + 1
  if not is_in_number(signs, start) { return end }
  while end < signs.size and is_in_number(signs, end) { end += 1 }
  end
}

fn is_in_number(signs: [Sign], i: Size) -> Bool {
  if is_digit(signs[i].character) { return true }
  is_separator(signs[i].character)
    and 0 < i < signs.size - 1
    and is_digit(signs[i - 1].character)
    and is_digit(signs[i + 1].character)
}
