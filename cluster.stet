// Divides a text into the parts that each take one form, and puts them in order.

import ./script { is_alef, is_digit, is_mark, is_separator, lam }

// What one form stands for: a character, or a lam and the alef after it.
pub data Sign { character: Char, alef: Char? = none }

// A sign, and where its characters are in the text. Each may have vowel marks after it.
pub data Cluster { sign: Sign, start: Size, alef_at: Size? = none }

// Returns a text's clusters in the order that they were typed.
pub fn clusters_of(text: [Char]) -> List<Cluster> {
  claim divides(result, text, text.size)
  claim result.map(cluster => cluster.sign) == signs_of(text)

  var clusters = List<Cluster>()
  for position, character in text {
    if is_mark(character) { continue }
    if is_alef(character)
        and edit clusters.last() is some(last)
        and last.sign == (Sign { character: lam }) {
      last.sign.alef = character
      last.alef_at = position
    } else {
      clusters.push(Cluster { sign: Sign { character }, start: position })
    }
  }

  clusters
}

// Whether each character before `end` is in just one of some clusters, unless it's a mark. They're
// in order, and no lam is parted from the alef after it.
pub spec fn divides(clusters: [Cluster], text: [Char], end: Int) -> Bool {
  end <= text.size
    and (every cluster in clusters { cluster.last() < end and cluster.is_in(text) })
    and (every j in 0..clusters.size {
      every i in 0..j { clusters[i].last() < clusters[j].start }
    })
    and (every i in 1..clusters.size {
      not (is_bare_lam(clusters[i - 1].sign) and is_alef(clusters[i].sign.character))
    })
    and every position in 0..end {
      is_mark(text[position])
        or any cluster in clusters { cluster.start == position or cluster.last() == position }
    }
}

spec fn Cluster.last(self) -> Size { @alef_at else @start }

spec fn Cluster.is_in(self, text: [Char]) -> Bool {
  @start <= @last() < text.size
    and text[@start] == @sign.character
    and not is_mark(@sign.character)
    and if @alef_at is some(at) {
      @start < at and @sign.character == lam and @sign.alef == text[at] and is_alef(text[at])
    } else {
      @sign.alef is none
    }
}

spec fn is_bare_lam(sign: Sign) -> Bool { sign.character == lam and sign.alef is none }

pub spec fn signs_of(text: [Char]) -> [Sign] {
  character = text.last() else return []
  before = signs_of(text[..text.size - 1])
  if is_mark(character) { return before }
  if is_alef(character) and before.last() is some(last) and is_bare_lam(last) {
    before[..before.size - 1] + [Sign { character: lam, alef: character }]
  } else {
    before + [Sign { character }]
  }
}

// Shapes, joins and order depend on nothing else of a text, so its marks can't change them.
pub proof fn marks_change_no_sign(text: [Char]) {
  claim signs_of(text) == signs_of(text.filter(character => not is_mark(character)))

  if text.size > 0 { marks_change_no_sign(text[..text.size - 1]) }
}

// Returns the signs' indexes from right to left. That's how they were typed, except that each
// number is reversed. So it also gives each sign's place from the right.
pub fn right_to_left(signs: [Sign]) -> List<Size> {
  claim result.size == signs.size and is_ordered(result, signs)

  var order = List<Size>()
  while order.size < signs.size {
    invariant is_break(signs, order.size)

    start = order.size
    end = run_end(signs, start)
    order.append(List.filled_by(end - start, i => end - 1 - i))
  }

  order
}

// Whether each of the first few signs has a place of its own, and has only moved if it's in a
// number, where it's just right of the one typed before it.
pub spec fn is_ordered(order: [Size], signs: [Sign]) -> Bool {
  order.size <= signs.size and every i, place in order {
    place < order.size
      and order[place] == i
      and (is_break(signs, i) or place == order[i - 1] - 1)
      and every between in min(i, place) + 1..=max(i, place) { not is_break(signs, between) }
  }
}

pub proof fn only_numbers_move(order: [Size], signs: [Sign], i: Size) {
  require order.size == signs.size and is_ordered(order, signs) and i + 1 < signs.size
  claim is_digit(signs[i].character)
    or is_digit(signs[i + 1].character)
    or (order[i] == i and order[i + 1] == i + 1)
}

// Whether a sign isn't in the same number as the one before it.
spec fn is_break(signs: [Sign], i: Int) -> Bool {
  not (is_numeral(signs, i - 1) and is_numeral(signs, i))
}

spec fn is_numeral(signs: [Sign], i: Int) -> Bool {
  has_digit(signs, i)
    or (has_digit(signs, i - 1) and has_digit(signs, i + 1) and is_separator(signs[i].character))
}

spec fn has_digit(signs: [Sign], i: Int) -> Bool {
  0 <= i < signs.size and is_digit(signs[i].character)
}

// Returns the end of the number that starts here, or else of this one sign.
fn run_end(signs: [Sign], start: Size) -> Size {
  require start < signs.size
  claim start < result <= signs.size and is_break(signs, result)
  claim every i in start + 1..result { not is_break(signs, i) }

  var end = start + 1
  if not is_in_number(signs, start) { return end }
  while end < signs.size and is_in_number(signs, end) { end += 1 }
  end
}

fn is_in_number(signs: [Sign], i: Size) -> Bool {
  claim result == is_numeral(signs, i)

  if is_digit(signs[i].character) { return true }
  is_separator(signs[i].character)
    and 0 < i < signs.size - 1
    and is_digit(signs[i - 1].character)
    and is_digit(signs[i + 1].character)
}
