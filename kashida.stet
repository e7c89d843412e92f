// Picks one join in each word to lengthen, which is that word's kashida.

// All that the choice knows of a letter. It has a rank if its join to the next letter is open,
// which means that it could take some width.
pub data Slot { is_space: Bool, rank: u16? }

// Whether there's no space after letter `from`, up to and including letter `to`.
spec fn is_one_word(slots: [Slot], from: Int, to: Int) -> Bool {
  every i in from + 1..=to { not slots[i].is_space }
}

pub spec fn are_in_separate_words(slots: [Slot], picked: [Bool]) -> Bool {
  every j in 0..slots.size {
    every i in 0..j {
      if picked[i] and picked[j] { not is_one_word(slots, i, j) }
    }
  }
}

// Returns, for each letter, whether it has its word's last open join.
pub fn last_joins(slots: [Slot]) -> List<Bool> {
  claim result.size == slots.size
  claim every i, is_picked in result { is_picked == is_last(slots, i) }
  claim are_in_separate_words(slots, result)

  best_joins(slots.map(slot => Slot { ..slot, rank: slot.rank.map(_ => u16(0)) }))
}

spec fn is_last(slots: [Slot], i: Int) -> Bool {
  slots[i].rank is not none
    and every j in i + 1..slots.size { slots[j].rank is none or not is_one_word(slots, i, j) }
}

// Returns, for each letter, whether it has its word's best join. That's the last of those that have
// the word's lowest rank.
pub fn best_joins(slots: [Slot]) -> List<Bool> {
  claim result.size == slots.size
  claim every i, is_picked in result { is_picked == is_best(slots, i) }
  claim are_in_separate_words(slots, result)

  var picked = List.filled(slots.size, false), best: (Size, u16)? = none
  spec var start = 0
  for i, slot in slots {
    // The word that's being read began at `start`, and just its best join so far is picked.
    invariant picked.size == slots.size
      and (start == 0 or (0 < start < i and slots[start].is_space))
    invariant is_one_word(slots, start, i - 1)
    invariant every j in start..slots.size { picked[j] == (best is some((at, _)) and at == j) }
    invariant if best is some((at, lowest)) {
      start <= at < i and slots[at].rank == lowest and every j in start..i {
        if slots[j].rank is some(other) { lowest < other or (lowest == other and j <= at) }
      }
    } else {
      every j in start..i { slots[j].rank is none }
    }

    // The words before it are done.
    invariant every j in 0..start { picked[j] == is_best(slots, j) }

    if slot.is_space {
      best = none
      spec start = i
    }

    rank = slot.rank else continue
    if best is some((earlier, lowest)) {
      if lowest < rank { continue }
      picked[earlier] = false
    }

    picked[i] = true
    best = (i, rank)
  }

  picked
}

spec fn is_best(slots: [Slot], i: Int) -> Bool {
  slots[i].rank is some(rank) and every j, slot in slots {
    if slot.rank is some(other) {
      (if j < i and is_one_word(slots, j, i) { rank <= other })
        and (if i < j and is_one_word(slots, i, j) { rank < other })
    }
  }
}

// A word's best join never runs out of room if a worse one is picked in its place. Returns those of
// the picked joins that no such one is preferred to.
pub fn not_outranked(slots: [Slot], picked: [Bool]) -> List<Bool> {
  require picked.size == slots.size
  claim result.size == slots.size
  claim every i, is_kept in result {
    is_kept
      == (picked[i] and slots[i].rank is some(rank) and every j, slot in slots {
        if is_best(slots, j) and not picked[j] and slot.rank is some(other) { rank <= other }
      })
  }

  best = best_joins(slots)
  var lowest = u16.max_value()
  for i, slot in slots {
    invariant every j in 0..i {
      if best[j] and not picked[j] and slots[j].rank is some(other) { lowest <= other }
    }

    if best[i] and not picked[i] and slot.rank is some(rank) { lowest = min(lowest, rank) }
  }

  List.filled_by(slots.size, i => picked[i] and slots[i].rank is some(rank) and rank <= lowest)
}
