// Picks one join in each word to lengthen, which is that word's kashida.

// All that the choice knows of a letter. It has a rank if its join to the next letter is open,
// which means that it could take some width.
pub data Slot { is_space: Bool, rank: u16? }

// Whether there's no space after letter `from`, up to and including letter `to`.
spec fn is_one_word(slots: [Slot], from: Int, to: Int) -> Bool {
  every i in from + 1..=to { not slots[i].is_space }
}

pub spec fn share_a_word(slots: [Slot], i: Int, j: Int) -> Bool {
  is_one_word(slots, min(i, j), max(i, j))
}

spec fn are_in_separate_words(slots: [Slot], picked: [Bool]) -> Bool {
  every j in 0..slots.size {
    every i in 0..j {
      if picked[i] and picked[j] { not is_one_word(slots, i, j) }
    }
  }
}

// Whether just one open join is picked in each word that has any, and nothing else is.
pub spec fn are_kashidas(slots: [Slot], picked: [Bool]) -> Bool {
  are_in_separate_words(slots, picked) and every i, slot in slots {
    if slot.rank is none { not picked[i] } else { has_pick(slots, picked, i, slots.size) }
  }
}

// Whether one of the first `count` letters is picked, and is in letter i's word.
spec fn has_pick(slots: [Slot], picked: [Bool], i: Int, count: Int) -> Bool {
  any k in 0..count { picked[k] and share_a_word(slots, i, k) }
}

// Returns, for each letter, whether it has its word's last open join.
pub fn last_joins(slots: [Slot]) -> List<Bool> {
  claim result.size == slots.size
  claim every i, is_picked in result { is_picked == is_last(slots, i) }
  claim are_kashidas(slots, result)

  best_joins(slots.map(slot => Slot { ..slot, rank: slot.rank.map(_ => u16(0)) }))
}

spec fn is_last(slots: [Slot], i: Int) -> Bool {
  slots[i].rank is not none
    and every j in i + 1..slots.size { slots[j].rank is none or not is_one_word(slots, i, j) }
}

// Returns, for each letter, whether it has its word's best join. That's the last of those that have
// the word's lowest rank.
pub fn best_joins(slots: [Slot]) -> List<Bool> {
  claim result.size == slots.size
  claim every i, is_picked in result { is_picked == is_best(slots, i) }
  claim every i in 0..slots.size { not is_passed_over(slots, result, i) }
  claim are_kashidas(slots, result)

  var picked = List.filled(slots.size, false), best: (Size, u16)? = none
  spec var start = 0
  for i, slot in slots {
    // The word that's being read began at `start`, and just its best join so far is picked.
    invariant picked.size == slots.size
      and (start == 0 or (0 < start < i and slots[start].is_space))
    invariant is_one_word(slots, start, i - 1)
    invariant every j in start..slots.size { picked[j] == (best is some((at, _)) and at == j) }
    invariant if best is some((at, lowest)) {
      start <= at < i and slots[at].rank == lowest and every j in start..i {
        if slots[j].rank is some(other) { lowest < other or (lowest == other and j <= at) }
      }
    } else {
      every j in start..i { slots[j].rank is none }
    }

    // The words before it are done.
    invariant every j in 0..start { picked[j] == is_best(slots, j) }

    if slot.is_space {
      best = none
      spec start = i
    }

    rank = slot.rank else continue
    if best is some((earlier, lowest)) {
      if lowest < rank { continue }
      picked[earlier] = false
    }

    picked[i] = true
    best = (i, rank)
  }

  picked
}

spec fn is_best(slots: [Slot], i: Int) -> Bool {
  slots[i].rank is some(rank) and every j, slot in slots {
    if slot.rank is some(other) {
      (if j < i and is_one_word(slots, j, i) { rank <= other })
        and (if i < j and is_one_word(slots, i, j) { rank < other })
    }
  }
}

// Whether a join is preferred to the one that's picked in its word.
pub spec fn is_passed_over(slots: [Slot], picked: [Bool], i: Int) -> Bool {
  slots[i].rank is some(rank) and any k, slot in slots {
    picked[k] and share_a_word(slots, i, k) and slot.rank is some(other) and rank < other
  }
}

// A join that's preferred to its word's last one never runs out of room, if that's the kashida.
// Returns the lowest rank of those, or none if there aren't any.
pub fn rank_passed_over(slots: [Slot], last: [Bool]) -> u16? {
  proved require last == last_joins(slots)
  claim every i, slot in slots {
    if is_passed_over(slots, last, i) and slot.rank is some(rank) {
      result is some(lowest) and lowest <= rank
    }
  }

  claim if result is some(lowest) {
    any i, slot in slots { is_passed_over(slots, last, i) and slot.rank == lowest }
  }

  best = best_joins(slots)
  prove every i in 0..slots.size {
    if best[i] and not last[i] { is_passed_over(slots, last, i) }
  }

  prove every i, slot in slots {
    if is_passed_over(slots, last, i) and slot.rank is some(rank) {
      any k in 0..slots.size {
        best[k] and not last[k] and slots[k].rank is some(other) and other <= rank
      }
    }
  }

  var lowest: u16? = none
  for i, slot in slots {
    invariant every j in 0..i {
      if best[j] and not last[j] and slots[j].rank is some(other) {
        lowest is some(rank) and rank <= other
      }
    }

    invariant lowest is none
      or any j in 0..i { best[j] and not last[j] and slots[j].rank == lowest }

    if best[i] and not last[i] and slot.rank is some(rank) { lowest = min(lowest else rank, rank) }
  }

  lowest
}
