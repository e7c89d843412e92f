// Picks one join in each word to lengthen, which is that word's kashida.

// All that the choice knows of a letter.
pub type Slot =
  // It ends a word, and joins nothing.
  | space
  // It has no join to the next letter, or one that could take no width.
  | fixed
  // Its join could take some width, and has this rank.
  | open(u16)

// Returns, for each letter, whether it has its word's last open join.
pub fn last_joins(slots: [Slot]) -> List<Bool> {
  best_joins(slots.map(slot => if slot is :open(_) { Slot.open(0) } else { slot }))
}

// Returns, for each letter, whether it has its word's best join, and that can be lengthened without
// passing over a preferred one that's left out.
pub fn preferred_joins(slots: [Slot]) -> List<Bool> { not_outranked(slots, best_joins(slots)) }

// A word's best join is the last of those that have its lowest rank.
fn best_joins(slots: [Slot]) -> List<Bool> {
  var picked = List.filled(slots.size, false), best: (Size, u16)? = none
  for i, slot in slots {
    if slot is :space { best = none }
    :open(rank) = slot else continue
    if best is some((earlier, lowest)) {
      if lowest < rank { continue }
      picked[earlier] = false
    }

    picked[i] = true
    best = (i, rank)
  }

  picked
}

// A join that isn't picked never runs out of room. Returns those of the picked joins that no such
// one is preferred to.
pub fn not_outranked(slots: [Slot], picked: [Bool]) -> List<Bool> {
  var lowest = u16.max_value()
  for i, slot in slots {
    if not picked[i] and slot is :open(rank) { lowest = min(lowest, rank) }
  }

  List.filled_by(slots.size, i => picked[i] and slots[i] is :open(rank) and rank <= lowest)
}
