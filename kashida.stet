// Picks one join in each word to lengthen, which is that word's kashida.

// All that the choice knows of a letter.
pub type Slot =
  // It ends a word, and joins nothing.
  | space
  // It has no join to the next letter, or one that could take no width.
  | fixed
  // Its join could take some width, and has this rank.
  | open(u16)

// Returns, for each letter, whether it has its word's last open join.
pub fn last_joins(slots: [Slot]) -> List<Bool> {
  var picked = List.filled(slots.size, false), best: Size? = none
  for i, slot in slots {
    if slot is :space { best = none }
    if slot is not :open(_) { continue }
    if best is some(earlier) { picked[earlier] = false }
    picked[i] = true
    best = i
  }

  picked
}
