// Chooses which joins share the spare width: all that are permitted, or else one in each word.

part of chain

// Returns the cuts after each letter, if its join is one of those that share the spare width.
fn Chain.chosen_cuts(self, kashidas: Kashidas, target: Cells) -> List<List<Cut>> {
  require @fine_width <= target

  spec all = @permitted_cuts()
  claim result.size == @joins.size and @holds_cuts(result)
  claim every i, found in result { found.is_empty() or found == all[i] }
  claim @keeps_preference(kashidas, all, @lengths_to_fill(result, target))
  claim if kashidas is :one_per_word {
    @is_one_per_word(@lengths_to_fill(result, target))
  } else {
    result == all
  }

  claim @leaves_no_room(kashidas, all, @lengths_to_fill(result, target), target)

  // Only the order of preference can take a kashida off its word's last open join.
  claim if kashidas is :one_per_word {
    slots = @slots(all)
    result == only(
      all,
      if @last_joins_keep_order(all, target) { last_joins(slots) } else { best_joins(slots) },
    )
  }

  cuts = @permitted_cuts()
  if kashidas is :any_number { return cuts }

  slots = @slots(cuts)
  picked = if @last_joins_keep_order(cuts, target) { last_joins(slots) } else { best_joins(slots) }
  chosen = only(cuts, picked)
  prove if @lengths_to_fill(chosen, target) returns lengths {
    @keeps_preference(kashidas, cuts, lengths)
      and @leaves_no_room(kashidas, cuts, lengths, target)
      and @is_one_per_word(lengths)
  } by {
    @kashidas_suffice(cuts, picked, @lengths_to_fill(chosen, target), target)
  }

  chosen
}

// Returns the cuts after each letter, if its join may be lengthened.
fn Chain.permitted_cuts(self) -> List<List<Cut>> {
  claim result.size == @joins.size
  claim @holds_cuts(result)
  claim every i, cuts in result {
    if @joins[i] is some(join) and join.stretch is not none {
      cuts == join.cuts(@letters[i], @letters[i + 1])
    } else {
      cuts.is_empty()
    }
  }

  List.filled_by(@joins.size, i => {
    if @joins[i] is some(join) and join.stretch is not none {
      join.cuts(@letters[i], @letters[i + 1])
    } else {
      []
    }
  })
}

// Whether filling the line from each word's last join would pass over no preferred one.
fn Chain.last_joins_keep_order(self, cuts: [List<Cut>], target: Cells) -> Bool {
  require cuts.size == @joins.size and @fine_width <= target
  claim {
    lengths = @lengths_to_fill(only(cuts, last_joins(@slots(cuts))), target)
    result == @keeps_preference(:one_per_word, cuts, lengths)
  }

  slots = @slots(cuts)
  last = last_joins(slots)
  chosen = only(cuts, last)
  lengths = @lengths_to_fill(chosen, target)
  proof @kashidas_decide(cuts, last, lengths)
  prove every i in 0..lengths.size {
    if last[i] and @is_under_limit(i, cuts, lengths) { @has_fair_share(i, lengths) }
  }

  lowest = rank_passed_over(slots, last) else return true
  for i, slot in slots {
    invariant every j in 0..i {
      if lengths[j] > 0 and slots[j].rank is some(rank) { rank <= lowest }
    }

    if lengths[i] > 0 and slot.rank is some(rank) and rank > lowest { return false }
  }

  true
}

// Returns what kashida.stet needs to know of each letter.
fn Chain.slots(self, cuts: [List<Cut>]) -> List<Slot> {
  require cuts.size == @joins.size
  claim result.size == @joins.size
  claim every i, slot in result {
    slot.is_space == @spaces[i]
      and if cuts[i].size > 0 and @joins[i]?.stretch is some(open) and allows(open, 1, @scale) {
        slot.rank == open.rank
      } else {
        slot.rank is none
      }
  }

  List.filled_by(@joins.size, i => {
    Room { rank, limit } = @room_after(i, cuts)
    Slot { is_space: @spaces[i], rank: if limit > 0 { rank } else { none } }
  })
}

// Keeps the cuts of the picked joins, and gives the others none.
fn only(cuts: [List<Cut>], picked: [Bool]) -> List<List<Cut>> {
  List.filled_by(cuts.size, i => if picked[i] { cuts[i] } else { [] })
}
