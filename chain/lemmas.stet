// The steps that the prover needs for the chain's claims. None of this runs.

part of chain

// If the kashidas share the width fairly, and none is lengthened before a join that's passed over,
// then no other join has room while it's needed.
proof fn Chain.kashidas_suffice(
  self,
  cuts: [List<Cut>],
  picked: [Bool],
  lengths: [Int],
  target: Int,
) {
  require cuts.size == @joins.size and picked.size == @joins.size and @is_permitted(lengths)

  spec slots = @slots(cuts)

  require are_kashidas(slots, picked) and every i, cells in lengths { cells == 0 or picked[i] }
  require every i in 0..lengths.size {
    if picked[i] and @is_under_limit(i, cuts, lengths) {
      @width_with(lengths) == target and @has_fair_share(i, lengths)
    }
  }

  require @keeps_preference(:one_per_word, cuts, lengths)
    or every i in 0..lengths.size { not is_passed_over(slots, picked, i) }

  claim @keeps_preference(:one_per_word, cuts, lengths)
  claim @leaves_no_room(:one_per_word, cuts, lengths, target)
  claim @is_one_per_word(lengths)

  @kashidas_decide(cuts, picked, lengths)
}

// With one join picked in each word, any join has room if it's preferred to its word's kashida, and
// otherwise only if that's under its limit.
proof fn Chain.kashidas_decide(self, cuts: [List<Cut>], picked: [Bool], lengths: [Int]) {
  require cuts.size == @joins.size and picked.size == @joins.size and @is_permitted(lengths)

  spec slots = @slots(cuts)

  require are_kashidas(slots, picked) and every i, cells in lengths { cells == 0 or picked[i] }

  claim every i in 0..lengths.size {
    if is_passed_over(slots, picked, i) {
      @has_room_in_word(i, :one_per_word, cuts, lengths)
    } else if @has_room_in_word(i, :one_per_word, cuts, lengths) {
      any k in 0..lengths.size {
        picked[k] and @is_under_limit(k, cuts, lengths) and @is_no_later(k, i)
      }
    }
  }

  prove every i in 0..slots.size {
    every k in 0..slots.size {
      share_a_word(slots, i, k) == not @has_space_between(min(i, k), max(i, k))
    }
  }
}

// With more cells to share, no join gets fewer.
proof fn Chain.no_join_shrinks(
  self,
  cuts: [List<Cut>],
  fewer: [Int],
  low: Int,
  more: [Int],
  high: Int,
) {
  require cuts.size == @joins.size and low <= high
  require @is_shared(cuts, fewer, low) and @is_shared(cuts, more, high)
  claim is_nowhere_longer(fewer, more) and more.sum() - fewer.sum() <= high - low

  // One join can't grow while another shrinks, or one of them wouldn't have had its fair share.
  prove is_nowhere_longer(fewer, more) or is_nowhere_longer(more, fewer)
}

// A ribbon that's within its two letters' columns is within the line's.
proof fn Chain.ribbon_is_inside(self, i: Size, ribbon: Ribbon, lengths: [Int], ends: Span) {
  require i < lengths.size
    and lengths.size == @letters.size
    and lengths[i] >= 0
    and @holds_ribbon(i, ribbon, lengths[i])
  require holds_line(ends.start, ends.end, @body, @letters, @marks, lengths)
  claim ribbon.is_within(ends.start + lengths[..i].sum(), ends.end + lengths[..i].sum())
}
