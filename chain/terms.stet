// The terms in which the chain's claims are stated. None of this runs.

part of chain

// ---- Placing letters

// Whether a chain has just these glyphs and marks, with each mark placed from its own letter.
spec fn Chain.is_chain_of(self, spelling: Spelling) -> Bool {
  Spelling { glyphs, marks, letter_at } = spelling
  @letters.size == glyphs.size
    and marks.size == glyphs.size
    and @letter_at == letter_at
    and (every i, glyph in glyphs { identical(@letters[i].shape, glyph.shape) })
    and (every i, glyph in glyphs { @spaces[i] == glyph.is_space })
    and (every i, letter in @letters { are_moved(@marks[i], marks[i], letter.origin) })
    and every i in 0..glyphs.size - 1 {
      if glyphs[i].exit is some(exit) and glyphs[i + 1].entry is some(entry) {
        @joins[i] is some(join)
          and lands_on(exit, @letters[i], join.spot)
          and lands_on(entry, @letters[i + 1], join.spot)
          and join.stretch == glyphs[i].stretch
          and join.strokes == glyphs[i].strokes
      } else {
        @joins[i] is none
      }
    }
}

spec fn are_moved(placed: [Letter], given: [Letter], way: Spot) -> Bool {
  placed.size == given.size and every i, mark in given {
    identical(placed[i].shape, mark.shape) and lands_on(way, mark, placed[i].origin)
  }
}

// Whether a point of a letter's form is at a spot of the line.
spec fn lands_on(point: Spot, letter: Letter, spot: Spot) -> Bool {
  letter.origin.x + point.x == spot.x and letter.origin.y + point.y == spot.y
}

spec fn Chain.letter_starting(self, position: Int) -> Size? {
  if 0 <= position < @letter_at.size { @letter_at[position] } else { none }
}

spec fn Chain.has_join_at(self, position: Int) -> Bool {
  @letter_starting(position) is some(i) and @joins[i] is not none
}

// ---- Sharing the spare width

spec fn Chain.holds_cuts(self, cuts: [List<Cut>]) -> Bool {
  every i, found in cuts {
    every cut in found {
      i + 1 < @letters.size and cut.is_in_letters(@letters[i], @letters[i + 1])
    }
  }
}

// Whether only permitted joins are lengthened, and by no more than their limits.
spec fn Chain.is_permitted(self, lengths: [Int]) -> Bool {
  lengths.size == @joins.size and every i, cells in lengths {
    cells == 0
      or (cells > 0 and @joins[i]?.stretch is some(stretch) and allows(stretch, cells, @scale))
  }
}

// Whether a number of cells is within a join's limit, which is in font units.
spec fn allows(stretch: Stretch, cells: Int, scale: Scale) -> Bool {
  units = stretch.limit else return true
  cells * scale.units_per_em <= Int(units) * scale.pixels_per_em * 16
}

// Whether a permitted join has a cut, and its own limit allows another cell, whatever the rest of
// its word has.
spec fn Chain.is_under_limit(self, i: Int, cuts: [List<Cut>], lengths: [Int]) -> Bool {
  cuts[i].size > 0 and @joins[i]?.stretch is some(open) and allows(open, lengths[i] + 1, @scale)
}

// Whether the joins of a later rank than this one got nothing, and none of its own rank is more
// than a cell ahead of it. Only an earlier one may be ahead at all.
spec fn Chain.has_fair_share(self, i: Int, lengths: [Int]) -> Bool {
  every j, cells in lengths {
    if @joins[i]?.stretch is some(open) and @joins[j]?.stretch is some(other) {
      (if other.rank > open.rank { cells == 0 })
        and (if other.rank == open.rank { cells <= lengths[i] + Int(j < i) })
    }
  }
}

// Whether lengths keep every rule, and use as many of the spare cells as the joins can take.
spec fn Chain.is_shared(self, cuts: [List<Cut>], lengths: [Int], spare: Int) -> Bool {
  @is_permitted(lengths)
    and lengths.sum() <= spare
    and (every i, cells in lengths { cells == 0 or cuts[i].size > 0 })
    and every i in 0..lengths.size {
      if @is_under_limit(i, cuts, lengths) {
        lengths.sum() == spare and @has_fair_share(i, lengths)
      }
    }
}

// ---- Words and the order of preference

// Whether no word has more than one lengthened join.
spec fn Chain.is_one_per_word(self, lengths: [Int]) -> Bool {
  every j in 0..lengths.size {
    every i in 0..j {
      if lengths[i] > 0 and lengths[j] > 0 { @has_space_between(i, j) }
    }
  }
}

// Whether the joins after these two letters are in different words.
spec fn Chain.has_space_between(self, first: Int, second: Int) -> Bool {
  any i in first + 1..=second { @spaces[i] }
}

// Whether a join is under its limit, and its word would let it be lengthened. This is what room
// means in NOTES.md's rule 3.
spec fn Chain.has_room_in_word(
  self,
  i: Int,
  kashidas: Kashidas,
  cuts: [List<Cut>],
  lengths: [Int],
) -> Bool {
  @is_under_limit(i, cuts, lengths)
    and (kashidas is :any_number or not @is_shut_out(i, cuts, lengths))
}

// Whether a join's word has a kashida that's at its limit, and the join isn't preferred to that.
spec fn Chain.is_shut_out(self, i: Int, cuts: [List<Cut>], lengths: [Int]) -> Bool {
  any k, cells in lengths {
    cells > 0
      and not @is_under_limit(k, cuts, lengths)
      and not @has_space_between(min(i, k), max(i, k))
      and @is_no_later(k, i)
  }
}

// Whether one permitted join's rank is no later than another's.
spec fn Chain.is_no_later(self, first: Int, second: Int) -> Bool {
  @joins[first]?.stretch is some(a) and @joins[second]?.stretch is some(b) and a.rank <= b.rank
}

// Whether no join is lengthened while one of a lower rank could take another cell.
spec fn Chain.keeps_preference(
  self,
  kashidas: Kashidas,
  cuts: [List<Cut>],
  lengths: [Int],
) -> Bool {
  every i in 0..lengths.size {
    every j, cells in lengths {
      if cells > 0
          and @has_room_in_word(i, kashidas, cuts, lengths)
          and @joins[i]?.stretch is some(open)
          and @joins[j]?.stretch is some(other) {
        other.rank <= open.rank
      }
    }
  }
}

// Whether a line is `target` cells wide, or else no join could take more.
spec fn Chain.leaves_no_room(
  self,
  kashidas: Kashidas,
  cuts: [List<Cut>],
  lengths: [Int],
  target: Int,
) -> Bool {
  every i in 0..lengths.size {
    if @has_room_in_word(i, kashidas, cuts, lengths) { @width_with(lengths) == target }
  }
}

// ---- What a line is made of

spec fn line_in(fit: Fit) -> Line {
  match fit {
    :exact(line) | :short(line, _) | :over(line, _) => line
  }
}

// Whether a line has each letter where the chain put it, these patches, and nothing else.
spec fn Chain.is_unlengthened(self, line: Line, patches: [List<Ribbon>]) -> Bool {
  line.fine_width == @fine_width and @is_made_of(line, patches, List.filled(@letters.size, 0), 0)
}

// Whether a line is the chain with `lengths[i]` cells after each letter i, and no margin at either
// end.
spec fn Chain.is_lengthened(self, line: Line, ribbons: [List<Ribbon>], lengths: [Int]) -> Bool {
  ends = extent(@body, @letters, @marks, lengths)
  line.fine_width == ends.end - ends.start and @is_made_of(line, ribbons, lengths, ends.end)
}

// Whether a line has the pieces for each letter, and nothing else.
spec fn Chain.is_made_of(
  self,
  line: Line,
  ribbons: [List<Ribbon>],
  lengths: [Int],
  right: Int,
) -> Bool {
  pieces = pieces_of(line)
  (every i in 0..@letters.size { @has_pieces_for(i, pieces, ribbons, lengths, right) })
    and every piece in pieces {
      any i in 0..@letters.size { @is_piece_for(i, piece, ribbons, lengths, right) }
    }
}

// A letter moves left by all that's added before it. So do its marks, and the ribbons after it.
// Then they're all placed from the line's `right` end.
spec fn Chain.has_pieces_for(
  self,
  i: Int,
  pieces: [Piece],
  ribbons: [List<Ribbon>],
  lengths: [Int],
  right: Int,
) -> Bool {
  shift = right + lengths[..i].sum()
  has_letter(pieces, @letters[i], shift)
    and (every mark in @marks[i] { has_letter(pieces, mark, shift) })
    and every ribbon in ribbons[i] {
      any piece in pieces { piece.is_ribbon(ribbon, shift) }
    }
}

spec fn has_letter(pieces: [Piece], letter: Letter, shift: Int) -> Bool {
  letter.shape.bounds is none or any piece in pieces { piece.is_letter(letter, shift) }
}

spec fn Chain.is_piece_for(
  self,
  i: Int,
  piece: Piece,
  ribbons: [List<Ribbon>],
  lengths: [Int],
  right: Int,
) -> Bool {
  shift = right + lengths[..i].sum()
  piece.is_letter(@letters[i], shift)
    or (any mark in @marks[i] { piece.is_letter(mark, shift) })
    or any ribbon in ribbons[i] { piece.is_ribbon(ribbon, shift) }
}

// Whether a ribbon stays within the columns that letter i and the next take up, once they're parted
// by `length` cells.
spec fn Chain.holds_ribbon(self, i: Int, ribbon: Ribbon, length: Int) -> Bool {
  i + 1 < @letters.size and ribbon.is_amid(@letters[i], @letters[i + 1], length)
}
