// Puts a line together from its letters, their marks, and the bars and patches between them.

part of chain

// Returns the ribbons after each letter: a bar from each of its cuts if the join is lengthened, and
// the patches.
fn Chain.ribbons_for(self, cuts: [List<Cut>], lengths: [Int]) -> List<List<Ribbon>> {
  claim result.size == @joins.size
  claim every i, ribbons in result {
    ribbons == drawn_out(cuts[i], lengths[i]) + @patches_after(i, lengths[i])
  }

  List.filled_by(@joins.size, i => drawn_out(cuts[i], lengths[i]) + @patches_after(i, lengths[i]))
}

fn drawn_out(cuts: [Cut], length: Int) -> List<Ribbon> {
  claim result.size == if length > 0 { cuts.size } else { 0 }
  claim every i, bar in result { cuts[i].has_bar(bar, length) }

  if length > 0 { cuts.map(cut => cut.bar(length)) } else { [] }
}

// Returns the patches after each letter, if no join is lengthened.
fn Chain.patches(self) -> List<List<Ribbon>> {
  List.filled_by(@joins.size, position => @patches_after(position, 0))
}

// Returns the patches between a letter and the next one, if their join gets `length` cells.
fn Chain.patches_after(self, position: Size, length: Int) -> List<Ribbon> {
  claim every patch in result {
    @joins[position] is not none
      and patch.is_amid(@letters[position], @letters[position + 1], length)
  }

  join = @joins[position] else return []
  join.patches(@letters[position], @letters[position + 1], length)
}

// Returns the line between `ends`, with `lengths[i]` cells and `ribbons[i]` after each letter i.
// Letters move by whole cells, so each keeps the very cells that its cuts were found from.
fn Chain.line_of(self, ribbons: [List<Ribbon>], lengths: [Int], ends: Span) -> Line {
  require lengths.size == @letters.size
  proved require holds_line(ends.start, ends.end, @body, @letters, @marks, lengths)
  proved require ribbons.size == lengths.size and every i, cells in lengths {
    cells >= 0 and every ribbon in ribbons[i] { @holds_ribbon(i, ribbon, cells) }
  }

  claim @is_made_of(result, ribbons, lengths, ends.end)
  claim result.fine_width == ends.end - ends.start
  claim result.width == result.fine_width.ceil_div(16)
  claim holds_its_ink(result)

  fine_width: Size = ends.end - ends.start
  var pieces = List<Piece>(), shift = ends.end
  for i, length in lengths {
    invariant shift == ends.end + lengths[..i].sum()
    invariant every piece in pieces { piece.fits_width(fine_width) }
    invariant every j in 0..i { @has_pieces_for(j, pieces, ribbons, lengths, ends.end) }
    invariant every piece in pieces {
      any j in 0..i { @is_piece_for(j, piece, ribbons, lengths, ends.end) }
    }

    if letter_piece(@letters[i], shift) is some(piece) { pieces.push(piece) }
    pieces.append(@marks[i].filter_map(mark => letter_piece(mark, shift)))
    prove every ribbon in ribbons[i] { ribbon.is_within(shift - fine_width, shift) } by {
      @ribbon_is_inside(i, ribbon, lengths, ends)
    }

    pieces.append(ribbons[i].map(ribbon => ribbon_piece(ribbon, shift)))
    shift += length
  }

  new_line(pieces, fine_width)
}
