// Places a line's letters and their marks from right to left, with no join lengthened.

part of chain

fn chain_of(spelling: Spelling, scale: Scale) -> Chain {
  proved require spelling.has_scale(scale)
  claim result.scale == scale and result.is_chain_of(spelling)

  Spelling { glyphs, marks: given, letter_at } = spelling
  origins = chain_origins(glyphs)
  room = Span { start: scale.first_cell(min(0, origins.last()?.x else 0)), end: 0 }
  placed = List.filled_by(glyphs.size, i => Letter { shape: glyphs[i].shape, origin: origins[i] })
  (placed_marks, lengths) = (marks_on(placed, given), List.filled(glyphs.size, 0))
  ends = extent(room, placed, placed_marks, lengths)
  prove every i in 0..=lengths.size { lengths[..i].sum() == 0 }
  prove every i, letter in placed { holds_letter(ends.start, ends.end, letter, placed_marks[i]) }

  // The line's right end is where its ink stops hanging over.
  shift = Spot { x: -ends.end * scale.cell(), y: 0 }
  letters = placed.map(letter => letter.moved(shift))
  marks = marks_on(letters, given)
  joins = List.filled_by(glyphs.size, i => join_after(glyphs, i, letters[i].origin))

  // Moving every letter alike keeps each entry point on its join.
  prove every i in 0..glyphs.size - 1 {
    if glyphs[i].exit is not none and glyphs[i + 1].entry is some(entry) {
      joins[i] is some(join) and lands_on(entry, letters[i + 1], join.spot)
    }
  }

  body = Span { start: room.start - ends.end, end: -ends.end }
  spaces = glyphs.map(glyph => glyph.is_space)
  Chain { scale, letters, marks, joins, spaces, letter_at, body, fine_width: ends.end - ends.start }
}

// Places each letter's marks, which are given from its own origin.
fn marks_on(letters: [Letter], marks: [List<Letter>]) -> List<List<Letter>> {
  require marks.size == letters.size
  claim result.size == letters.size
  claim every i, letter in letters { are_moved(result[i], marks[i], letter.origin) }

  List.filled_by(letters.size, i => marks[i].map(mark => mark.moved(letters[i].origin)))
}

// Returns where each glyph's origin goes, if the first one's right side is at x = 0.
fn chain_origins(glyphs: [Glyph]) -> List<Spot> {
  claim result.size == glyphs.size

  // Each entry point lands on the exit point before it.
  claim every i in 1..glyphs.size {
    if glyphs[i - 1].exit is some(exit) and glyphs[i].entry is some(entry) {
      result[i].x + entry.x == result[i - 1].x + exit.x
        and result[i].y + entry.y == result[i - 1].y + exit.y
    } else {
      result[i].x + glyphs[i].width == result[i - 1].x and result[i - 1].y == 0
    }
  }

  var xs = List<Int>(), x = 0
  for i, glyph in glyphs {
    invariant xs.size == i and (i == 0 or x == xs[i - 1])
    invariant every j in 1..i {
      xs[j] - xs[j - 1] == (join_offset(glyphs[j - 1], glyphs[j])?.x else -glyphs[j].width)
    }

    x += if i > 0 and join_offset(glyphs[i - 1], glyph) is some(offset) {
      offset.x
    } else {
      -glyph.width
    }

    xs.push(x)
  }

  // Where the joins slope, it's the last of the joined letters that sits on the baseline.
  var ys = List.filled(glyphs.size, 0)
  for i in reverse 1..glyphs.size {
    invariant ys.size == glyphs.size and every j in 0..i - 1 { ys[j] == 0 }

    // Each letter that is done stands level with its join, or else on the baseline.
    invariant every j in max(i, 1)..glyphs.size {
      ys[j - 1]
        == if join_offset(glyphs[j - 1], glyphs[j]) is some(offset) { ys[j] - offset.y } else { 0 }
    }

    if join_offset(glyphs[i - 1], glyphs[i]) is some(offset) { ys[i - 1] = ys[i] - offset.y }
  }

  List.filled_by(glyphs.size, i => Spot { x: xs[i], y: ys[i] })
}

// Returns the way from one glyph's origin to the next one's, or none if they don't join.
fn join_offset(first: Glyph, second: Glyph) -> Spot? {
  (exit, entry) = (try first.exit, try second.entry)
  Spot { x: exit.x - entry.x, y: exit.y - entry.y }
}

fn join_after(glyphs: [Glyph], position: Size, origin: Spot) -> Join? {
  exit = try glyphs[position].exit
  if glyphs.get(position + 1)?.entry is none { return none }
  spot = Spot { x: origin.x + exit.x, y: origin.y + exit.y }
  Join { spot, stretch: glyphs[position].stretch, strokes: glyphs[position].strokes }
}
