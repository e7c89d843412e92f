// Chains forms from right to left.

import ./font { Font, Glyph }
import ./line { Line, Piece, letter_piece, new_line }
import ./outline { Scale, Spot }
import ./shape { Shape }

// The letter at this position in a line names a form that the font doesn't have.
pub data UnknownForm { position: Size, form: Int }

UnknownForm is Shown {
  fn text(self) -> Text {
    "letter {@position} is form {@form}, which the font doesn't have"
  }
}

// The letters of one line, placed with no join lengthened.
pub type Chain {
  scale: Scale,
  letters: List<Letter>,
  // The width in cells, of which a pixel has 16. It takes in any ink that hangs over either end.
  pub readonly fine_width: Size,
}

// Its origin is in ticks from the right end of the baseline.
data Letter { shape: Frozen<Shape>, origin: Spot }

// Places forms, which are given in reading order, from right to left.
pub fn Chain.new(font: Font, forms: [Int]) -> Chain fails UnknownForm {
  var glyphs = List<Glyph>()
  for position, form in forms {
    glyphs.push(font.glyphs.get(form) else fail UnknownForm { position, form })
  }

  var origins = chain_origins(glyphs)
  var left = min(0, origins.last()?.x else 0), right = 0
  for i, glyph in glyphs {
    ink = glyph.shape.bounds else continue
    left = min(left, origins[i].x + ink.left)
    right = max(right, origins[i].x + ink.right)
  }

  scale = font.scale
  overhang = scale.first_cell(right)
  for edit origin in origins { origin.x -= overhang * scale.cell() }
  letters = List.filled_by(glyphs.size, i => Letter { shape: glyphs[i].shape, origin: origins[i] })
  Chain { scale, letters, fine_width: overhang - scale.first_cell(left) }
}

// Returns where each glyph's origin goes, if the first one's right side is at x = 0.
fn chain_origins(glyphs: [Glyph]) -> List<Spot> {
  claim result.size == glyphs.size

  // Each entry point lands on the exit point before it.
  claim every i in 1..glyphs.size {
    if glyphs[i - 1].exit is some(exit) and glyphs[i].entry is some(entry) {
      result[i].x + entry.x == result[i - 1].x + exit.x
        and result[i].y + entry.y == result[i - 1].y + exit.y
    } else {
      result[i].x + glyphs[i].width == result[i - 1].x and result[i - 1].y == 0
    }
  }

  var xs = List<Int>(), x = 0
  for i, glyph in glyphs {
    invariant xs.size == i and (i == 0 or x == xs[i - 1])
    invariant every j in 1..i {
      xs[j] - xs[j - 1] == (join_offset(glyphs[j - 1], glyphs[j])?.x else -glyphs[j].width)
    }

    x += if i > 0 and join_offset(glyphs[i - 1], glyph) is some(offset) {
      offset.x
    } else {
      -glyph.width
    }

    xs.push(x)
  }

  // Where the joins slope, it's the last of the joined letters that sits on the baseline.
  var ys = List.filled(glyphs.size, 0)
  for i in reverse 1..glyphs.size {
    invariant ys.size == glyphs.size and every j in 0..i - 1 { ys[j] == 0 }
    invariant every j in max(i, 1)..glyphs.size {
      ys[j - 1]
        == if join_offset(glyphs[j - 1], glyphs[j]) is some(offset) { ys[j] - offset.y } else { 0 }
    }

    if join_offset(glyphs[i - 1], glyphs[i]) is some(offset) { ys[i - 1] = ys[i] - offset.y }
  }

  List.filled_by(glyphs.size, i => Spot { x: xs[i], y: ys[i] })
}

// Returns the way from one glyph's origin to the next one's, or none if they don't join.
fn join_offset(first: Glyph, second: Glyph) -> Spot? {
  (exit, entry) = (try first.exit, try second.entry)
  Spot { x: exit.x - entry.x, y: exit.y - entry.y }
}

// Returns the line at its natural width.
pub fn Chain.line(self) -> Line {
  new_line(@letters.filter_map(letter => letter_piece(letter.shape, letter.origin)), @fine_width)
}
