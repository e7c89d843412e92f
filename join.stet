// The join between two letters, and what has to be drawn there.
//
// If its exit lists strokes, stroke.stet searches their rows. Otherwise the searches start from its
// spot, where the exit and entry points are.

import ./crack { parted }
import ./cut { Cut, find_cut }
import ./font { Stretch, Stroke }
import ./letter { Letter, both_reach, is_amid }
import ./outline { Spot }
import ./ribbon { Ribbon, RowSpan, ribbons_of }
import ./spread { cracks_around }
import ./stroke { cracks_in_strokes, is_listed, seams_in_strokes }

// Its strokes are in the units of the first letter's form.
pub data Join { spot: Spot, stretch: Stretch?, strokes: List<Stroke> }

// Returns where a join is pulled apart to lengthen it.
pub fn Join.cuts(self, first: Letter, second: Letter) -> List<Cut> {
  proved require first.shape.scale == second.shape.scale
  claim every cut in result { cut.is_in_letters(first, second) }

  // A bar meets both letters on each of its rows. If strokes are listed, it has no other rows.
  claim every cut in result {
    every i, seam in cut.seams {
      second.reaches(cut.top + i, seam.start)
        and first.reaches(cut.top + i, seam.end)
        and (@strokes.is_empty() or is_listed(first, @strokes, cut.top + i))
    }
  }

  claim if @strokes.is_empty() {
    if find_cut(first, second, @spot) is some(cut) { result == [cut] } else { result.is_empty() }
  }

  // No listed row where the letters touch is left out.
  claim every row: Int, column: Int {
    if is_listed(first, @strokes, row) and both_reach(first, second, row, column) {
      any cut in result { cut.has_row(row) }
    }
  }

  if @strokes.is_empty() {
    cut = find_cut(first, second, @spot) else return []
    return [cut]
  }

  seams = seams_in_strokes(first, second, @strokes, cracks_in_strokes(first, second, @strokes))
  ribbons_of(seams).map(ribbon => Cut { top: ribbon.top, seams: ribbon.spans })
}

// Returns the patches that close a join's cracks, if it gets `length` cells.
pub fn Join.patches(self, first: Letter, second: Letter, length: Int) -> List<Ribbon> {
  proved require first.shape.scale == second.shape.scale
  claim every patch in result { patch.is_amid(first, second, length) }

  var cracks = @cracks(first, second, length)
  cracks.sort_by(crack => crack.row)
  cracks.dedup()
  ribbons_of(cracks)
}

// Returns the cracks that a join has if it gets `length` cells, but for those that it draws out.
fn Join.cracks(self, first: Letter, second: Letter, length: Int) -> List<RowSpan> {
  proved require first.shape.scale == second.shape.scale
  claim every crack in result { is_amid(first, second, length, crack.span) }

  // While it's lengthened, a join that lists strokes adds ink on no other row.
  claim every crack in result {
    length == 0 or @strokes.is_empty() or is_listed(first, @strokes, crack.row)
  }

  var cracks = cracks_in_strokes(first, second, @strokes)
  if length == 0 or @strokes.is_empty() { cracks.append(cracks_around(first, second, @spot)) }
  if length == 0 { return cracks }
  cracks.filter_map(crack => parted(first, second, crack, length))
}
