// The ink that's added between joined letters. It's either a bar, which lengthens their join, or a
// patch, which closes their cracks.

import ./letter { Letter, is_amid }
import ./span { Span }

// Some cells of one fine row.
pub data RowSpan { row: Int, span: Span }

// A span on each fine row from `top` down. One that doesn't start before it ends has no cells.
pub data Ribbon { top: Int, spans: List<Span> } where spans.size > 0

pub spec fn Ribbon.is_within(self, left: Int, right: Int) -> Bool {
  every span in @spans { left <= span.start and span.end <= right }
}

// Whether a ribbon is within two letters' widths, once the second has moved left by `length`.
pub spec fn Ribbon.is_amid(self, first: Letter, second: Letter, length: Int) -> Bool {
  every span in @spans { is_amid(first, second, length, span) }
}

// Gathers spans into ribbons. Each goes on for as long as the next span is on the next row down.
pub fn ribbons_of(found: [RowSpan]) -> List<Ribbon> {
  claim every ribbon in result {
    every i, span in ribbon.spans {
      any given in found { given.row == ribbon.top + i and given.span == span }
    }
  }

  claim every given in found {
    any ribbon in result { ribbon.top <= given.row < ribbon.top + ribbon.spans.size }
  }

  var ribbons = List<Ribbon>()
  for next in found {
    if edit ribbons.last() is some(ribbon) and ribbon.top + ribbon.spans.size == next.row {
      ribbon.spans.push(next.span)
    } else {
      ribbons.push(Ribbon { top: next.row, spans: [next.span] })
    }
  }

  ribbons
}
