// Chains forms from right to left, and fills out a line by lengthening its joins.
//
// This file has the calls that members make. `justify` goes through the parts in chain/ in turn:
// choosing, filling and assembling.

part chain/placing, chain/choosing, chain/filling, chain/assembling, chain/terms, chain/lemmas

import ./alphabet { Alphabet }
import ./cluster { clusters_of, right_to_left }
import ./cut { Cut }
import ./extent {
  extent, grows_by_a_cell, grows_by_at_most_added, holds_letter, holds_line, is_nowhere_longer,
}
import ./font { Font, Glyph, Stretch }
import ./join { Join }
import ./kashida {
  Slot, are_kashidas, best_joins, is_passed_over, last_joins, rank_passed_over, share_a_word,
}
import ./letter { Letter }
import ./line { Line, Piece, holds_its_ink, letter_piece, new_line, pieces_of, ribbon_piece }
import ./outline { Scale, Spot, grid }
import ./ribbon { Ribbon }
import ./share { Cells, Room, max_cells, share }
import ./span { Span }
import ./spelling {
  BadText, Spelling, are_joined, finds_letters, form_of, marks_of, place_of, spell,
}

// The letter at this position in a line names a form that the font doesn't have.
pub data UnknownForm { position: Size, form: Int }

UnknownForm is Shown {
  fn text(self) -> Text {
    "letter {@position} is form {@form}, which the font doesn't have"
  }
}

// The letter at this position in a line doesn't join the next one.
pub data NoJoin { position: Int }

NoJoin is Shown {
  fn text(self) -> Text { "letter {@position} isn't joined to the next one" }
}

// The letters of one line, placed with no join lengthened.
pub type Chain {
  scale: Scale,
  letters: List<Letter>,
  // For each letter, the vowel marks that move with it. No join is ever shown them.
  marks: List<List<Letter>>,
  // For each letter, its join to the next one, if they're joined.
  joins: List<Join?>,
  // For each letter, whether it's a space, which ends a word.
  spaces: List<Bool>,
  // For each position that a member may name, the letter that starts there, if one does.
  letter_at: List<Size?>,
  // The columns from the last form's left side to the first one's right side.
  body: Span,
  // The width in cells, of which a pixel has 16. It takes in any ink that hangs over either end.
  pub readonly fine_width: Size,
}
  claim every letter in @letters { letter.shape.scale == @scale }
  claim @joins.size == @letters.size and @marks.size == @letters.size
  claim @spaces.size == @letters.size
  claim @joins.size == 0 or @joins[@joins.size - 1] is none

  // No ink hangs over either end.
  claim every i, letter in @letters { holds_letter(-@fine_width, 0, letter, @marks[i]) }
  claim -@fine_width <= @body.start <= @body.end <= 0

// A line's width in pixels.
pub type Width = Int where 0 <= it <= max_cells / grid

// How many of a word's joins may be lengthened.
pub type Kashidas = any_number | one_per_word

// A justified line, and by how many cells it misses the requested width. A pixel has 16.
pub type Fit =
  | exact(Line)
  // Every join that may be lengthened is at its limit, and the line is still too narrow.
  | short(Line, Size)
  // The line is too wide with nothing lengthened.
  | over(Line, Size)

// Places forms, which are given in reading order, from right to left.
pub fn Chain.new(font: Font, forms: [Int]) -> Chain fails UnknownForm {
  claim succeeds == every form in forms { 0 <= form < font.glyphs.size }
  claim if succeeds {
    result.scale == font.scale and result.letters.size == forms.size
  }

  claim if succeeds {
    every i, form in forms {
      identical(result.letters[i].shape, font.glyphs[form].shape)
        and result.spaces[i] == font.glyphs[form].is_space
    }
  }

  // A position is just a letter's place in the list.
  claim if succeeds {
    result.letter_at.size == forms.size and every i, letter in result.letter_at { letter == i }
  }

  // Two letters join if they have an exit and an entry. Both points are then at the join's spot,
  // and it has the permission and the strokes that the first one's form gives.
  claim if succeeds {
    every i in 0..forms.size - 1 {
      (first, second) = (font.glyphs[forms[i]], font.glyphs[forms[i + 1]])
      if first.exit is some(exit) and second.entry is some(entry) {
        result.joins[i] is some(join)
          and lands_on(exit, result.letters[i], join.spot)
          and lands_on(entry, result.letters[i + 1], join.spot)
          and join.stretch == first.stretch
          and join.strokes == first.strokes
      } else {
        result.joins[i] is none
      }
    }
  }

  var glyphs = List<Glyph>()
  for position, form in forms {
    glyphs.push(font.glyphs.get(form) else fail UnknownForm { position, form })
  }

  marks = List.filled(forms.size, List<Letter>())
  chain_of(Spelling { glyphs, marks, letter_at: List.filled_by(forms.size, i => i) }, font.scale)
}

// Picks a form for each character of a text, and places them. A position in this chain is one of
// the text's code points, as typed.
pub fn Chain.from_text(alphabet: Alphabet, text: Str) -> Chain fails BadText {
  spec typed = text.char_list()
  spec clusters = clusters_of(typed)
  spec signs = clusters.map(cluster => cluster.sign)
  spec order = right_to_left(signs)
  claim succeeds == (spell(alphabet, typed) succeeds)

  // Each cluster is one letter, in the form for its place and with just its own marks.
  claim if succeeds {
    result.letters.size == clusters.size and every i, cluster in clusters {
      letter = result.letters[order[i]]
      form_of(alphabet, cluster, place_of(alphabet, signs, i)) returns form
        and identical(letter.shape, alphabet.font.glyphs[form].shape)
        and result.spaces[order[i]] == alphabet.font.glyphs[form].is_space
        and marks_of(alphabet, typed, cluster, form) returns marks
        and are_moved(result.marks[order[i]], marks, letter.origin)
    }
  }

  // A letter has a join just if it can join the one that's typed next, and then that's its
  // neighbor.
  claim if succeeds {
    every i, at in order {
      if i + 1 < signs.size and are_joined(alphabet, signs[i], signs[i + 1]) {
        result.joins[at] is not none and order[i + 1] == at + 1
      } else {
        result.joins[at] is none
      }
    }
  }

  claim if succeeds { finds_letters(result.letter_at, clusters, order) }

  chain_of(spell(alphabet, text.char_list()), alphabet.font.scale)
}

// Replaces what its form says about lengthening the join after one letter. With none, it's
// forbidden.
pub fn Chain.set_stretch(edit self, position: Int, stretch: Stretch?) fails NoJoin {
  claim succeeds == (old self).has_join_at(position)

  // Nothing changes but that one join's permission.
  claim @scale == old @scale and @fine_width == old @fine_width
  claim identical(@letters, old @letters) and identical(@marks, old @marks)
  claim @letter_at == old @letter_at
  claim every i, before in old @joins {
    if @letter_starting(position) == i and before is some(join) {
      @joins[i] == Join { ..join, stretch }
    } else {
      @joins[i] == before
    }
  }

  slot = @letter_at.get(position) else fail NoJoin { position }
  letter = slot else fail NoJoin { position }
  edit join = @joins[letter] else fail NoJoin { position }
  join.stretch = stretch
}

// Returns the line at its natural width.
pub fn Chain.line(self) -> Line {
  claim @is_unlengthened(result, @patches())
  claim holds_its_ink(result)

  @line_of(@patches(), List.filled(@letters.size, 0), Span { start: -@fine_width, end: 0 })
}

// Lengthens the permitted joins until the line is `width` pixels wide, or they reach their limits.
pub fn Chain.justify(self, width: Width, kashidas: Kashidas = :any_number) -> Fit {
  claim match result {
    :exact(line) => line.width == width and line.fine_width == 16 * width
    :short(line, cells) => cells > 0 and line.fine_width + cells == 16 * width
    :over(line, cells) => cells > 0 and line.fine_width - cells == 16 * width
  }

  claim holds_its_ink(line_in(result))
  claim (result is :over(_, _)) == (@fine_width > 16 * width)
  claim if result is :over(line, _) { @is_unlengthened(line, @patches()) }

  // Any other line is the chain with some cells added at each join, and those keep every rule.
  claim if @fine_width <= 16 * width {
    cuts = @chosen_cuts(kashidas, 16 * width)
    lengths = @lengths_to_fill(cuts, 16 * width)
    @is_lengthened(line_in(result), @ribbons_for(cuts, lengths), lengths)
      and @is_permitted(lengths)
      and @keeps_preference(kashidas, @permitted_cuts(), lengths)
      and (if kashidas is :one_per_word {
        @is_one_per_word(lengths)
      } else {
        cuts == @permitted_cuts()
      })
      and every i in 0..lengths.size {
        if @is_under_limit(i, cuts, lengths) { result is :exact(_) and @has_fair_share(i, lengths) }
      }
  }

  // A line is only short if no permitted join could take more, whichever ones were picked.
  claim if result is :short(_, _) {
    lengths = @lengths_to_fill(@chosen_cuts(kashidas, 16 * width), 16 * width)
    every i in 0..lengths.size {
      not @has_room_in_word(i, kashidas, @permitted_cuts(), lengths)
    }
  }

  spare = width * grid - @fine_width
  if spare < 0 { return :over(@line(), -spare) }
  cuts = @chosen_cuts(kashidas, width * grid)
  lengths = @lengths_to_fill(cuts, width * grid)
  line = @line_of(@ribbons_for(cuts, lengths), lengths, extent(@body, @letters, @marks, lengths))
  shortfall = width * grid - line.fine_width
  if shortfall == 0 { :exact(line) } else { :short(line, shortfall) }
}
