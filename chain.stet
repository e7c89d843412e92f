// Chains forms from right to left, and fills out a line by lengthening its joins.

part chain/lemmas, chain/terms

import ./alphabet { Alphabet }
import ./cluster { clusters_of, right_to_left }
import ./cut { Cut }
import ./extent {
  extent, grows_by_a_cell, grows_by_at_most_added, holds_letter, holds_line, is_nowhere_longer,
}
import ./font { Font, Glyph, Stretch }
import ./join { Join }
import ./kashida {
  Slot, are_kashidas, best_joins, is_passed_over, last_joins, rank_passed_over, share_a_word,
}
import ./letter { Letter }
import ./line { Line, Piece, holds_its_ink, letter_piece, new_line, pieces_of, ribbon_piece }
import ./outline { Scale, Spot, grid }
import ./ribbon { Ribbon }
import ./share { Cells, Room, max_cells, share }
import ./span { Span }
import ./spelling {
  BadText, Spelling, are_joined, finds_letters, form_of, marks_of, place_of, spell,
}

// The letter at this position in a line names a form that the font doesn't have.
pub data UnknownForm { position: Size, form: Int }

UnknownForm is Shown {
  fn text(self) -> Text {
    "letter {@position} is form {@form}, which the font doesn't have"
  }
}

// The letter at this position in a line doesn't join the next one.
pub data NoJoin { position: Int }

NoJoin is Shown {
  fn text(self) -> Text { "letter {@position} isn't joined to the next one" }
}

// The letters of one line, placed with no join lengthened.
pub type Chain {
  scale: Scale,
  letters: List<Letter>,
  // For each letter, the vowel marks that move with it. No join is ever shown them.
  marks: List<List<Letter>>,
  // For each letter, its join to the next one, if they're joined.
  joins: List<Join?>,
  // For each letter, whether it's a space, which ends a word.
  spaces: List<Bool>,
  // For each position that a member may name, the letter that starts there, if one does.
  letter_at: List<Size?>,
  // The columns from the last form's left side to the first one's right side.
  body: Span,
  // The width in cells, of which a pixel has 16. It takes in any ink that hangs over either end.
  pub readonly fine_width: Size,
}
  claim every letter in @letters { letter.shape.scale == @scale }
  claim @joins.size == @letters.size and @marks.size == @letters.size
  claim @spaces.size == @letters.size
  claim @joins.size == 0 or @joins[@joins.size - 1] is none

  // No ink hangs over either end.
  claim every i, letter in @letters { holds_letter(-@fine_width, 0, letter, @marks[i]) }
  claim -@fine_width <= @body.start <= @body.end <= 0

// A line's width in pixels.
pub type Width = Int where 0 <= it <= max_cells / grid

// How many of a word's joins may be lengthened.
pub type Kashidas = any_number | one_per_word

// A justified line, and by how many cells it misses the requested width. A pixel has 16.
pub type Fit =
  | exact(Line)
  // Every join that may be lengthened is at its limit, and the line is still too narrow.
  | short(Line, Size)
  // The line is too wide with nothing lengthened.
  | over(Line, Size)

// Places forms, which are given in reading order, from right to left.
pub fn Chain.new(font: Font, forms: [Int]) -> Chain fails UnknownForm {
  claim succeeds == every form in forms { 0 <= form < font.glyphs.size }
  claim if succeeds {
    result.scale == font.scale and result.letters.size == forms.size
  }

  claim if succeeds {
    every i, form in forms {
      identical(result.letters[i].shape, font.glyphs[form].shape)
        and result.spaces[i] == font.glyphs[form].is_space
    }
  }

  // A position is just a letter's place in the list.
  claim if succeeds {
    result.letter_at.size == forms.size and every i, letter in result.letter_at { letter == i }
  }

  // Two letters join if they have an exit and an entry. Both points are then at the join's spot,
  // and it has the permission and the strokes that the first one's form gives.
  claim if succeeds {
    every i in 0..forms.size - 1 {
      (first, second) = (font.glyphs[forms[i]], font.glyphs[forms[i + 1]])
      if first.exit is some(exit) and second.entry is some(entry) {
        result.joins[i] is some(join)
          and lands_on(exit, result.letters[i], join.spot)
          and lands_on(entry, result.letters[i + 1], join.spot)
          and join.stretch == first.stretch
          and join.strokes == first.strokes
      } else {
        result.joins[i] is none
      }
    }
  }

  var glyphs = List<Glyph>()
  for position, form in forms {
    glyphs.push(font.glyphs.get(form) else fail UnknownForm { position, form })
  }

  marks = List.filled(forms.size, List<Letter>())
  chain_of(Spelling { glyphs, marks, letter_at: List.filled_by(forms.size, i => i) }, font.scale)
}

// Picks a form for each character of a text, and places them. A position in this chain is one of
// the text's code points, as typed.
pub fn Chain.from_text(alphabet: Alphabet, text: Str) -> Chain fails BadText {
  spec typed = text.char_list()
  spec clusters = clusters_of(typed)
  spec signs = clusters.map(cluster => cluster.sign)
  spec order = right_to_left(signs)
  claim succeeds == (spell(alphabet, typed) succeeds)

  // Each cluster is one letter, in the form for its place and with just its own marks.
  claim if succeeds {
    result.letters.size == clusters.size and every i, cluster in clusters {
      letter = result.letters[order[i]]
      form_of(alphabet, cluster, place_of(alphabet, signs, i)) returns form
        and identical(letter.shape, alphabet.font.glyphs[form].shape)
        and result.spaces[order[i]] == alphabet.font.glyphs[form].is_space
        and marks_of(alphabet, typed, cluster, form) returns marks
        and are_moved(result.marks[order[i]], marks, letter.origin)
    }
  }

  // A letter has a join just if it can join the one that's typed next, and then that's its
  // neighbor.
  claim if succeeds {
    every i, at in order {
      if i + 1 < signs.size and are_joined(alphabet, signs[i], signs[i + 1]) {
        result.joins[at] is not none and order[i + 1] == at + 1
      } else {
        result.joins[at] is none
      }
    }
  }

  claim if succeeds { finds_letters(result.letter_at, clusters, order) }

  chain_of(spell(alphabet, text.char_list()), alphabet.font.scale)
}

fn chain_of(spelling: Spelling, scale: Scale) -> Chain {
  proved require spelling.has_scale(scale)
  claim result.scale == scale and result.is_chain_of(spelling)

  Spelling { glyphs, marks: given, letter_at } = spelling
  origins = chain_origins(glyphs)
  room = Span { start: scale.first_cell(min(0, origins.last()?.x else 0)), end: 0 }
  placed = List.filled_by(glyphs.size, i => Letter { shape: glyphs[i].shape, origin: origins[i] })
  (placed_marks, lengths) = (marks_on(placed, given), List.filled(glyphs.size, 0))
  ends = extent(room, placed, placed_marks, lengths)
  prove every i in 0..=lengths.size { lengths[..i].sum() == 0 }
  prove every i, letter in placed { holds_letter(ends.start, ends.end, letter, placed_marks[i]) }

  // The line's right end is where its ink stops hanging over.
  shift = Spot { x: -ends.end * scale.cell(), y: 0 }
  letters = placed.map(letter => letter.moved(shift))
  marks = marks_on(letters, given)
  joins = List.filled_by(glyphs.size, i => join_after(glyphs, i, letters[i].origin))

  // Moving every letter alike keeps each entry point on its join.
  prove every i in 0..glyphs.size - 1 {
    if glyphs[i].exit is not none and glyphs[i + 1].entry is some(entry) {
      joins[i] is some(join) and lands_on(entry, letters[i + 1], join.spot)
    }
  }

  body = Span { start: room.start - ends.end, end: -ends.end }
  spaces = glyphs.map(glyph => glyph.is_space)
  Chain { scale, letters, marks, joins, spaces, letter_at, body, fine_width: ends.end - ends.start }
}

// Places each letter's marks, which are given from its own origin.
fn marks_on(letters: [Letter], marks: [List<Letter>]) -> List<List<Letter>> {
  require marks.size == letters.size
  claim result.size == letters.size
  claim every i, letter in letters { are_moved(result[i], marks[i], letter.origin) }

  List.filled_by(letters.size, i => marks[i].map(mark => mark.moved(letters[i].origin)))
}

// Returns where each glyph's origin goes, if the first one's right side is at x = 0.
fn chain_origins(glyphs: [Glyph]) -> List<Spot> {
  claim result.size == glyphs.size

  // Each entry point lands on the exit point before it.
  claim every i in 1..glyphs.size {
    if glyphs[i - 1].exit is some(exit) and glyphs[i].entry is some(entry) {
      result[i].x + entry.x == result[i - 1].x + exit.x
        and result[i].y + entry.y == result[i - 1].y + exit.y
    } else {
      result[i].x + glyphs[i].width == result[i - 1].x and result[i - 1].y == 0
    }
  }

  var xs = List<Int>(), x = 0
  for i, glyph in glyphs {
    invariant xs.size == i and (i == 0 or x == xs[i - 1])
    invariant every j in 1..i {
      xs[j] - xs[j - 1] == (join_offset(glyphs[j - 1], glyphs[j])?.x else -glyphs[j].width)
    }

    x += if i > 0 and join_offset(glyphs[i - 1], glyph) is some(offset) {
      offset.x
    } else {
      -glyph.width
    }

    xs.push(x)
  }

  // Where the joins slope, it's the last of the joined letters that sits on the baseline.
  var ys = List.filled(glyphs.size, 0)
  for i in reverse 1..glyphs.size {
    invariant ys.size == glyphs.size and every j in 0..i - 1 { ys[j] == 0 }

    // Each letter that is done stands level with its join, or else on the baseline.
    invariant every j in max(i, 1)..glyphs.size {
      ys[j - 1]
        == if join_offset(glyphs[j - 1], glyphs[j]) is some(offset) { ys[j] - offset.y } else { 0 }
    }

    if join_offset(glyphs[i - 1], glyphs[i]) is some(offset) { ys[i - 1] = ys[i] - offset.y }
  }

  List.filled_by(glyphs.size, i => Spot { x: xs[i], y: ys[i] })
}

// Returns the way from one glyph's origin to the next one's, or none if they don't join.
fn join_offset(first: Glyph, second: Glyph) -> Spot? {
  (exit, entry) = (try first.exit, try second.entry)
  Spot { x: exit.x - entry.x, y: exit.y - entry.y }
}

fn join_after(glyphs: [Glyph], position: Size, origin: Spot) -> Join? {
  exit = try glyphs[position].exit
  if glyphs.get(position + 1)?.entry is none { return none }
  spot = Spot { x: origin.x + exit.x, y: origin.y + exit.y }
  Join { spot, stretch: glyphs[position].stretch, strokes: glyphs[position].strokes }
}

// Replaces what its form says about lengthening the join after one letter. With none, it's
// forbidden.
pub fn Chain.set_stretch(edit self, position: Int, stretch: Stretch?) fails NoJoin {
  claim succeeds == (old self).has_join_at(position)

  // Nothing changes but that one join's permission.
  claim @scale == old @scale and @fine_width == old @fine_width
  claim identical(@letters, old @letters) and identical(@marks, old @marks)
  claim @letter_at == old @letter_at
  claim every i, before in old @joins {
    if @letter_starting(position) == i and before is some(join) {
      @joins[i] == Join { ..join, stretch }
    } else {
      @joins[i] == before
    }
  }

  slot = @letter_at.get(position) else fail NoJoin { position }
  letter = slot else fail NoJoin { position }
  edit join = @joins[letter] else fail NoJoin { position }
  join.stretch = stretch
}

// Returns the line at its natural width.
pub fn Chain.line(self) -> Line {
  claim @is_unlengthened(result, @patches())
  claim holds_its_ink(result)

  @line_of(@patches(), List.filled(@letters.size, 0), Span { start: -@fine_width, end: 0 })
}

fn Chain.patches(self) -> List<List<Ribbon>> {
  List.filled_by(@joins.size, position => @patches_after(position, 0))
}

// Returns the patches between a letter and the next one, if their join gets `length` cells.
fn Chain.patches_after(self, position: Size, length: Int) -> List<Ribbon> {
  claim every patch in result {
    @joins[position] is not none
      and patch.is_amid(@letters[position], @letters[position + 1], length)
  }

  join = @joins[position] else return []
  join.patches(@letters[position], @letters[position + 1], length)
}

// Lengthens the permitted joins until the line is `width` pixels wide, or they reach their limits.
pub fn Chain.justify(self, width: Width, kashidas: Kashidas = :any_number) -> Fit {
  claim match result {
    :exact(line) => line.width == width and line.fine_width == 16 * width
    :short(line, cells) => cells > 0 and line.fine_width + cells == 16 * width
    :over(line, cells) => cells > 0 and line.fine_width - cells == 16 * width
  }

  claim holds_its_ink(line_in(result))
  claim (result is :over(_, _)) == (@fine_width > 16 * width)
  claim if result is :over(line, _) { @is_unlengthened(line, @patches()) }

  // Any other line is the chain with some cells added at each join, and those keep every rule.
  claim if @fine_width <= 16 * width {
    cuts = @chosen_cuts(kashidas, 16 * width)
    lengths = @lengths_to_fill(cuts, 16 * width)
    @is_lengthened(line_in(result), @ribbons_for(cuts, lengths), lengths)
      and @is_permitted(lengths)
      and @keeps_preference(kashidas, @permitted_cuts(), lengths)
      and (if kashidas is :one_per_word {
        @is_one_per_word(lengths)
      } else {
        cuts == @permitted_cuts()
      })
      and every i in 0..lengths.size {
        if @is_under_limit(i, cuts, lengths) { result is :exact(_) and @has_fair_share(i, lengths) }
      }
  }

  // A line is only short if no permitted join could take more, whichever ones were picked.
  claim if result is :short(_, _) {
    lengths = @lengths_to_fill(@chosen_cuts(kashidas, 16 * width), 16 * width)
    every i in 0..lengths.size {
      not @has_room_in_word(i, kashidas, @permitted_cuts(), lengths)
    }
  }

  spare = width * grid - @fine_width
  if spare < 0 { return :over(@line(), -spare) }
  cuts = @chosen_cuts(kashidas, width * grid)
  lengths = @lengths_to_fill(cuts, width * grid)
  line = @line_of(@ribbons_for(cuts, lengths), lengths, extent(@body, @letters, @marks, lengths))
  shortfall = width * grid - line.fine_width
  if shortfall == 0 { :exact(line) } else { :short(line, shortfall) }
}

// Returns the cuts after each letter, if its join is one of those that share the spare width.
fn Chain.chosen_cuts(self, kashidas: Kashidas, target: Cells) -> List<List<Cut>> {
  require @fine_width <= target

  spec all = @permitted_cuts()
  claim result.size == @joins.size and @holds_cuts(result)
  claim every i, found in result { found.is_empty() or found == all[i] }
  claim @keeps_preference(kashidas, all, @lengths_to_fill(result, target))
  claim if kashidas is :one_per_word {
    @is_one_per_word(@lengths_to_fill(result, target))
  } else {
    result == all
  }

  claim @leaves_no_room(kashidas, all, @lengths_to_fill(result, target), target)

  // Only the order of preference can take a kashida off its word's last open join.
  claim if kashidas is :one_per_word {
    slots = @slots(all)
    result == only(
      all,
      if @last_joins_keep_order(all, target) { last_joins(slots) } else { best_joins(slots) },
    )
  }

  cuts = @permitted_cuts()
  if kashidas is :any_number { return cuts }

  slots = @slots(cuts)
  picked = if @last_joins_keep_order(cuts, target) { last_joins(slots) } else { best_joins(slots) }
  chosen = only(cuts, picked)
  prove if @lengths_to_fill(chosen, target) returns lengths {
    @keeps_preference(kashidas, cuts, lengths)
      and @leaves_no_room(kashidas, cuts, lengths, target)
      and @is_one_per_word(lengths)
  } by {
    @kashidas_suffice(cuts, picked, @lengths_to_fill(chosen, target), target)
  }

  chosen
}

// Whether filling the line from each word's last join would pass over no preferred one.
fn Chain.last_joins_keep_order(self, cuts: [List<Cut>], target: Cells) -> Bool {
  require cuts.size == @joins.size and @fine_width <= target
  claim {
    lengths = @lengths_to_fill(only(cuts, last_joins(@slots(cuts))), target)
    result == @keeps_preference(:one_per_word, cuts, lengths)
  }

  slots = @slots(cuts)
  last = last_joins(slots)
  chosen = only(cuts, last)
  lengths = @lengths_to_fill(chosen, target)
  proof @kashidas_decide(cuts, last, lengths)
  prove every i in 0..lengths.size {
    if last[i] and @is_under_limit(i, cuts, lengths) { @has_fair_share(i, lengths) }
  }

  lowest = rank_passed_over(slots, last) else return true
  for i, slot in slots {
    invariant every j in 0..i {
      if lengths[j] > 0 and slots[j].rank is some(rank) { rank <= lowest }
    }

    if lengths[i] > 0 and slot.rank is some(rank) and rank > lowest { return false }
  }

  true
}

fn only(cuts: [List<Cut>], picked: [Bool]) -> List<List<Cut>> {
  List.filled_by(cuts.size, i => if picked[i] { cuts[i] } else { [] })
}

fn Chain.slots(self, cuts: [List<Cut>]) -> List<Slot> {
  require cuts.size == @joins.size
  claim result.size == @joins.size
  claim every i, slot in result {
    slot.is_space == @spaces[i]
      and if cuts[i].size > 0 and @joins[i]?.stretch is some(open) and allows(open, 1, @scale) {
        slot.rank == open.rank
      } else {
        slot.rank is none
      }
  }

  List.filled_by(@joins.size, i => {
    Room { rank, limit } = @room_after(i, cuts)
    Slot { is_space: @spaces[i], rank: if limit > 0 { rank } else { none } }
  })
}

// Returns the cuts after each letter, if its join may be lengthened.
fn Chain.permitted_cuts(self) -> List<List<Cut>> {
  claim result.size == @joins.size
  claim @holds_cuts(result)
  claim every i, cuts in result {
    if @joins[i] is some(join) and join.stretch is not none {
      cuts == join.cuts(@letters[i], @letters[i + 1])
    } else {
      cuts.is_empty()
    }
  }

  List.filled_by(@joins.size, i => {
    if @joins[i] is some(join) and join.stretch is not none {
      join.cuts(@letters[i], @letters[i + 1])
    } else {
      []
    }
  })
}

// Returns how many cells to add after each letter, to bring the line as near to `target` cells as
// its joins allow.
fn Chain.lengths_to_fill(self, cuts: [List<Cut>], target: Cells) -> List<Int> {
  require cuts.size == @joins.size and @fine_width <= target
  claim @is_permitted(result)
  claim every i, cells in result { cells == 0 or cuts[i].size > 0 }
  claim @width_with(result) <= target
  claim every i in 0..result.size {
    if @is_under_limit(i, cuts, result) {
      @width_with(result) == target and @has_fair_share(i, result)
    }
  }

  // The spare width is enough, unless some of it goes to take up an overhang.
  var low = target - @fine_width, high = target - (@body.end - @body.start)
  var fewer = @share_out(cuts, low)
  proof grows_by_at_most_added(-@fine_width, 0, @body, @letters, @marks, fewer)
  if @width_with(fewer) == target { return fewer }
  var more = @share_out(cuts, high)
  if @width_with(more) < target { return more }
  while high - low > 1 {
    // Sharing `low` cells leaves the line too narrow, and sharing `high` doesn't.
    invariant @is_shared(cuts, fewer, low) and @width_with(fewer) < target
    invariant @is_shared(cuts, more, high) and @width_with(more) >= target
    decreases high - low

    middle = (low + high) / 2
    lengths = @share_out(cuts, middle)
    if @width_with(lengths) < target {
      low = middle
      fewer = lengths
    } else {
      high = middle
      more = lengths
    }
  }

  // The two are a cell apart, so the longer can't have passed the target.
  proof @no_join_shrinks(cuts, fewer, low, more, high)
  spec narrow = extent(@body, @letters, @marks, fewer)
  spec wide = extent(@body, @letters, @marks, more)
  prove narrow.end - narrow.start < target
  proof grows_by_a_cell(narrow, wide, @body, @letters, @marks, fewer, more)
  more
}

fn Chain.width_with(self, lengths: [Int]) -> Int {
  ends = extent(@body, @letters, @marks, lengths)
  ends.end - ends.start
}

// Shares some cells among the joins.
fn Chain.share_out(self, cuts: [List<Cut>], spare: Cells) -> List<Int> {
  require cuts.size == @joins.size
  claim @is_shared(cuts, result, spare)

  share(List.filled_by(@joins.size, i => @room_after(i, cuts)), spare)
}

// A join with no cut has no stroke to draw out, so lengthening it would only part its letters.
fn Chain.room_after(self, i: Size, cuts: [List<Cut>]) -> Room {
  if cuts[i].size > 0 and @joins[i]?.stretch is some(stretch) {
    Room { rank: stretch.rank, limit: limit_in_cells(stretch, @scale) }
  } else {
    Room { rank: 0, limit: 0 }
  }
}

fn limit_in_cells(stretch: Stretch, scale: Scale) -> Cells {
  units = stretch.limit else return max_cells
  min(scale.ticks(units) / scale.cell(), max_cells)
}

// Returns the ribbons after each letter: a bar from each of its cuts if the join is lengthened, and
// the patches.
fn Chain.ribbons_for(self, cuts: [List<Cut>], lengths: [Int]) -> List<List<Ribbon>> {
  claim result.size == @joins.size
  claim every i, ribbons in result {
    ribbons == drawn_out(cuts[i], lengths[i]) + @patches_after(i, lengths[i])
  }

  List.filled_by(@joins.size, i => drawn_out(cuts[i], lengths[i]) + @patches_after(i, lengths[i]))
}

fn drawn_out(cuts: [Cut], length: Int) -> List<Ribbon> {
  claim result.size == if length > 0 { cuts.size } else { 0 }
  claim every i, bar in result { cuts[i].has_bar(bar, length) }

  if length > 0 { cuts.map(cut => cut.bar(length)) } else { [] }
}

// Letters move by whole cells, so each keeps the very cells that its cuts were found from.
fn Chain.line_of(self, ribbons: [List<Ribbon>], lengths: [Int], ends: Span) -> Line {
  require lengths.size == @letters.size
  proved require holds_line(ends.start, ends.end, @body, @letters, @marks, lengths)
  proved require ribbons.size == lengths.size and every i, cells in lengths {
    cells >= 0 and every ribbon in ribbons[i] { @holds_ribbon(i, ribbon, cells) }
  }

  claim @is_made_of(result, ribbons, lengths, ends.end)
  claim result.fine_width == ends.end - ends.start
  claim result.width == result.fine_width.ceil_div(16)
  claim holds_its_ink(result)

  fine_width: Size = ends.end - ends.start
  var pieces = List<Piece>(), shift = ends.end
  for i, length in lengths {
    invariant shift == ends.end + lengths[..i].sum()
    invariant every piece in pieces { piece.fits_width(fine_width) }
    invariant every j in 0..i { @has_pieces_for(j, pieces, ribbons, lengths, ends.end) }
    invariant every piece in pieces {
      any j in 0..i { @is_piece_for(j, piece, ribbons, lengths, ends.end) }
    }

    if letter_piece(@letters[i], shift) is some(piece) { pieces.push(piece) }
    pieces.append(@marks[i].filter_map(mark => letter_piece(mark, shift)))
    prove every ribbon in ribbons[i] { ribbon.is_within(shift - fine_width, shift) } by {
      @ribbon_is_inside(i, ribbon, lengths, ends)
    }

    pieces.append(ribbons[i].map(ribbon => ribbon_piece(ribbon, shift)))
    shift += length
  }

  new_line(pieces, fine_width)
}
