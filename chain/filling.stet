// Works out how much each chosen join is lengthened, so that the line fills its width.

part of chain

// Returns how many cells to add after each letter, to bring the line as near to `target` cells as
// its joins allow.
fn Chain.lengths_to_fill(self, cuts: [List<Cut>], target: Cells) -> List<Int> {
  require cuts.size == @joins.size and @fine_width <= target
  claim @is_permitted(result)
  claim every i, cells in result { cells == 0 or cuts[i].size > 0 }
  claim @width_with(result) <= target
  claim every i in 0..result.size {
    if @is_under_limit(i, cuts, result) {
      @width_with(result) == target and @has_fair_share(i, result)
    }
  }

  // The spare width is enough, unless some of it goes to take up an overhang.
  var low = target - @fine_width, high = target - (@body.end - @body.start)
  var fewer = @share_out(cuts, low)
  proof grows_by_at_most_added(-@fine_width, 0, @body, @letters, @marks, fewer)
  if @width_with(fewer) == target { return fewer }
  var more = @share_out(cuts, high)
  if @width_with(more) < target { return more }
  while high - low > 1 {
    // Sharing `low` cells leaves the line too narrow, and sharing `high` doesn't.
    invariant @is_shared(cuts, fewer, low) and @width_with(fewer) < target
    invariant @is_shared(cuts, more, high) and @width_with(more) >= target
    decreases high - low

    middle = (low + high) / 2
    lengths = @share_out(cuts, middle)
    if @width_with(lengths) < target {
      low = middle
      fewer = lengths
    } else {
      high = middle
      more = lengths
    }
  }

  // The two are a cell apart, so the longer can't have passed the target.
  proof @no_join_shrinks(cuts, fewer, low, more, high)
  spec narrow = extent(@body, @letters, @marks, fewer)
  spec wide = extent(@body, @letters, @marks, more)
  prove narrow.end - narrow.start < target
  proof grows_by_a_cell(narrow, wide, @body, @letters, @marks, fewer, more)
  more
}

fn Chain.width_with(self, lengths: [Int]) -> Int {
  ends = extent(@body, @letters, @marks, lengths)
  ends.end - ends.start
}

// Shares some cells among the joins.
fn Chain.share_out(self, cuts: [List<Cut>], spare: Cells) -> List<Int> {
  require cuts.size == @joins.size
  claim @is_shared(cuts, result, spare)

  share(List.filled_by(@joins.size, i => @room_after(i, cuts)), spare)
}

// A join with no cut has no stroke to draw out, so lengthening it would only part its letters.
fn Chain.room_after(self, i: Size, cuts: [List<Cut>]) -> Room {
  if cuts[i].size > 0 and @joins[i]?.stretch is some(stretch) {
    Room { rank: stretch.rank, limit: limit_in_cells(stretch, @scale) }
  } else {
    Room { rank: 0, limit: 0 }
  }
}

fn limit_in_cells(stretch: Stretch, scale: Scale) -> Cells {
  units = stretch.limit else return max_cells
  min(scale.ticks(units) / scale.cell(), max_cells)
}
