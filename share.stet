// Shares spare width among joins.
//
// Think of each join as a jar that's as tall as its limit, on a shelf for its rank, with preferred
// ranks on lower shelves. Water that's poured to one level fills the lower shelves, and stands
// equally deep in the jars of the shelf that it has reached.

// More cells than the widest line has.
pub const max_cells = 1 << 35

pub type Cells = Int where 0 <= it <= max_cells

// What one join may take. A join that mustn't be lengthened has a limit of 0.
pub data Room { rank: u16, limit: Cells }

const top_level = 65_536 * max_cells

type Level = Int where 0 <= it <= top_level

// Returns how many cells to add to each join.
pub fn share(rooms: [Room], spare: Cells) -> List<Int> {
  claim result.size == rooms.size
  claim every i, room in rooms { 0 <= result[i] <= room.limit }

  // All of the spare width is used, unless every join is at its limit.
  claim result.sum() <= spare
  claim result.sum() == spare or every i, room in rooms { result[i] == room.limit }

  // While a join has room, those of a later rank get nothing, and none of its own rank gets more
  // than one cell ahead of it. Only an earlier one gets ahead at all.
  claim every i in 0..rooms.size {
    every j in 0..rooms.size {
      if result[i] < rooms[i].limit {
        (if rooms[j].rank > rooms[i].rank { result[j] == 0 })
          and (if rooms[j].rank == rooms[i].rank { result[j] <= result[i] + Int(j < i) })
      }
    }
  }

  if volume(rooms, top_level) <= spare { return rooms.map(room => depth(room, top_level)) }

  // The next level would take too much, so the cells that are left go to the earliest joins.
  level = highest_level(rooms, spare)
  var shares = List<Int>(), left = spare - volume(rooms, level)
  for at, room in rooms {
    invariant shares.size == at
    invariant every i in 0..at {
      depth(rooms[i], level) <= shares[i] <= depth(rooms[i], level + 1)
    }

    invariant every i in 0..at {
      if shares[i] < depth(rooms[i], level + 1) {
        left == 0 and every j in i..at { shares[j] == depth(rooms[j], level) }
      }
    }

    invariant shares.sum() + left + exact_volume(rooms[at..], level) == spare
    invariant 0 <= left <= exact_volume(rooms[at..], level + 1) - exact_volume(rooms[at..], level)

    cells = if left > 0 { depth(room, level + 1) } else { depth(room, level) }
    left -= cells - depth(room, level)
    shares.push(cells)
  }

  shares
}

fn highest_level(rooms: [Room], spare: Cells) -> Level {
  claim result < top_level
  claim if exact_volume(rooms, top_level) > spare {
    exact_volume(rooms, result) <= spare < exact_volume(rooms, result + 1)
  }

  var low = 0, high = top_level
  while high - low > 1 {
    // Pouring to low never takes more than is spare.
    invariant 0 <= low < high <= top_level and exact_volume(rooms, low) <= spare

    // The answer is always below high, since that much would take more than is spare.
    invariant high == top_level or spare < exact_volume(rooms, high)
    decreases high - low

    middle = (low + high) / 2
    if volume(rooms, middle) <= spare { low = middle } else { high = middle }
  }

  low
}

fn volume(rooms: [Room], level: Level) -> Int {
  claim result == exact_volume(rooms, level)

  rooms.sum(room => depth(room, level))
}

spec fn exact_volume(rooms: [Room], level: Level) -> Int { rooms.sum(room => depth(room, level)) }

fn depth(room: Room, level: Level) -> Int {
  (level - Int(room.rank) * max_cells).clamp(0, room.limit)
}
