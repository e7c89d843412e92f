fn rooms_of(pairs: [(Int, Int)]) -> List<Room> {
  pairs.map(((rank, limit)) => Room { rank: u16(rank), limit })
}

test "a preferred join is filled first, wherever it stands" {
  rooms = rooms_of([(2, 10), (0, 0), (1, 10)])
  expect share(rooms, 7) == [0, 0, 7]
  expect share(rooms, 14) == [4, 0, 10]
  expect share(rooms, 99) == [10, 0, 10]
}

test "joins of one rank share evenly, and the earliest get the odd cells" {
  expect share(rooms_of([(1, 99), (1, 2), (1, 99), (1, 99)]), 19) == [6, 2, 6, 5]
}

test "the extremes" {
  expect share([], 5) == []
  rooms = rooms_of([(65_535, max_cells), (0, max_cells - 1)])
  expect share(rooms, max_cells) == [1, max_cells - 1]
  expect share(rooms, 0) == [0, 0]
}

type Rank = Int where 0 <= it <= 2
type Limit = Int where 0 <= it <= 40

test "it agrees with handing out one cell at a time" (pairs: List<(Rank, Limit)>, spare: u8) {
  rooms = pairs.map(((rank, limit)) => Room { rank: u16(rank), limit })
  var expected = List.filled(rooms.size, 0)
  for _ in 0..spare {
    open = List.filled_by(rooms.size, i => i).filter(i => expected[i] < rooms[i].limit)
    if open.min_by(i => (rooms[i].rank, expected[i], i)) is some(next) { expected[next] += 1 }
  }

  expect share(rooms, spare) == expected
}
