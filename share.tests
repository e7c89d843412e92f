// Tests of how spare width is shared, both by itself and in whole lines.

import ./font { Entry, Exit, Form, Stretch }
import ./helpers { Scribble, Upto3, Upto40, chained, line_of, rectangle, rows_of, scribble_steps }
import ./outline { Scale, Side, Spot, Step, flatten }
import ./plain { is_inked, level }

fn rooms_of(pairs: [(Int, Int)]) -> List<Room> {
  pairs.map(((rank, limit)) => Room { rank: u16(rank), limit })
}

test "a preferred join is filled first, wherever it stands" {
  rooms = rooms_of([(2, 10), (0, 0), (1, 10)])
  expect share(rooms, 7) == [0, 0, 7]
  expect share(rooms, 14) == [4, 0, 10]
  expect share(rooms, 99) == [10, 0, 10]
}

test "joins of one rank share evenly, and the earliest get the odd cells" {
  expect share(rooms_of([(1, 99), (1, 2), (1, 99), (1, 99)]), 19) == [6, 2, 6, 5]
}

test "the extremes" {
  expect share([], 5) == []
  rooms = rooms_of([(65_535, max_cells), (0, max_cells - 1)])
  expect share(rooms, max_cells) == [1, max_cells - 1]
  expect share(rooms, 0) == [0, 0]
}

type Rank = Int where 0 <= it <= 2
type Limit = Int where 0 <= it <= 40

test "it agrees with handing out one cell at a time" (pairs: List<(Rank, Limit)>, spare: u8) {
  rooms = pairs.map(((rank, limit)) => Room { rank: u16(rank), limit })
  var expected = List.filled(rooms.size, 0)
  for _ in 0..spare {
    open = List.filled_by(rooms.size, i => i).filter(i => expected[i] < rooms[i].limit)
    if open.min_by(i => (rooms[i].rank, expected[i], i)) is some(next) { expected[next] += 1 }
  }

  expect share(rooms, spare) == expected
}

// A stroke on the baseline, 30 units long and 4 thick, and a scribble that stays clear above it.
data Sample { scribble: Scribble, enters: Bool, exits: Bool, rank: Upto3?, limit: Upto40 }

type Samples = List<Sample> where it.size <= 4

fn sample_form(sample: Sample) -> Form {
  raised = scribble_steps(sample.scribble).map(step => match step {
    :move(x, y) => Step.move(x + 15, y + 18)
    :line(x, y) => Step.line(x + 15, y + 18)
    else => step
  })

  stretch = sample.rank.map(rank => Stretch { rank: u16(rank), limit: u32(sample.limit) })
  Form {
    outline: rectangle(0, 0, 30, 4) + raised,
    width: 30,
    entry: if sample.enters { Entry { x: 30, y: 2 } } else { none },
    exit: if sample.exits { Exit { x: 0, y: 2, stretch } } else { none },
  }
}

// Hands out spare cells one at a time, and returns how many go after each letter.
fn plain_lengths(samples: Samples, spare: Int, scale: Scale) -> List<Int> {
  var lengths = List.filled(samples.size, 0)
  for _ in 0..spare {
    open = List.filled_by(samples.size, i => i).filter(i => {
      is_joined = samples[i].exits and samples.get(i + 1)?.enters == true
      has_room =
        (lengths[i] + 1) * scale.units_per_em <= samples[i].limit * scale.pixels_per_em * 16
      is_joined and samples[i].rank is not none and has_room
    })

    if open.min_by(i => (samples[i].rank else 0, lengths[i], i)) is some(i) { lengths[i] += 1 }
  }

  lengths
}

type Columns = Int where 0 <= it <= 16

test "a justified line agrees with the plain picture" (samples: Samples, width: Columns) {
  set_time_limit(120s)
  scale = Scale { units_per_em: 31, pixels_per_em: 2 }
  forms = samples.map(sample => sample_form(sample))
  chain = chained(forms, 31, 2)
  natural = (2 * samples.size * 30 * 32 + 31) / 62
  lengths = plain_lengths(samples, 16 * width - natural, scale)
  miss = 16 * width - natural - lengths.sum()
  fit = chain.justify(width)
  match fit {
    :exact(_) => expect miss == 0
    :short(_, cells) => expect miss > 0 and cells == miss
    :over(_, cells) => expect miss < 0 and cells == -miss
  }

  line = line_of(fit)
  expect line.width == (natural + lengths.sum()).ceil_div(16)

  // Each letter, and the stroke that follows it, in ticks from the picture's top left corner.
  var pieces = List<(List<Side>, Spot)>(), x = line.width * 16 * 62
  y = line.baseline * 16 * 62
  for i, form in forms {
    x -= 30 * 64
    pieces.push((flatten(form.outline, scale), Spot { x, y }))
    added = lengths[i] * 62
    x -= added
    uprights = [
      Side { from: Spot { x: 0, y: 0 }, to: Spot { x: 0, y: -4 * 64 } },
      Side { from: Spot { x: added, y: -4 * 64 }, to: Spot { x: added, y: 0 } },
    ]

    pieces.push((uprights, Spot { x, y }))
  }

  // The rows just outside the picture are compared too, in case any ink was cut off.
  rows = rows_of(line)
  for row in -1..=line.height {
    for column in 0..line.width {
      expect (rows.get(row)?.get(column) else 0) == level(column, row, (across, down) => {
        pieces.any(((sides, origin)) => is_inked(sides, scale, origin, across, down))
      })
    }
  }
}
