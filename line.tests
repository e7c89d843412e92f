import sim
import ./helpers { cell_letter, cut_at, rectangle, rows_of }

fn block(left: Int, bottom: Int, right: Int, top: Int) -> Piece {
  letter_piece(cell_letter(rectangle(left, bottom, right, top)), 0) else panic("a block has ink")
}

test "the picture holds the ink above and below the baseline" {
  line = new_line([block(-16, 0, 0, 24), block(-40, -4, -16, 16)], 40)
  expect (line.width, line.height, line.baseline) == (3, 3, 2)
  expect rows_of(line) == [[0, 0, 128], [128, 255, 255], [32, 64, 0]]
}

test "a line with no ink has no rows" {
  line = new_line([], 40)
  expect line.width == 3 and rows_of(line) == []
}

test "a long piece is drawn in each tile, past short ones that start later" {
  line = new_line([block(-6000, 0, -5990, 8), block(-6400, 0, 0, 8), block(-900, 0, -5, 8)], 6400)
  expect rows_of(line) == [List.filled(400, u8(128))]
}

test "a bar runs left from its cut, through as many tiles as it takes" {
  cut = cut_at(-4, List.filled(12, -8))
  line = new_line([ribbon_piece(cut.bar(6384), 8)], 6400)
  expect rows_of(line) == [List.filled(399, u8(64)) + [0], List.filled(399, u8(128)) + [0]]
}

test "a bar is drawn in each tile that any one of its rows reaches" {
  (odd_row, usual) = (each(0, 7, 15), each(-2064, -2016))
  odd = -4080 - usual
  cut = cut_at(0, List.filled_by(16, row => if row == odd_row { odd } else { usual }))

  // The tiles meet at -2048, so one of them has only the odd row.
  var expected = List.filled(256, u8(0))
  expected[255 + usual / 16] = 239
  expected[255 + odd / 16] = 16
  expect rows_of(new_line([ribbon_piece(cut.bar(16), 0)], 4096)) == [expected]
}

test "any window on a row shows that part of the picture" (x: Int, y: Int, size: u8) {
  line = new_line([block(-3000, -9, -1000, 20), block(-700, 3, -3, 7)], 3000)
  rows = rows_of(line)
  var painter = line.painter(), window = List.filled(size, u8(7))
  for (left, top) in [(x, y), (x % 200, y % 3)] {
    painter.draw_row(left, top, edit window)
    for i, pixel in window {
      column = left.checked_add(i) else -1
      expect pixel == (rows.get(top)?.get(column) else 0)
    }
  }
}

test "a larger line needs no more scratch memory" {
  small = new_line([block(-16, 0, 0, 16)], 16)
  large = new_line(List.filled_by(100, i => block(-300 * (i + 1), 0, -300 * i, 9000)), 30_000)
  expect small.painter().scratch_bytes() == 4224 and large.painter().scratch_bytes() == 4224
}

test "drawing asks for one row and a painter's scratch memory, however tall the line is" {
  (width, height) = (each(1, 300), each(1, 2, 200))
  bar = ribbon_piece(cut_at(-16 * height, List.filled(16 * height, -8)).bar(8), 0)
  line = new_line([block(-16 * width, 0, 0, 16 * height), bar], 16 * width)
  var solid = 0
  bytes =
    sim.bytes_allocated(() => line.draw((_, row) => { solid += row.count(ink => ink == 255) }))
  expect solid == width * height

  // A row of a block crosses two edges. The rest of a tile isn't on the heap.
  expect bytes <= width + 2 * 64
}

data Stopped { y: Int }

test "drawing stops at the first row that fails" {
  line = new_line([block(-16, 0, 0, 99)], 16)
  expect line.draw((y, _) => if y >= 2 { fail Stopped { y } }) fails Stopped { y: 2 }
}

test "a piece is drawn if it has just one cell, in any corner of a tile" {
  (x, y) = (each(-4096, -2049, -2048, -1), each(0, 15))
  rows = rows_of(new_line([block(x, y, x + 1, y + 1)], 4096))
  expect rows == [List.filled_by(256, i => u8(i == (x + 4096) / 16))]
}
