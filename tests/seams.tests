// Tests of seams that run level. There are 1000 units to the em.

import lettering { Chain, Entry, Exit, Font, Form, Step, Stretch, Stroke }
import ../plain { Spelling, curved_seam, rectangle }
import ./typing { Picture, picture }

const permitted = Stretch { rank: 0 }

fn chain_at(forms: [Form], size: Int) -> Chain {
  Chain.new(Font.new(forms, 1000, size), List.filled_by(forms.size, i => i))
}

fn box(width: Int, height: Int, size: Int) -> Picture {
  picture(
    chain_at([Form { outline: rectangle(0, 0, width, height), width: u16(width) }], size).line()
  )
}

fn exact(chain: Chain, width: Int) -> Picture {
  :exact(line) = chain.justify(width) else panic("the line isn't exact")
  picture(line)
}

// Two forms that meet along a step with an arched tread, which the first gives in two halves.
fn stepped(exit: Exit) -> List<Form> {
  first: List<Step> = [
    :move(2000, 0),
    :line(1100, 0),
    :line(1100, 100),
    :quad(1050, 110, 1000, 110),
    :quad(950, 110, 900, 100),
    :line(900, 200),
    :line(2000, 200),
  ]

  second: List<Step> = [
    :move(0, 0),
    :line(1100, 0),
    :line(1100, 100),
    :quad(1000, 120, 900, 100),
    :line(900, 200),
    :line(0, 200),
  ]

  [
    Form { outline: first, width: 2000, exit },
    Form { outline: second, width: 2000, entry: Entry { x: exit.x, y: exit.y } },
  ]
}

const step_exits = [
  Exit { x: 1100, y: 100, stretch: permitted },
  Exit { x: 1100, y: 100, stretch: permitted, strokes: [Stroke { bottom: 0, top: 200 }] },
  Exit { x: 1000, y: 110, stretch: permitted },
]

test "lengthening a step with an arched tread tears none of the stroke away" {
  forms = stepped(each(step_exits))
  expect exact(chain_at(forms, 60), 180).rows == List.filled(12, List.filled(180, u8(255)))
  for size in 4..=128 {
    expect exact(chain_at(forms, size), 3 * size) == box(3000, 200, size)
  }
}

test "a step with an arched tread isn't pale" {
  forms = stepped(each(step_exits))
  for size in 4..=128 {
    expect picture(chain_at(forms, size).line()) == box(2000, 200, size)
  }
}

test "an arched seam across an upright stroke isn't pale" {
  first: List<Step> = [
    :move(0, 1000),
    :line(0, 500),
    :quad(100, 600, 200, 600),
    :quad(300, 600, 400, 500),
    :line(400, 1000),
  ]

  second: List<Step> = [:move(0, 0), :line(0, 500), :quad(200, 700, 400, 500), :line(400, 0)]
  strokes = List.filled(each(0, 1), Stroke { bottom: 0, top: 1000 })
  forms = [
    Form { outline: first, width: 400, exit: Exit { x: 200, y: 600, strokes } },
    Form { outline: second, width: 400, entry: Entry { x: 200, y: 600 } },
  ]

  for size in 4..=128 {
    expect picture(chain_at(forms, size).line()) == box(400, 1000, size)
  }
}

type Sway = Int where -10 <= it <= 10
type Quarters = Int where 0 <= it <= 4
type Upto40 = Int where 0 <= it <= 40

// The start, the middle or the end of a curve.
type Along = Int where 0 <= it <= 2

// A curve from (0, 0), as `curved_seam` takes it, and how each of two letters spells it.
data Curve { control: (Int, Int), end: (Int, Int), spellings: [Spelling; 2] }

fn Curve.steps(self, letter: Size) -> List<Step> { curved_seam(@spellings[letter], @control, @end) }

fn Curve.point(self, along: Along) -> (Int, Int) {
  ((a, b), (x, y)) = (@control, @end)
  [(0, 0), (6 * a + 3 * x, 6 * b + 3 * y), (12 * x, 12 * y)][along]
}

// Returns two forms whose outlines are given from the same origin, and that join at a point.
fn joined(outlines: [List<Step>], point: (Int, Int), strokes: [Stroke]) -> List<Form> {
  (x, y) = point
  [
    Form { outline: outlines[0], width: 0, exit: Exit { x, y, stretch: permitted, strokes } },
    Form { outline: outlines[1], width: 0, entry: Entry { x, y } },
  ]
}

// A seam is only wrong at the sizes where a row's center falls in its crack.
fn some_sizes(from: Upto40) -> List<Int> { List.filled_by(8, i => 4 + from + 11 * i) }

test "a step in a level stroke is solid, whatever its tread's curve, lengthened or not" (
  spellings: [Spelling; 2],
  run: Sway,
  rise: Sway,
  peak: Quarters,
  arch: Sway,
  along: Along,
  is_listed: Bool,
  from: Upto40,
  spare: Upto40,
) {
  set_time_limit(120s)
  across = if run < 0 { run } else { run + 1 }
  tread = Curve { control: (peak * across, arch), end: (4 * across, rise / 3), spellings }
  (x, _) = tread.point(2)
  outlines = List.filled_by(2, letter => {
    end = 1000 - 2000 * letter
    tread.steps(letter) + [:line(x, 100), :line(end, 100), :line(end, -100), :line(0, -100)]
  })

  strokes = List.filled(Int(is_listed), Stroke { bottom: -100, top: 100 })
  for size in some_sizes(from) {
    chain = chain_at(joined(outlines, tread.point(along), strokes), size)
    whole =
      picture(chain_at([Form { outline: rectangle(0, -100, 1000, 100), width: 0 }], size).line())
    for added in [0, 1 + spare] {
      width = 2 * size + added
      expect exact(chain, width).rows == whole.rows.map(row => List.filled(width, row[0]))
    }
  }
}
