// Tests of seams that run level. There are 1000 units to the em.

import lettering { Chain, Entry, Exit, Font, Form, Step, Stretch, Stroke }
import ../plain { rectangle }
import ./typing { Picture, picture }

const permitted = Stretch { rank: 0 }

fn chain_at(forms: [Form], size: Int) -> Chain {
  Chain.new(Font.new(forms, 1000, size), List.filled_by(forms.size, i => i))
}

fn box(width: Int, height: Int, size: Int) -> Picture {
  picture(
    chain_at([Form { outline: rectangle(0, 0, width, height), width: u16(width) }], size).line()
  )
}

fn exact(chain: Chain, width: Int) -> Picture {
  :exact(line) = chain.justify(width) else panic("the line isn't exact")
  picture(line)
}

// Two forms that meet along a step with an arched tread, which the first gives in two halves.
fn stepped(exit: Exit) -> List<Form> {
  first: List<Step> = [
    :move(2000, 0),
    :line(1100, 0),
    :line(1100, 100),
    :quad(1050, 110, 1000, 110),
    :quad(950, 110, 900, 100),
    :line(900, 200),
    :line(2000, 200),
  ]

  second: List<Step> = [
    :move(0, 0),
    :line(1100, 0),
    :line(1100, 100),
    :quad(1000, 120, 900, 100),
    :line(900, 200),
    :line(0, 200),
  ]

  [
    Form { outline: first, width: 2000, exit },
    Form { outline: second, width: 2000, entry: Entry { x: exit.x, y: exit.y } },
  ]
}

const step_exits = [
  Exit { x: 1100, y: 100, stretch: permitted },
  Exit { x: 1100, y: 100, stretch: permitted, strokes: [Stroke { bottom: 0, top: 200 }] },
  Exit { x: 1000, y: 110, stretch: permitted },
]

test "lengthening a step with an arched tread tears none of the stroke away" {
  forms = stepped(each(step_exits))
  expect exact(chain_at(forms, 60), 180).rows == List.filled(12, List.filled(180, u8(255)))
  for size in 4..=128 {
    expect exact(chain_at(forms, size), 3 * size) == box(3000, 200, size)
  }
}

test "a step with an arched tread isn't pale" {
  forms = stepped(each(step_exits))
  for size in 4..=128 {
    expect picture(chain_at(forms, size).line()) == box(2000, 200, size)
  }
}
