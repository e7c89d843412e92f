// Tests of contours that lie on one straight line, and so ink nothing.

import lettering { Chain, Entry, Exit, Font, Form, Step, Stretch }
import ../plain { rectangle }
import ./typing { picture }

// Two forms that are 40 wide, in which a font unit is one pixel.
fn pair(first: [Step], second: [Step], stretch: Stretch?) -> Chain {
  forms = [
    Form { outline: first, width: 40, exit: Exit { x: 0, y: 5, stretch } },
    Form { outline: second, width: 40, entry: Entry { x: 40, y: 5 } },
  ]

  Chain.new(Font.new(forms, 100, 100), [0, 1])
}

fn solid(width: Size) -> List<List<u8>> { List.filled(10, List.filled(width, u8(255))) }

test "a stray path leaves no margin" {
  paths: List<List<Step>> = [
    [:move(20, 5), :line(70, 50)],
    [:move(20, 5), :line(70, 50), :line(20, 5)],
    [:move(20, 5), :line(45, 30), :line(70, 55)],
  ]

  stroke = rectangle(0, 0, 40, 10)
  chain = pair(stroke + each(paths), stroke, Stretch { rank: 0 })
  expect picture(chain.line()).rows == solid(80)
  for width in [100, 150] {
    expect chain.justify(width) is :exact(line) and picture(line).rows == solid(width)
  }
}

test "a form that has only a stray path has no rows" {
  font = Font.new([Form { outline: [:move(0, 0), :line(0, 50)], width: 20 }], 100, 100)
  line = Chain.new(font, [0]).line()
  expect line.width == 20 and line.height == 0
}

test "a row that's blank between two letters is kept" {
  first = rectangle(0, 0, 40, 10) + rectangle(-20, 21, 40, 30)
  line = pair(first, rectangle(0, 0, 40, 20), none).line()
  expect line.width == 80 and line.height == 30
  expect picture(line).rows[9] == List.filled(80, u8(0))
}
