// Tests of the largest forms, sizes and widths, and of forms that are generated with no bounds.

import lettering { Chain, Entry, Exit, Font, Form, PixelsPerEm, Step, Stretch, Stroke, Width }
import ../helpers { chained, line_of, rectangle, speck }

type AnyForms = List<Form> where it.size <= 3

// Turns an exit's strokes the right way up, and if it has any, adds one that holds its point.
fn with_good_strokes(exit: Exit) -> Exit {
  var strokes = exit.strokes.filter(stroke => stroke.bottom != stroke.top).map(stroke => Stroke {
    bottom: min(stroke.bottom, stroke.top),
    top: max(stroke.bottom, stroke.top),
  })

  if not strokes.is_empty() {
    strokes.push(Stroke { bottom: min(exit.y, 0), top: max(exit.y, 99) })
  }

  Exit { ..exit, strokes }
}

test "any forms that are accepted can be justified and drawn" (
  forms: AnyForms,
  size: PixelsPerEm,
  width: Width,
  y: u16,
) {
  set_time_limit(120s)

  // Few generated points are on the ink, so each form gets a stroke that runs between its points.
  joined = forms.map(form => {
    (entry, exit) = (form.entry else Entry { x: 0, y: 0 }, form.exit else Exit { x: 0, y: 0 })
    stroke: List<Step> = [:move(entry.x, entry.y), :line(exit.x, exit.y), :line(exit.x, 99)]
    Form {
      ..form,
      outline: form.outline + stroke + speck(entry.x, entry.y) + speck(exit.x, exit.y),
      exit: form.exit.map(given => with_good_strokes(given)),
    }
  })

  chain = chained(joined, 16_384, size)
  line = line_of(chain.justify(width))
  expect line.fine_width <= max(chain.fine_width, 16 * width)
  var painter = line.painter(), pixels = [u8(0); 200]
  painter.draw_row(each(0, line.width - 200), Int(y) % (line.height + 1), edit pixels)
}

test "the longest edges at the largest scale are drawn exactly" {
  (low, high) = (-32_768, 32_767)
  upper: List<Step> = [:move(low, low), :line(high, high), :line(low, high)]
  lower: List<Step> = [:move(low, low), :line(high, high), :line(high, low)]
  forms = [
    Form { outline: lower, width: 0, exit: Exit { x: 0, y: 0 } },
    Form { outline: upper, width: 0, entry: Entry { x: 0, y: 0 } },
  ]

  line = Chain.new(Font.new(forms, 1, 1024), [0, 1]).line()
  expect line.width == 65_535 * 1024 and line.height == line.width
  var painter = line.painter(), pixels = [u8(0); 200]
  y = each(100, line.height / 2, line.height - 101)
  painter.draw_row(line.width - y - 100, y, edit pixels)
  expect pixels.all(pixel => pixel == 255)
}

test "a line can be as wide as the widest width" {
  stretch = Stretch { rank: 65_535 }
  (entry, exit) = (Entry { x: 1, y: 0 }, Exit { x: 0, y: 0, stretch })
  font = Font.new([Form { outline: rectangle(0, 0, 1, 1), width: 1, entry, exit }], 1, 1)
  :exact(line) = Chain.new(font, [0, 0]).justify(1 << 31) else panic("there's no limit")
  var painter = line.painter(), pixels = [u8(0); 3]
  painter.draw_row(-1, 0, edit pixels)
  expect pixels == [0, 255, 255]
  painter.draw_row((1 << 31) - 2, 0, edit pixels)
  expect pixels == [255, 255, 0]
}
