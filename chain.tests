import ./alphabet { Anchor, Anchors, Mark, Shapes }
import ./font { Entry, Exit, Form, Stroke }
import ./helpers { Scribble, Small, chained, rectangle, rows_of, scribble_steps }
import ./ribbon { RowSpan }

// Shows a picture whose pixels are all either solid or blank.
fn sketch(line: Line) -> List<Text> {
  rows_of(line).map(
    row => row
      .map(pixel => match pixel {
        0 => Text(".")
        255 => Text("#")
        else => Text("?")
      })
      .join("")
  )
}

const tall = 0
const rising = 1
const ending = 2
const space = 3
const hooked = 4

fn exit(rank: u16, limit: u32?) -> Exit { Exit { x: 0, y: 0, stretch: Stretch { rank, limit } } }

// A font unit is one pixel.
fn blocks() -> Font {
  stub = rectangle(0, 0, 2, 1)
  forms = [
    Form { outline: stub + rectangle(1, 0, 2, 3), width: 3, exit: exit(2, 3) },
    Form {
      outline: stub + rectangle(1, 1, 3, 2),
      width: 3,
      entry: Entry { x: 3, y: 1 },
      exit: exit(1, 2),
    },
    Form { outline: stub + rectangle(0, -1, 1, 0), width: 2, entry: Entry { x: 2, y: 0 } },
    Form { width: 2 },
    Form { outline: rectangle(-1, 0, 3, 1), width: 1 },
  ]

  Font.new(forms, 1, 1)
}

test "the first letter is on the right, and the others follow it leftward" {
  expect sketch(Chain.new(blocks(), [tall, ending, space, tall]).line()) == [
    ".#......#.",
    ".#......#.",
    "##...####.",
    ".....#....",
  ]
}

test "a word whose joins slope ends on the baseline" {
  line = Chain.new(blocks(), [tall, rising, ending]).line()
  expect line.baseline == 4
  expect sketch(line) == ["......#.", "......#.", "...####.", "####....", "#......."]
}

test "letters with no join between them stand side by side" {
  expect sketch(Chain.new(blocks(), [ending, tall]).line()) == [".#...", ".#...", "##.##", "...#."]
}

test "ink that hangs over either end is kept" {
  expect sketch(Chain.new(blocks(), [hooked]).line()) == ["####"]
}

test "ink that hangs over from a letter in the middle is kept" {
  swash = Form { outline: rectangle(-4, 0, 6, 1), width: 1 }
  dot = Form { outline: rectangle(0, 1, 1, 2), width: 1 }
  chain = Chain.new(Font.new([dot, swash], 1, 1), [0, 1, 0])
  expect sketch(chain.line()) == ["...#.#....", "##########"]
}

test "ink that hangs over after a space is kept" {
  expect sketch(Chain.new(blocks(), [space, hooked]).line()) == ["####"]
}

test "a line may be empty or blank" {
  expect Chain.new(blocks(), []).line().width == 0
  line = Chain.new(blocks(), [space, space]).line()
  expect line.width == 4 and line.height == 0
}

test "a form that the font doesn't have is refused" {
  form = each(-1, 5)
  expect Chain.new(blocks(), [tall, form]) fails UnknownForm { position: 1, form }
}

// Shows the two rows of a justified line that its joins are on, and how well it fits.
fn justified(chain: Chain, width: Width) -> Text {
  (line, verdict) = match chain.justify(width) {
    :exact(line) => (line, Text("exact"))
    :short(line, cells) => (line, "short by {cells}")
    :over(line, cells) => (line, "over by {cells}")
  }

  "{sketch(line)[line.baseline - 2..line.baseline].join(" ")} {verdict}"
}

test "the preferred join is lengthened first, then the next, and then the rest is reported" {
  chain = Chain.new(blocks(), [tall, rising, ending])
  expect justified(chain, 7) == "...####. ####.... over by 16"
  expect justified(chain, 8) == "...####. ####.... exact"
  expect justified(chain, 10) == ".....####. ######.... exact"
  expect justified(chain, 11) == ".....#####. ######..... exact"
  expect justified(chain, 13) == ".....#######. ######....... exact"
  expect justified(chain, 15) == ".....#######. ######....... short by 32"
}

test "a space isn't widened, and nor is an exit that joins nothing" {
  chain = Chain.new(blocks(), [tall, space, ending, tall])
  expect justified(chain, 11) == ".#......#. ##.##..##. short by 16"
}

test "an empty line falls short by its whole width" {
  expect Chain.new(blocks(), []).justify(3) is :short(_, 48)
  expect Chain.new(blocks(), []).justify(0) is :exact(_)
}

test "letters that only touch at a corner aren't pulled apart" {
  above = Form { outline: rectangle(0, 0, 1, 2), width: 1, exit: exit(0, none) }
  below = Form { outline: rectangle(0, -1, 1, 0), width: 1, entry: Entry { x: 1, y: 0 } }
  expect Chain.new(Font.new([above, below], 1, 1), [0, 1]).justify(3) is :short(_, 16)
}

test "one join can be forbidden, or preferred" {
  var chain = Chain.new(blocks(), [tall, rising, ending])
  chain.set_stretch(0, Stretch { rank: 0 })
  expect justified(chain, 13) == "...#########. ####......... exact"
  chain.set_stretch(0, none)
  expect justified(chain, 13) == ".....####. ######.... short by 48"
}

test "a stretch is refused where there's no join" {
  var chain = Chain.new(blocks(), [tall, space, tall, ending])
  position = each(-1, 0, 1, 3, 4)
  expect chain.set_stretch(position, Stretch { rank: 0 }) fails NoJoin { position }
}

test "a justified line reaches its right end when a later letter hangs over the first" {
  beh = Form { outline: rectangle(0, 0, 2, 1), width: 2, exit: exit(0, none) }
  flagged = rectangle(0, 0, 2, 1) + rectangle(0, 1, 6, 2)
  kaf = Form { outline: flagged, width: 2, entry: Entry { x: 2, y: 0 } }
  chain = Chain.new(Font.new([beh, kaf], 1, 1), [0, 1])
  expect justified(chain, 6) == "###### ####.. exact"
  expect justified(chain, 7) == "######. ####### exact"
  expect justified(chain, 10) == "######.... ########## exact"
}

type Reach = Int where 0 <= it <= 9

// A level stroke of 2 pixels, under a flag that may hang over either side by some more.
data Flagged { left: Reach, right: Reach, is_preferred: Bool, limit: Reach }

type Word = List<Flagged> where 1 <= it.size <= 5

// Returns the first cell that a row inks and the one past its last. The row has to hold just one
// rectangle, which is at least 2 pixels long.
fn ink_ends(row: [u8]) -> (Int, Int) {
  cells = row.map(pixel => (Int(pixel) + 8) / 16)
  first = cells.find_where(count => count > 0) else panic("the row has ink")
  start = 16 * (first + 1) - cells[first]
  (start, start + cells.sum())
}

test "a justified line's ink is as wide as it says, whatever hangs over" (
  word: Word,
  spare: Reach,
) {
  // Each flag has a row of its own.
  forms = List.filled_by(word.size, i => Form {
    outline: rectangle(0, 0, 2, 1) + rectangle(-word[i].left, i + 1, 2 + word[i].right, i + 2),
    width: 2,
    entry: Entry { x: 2, y: 0 },
    exit: exit(u16(not word[i].is_preferred), u32(word[i].limit)),
  })

  chain = chained(forms, 1, 1)
  width = chain.line().width + spare
  (line, shortfall) = match chain.justify(width) {
    :exact(line) => (line, 0)
    :short(line, cells) => (line, Int(cells))
    :over(_, _) => panic("there's width to spare")
  }

  ends = rows_of(line).reversed().map(row => ink_ends(row))
  expect ends.map(((_, end)) => end).max() == 16 * line.width
  expect ends.map(((start, _)) => 16 * line.width - start).max() == 16 * width - shortfall

  // No flag is cut off, and the line is only short if the stroke is as long as it may be.
  lengths = ends.map(((start, end)) => end - start)
  expect lengths[1..] == word.map(letter => 16 * (letter.left + 2 + letter.right))
  longest = 16 * (2 * word.size + word[..word.size - 1].sum(letter => letter.limit))
  expect if shortfall > 0 { lengths[0] == longest } else { lengths[0] <= longest }
}

// Returns a word of two letters, with a mark that's 4 wide at some place over one of them.
fn marked(letter: Size, x: Int) -> Chain {
  font = blocks()
  var marks = List.filled(2, List<Letter>())
  marks[letter].push(Letter { shape: font.glyphs[hooked].shape, origin: font.scale.spot(x, 3) })
  glyphs = [tall, ending].map(form => font.glyphs[form])
  chain_of(Spelling { glyphs, marks, letter_at: [0, 1] }, font.scale)
}

test "a mark moves with its letter" {
  (letter, top_row) = each((0, "....####"), (1, "..####.."))
  :exact(line) =
    marked(letter, if letter == 0 { 0 } else { 3 }).justify(8) else panic("there's room")
  expect sketch(line) == [top_row, "......#.", "......#.", "#######.", "#......."]
}

test "a mark's ink is kept where it hangs over, and lengthening may take that up" {
  chain = marked(1, 4)
  expect sketch(chain.line()) == ["...####", "...#...", "...#...", "####...", "#......"]
  :exact(line) = chain.justify(8) else panic("there's room")
  expect sketch(line) == ["...####.", "......#.", "......#.", "#######.", "#......."]
}

// Returns the seams of each join's cuts, as bars of no length.
fn Chain.seams(self) -> List<List<Ribbon>> {
  @permitted_cuts().map(cuts => cuts.map(cut => cut.bar(0)))
}

// Returns the spans of each join's ribbons, measured from the right side of the first form.
fn Chain.spans_in(self, found: [List<Ribbon>]) -> List<List<RowSpan>> {
  found.map(ribbons => ribbons.flat_map(ribbon => List.filled_by(ribbon.spans.size, i => RowSpan {
    row: ribbon.top + i,
    span: Span { start: ribbon.spans[i].start - @body.end, end: ribbon.spans[i].end - @body.end },
  })))
}

test "marks change no cut or crack, however they lie across the joins or hang over" (
  letter: Scribble,
  mark: Scribble,
  x: Small,
  y: Small,
  lists_strokes: Bool,
) {
  // The stroke is wound too often for the scribble to cancel.
  outline = rectangle(0, 0, 6, 2).repeat(8) + scribble_steps(letter)
  strokes = List.filled(Int(lists_strokes), Stroke { bottom: -5, top: 9 })
  forms = [
    Form {
      outline,
      width: 6,
      entry: Entry { x: 6, y: 0 },
      exit: Exit { ..exit(0, none), strokes },
    },
    Form { outline: scribble_steps(mark), width: 9 },
  ]

  alphabet = Alphabet.new(
    Font.new(forms, 7, 3),
    [Shapes { character: 'b', initial: 0, medial: 0, final: 0 }],
    marks: [Mark { character: '\u{64e}', form: 1 }],
    anchors: [Anchors { form: 0, above: Anchor { x, y } }],
  )

  bare = Chain.from_text(alphabet, "bbb")
  vowelled = Chain.from_text(alphabet, "b\u{64e}".repeat(3))
  expect vowelled.spans_in(vowelled.seams()) == bare.spans_in(bare.seams())
  expect vowelled.spans_in(vowelled.patches()) == bare.spans_in(bare.patches())
}
