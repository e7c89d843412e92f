# lettering
This package draws Arabic headings for games. You supply an outline for each letter form. It draws the connected letters as whole words, with no pale cracks or dark lumps where they join. It also fills a heading out to the width that you ask for, by lengthening the joins that you permit, which is called kashida.

Drawing letters one at a time smooths each one's edge separately, and two half-covered pixels don't blend to a solid one. This package first merges every letter on a grid of 16 × 16 cells to the pixel, and only then counts the cells.

## Justifying a heading
Add the package to your project with `stet add PATH/TO/lettering club/lettering`. Then save this program as src/main.stet, and run it with `stet run src/main.stet`. It makes a font of three forms, sets the word باب ("door"), and justifies it to 36 pixels.

```stet
import club/lettering { Alphabet, Chain, Entry, Exit, Font, Form, Shapes, Step, Stretch }

// Outlines are in font units, with y pointing up from the baseline.
fn box(left: Int, bottom: Int, right: Int, top: Int) -> List<Step> {
  [:move(left, bottom), :line(right, bottom), :line(right, top), :line(left, top)]
}

fn main() {
  initial_beh = Form {
    outline: box(0, 0, 6, 2) + box(4, 2, 6, 4) + box(2, -2, 4, -1),
    width: 6,
    exit: Exit { x: 0, y: 1, stretch: Stretch { rank: 0 } },
  }

  final_alef = Form {
    outline: box(2, 0, 6, 2) + box(2, 2, 4, 7),
    width: 6,
    entry: Entry { x: 6, y: 1 },
  }

  isolated_beh = Form {
    outline: box(0, 0, 10, 2) + box(0, 2, 2, 4) + box(8, 2, 10, 4) + box(4, -2, 6, -1),
    width: 10,
  }

  // A form is named by its position in the font.
  font = Font.new([initial_beh, final_alef, isolated_beh], units_per_em: 10, pixels_per_em: 10)
  alphabet = Alphabet.new(font, [
    Shapes { character: 'ب', initial: 0, isolated: 2 },
    Shapes { character: 'ا', final: 1 },
  ])

  line = match Chain.from_text(alphabet, "باب").justify(36) {
    :exact(line) => line
    :short(line, cells) | :over(line, cells) => {
      Log.line("the heading misses its width by {cells} sixteenths of a pixel")
      line
    }
  }

  line.draw((_, row) => {
    Console.print(row.map(ink => Text(if ink >= 128 { "#" } else { "." })).join(""))
  })
}
```

It prints this picture. The word reads from the right, and its one join has taken the 14 spare pixels.

```text
............##......................
............##......................
............##......................
##......##..##....................##
##......##..##....................##
##########..########################
##########..########################
....................................
....##..........................##..
```

## Describing your forms
You supply a `Form` for each shape that a letter takes, with its dots, and then set a line from text, as above. Or you can list its forms in reading order, as in `Chain.new(font, [0, 1, 2])`. A space is a form with only a width. Two listed neighbors join if the first has an `exit` and the second an `entry`, and otherwise they stand side by side.

Put those points in the middle of the stroke, since one that's off the ink is refused. Letters may overlap, or just meet along an upright, a slant or a curve. A crack between them that's about a cell thick is closed whichever way it runs, so they needn't give that curve by the same steps.

A join is only lengthened if its exit has a `stretch`. The joins of the lowest `rank` share the spare width evenly, each up to its `limit` if it has one, and then the next rank does.

## The calls
| Call | What it does |
|-|-|
| `Font.new(forms, units_per_em, pixels_per_em)` | Prepares forms at one size, of up to 1024 pixels to the em. It fails with a `BadForm`, which gives the reason and the form's position. |
| `Chain.new(font, forms)` | Places forms from right to left. Each is named by its position in the font. |
| `Alphabet.new(font, shapes, lam_alefs, marks, anchors)` | Says which forms stand for which characters. The last three lists may be left out. It fails with a `BadAlphabet`, which gives the character and the reason. |
| `Chain.from_text(alphabet, text)` | Picks and places the forms for a text. It fails with a `BadText`, which gives the earliest position that can't be set, its character and what's missing. |
| `chain.set_stretch(position, stretch)` | Permits the join after one letter, or with `none` forbids it. The position is the letter's in the list of forms, or in the text. |
| `chain.line()` | Returns the line at its natural width. |
| `chain.justify(width)` | Returns `:exact(line)`, or `:short(line, cells)` or `:over(line, cells)`, with the miss in sixteenths of a pixel. |
| `chain.justify(width, kashidas: :one_per_word)` | Does the same, but lengthens at most one join in each word. The other `Kashidas`, and the default, is `:any_number`. |
| `line.width`, `line.height`, `line.baseline` | Give the picture's size in pixels, and how many of its rows are above the baseline. |
| `line.draw(visit)` | Passes each row to `visit`. A pixel is its coverage from 0 to 255, to use as alpha. |
| `line.painter()`, `painter.draw_row(x, y, edit pixels)` | Draws any part of any row into your own buffer. |

## Setting text
Say once which forms are each character's shapes, by their positions in the font, and give only those that you have. One form may serve several. An alphabet holds its font, so make one for each size, from the same lists.

An alphabet can also have lam-alefs, vowel marks and the anchors that those go on. To give them, import `LamAlef`, `Mark`, `Anchors` and `Anchor`, and make the alphabet like this, with the positions of your own forms.

```stet
alphabet = Alphabet.new(
  font,
  [
    Shapes { character: 'س', isolated: 0, initial: 1, medial: 2, final: 3 },
    Shapes { character: 'م', isolated: 4 },
  ],
  lam_alefs: [LamAlef { alef: 'ا', isolated: 5, final: 6 }],
  marks: [Mark { character: '\u{64e}', form: 7 }],
  anchors: [
    Anchors { form: 1, above: Anchor { x: 5, y: 6 } },
    Anchors { form: 6, above: Anchor { x: 6, y: 9 }, alef_above: Anchor { x: 1, y: 9 } },
  ],
)
```

That alphabet can set "سَلَام". Positions count the text's code points from 0, as typed, and a mark's has no join.

- **Joining.** Neighbors join when both can, and that picks their shapes. Otherwise they stand side by side, whatever points their forms have.
  - Hamza (U+0621) and digits never join.
  - U+0622 to U+0625, U+0627, U+0629, U+062F to U+0632 and U+0648 join only the letter before.
  - The rest of U+0626 to U+064A, including tatweel, join on both sides.
  - Any other character joins on both sides if you give it an initial or medial shape, or else only the letter before if you give it a final one. So give a space or a sign just its isolated shape.
- **Lam-alef.** Lam followed by U+0622, U+0623, U+0625 or U+0627 is always one form, even with marks between. It joins only the letter before.
- **Vowel marks** are U+064B to U+0652 and U+0670. A mark belongs to the last character before it that isn't one, and interrupts neither a join nor a number. Kasra and kasratan go below, and the others above. It moves with its letter and takes no room, though ink that hangs over widens the line. It's never drawn out.
- **Anchors.** The first mark on a side has its (0, 0) on its letter's anchor, and each further one on that side's anchor of the mark before. Shadda comes first, and the others as typed. In a lam-alef, `above` and `below` are the lam's, and `alef_above` and `alef_below` the alef's.
- **Numbers.** A run of digits (0 to 9, U+0660 to U+0669, U+06F0 to U+06F9) reads from left to right. A single period, comma, colon, slash, U+066B or U+066C between two digits is part of it.
- **Refusals.** An alphabet is refused if it names a form that the font lacks, an initial or medial shape with no exit, or a medial or final one with no entry. Text is refused if a character lacks the shape that it needs, or a mark has no form, nothing to belong to or no anchor. A missing lam-alef is reported at its lam. Nothing is dropped or substituted, so catch `BadText` if a player typed the text.

## One kashida to a word
Words look strung out if all of their joins are lengthened. You can choose one to a word when you justify any chain, whether it's from text or from listed forms. In the first example, you'd write `justify(36, kashidas: :one_per_word)`.

- **Words** are parted by spaces. A space is any letter whose form has no outline and a width above 0, even if it carries a mark. Nothing else ends a word: not a digit, a sign, a zero-width non-joiner, or a letter that doesn't join the next.
- **A word's kashida** goes on its last permitted join, in reading order. One that could take no width is passed over, as when its limit is under a cell. A word with no join left has no kashida.
- **The kashidas share** the spare width by their ranks and limits, as joins do. When one reaches its limit, its word doesn't get a second, and what the others can't take is the shortfall.
- **Your ranks still come first.** If using the last joins would lengthen one while any join of a lower rank has room, then each word's kashida goes on the last join of that word's lowest rank instead. Once a word's kashida is at its limit, that word's other joins of the same or a later rank have no room, so the other words' kashidas take the rest. Give every join the same rank if you always want the last ones.

The permissions are those in force when you justify. The choice changes none of them, so one chain can be justified both ways.

## Listing a join's strokes
Unless you say otherwise, lengthening draws out all the ink that touches across the join and connects to its point. List the exit's `strokes` where that's too little or too much:
- For a hollow or double stroke, list each line, or only the one through the point runs on.
- If uprights or other parts touch beside the stroke, list just the stroke, or they're drawn out into a block.

Import `Stroke`, and give each one's bottom and top in the units of the exit's own form, in any order.

```stet
exit = Exit {
  x: 0,
  y: 1,
  stretch: Stretch { rank: 0 },
  strokes: [Stroke { bottom: 0, top: 3 }, Stroke { bottom: 9, top: 12 }],
}
```

The join is then lengthened on just those of the listed rows where the two letters touch or leave only a crack, however far left or right that is. It's still one join, which needs a `stretch`, and all of its strokes grow alike. Cracks in them are closed even if it isn't lengthened, so list a double stroke's lines either way.

`Font.new` fails with `:empty_stroke` if a top isn't above its bottom, and with `:exit_off_strokes` if the exit point's height is in none of its strokes, ends included.

## Limits

### Limits on lengthening
- Overlapped ends are never trimmed. Pulling the letters apart uncovers them, so keep the overlap small where a stroke slopes, or a wedge will show beside the bar.
- The added stroke is level, and no thicker than where the letters touch. So a 45° stroke with square ends gets a bar that's 71% as thick, and rounded tips that barely meet get a thin one.
- The seam is followed from the point a row at a time, and may be lost where a letter tapers to a thin wedge. That happens in a sloping or upright stroke, if the seam runs nearly along it or the point is on a sharp corner. The bar then covers only part of the seam, or the join takes no width, unless you list the stroke.
- Uprights with a narrow gap between them can count as touching at some small sizes only, and are then drawn out into a block. Trying one size won't show that, so list the stroke.
- If two letters hang over each other's far ends, pulling them apart narrows the line at first. So a line that falls short can be narrower than the natural one.

### Limits on text
- Everything but numbers runs from right to left, even Latin letters and brackets, and nothing is mirrored. So a Latin name comes out backwards.
- A combining hamza (U+0654 or U+0655) can't be set as a mark. An alphabet accepts a `Mark` for one, but a text that has it is refused for want of an isolated shape.

### Limits on outlines
A contour is ignored if all of its points, including its control points, lie on one straight line. So a stray path from a drawing program changes no line's size, pixels or miss. Any other contour counts toward a line's size even where it inks nothing, so these can still leave a blank margin:
- A spike or a bent path may be drawn out and back.
- Two contours may cancel each other.
- A tip or a hairline may be too thin to take a cell.

## Speed and memory
A painter's scratch memory is 4 KB, plus 64 bytes for each edge that one row of a letter can cross, whatever the line's size. `draw` adds one row of pixels. The line itself keeps 256 bytes for each pixel of a lengthened join's thickness, and a little for each crack that it closes.

On a server core, a heading of 447 × 80 pixels takes about 0.1 ms to justify and 0.2 ms to draw (bench/main.stet). `chain.line()` also searches each join for cracks, so keep the line if you draw it often. These times grow with the square of the number of strokes that one row of a letter crosses, which matters only if there are hundreds. Setting that heading from text adds a microsecond or two. Drawing slows with the square of the number of marks on one letter: a stack of 1,000 takes 7 ms, and 10,000 take 0.7 s.

## The demo
demo/ has a small Kufi font, and a program that sets two headings from text and writes a picture of them at several widths.

    stet build demo/main.stet -o tmp/demo
    tmp/demo > tmp/headings.pgm

## What's proved
The compiler proves the statements in this section for every input. The next section has what's only tested.

A line is made of pieces: letters, their marks, the bars that lengthen joins, and the patches that close the cracks that no bar crosses. A bar starts from a cut, which is where its join is pulled apart. A cell is a sixteenth of a pixel wide. The proofs start from outlines whose curves are already straight sides. They take a letter's ink on a row as the package finds it, and they stop before the pieces are turned into pixels.

These hold for every line that `line` or `justify` returns:
- In a chain of listed forms, each joined letter's entry point is placed exactly on the exit point before it. That join has the permission and the strokes that its form gives.
- A form is a space just if it has no outline and its width is above 0.
- `set_stretch` changes the permission that you name and no other join, and it moves no letter or mark.
- Spare width goes only to permitted joins that have a cut, and none passes its limit. None is lengthened while such a join of a lower rank has room. With one kashida to a word, once a word's kashida is at its limit, that word's joins of the same or a later rank have no room.
- While one of those joins has room, the line isn't short, and no other of its rank gets more than it does, except that an earlier one may get one more cell. With one kashida to a word, the even shares are among the kashidas.
- With one kashida to a word, there's a space between any two lengthened joins. Each word's last join that could take a cell is found correctly.
- Each length is added at its own join, as a bar of that length from each of its cuts. Each letter, with its marks, moves away from the first letter by just what's added between them. The line has nothing else but patches. A line that's too wide isn't lengthened.
- Each row of a bar meets both letters' ink. If no strokes are listed, a join has a cut whenever both letters reach its point on the row of cells above or below it.
- If strokes are listed, lengthening puts a bar on every listed row where the letters touch, and on no row that isn't listed.
- Only joined letters get a patch, and it stays between their outer sides.
- A justified line has the width that you asked for, or misses it by exactly the reported amount. Unless it's too wide, it's no wider than it needs to be to hold its forms' widths and the box that's kept for each outline.
- Every letter, mark, bar and patch is inside the picture, however far it hangs over.
- A row is drawn in runs of 128 pixels, and no run leaves out a piece that reaches it.
- `draw_row` never allocates.

These hold for any text that's accepted:
- Each character that isn't a mark is in exactly one letter of the chain, and a lam is never parted from its alef. The letters run from right to left as typed, except that each number is reversed.
- Each letter has the outline of the form that was picked for it, and is joined to the next just if the two were found able to join.
- A letter's join is found by its first character's position, and by no other.
- When a character's marks are stacked, each is placed once, in its own form, on the mark before it on that side or else on the letter, with shadda first.
- Marks don't change which shapes are picked, which letters join or their order, and a join's cuts come from its two letters alone.
- Every shape in an alphabet is a form of its font, with the points that it joins by.

## What's only tested
Tests check the statements in this section, on chosen and generated inputs. They aren't proved.

**Joins**
- Joins have no seams. A stroke that's cut into pieces has to give the very pixels of one that's drawn whole.
  - Level strokes are cut at generated slants, curves, overlaps and steps, and are tried lengthened and not. Their letters may interlock, or give one curve by different steps. Leaning strokes, and double strokes that list their lines, are tried too.
  - Strokes and thin arches whose seams run any way are tried at their natural width. When such a stroke is lengthened, it's compared with one whose letters give the curve alike.
- If no strokes are listed, a cut crosses the whole stroke. If they are, a bar crosses a crack but no wider gap, and fills the right part of its row.
- Patches cover the cracks and no wider gap, and move with the right letter.
- A point is refused just when it's off the ink, with the slack that NOTES.md gives for curves. A bad list of strokes is refused.

**Widths and kashidas**
- A line's natural width is right, and its forms' widths and its outlines' boxes are measured tightly. A contour on one straight line changes no size, pixel or miss.
- A word's kashida goes on its last join that could take a cell, or on the right other join if your ranks rule that one out. Lines with generated spaces, ranks and limits are compared with a slow version, pixel by pixel, with one kashida to a word and without.
- `set_stretch` leaves the words as they were.

**Drawing**
- Curves are followed to within about half a cell.
- Each pixel is right, which takes in finding a letter's ink on a row, dividing the row into runs and inking each piece. Lines, including those whose letters hang over, are compared with a slow version that asks of each cell whether it's inside an outline. It takes the cracks from the package's own search, which is compared with one that skips no row.
- `draw` takes just one row and a painter's scratch memory. A test counts the bytes that it allocates, and a script measures the peak memory while it draws a picture of over 100 MB.

**Text**
- The right characters count as marks, alefs, digits and separators. The right neighbors are found able to join, and each letter's form is picked from what you listed.
- A text's letters keep their forms' points, permissions and strokes.
- A mark goes on the right side and the right anchor, and each letter is given its own stacks. A join's cuts stay the same when a mark's overhang shifts the whole line.
- Text keeps all of its rules together, and a refusal gives the earliest position and the right reason. Generated texts, in alphabets with generated gaps, are compared with a slow version of those rules, pixel by pixel.

Overflow and indexes are checked at run time where the compiler couldn't rule them out, and so are the ranges of the numbers that you pass in.

## Running the checks
`stet prove --thorough` checks the proofs, and `stet test --thorough --scripts` runs the tests. NOTES.md has the finer rules, and AGENTS.md is a map of the code.
