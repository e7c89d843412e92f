# Reviews

## 2027-01-07, of 66204ef
One small bug was found. Below, there are 100 units and 100 pixels to the em, and "box l, b, r, t" is a rectangle by its left, bottom, right and top.

### What was tried
All of it went through the public calls, from a caller that isn't committed.
- The Arabic letters of four DejaVu fonts: all 2,852 joined pairs of each, at 8, 16 and 64 pixels to the em, natural and lengthened, with strokes listed and not. They were compared with the same letters set side by side, or around a rectangle. The largest differences came from the fonts' own uneven or overlapped strokes.
- About 99,000 solid strokes cut in two along zigzags, steps, and curves that one letter gives in two parts. Each gave the very pixels of the whole stroke, natural and lengthened.
- 15,000 texts with marks, lam-alefs, numbers, overhangs, tied ranks and limits, justified with one kashida to a word and without. Each matched a new model of README.md's rules, pixel by pixel.
- 30,000 lines of random outlines, up to the largest coordinates and width, drawn whole and in windows. None panicked, and every reported miss added up.
- A text of 130,000 characters, and one of 1,300 at 1024 pixels to the em. Time grew in step with length, and was about 2 s at most for one `justify`.
- README.md's first example, from a project of its own, and a double stroke that's set from text.

### Bug: a contour that inks nothing leaves a blank margin in an "exact" line
**Input.** Two forms are 40 wide, and each has box 0, 0, 40, 10. The first has a permitted exit at (0, 5), with no limit, and the second an entry at (40, 5). The first also has a stray path, such as a drawing program can leave: `:move(20, 5), :line(70, 50)`.

**Right answer.** The path inks nothing, so the line should be as it is without it: 80 × 10 when natural, and exact and solid from end to end when justified to 100 or 150. NOTES.md says that a line is widened for "ink that hangs over", and that a picture is "only as tall as its ink and the baseline need".

**What happened.** The natural line is 110 × 50, with 30 blank columns on its right and 40 blank rows. Justified to 100, it's `:over` by 160 cells. Justified to 150, it's `:exact`, but its ink is only in columns 0 to 119. Likewise, a form with just `:move(0, 0), :line(0, 50)` gives 50 blank rows, though "a blank line has no rows". A stray path that's level changes nothing.

### For the owner to decide
These follow README.md and NOTES.md, but could hurt a member. The first two are NOTES.md's open questions. Beh and the space are those of the ticket on one kashida to a word.
1. **A kashida may not be on its word's last join,** where the ticket puts it. Give three behs rank 0 at position 0, and rank 1 at position 1. Justified to 150 with the choice, their uprights are at 125, 55 and 15. By the ticket they'd be at 125, 85 and 15, but that would break the order of preference.
2. **A line can be short while a kashida with no limit gets nothing.** Take beh, beh, beh, space, beh, beh, with rank 0 and a limit of 10 at positions 0 and 1, and rank 1 with no limit at position 4. Justified to 300 with the choice, it's 70 pixels short. Forbidding the join at position 0, which wasn't lengthened anyway, makes it exact. The ticket's shortfall is just "what the other words can't take".
3. **A player can stall a game with a pile of marks.** If fatha has an anchor above, at (0, 8), one beh under 30,000 fathas is accepted, is 240,031 pixels tall, and took 12 s to draw.
4. **A zero-width non-joiner ends a word,** if it's given the obvious form, with no outline and no width. So a Persian word that has one gets two kashidas, as beh, beh, U+200C, beh, beh does.
5. **A combining hamza can't be set as a mark.** An alphabet accepts a `Mark` for U+0654, and then refuses text that has one, for want of an "isolated shape".

### What's called proved
Each of these slips was made in a scratch copy, and `stet prove` still passed. The committed code has none of them, and README.md no longer calls those parts proved.

| Slip | Do the tests catch it? |
|-|-|
| `only` keeps no cut, so the choice of one kashida lengthens nothing | Yes |
| `with_points_for` gives a letter of a text the wrong entry point, or no permission | Yes |
| `with_points_for` drops a letter's listed strokes | **No**, though the two scripts weren't run |
| `marks_of` drops the marks of every letter but a lam-alef | Yes |
| `is_below` puts kasratan above | Yes |
| `set_stretch` turns its letter into a space, so a word can get two kashidas | Yes |

## 2027-01-08, of b15ac12
Two bugs were found, both where two letters meet along a curve that's level in part, and give it by different steps. The bug of the last review is still open.

### What was tried
It went through the public calls, from callers that aren't committed, and was aimed at what the last review left out.
- 56,000 strokes cut in two along a curve that one letter gives in halves: upright ones, ones at six slopes, and level ones whose seam runs level in the middle. Each was compared with the whole stroke. These found the bugs.
- 20,000 strokes that end on just a part of a bowl's curve, natural and lengthened, with strokes listed and not. Each gave the very pixels of a stroke that overlaps the bowl.
- 10,000 lines in pixel fonts of 8 units to the em, made of unit squares that run either way, with their points on corners. Each matched its bitmap drawn as one form.
- One chain justified to 40 widths from tasks at once, a copy of it changed, and `draw_row` at the smallest and largest Ints.
- The tests as Wasm and as JavaScript, where all 177 that can run there pass. The demo's picture looks right, and the benchmark agrees with README.md's times.

### Bug 1: lengthening tears away half of a stroke, in an "exact" line
**Input.** There are 1000 units and 60 pixels to the em. Two forms are 2000 wide, and meet exactly along a step with a slightly arched tread. The first gives the arch in two halves. Its exit is permitted, with no limit and no strokes listed, and both points are halfway up the stroke.

```stet
first = Form {
  outline: [:move(2000, 0), :line(1100, 0), :line(1100, 100), :quad(1050, 110, 1000, 110),
    :quad(950, 110, 900, 100), :line(900, 200), :line(2000, 200)],
  width: 2000,
  exit: Exit { x: 1100, y: 100, stretch: Stretch { rank: 0 } },
}

second = Form {
  outline: [:move(0, 0), :line(1100, 0), :line(1100, 100), :quad(1000, 120, 900, 100),
    :line(900, 200), :line(0, 200)],
  width: 2000,
  entry: Entry { x: 1100, y: 100 },
}
```

**Right answer.** Together they're box 0, 0, 2000, 200, so justified to 180 they should be 180 × 12 pixels of 255. That's NOTES.md's first rule, and README.md says that letters "needn't give that curve by the same steps". They touch from the stroke's bottom to its top, so neither of its limits on lengthening applies.

**What happened.** The line is `:exact`, but columns 54 to 113 are blank in the top five rows, and 143 in the sixth. Justified to three ems, it's torn at 22 of the sizes from 4 to 128, among them 14, 18, 22, 56, 64 and 72. It's solid at all of them if both forms give the arch by the same steps. With the stroke listed, or the points at (1000, 110), it isn't torn, but has bug 2.

### Bug 2: a seam is pale where it runs level, as it does across an upright stroke
**Input.** There are 1000 units and 128 pixels to the em, and both forms are 400 wide. The first is stacked on the second, and the line is natural. It's the seam of the first case of the ticket on pale seams, turned on its side.
- The first is `:move(0, 1000), :line(0, 500), :quad(100, 600, 200, 600), :quad(300, 600, 400, 500), :line(400, 1000)`, with an exit at (200, 600).
- The second is `:move(0, 0), :line(0, 500), :quad(200, 700, 400, 500), :line(400, 0)`, with an entry at (200, 600).

**Right answer.** The very pixels of one form with box 0, 0, 400, 1000. By NOTES.md, "every join closes the cracks in it that are about a cell thick".

**What happened.** 27 pixels along the seam are paler, by up to 13 of 255, and 62 of the sizes from 4 to 128 are wrong. With x and y swapped, none is. Listing the stroke 0 to 1000 still leaves 22 sizes wrong. A level stroke can be pale too: bug 1's natural line has 252 in columns 59 and 60 of its sixth row. The palest pixel in any generated seam was 16 too light.

### For the owner to decide
These follow NOTES.md, but could hurt a member. There are 100 units to the em.
1. **Uprights that don't touch can become a block, at some small sizes only.** Take case 7 of the ticket on pale seams, whose uprights are one unit apart, and justify it to two ems. At 4, 5, 6, 8 and 9 pixels to the em, the gap counts as a crack, and the bar is five times as thick as the stroke. At 7, and from 10 to 19, it's right. So a member can't tell from one size whether to list a stroke.
2. **Justifying can make a short line shorter.** At 100 pixels to the em, two forms are 40 wide, and each has box 0, 0, 40, 10. The first also has box -60, 20, 10, 24, and an exit at (0, 5) with a limit of 10. The second also has box 30, -10, 100, -6, and an entry at (40, 5). The natural line is 120 wide. Justified to 121, it's 110 wide and short by 176 cells, where leaving it alone would miss by 16.
