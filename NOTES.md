# Notes

## Open questions about the spec
- **Should a join that lists no strokes be drawn out past a thin wedge?** If the seam runs nearly along a sloping stroke, or the point is on a sharp corner, a letter's rows can stop connecting. The bar ends there, and the rest of the seam is pulled apart. That's taken as a limit, which README.md gives, since going on would change which rows other joins draw out.

## Rules that must always hold
1. Where two joined letters meet, the join is never lighter or darker than the solid stroke around it, whichever way the seam runs, lengthened or not.
2. Only permitted joins are lengthened, and never past their limits.
3. A join isn't lengthened while one that I prefer still has room. With one kashida to a word, once a word's kashida is at its limit, only that word's joins that I prefer to it have room.
4. A justified line has exactly the width that I asked for, or I'm told by how much it misses.
5. Each joined letter's entry point lands on the exit point of the letter to its right, and no ink is cut off.
6. Drawing a line takes only a few rows of scratch memory, however tall the line is.
7. If I list a join's strokes, lengthening draws out each one wherever the letters touch, and adds ink on no other row.
8. Every character of my text is drawn once, in the shape for its place and joined just where README.md's rules say, or the text is refused.
9. Vowel marks never change which shapes are picked, which letters join, or which rows lengthening draws out.
10. If I choose one kashida to a word, no word has more than one lengthened join, and a line is short only if all of its kashidas are at their limits. If I don't, words make no difference to a line.

## Other rules that a user would notice
- A line's natural width runs from its first form's right side to its last form's left side, and is widened to take in ink that hangs over. It's rounded to the nearest cell.
- A justified line is measured in the same way, after lengthening. If that takes up the overhang of a letter in the middle, the joins get more than the spare width, so that no margin is left.
- A line that isn't a whole number of pixels wide is flush with the right side of its picture.
- A picture is only as tall as its ink and the baseline need, so lines are aligned by `baseline`. A blank line has no rows.
- Where joins slope, the last of the joined letters sits on the baseline.
- An exit with no entry after it, or an entry with no exit before it, isn't an error. The letters stand side by side, and nothing is lengthened between them.
- Spaces are never widened. A line that's too wide isn't squeezed or cut, and the excess is reported.
- Joins grow by whole cells. A limit is rounded down to one, and the odd cells of a rank go to its earliest joins.
- A permitted join whose letters share no row of cells, as when they only touch at a corner, isn't lengthened. What it would have taken goes to other joins, or to the shortfall.
- A form is a space just if its outline has no steps and its width is above 0. One whose steps ink nothing doesn't end a word.
- Whether the last joins would break rule 3 is decided for the whole line, at the width asked for. So a word's kashida may be on different joins at different widths.
- If an exit lists no strokes, the added stroke covers only the rows of cells that connect to the join point.
- A listed stroke has the rows of cells that a rectangle in its form, with that bottom and top, would ink. Order doesn't matter, and strokes that overlap count as their union.
- A listed row is lengthened if the letters touch on it or leave only a crack, and at every such place on it, however far from the point. If there's no such row, the join takes no width.
- A join that lists strokes closes the cracks in each of them, lengthened or not. While it isn't lengthened, it also closes those that connect to its point on other rows.
- When a join is lengthened, a crack that no bar crosses stays closed and moves with the letter beside it, unless the letters are pulled apart there.
- A sliver that's under a cell thick, along a nearly level seam, may be left out of the added stroke.
- Every join closes the cracks in it that are about a cell thick, whether or not it's permitted or gets any width. A wider gap is kept, no width changes, and nothing is added between letters that aren't joined. These are cracks:
  - A gap between the letters on one row, if it's no wider than a cell plus as much as the seam leans from the row above or below.
  - A cell that has one letter's outline within a cell above it and the other's within a cell below, unless its gap runs on as a slit in one letter.
  - A gap on one row that's all within a cell of both outlines. But the tip of a plain notch between the letters is kept, unless it's in a listed stroke.
- A gap in one letter that goes on as a gap in the other, as in a fine double stroke, isn't a crack.
- A crack connects to a join's point if unbroken runs of ink lead there from row to row, and each has both letters or a crack in it.
- A form is refused if a stroke's top isn't above its bottom, or else if its exit lists strokes and its point's height is in none of them, ends included. The first bad form is the one reported, and its points are checked before its strokes.
- A point counts as on a curve if it's within about 1/32,768 of an em of it. On a straight side it has to be exact.
- In a chain of listed forms, a vowel mark has to be part of its letter's form. A form of its own would break the join.
- An alphabet may give a form that no text can use, such as a medial dal, or a lam-alef for some other alef. It's checked like the rest. If a shape, a mark or a form's anchors are given twice, the later ones are used.
- An alphabet's first fault is the one reported. Its shapes are checked first, then its lam-alefs, its marks and its anchors, and an exit before an entry. A bad lam-alef's character is lam. Anchors for a form that the font lacks have no character, so the refusal gives the form.
- Shapes don't decide whether an Arabic letter or a digit joins. If it lacks the shape that its neighbors call for, the text is refused.
- Text isn't normalized, and no character is invisible. A line break, a zero-width joiner or a combining hamza is like any other character, and needs a shape.
- A mark may belong to any character, such as a space, a digit or a tatweel. Its form's width, entry and exit are ignored.
- The two letters of a lam-alef have separate stacks of marks, and neither uses the other's anchors. Neither one's position has a join.
- If a letter has several shaddas, they all come before its other marks above. A mark that has no form is refused for that, even if it also has nothing to belong to, or no anchor. If that's a shadda, it's refused rather than an earlier mark that goes on it.
- A contour whose points, control points included, all lie on one straight line is ignored. It changes no line's size, pixels or miss.
- An outline that doesn't begin with a `move` begins at (0, 0).
- Coverage is linear, with no gamma.
- Coordinates are 16-bit and the size is at most 1024 pixels to the em, so that the exact arithmetic fits in 64 bits. A justified line is at most 2^31 pixels wide.
