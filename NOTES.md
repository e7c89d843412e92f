# Notes

## Rules that must always hold
1. Where two joined letters meet, the join is never lighter or darker than the solid stroke around it, whichever way the seam runs. That holds when it's lengthened too, within README.md's [limits on lengthening](README.md#limits-on-lengthening).
2. Only permitted joins are lengthened, and never past their limits.
3. A join isn't lengthened while one that I prefer still has room. With one kashida to a word, once a word's kashida is at its limit, only that word's joins that I prefer to it have room.
4. A justified line has exactly the width that I asked for, or I'm told by how much it misses.
5. Each joined letter's entry point lands on the exit point of the letter to its right, and no ink is cut off.
6. Drawing a line takes only a few rows of scratch memory, however tall the line is.
7. If I list a join's strokes, lengthening draws out each one wherever the letters touch, and adds ink on no other row.
8. Every character of my text is drawn once, in the shape for its place and joined just where README.md's rules say, or the text is refused.
9. Vowel marks never change which shapes are picked, which letters join, or which rows lengthening draws out.
10. If I choose one kashida to a word, no word has more than one lengthened join, and a line is short only if all of its kashidas are at their limits. If I don't, words make no difference to a line.

## Other rules that a user would notice

### A line's size
- A line runs from its first form's right side to its last form's left side, and is widened to take in ink that hangs over. Its width is rounded to the nearest cell. If that isn't a whole number of pixels, the line is flush with the right side of its picture.
- A justified line is measured after lengthening. If that takes up the overhang of a letter in the middle, the joins get more than the spare width, so that no margin is left.
- A picture is only as tall as its ink and the baseline need, so lines are aligned by `baseline`. A blank line has no rows.
- Where joins slope, the last of the joined letters sits on the baseline.
- Spaces are never widened, and a line that's too wide isn't squeezed or cut.

### Lengthening
- Joins grow by whole cells. A limit is rounded down to one, and the odd cells of a rank go to its earliest joins.
- A join with no row of cells to draw out takes no width, as when its letters only touch at a corner, or meet on no listed row. What it would have taken goes to other joins, or to the shortfall.
- A listed stroke has the rows of cells that a rectangle in its form, with that bottom and top, would ink. Strokes that overlap count as their union, and a listed row is drawn out at every place where the letters meet on it.
- A sliver that's under a cell thick, along a nearly level seam, may be left out of the added stroke.
- Whether the words' last joins would break rule 3 is decided for the whole line, at the width asked for. So a word's kashida may be on different joins at different widths.
- A form with any steps at all has an outline, so one whose steps ink nothing doesn't end a word.

### Cracks
- There are three kinds of crack, and any wider gap is kept. So is a gap in one letter that goes on as a gap in the other, as in a fine double stroke.
  - A slit is a gap between the letters on one row, if it's no wider than a cell plus as much as the seam leans from the row above or below.
  - A level crack is a cell that has one letter's outline within a cell above it and the other's within a cell below, unless its gap runs on inside one letter.
  - A sliver is a gap on one row that's all within a cell of both outlines. But the tip of a plain notch between the letters is kept, unless it's in a listed stroke.
- Every join closes the cracks in its listed strokes and those that connect to its point, whether or not it's permitted or gets any width. But while a join that lists strokes is lengthened, it closes only the cracks in them. A crack connects to the point if unbroken runs of ink lead there from row to row, and each has both letters or a crack in it.
- Closing a crack changes no width, and adds nothing between letters that aren't joined. When a join is lengthened, a crack that no bar crosses stays closed and moves with the letter beside it, unless the letters are pulled apart there.

### Forms and pixels
- The first bad form is the one reported. Its points are checked first, then that its strokes aren't empty, and then that its exit is in one of them.
- A point counts as on a curve if it's within about 1/32,768 of an em of it. On a straight side it has to be exact.
- An outline that doesn't begin with a `move` begins at (0, 0).
- In a chain of listed forms, a vowel mark has to be part of its letter's form. A form of its own would break the join.
- Coordinates are 16-bit, and a justified line is at most 2^31 pixels wide.
- Coverage is linear, with no gamma.

### Text
- An alphabet may give a form that no text can use, such as a medial dal, or a lam-alef for some other alef. It's checked like the rest. If a shape, a mark or a form's anchors are given twice, the later ones are used.
- An alphabet's first fault is the one reported. Its shapes are checked first, then its lam-alefs, its marks and its anchors, and an exit before an entry. A bad lam-alef's character is lam. Anchors for a form that the font lacks have no character, so the refusal gives the form.
- Shapes don't decide whether an Arabic letter or a digit joins. If it lacks the shape that its neighbors call for, the text is refused.
- Text isn't normalized, and no character is invisible. A line break or a zero-width joiner is like any other character, and needs a shape.
- A mark may belong to any character, such as a space, a digit or a tatweel. Its form's width, entry and exit are ignored.
- The two letters of a lam-alef have separate stacks of marks, and neither uses the other's anchors. Neither one's position has a join.
- If a letter has several shaddas, they all come before its other marks above. A mark that has no form is refused for that, even if it also has nothing to belong to, or no anchor. If that's a shadda, it's refused rather than an earlier mark that goes on it.
