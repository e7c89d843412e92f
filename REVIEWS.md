# Reviews

## 2027-01-07, of 66204ef
One small bug was found. Below, there are 100 units and 100 pixels to the em, and "box l, b, r, t" is a rectangle by its left, bottom, right and top.

### What was tried
All of it went through the public calls, from a caller that isn't committed.
- The Arabic letters of four DejaVu fonts: all 2,852 joined pairs of each, at 8, 16 and 64 pixels to the em, natural and lengthened, with strokes listed and not. They were compared with the same letters set side by side, or around a rectangle. The largest differences came from the fonts' own uneven or overlapped strokes.
- About 99,000 solid strokes cut in two along zigzags, steps, and curves that one letter gives in two parts. Each gave the very pixels of the whole stroke, natural and lengthened.
- 15,000 texts with marks, lam-alefs, numbers, overhangs, tied ranks and limits, justified with one kashida to a word and without. Each matched a new model of README.md's rules, pixel by pixel.
- 30,000 lines of random outlines, up to the largest coordinates and width, drawn whole and in windows. None panicked, and every reported miss added up.
- A text of 130,000 characters, and one of 1,300 at 1024 pixels to the em. Time grew in step with length, and was about 2 s at most for one `justify`.
- README.md's first example, from a project of its own, and a double stroke that's set from text.

### Bug: a contour that inks nothing leaves a blank margin in an "exact" line
**Input.** Two forms are 40 wide, and each has box 0, 0, 40, 10. The first has a permitted exit at (0, 5), with no limit, and the second an entry at (40, 5). The first also has a stray path, such as a drawing program can leave: `:move(20, 5), :line(70, 50)`.

**Right answer.** The path inks nothing, so the line should be as it is without it: 80 × 10 when natural, and exact and solid from end to end when justified to 100 or 150. NOTES.md says that a line is widened for "ink that hangs over", and that a picture is "only as tall as its ink and the baseline need".

**What happened.** The natural line is 110 × 50, with 30 blank columns on its right and 40 blank rows. Justified to 100, it's `:over` by 160 cells. Justified to 150, it's `:exact`, but its ink is only in columns 0 to 119. Likewise, a form with just `:move(0, 0), :line(0, 50)` gives 50 blank rows, though "a blank line has no rows". A stray path that's level changes nothing.

### For the owner to decide
These follow README.md and NOTES.md, but could hurt a member. The first two are NOTES.md's open questions. Beh and the space are those of the ticket on one kashida to a word.
1. **A kashida may not be on its word's last join,** where the ticket puts it. Give three behs rank 0 at position 0, and rank 1 at position 1. Justified to 150 with the choice, their uprights are at 125, 55 and 15. By the ticket they'd be at 125, 85 and 15, but that would break the order of preference.
2. **A line can be short while a kashida with no limit gets nothing.** Take beh, beh, beh, space, beh, beh, with rank 0 and a limit of 10 at positions 0 and 1, and rank 1 with no limit at position 4. Justified to 300 with the choice, it's 70 pixels short. Forbidding the join at position 0, which wasn't lengthened anyway, makes it exact. The ticket's shortfall is just "what the other words can't take".
3. **A player can stall a game with a pile of marks.** If fatha has an anchor above, at (0, 8), one beh under 30,000 fathas is accepted, is 240,031 pixels tall, and took 12 s to draw.
4. **A zero-width non-joiner ends a word,** if it's given the obvious form, with no outline and no width. So a Persian word that has one gets two kashidas, as beh, beh, U+200C, beh, beh does.
5. **A combining hamza can't be set as a mark.** An alphabet accepts a `Mark` for U+0654, and then refuses text that has one, for want of an "isolated shape".

### What's called proved
Each of these slips was made in a scratch copy, and `stet prove` still passed. The committed code has none of them, and README.md no longer calls those parts proved.

| Slip | Do the tests catch it? |
|-|-|
| `only` keeps no cut, so the choice of one kashida lengthens nothing | Yes |
| `with_points_for` gives a letter of a text the wrong entry point, or no permission | Yes |
| `with_points_for` drops a letter's listed strokes | **No**, though the two scripts weren't run |
| `marks_of` drops the marks of every letter but a lam-alef | Yes |
| `is_below` puts kasratan above | Yes |
| `set_stretch` turns its letter into a space, so a word can get two kashidas | Yes |
