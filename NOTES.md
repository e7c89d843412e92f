# Notes

## Open questions about the spec
- **Who picks each letter's form?** The spec has members supply forms, so the caller lists them in reading order. The package doesn't read Unicode text.
- **Does a preferred join take everything first?** Taken as yes: the joins of one rank share evenly, and reach their limits before a later rank gets any width.
- **What if a line is too wide before anything is lengthened?** The spec only names a shortfall. The line isn't squeezed or cut, and the excess is reported.

## Rules that must always hold
1. A join is never lighter or darker than the solid stroke around it, whether it's lengthened or not.
2. Only permitted joins are lengthened, and never past their limits.
3. A join isn't lengthened while one that I prefer still has room.
4. A justified line has exactly the width that I asked for, or I'm told by how much it misses.
5. Each letter's entry point lands on the exit point of the letter to its right, and no ink is cut off.
6. Drawing a line takes only a few rows of scratch memory, however tall the line is.
