# Notes

## Open questions about the spec
None.

## Rules that must always hold
1. No rectangle that I'm given leaves the boundary, covers any part of an obstacle's interior, or touches a point to avoid.
2. The first result is the largest rectangle with whole-number corners that meets my conditions. If any does, I get one.
3. Of two results of the same size, the lower comes first, and then the one further left. In a layout with a required point, that starts from result 2.
4. Every result has the proportion that I asked for, and includes the point that I asked for. In a layout, only result 1 has to include it.
5. No listed space can grow in any direction, and what's named for each side is just what stops it. That allows for my margin, and in a layout for the results before it.
6. The list skips nothing that's better than its last result, and repeats nothing. A layout goes by rule 12 instead.
7. A plan with a mistake in it is refused, with the line to look at. Nothing is rounded or guessed.
8. A plan with a `#` in a name, numbers below a commented-out heading, or more text after a line break in a comment is refused with its line, whichever kind of shape it's in, and with either LF or CR LF line ends.
9. Adding or removing any other comment never changes which rectangles I get.
10. No two results of a layout overlap or are closer than the gap.
11. Every result keeps my margin from every shape, and has the size that I asked for.
12. Each result of a layout is the best that's left, and it says "No more would fit beside these" exactly when none would.
13. With `--center`, every result is as near the middle of its space as it can be.
14. `--center` never changes whether anything fits, or the area of the first result.
15. I'm told on standard error exactly when both of my ratio's lowest terms are above 10, unless the plan or an option is refused. That never changes standard output or the exit code, even if it can't be written.

## Other rules
- A rectangle's edge may not touch a point to avoid. So a point at 5,5 takes the four cells around it, and leaves 10 x 4 of a 10 x 10 room. One at 5.5,5.5 takes one cell.
- Lowest means the smallest y.
- `--ratio` is exact, and is never turned on its side.
- At a proportion or a size, it's the space that can't grow. So without `--apart`, a later result may lie inside an earlier one.
- A name may be a number, since surveys number their points. `point 5:5,4` is a point named 5, at 5,4.
- A side's stops are all the shapes that block a cell in the one-cell strip along it, in the plan's order. With a margin, that's the strip along the space and its margin together. They needn't touch the rectangle, and a side is never moved by less than a whole cell.
- Line breaks at the end of a comment count as the line's end, so `# obstacle` and then a form feed is a commented-out heading.
- A comment on its own line whose first word is a keyword is a commented-out heading even if it's prose, as `# point of entry` is, or a whole shape of one line. So neither can go among another shape's lines.
- A shape with no name goes by its keyword. Names may repeat, since each is shown with its line.
- No word of a name may start like X,Y, since it may be a corner that's on the wrong side of the colon. So `column 3,4:` is refused, and `column (3,4):` is a name.
- The note on a ratio is printed once, before the search. So it comes before the message that nothing fits, or that the output is incomplete.
- At a fixed proportion or size, a rectangle sits as low and as far left in its space as the required point allows, or with `--center` as near its middle. If several spaces give the same rectangle, it's listed once, with the best of them.
- A required point outranks `--center` (rule 4). A rectangle whose middle position would miss the point moves just far enough to include it, along each axis, and is still listed.
- With `--center`, an odd spare cell is left over on the right or at the top, for negative coordinates too. The list is ranked by where the rectangles end up, and only then cut to `--top`.
- `--center` is refused with `--apart`, even without a size or a proportion.
- A margin's edge may not touch a point to avoid either, so a result is always more than the margin from a point.
- A required point has to be in the rectangle itself. One that's only in its margin doesn't count.
- A size is digits, a small `x` and digits, so `3X4`, `3 x 4` and `3.0x4` are refused.
- The message that nothing fits mentions a margin that was given even if it's 0. It never mentions the gap, which can't be the cause.
- A corner that's repeated at once, or a first corner that's repeated at the end, counts once.
- An option that's given twice is refused, so only one point can be required.
- An obstacle or a point outside the boundary is allowed. A required point that isn't in any clear rectangle means that nothing fits, and isn't an error in the input.
