# Notes

## Rules that must always hold
1. No rectangle that I'm given leaves the boundary, covers any part of an obstacle's interior, or touches a point to avoid.
2. Every result keeps my margin from every shape, has the size and the proportion that I asked for, and includes the point that I asked for. In a layout, only result 1 has to include it.
3. The first result is the largest rectangle with whole-number corners that meets my conditions. If any does, I get one.
4. Of two results of the same size, the lower comes first, and then the one further left. In a layout with a required point, that starts from result 2.
5. No listed space can grow in any direction, and what's named for each side is just what stops it. That allows for my margin, and in a layout for the results before it.
6. A plain list skips nothing that's better than its last result, and repeats nothing.
7. Each result of a layout is the best that's left, and no two overlap or are closer than the gap. It says "No more would fit beside these" exactly when none would.
8. With `--center`, every result is as near the middle of its space as it can be. Centering never changes whether anything fits, or the area of the first result.
9. A plan with a mistake in it is refused, with the line to look at, and nothing is rounded or guessed. A `#` in a name, numbers below a commented-out heading and more text after a line break in a comment are mistakes, in any kind of shape and with either LF or CR LF line ends. Adding or removing any other comment never changes which rectangles I get.
10. I'm told on standard error exactly when both of my ratio's lowest terms are above 10, unless the plan or an option is refused. That never changes standard output or the exit code, even if it can't be written.

## Other rules
- A shape with no name goes by its keyword. Names may repeat, since each is shown with its line.
- A name may be a number, since surveys number their points. `point 5:5,4` is a point named 5, at 5,4.
- No word of a name may start like X,Y, since it may be a corner that's on the wrong side of the colon. So `column 3,4:` is refused, and `column (3,4):` is a name.
- A corner that's repeated at once, or a first corner that's repeated at the end, counts once.
- Line breaks at the end of a comment count as the line's end, so `# obstacle` and then a form feed is a commented-out heading.
- An obstacle or a point outside the boundary is allowed. A required point that isn't in any clear rectangle means that nothing fits, and isn't an error in the input.
- An option that's given twice is refused, so only one point can be required.
- A size is digits, a small `x` and digits, so `3X4`, `3 x 4` and `3.0x4` are refused.
- At a proportion or a size, it's the space that can't grow. So without `--apart`, a later result may lie inside an earlier one.
- If several spaces give the same rectangle, it's shown with the best of them.
- The message that nothing fits mentions a margin that was given even if it's 0. It never mentions the gap, which can't be the cause.
