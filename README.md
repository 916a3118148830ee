# Largest Free Rectangle

`freerect` finds the biggest clear places for a panel, a stage or a logo. You give it a plan, with a boundary, obstacles and points to avoid. It lists the upright rectangles with whole-number corners that can't grow in any direction, best first, and names what stops each side. It can also lay out several rectangles at once, with room around them.

## Running it
Build the program with `stet release -o out/freerect`, and then give it a plan. This example asks for the two largest rectangles in a hall.

    $ cat examples/hall.txt
    # A hall with slanted side walls, in metres.
    boundary 0,0 40,0 46,24 6,24
    obstacle pillar: 12,10 14,10 14,12 12,12
    obstacle stairs: 34,24 46,24 44,16.5
    point floor drain: 30.5,4.5

    $ out/freerect examples/hall.txt --top 2
    1. 16 x 24, area 384, from 14,0 to 30,24
       left:   pillar (line 3)
       right:  floor drain (line 5)
       bottom: boundary (line 2)
       top:    boundary (line 2)
    2. 24 x 16, area 384, from 14,5 to 38,21
       left:   pillar (line 3)
       right:  stairs (line 4)
       bottom: floor drain (line 5)
       top:    stairs (line 4)

A clear rectangle that can't grow in any direction is called a *space*. The largest comes first, and a tie goes to the lowest (the smallest y), then the leftmost, then the widest.

The exit code is 0 if something fits, 1 if nothing does, 2 for a bad plan or option, and 3 if the output couldn't be written.

## Writing a plan
A plan is text, from a file or from standard input. It has one `boundary`, and any number of `obstacle` and `point` lines. After that word comes an optional name with a colon, and then the shape's corners, each written as X,Y. A line that begins with a number continues the one above, and `#` starts a comment.

- You choose the unit. A *cell* is a square that's one unit across, and results are made of whole cells, so write the plan in centimetres if you want answers to the centimetre.
- A polygon's corners go in order, in either direction. It may be concave, but may not cross or touch itself. Obstacles may overlap each other and the boundary.
- A rectangle may touch the boundary or an obstacle, but not a point to avoid.

### Comments that are refused
A plan with a mistake is refused, with the line to change. That includes three cases where a comment may have swallowed part of a shape:
- **A name has a `#` in it,** as in `obstacle #2: 6,6`. On a shape's first line, a comment can have a colon only if a colon or an X,Y comes before the `#`. So `boundary # in cm`, `obstacle shed: # note: wooden` and `point 3,4 # note: drain` are good.
- **A line of numbers is below a commented-out heading,** with only comments and blank lines between. Such a heading is a line with only a comment, whose first word is exactly `boundary`, `obstacle` or `point`, as in `# obstacle shed:` or even `# point of entry`. To leave a shape out, comment out all its lines.
- **More text follows a line break in a comment.** Lines end with LF or CR LF, but some editors also start one after a lone CR, a form feed, a vertical tab, U+0085, U+2028 or U+2029. In a comment, only spaces, tabs and more such breaks may follow one.

### Slips that aren't caught
Some slips leave a valid plan. You get no warning, and a result may cover what you meant to avoid:
- In `obstacle #2 1,1 9,1`, the `#` starts a comment, since no colon follows. If there are more corners on the next line, the obstacle has only those. The same goes for `obstacle shed: #2 1,1 9,1`.
- A file that's cut short, or has one line of corners commented out, may just lose those corners or shapes.
- A commented-out heading isn't noticed if it has a capital, as in `# Obstacle shed:`, or an invisible character, such as a no-break space after its first word or a lone CR before its `#`. The corners below it then join the shape above.
- `point 5:5,4` is a point named 5, even if you meant `point 5.5,4`.

**Don't join plans with `cat`.** If one file ends in a comment with no line feed, the next file's first line becomes part of that comment, and an obstacle on that line is lost. `awk 1` joins files safely, since it ends the last line of each:

    $ cat examples/piano.txt
    obstacle piano: 20,14 24,14 24,17 20,17

    $ awk 1 examples/hall.txt examples/piano.txt | out/freerect --top 1
    1. 27 x 10, area 270, from 3,0 to 30,10
       left:   boundary (line 2)
       right:  floor drain (line 5)
       bottom: boundary (line 2)
       top:    pillar (line 3)

## Options
| Option | What it does |
|-|-|
| `-n N`, `--top N` | Lists up to N rectangles, and 5 by default. Without `--apart`, they may overlap. |
| `--include X,Y` | Lists only rectangles that have this point inside them or on an edge. |
| `--ratio W:H` | Ranks each clear space by the largest rectangle in it of exactly this proportion, so 16:9 means 16 x 9, 32 x 18 and so on. If the space is larger, it's shown too, and the stops are the space's. |
| `--size WxH` | Allows only rectangles of exactly this width and height, as in `113x172`. Each space gives its lowest and then leftmost one, unless it's centered, and is shown as with `--ratio`. It can't be used with `--ratio` or `--min`. |
| `--center` | With `--size` or `--ratio`, puts each rectangle in the middle of its space. Without them it changes nothing. It can't be used with `--apart`. |
| `--min WxH` | Allows only rectangles at least W wide and H high. With `--ratio`, it's the rectangle that must be so large. |
| `--margin M` | Keeps a setback from the boundary, obstacles and points: a rectangle has to be clear with all four sides moved out by M. It's 0 by default. The margin is measured along the axes, so it's wider beside a slanted edge. |
| `--apart GAP` | Makes the list a layout, whose results can all be used at once. |

No size or proportion is ever turned on its side.

### Proportions
This example asks for the largest 4:3 rectangle that includes the point 38,12.

    $ out/freerect examples/hall.txt --ratio 4:3 --include 38,12 --top 1
    1. 20 x 15, area 300, from 18,5 to 38,20
       in the space 24 x 16, area 384, from 14,5 to 38,21
       left:   pillar (line 3)
       right:  stairs (line 4)
       bottom: floor drain (line 5)
       top:    stairs (line 4)

A ratio is exact, even with decimals. `1.78:1` means 178:100, which is 89:50 in lowest terms, and not "about 16:9". So in a room of 160 x 100 it gives 89 x 50, where `16:9` gives 160 x 90. If both of the lowest terms are above 10, a note on standard error says so, whether or not anything fits:

    freerect: the ratio is exactly 89:50, so only multiples of 89 x 50 can be listed

### Centering
With `--center`, each space gives a rectangle of the same width and height as without it, but in its middle.

    $ out/freerect examples/hall.txt --size 6x4 --center --top 1
    1. 6 x 4, area 24, from 17,0 to 23,4
       in the space 39 x 4, area 156, from 1,0 to 40,4
       left:   boundary (line 2)
       right:  boundary (line 2)
       bottom: boundary (line 2)
       top:    boundary (line 2), floor drain (line 5)

- Corners stay whole numbers. An odd spare cell is left over on the right, or at the top.
- With `--include`, a rectangle moves off the middle just as far as it must to include the point.
- With `--margin`, the space is what's left inside the margin.
- The list is ranked by the rectangles as they're printed, so its order and length may change. With `--size` they all have the same area, so the lowest comes first, and not the one in the largest space.

### Layouts
With `--apart`, each result is the best rectangle that's at least GAP from all the earlier ones, from left to right or from bottom to top. At 0 they may touch.

    $ out/freerect examples/hall.txt --size 6x18 --margin 1 --apart 1
    1. 6 x 18, area 108, from 15,1 to 21,19
       in the space 14 x 22, area 308, from 15,1 to 29,23
       left:   pillar (line 3)
       right:  floor drain (line 5)
       bottom: boundary (line 2)
       top:    boundary (line 2)
    2. 6 x 18, area 108, from 22,1 to 28,19
       in the space 7 x 22, area 154, from 22,1 to 29,23
       left:   result 1
       right:  floor drain (line 5)
       bottom: boundary (line 2)
       top:    boundary (line 2)
    3. 6 x 18, area 108, from 32,1 to 38,19
       left:   floor drain (line 5)
       right:  stairs (line 4)
       bottom: boundary (line 2)
       top:    stairs (line 4)
    Placed 3, total area 324. No more would fit beside these.

- Placing the best one at a time needn't fit the most. Even when no more would fit beside these results, another arrangement might hold more.
- The layout ends at `--top` results, or when no more fit. It says "More would fit" if a higher `--top` would place another.
- The margin doesn't apply between results, nor the gap to the plan's shapes.
- `--include` binds only result 1, so later ones may be larger or lower.
- Each result's space and stops are those at the time it's placed. Only the rectangle is taken, and the rest of its space stays free.

## Limits, time and memory
- The boundary may span up to 20,000 cells each way. A search takes a byte of memory for each cell of the box around it, which comes to 400 MB for the largest.
- A number in a plan may have up to 6 decimal places, and has to be within a billion of 0.
- A margin or a gap is a whole number from 0 to 20,000. The width and the height in `--size` or `--min` are whole numbers from 1 to 20,000.

A plan that's 4,000 across usually takes a second or two, and a layout of 300 panels on it takes a few seconds at most. These jobs take longer:
- **Long lists.** The time grows with the number of results, and with the number of corners in the shapes that they lie along.
- **Long layouts.** With tens of thousands of results, the time grows with the square of their number.
- **Layouts on large slanted plans.** A layout keeps up to about 10 million spaces in memory, and searches the plan again if it uses them up. Most plans have far fewer. Panels that cover all of a large slanted plan need many searches, and can take a minute or more.
- **Very fine outlines.** One with 100,000 corners or more is slow to read if it winds around hundreds of times, or is a slanted comb.

These figures were measured by hand, and yours will differ. The layouts of 300 take about the same with or without `--size 113x172 --apart 2`.

| Plan | Job | Time | Memory |
|-|-|-|-|
| 30,000 scattered points in a square 4,000 across | A list of 100,000 | 3 s | 90 MB |
| A round boundary of radius 2,000 around a round obstacle of radius 1,000, with 20,000 corners each | A list of 1,000 | 1 s | 20 MB |
| The same | A list of 100,000 | 23 s | 50 MB |
| A slanted comb of 131,072 corners in a square 4,000 across | A list of 1 | 4 to 6 s | 30 MB |
| An empty square 4,000 across | A layout of 80,586 panels | 35 s | 20 MB |
| A diagonal band 4,000 across | A layout of 300 | 1 to 2 s | 180 MB |
| A slanted field of 18,000 by 6,000 | A layout of 300 | 5 to 6 s | 640 MB |
| A diagonal band 20,000 across | A layout of 300 | 5 to 6 s | 750 MB |

## What's proved and what's only tested
The proofs start from the plan and the options as they were read, and end at the results before they're printed. So they can't tell if a shape was mistyped or misread.

A rectangle is *clear* if it stays inside the boundary, covers no part of an obstacle, however thin, and doesn't touch a point to avoid. Its edges may touch the boundary or an obstacle. With a margin, it has to be clear with all four sides moved out by the margin. In a layout, it has to keep the gap from the earlier results too.

All of these rectangles are upright, with whole-number corners.

**These are proved,** for every plan:
- Every result is clear, keeps your margin, and has the size, least size and proportion that you asked for. It includes the point that you asked for, unless it's a later result of a layout.
- The first result is the largest clear rectangle that meets your conditions. Without `--center`, a tie goes to the lowest, then the leftmost, then the widest.
- After a search, the command exits with 1 exactly when no clear rectangle meets your conditions.
- Each result lies in a space, and is the best rectangle there that meets your conditions.
- With `--center`, each result is as near the middle of its space as whole numbers and `--include` allow. Of equally near positions, it takes the lowest and leftmost.
- `--center` never changes whether anything fits, or the area of the first result.
- Without `--apart`, the list is in order and has no repeats. A space's best rectangle is left out only if `--top` better ones are listed.
- No two results of a layout overlap or are closer than the gap.
- Each result of a layout is the best that the earlier ones left. The layout ends before `--top` only if no more would fit beside them, and it's always right about whether more would.
- Every side of a space has at least one stop. Its stops are exactly the shapes and earlier results that would be in the way if it moved out by a cell. Shapes are in the plan's order, and results in the layout's.
- Before a search, something is written to standard error if both of the ratio's lowest terms are above 10.
- No outline that's accepted crosses or touches itself.

These are about runs that finish. It isn't proved that the program never stops on an overflow or for lack of memory.

**Two things are also checked on every run.** Before anything is printed, each result and its margin are checked against the shapes themselves, and each side is checked to have a stop as it's printed. The program stops if one fails. No proof relies on these checks.

**These are only tested:**
- Plans and options are read as written, with every shape, corner, number and name. A good plan is accepted, and a mistake is refused with its line. That includes the three refusals for comments, and that no other comment changes a plan.
- The results are printed correctly, with the numbers of the results that stop a side and a layout's last line. The other exit codes are right.
- The note on a ratio has the right words, and is printed once and at no other time.
- When several spaces give the same rectangle, the best of them is shown.

The tests compare the whole output with two slow models that try every rectangle. One clips polygons and measures areas, on small plans. The other is exact, and gets plans up to 24 cells across, anywhere in the range of numbers, with slivers and misses by a millionth. It also checks sizes, margins, centering and layouts. The scripts in test/ run full-size plans, fine outlines, long lists and layouts with a time limit, and try output that can't be written. A layout's memory is measured by hand, with slow/layout_memory.sh.

To check all of this but the memory, run `stet prove --thorough` and then `stet test --thorough --scripts`. The main claims are in src/solver.stet, the comparisons with the models are in src/main.tests, and NOTES.md has the rules that must always hold.
