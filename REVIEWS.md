# Reviews

## 2027-01-07, after `--center`
**No bug found.**

### Tried
- **Answers.** About 79,000 runs on small random plans matched a separate exact model, in their whole output and exit code. They mixed all the options, with concave shapes, misses by a millionth, negative coordinates and both ends of the range. About 35,000 had results. Some 300 plans with a bad outline were all refused.
- **Text.** Byte order marks, UTF-16, CR LF and other line breaks, names in other scripts, comments that look like shapes, the same plan twice, exponents and numbers past 64 bits.
- **Options and files.** Limits, repeats, other spellings of `--center`, a link, a folder, closed input and output, and the program piped into itself.
- **Size.** About 50 runs on plans 4,000 to 20,000 across: bands, rings, stars, a spiral, thousands of obstacles, long lists and layouts. None panicked, and no layout of 300 at 4,000 across took over 3 s.

### For the owner to decide
README.md names each of these gaps, at least in part, but they could hurt a user.

1. **Some slips shrink an obstacle without warning, so a result covers it.** Each plan here starts with `boundary 0,0 10,0 10,10 0,10`, and ⏎ is a new line. With the obstacle whole, result 1 is 10 x 1. Should any of them be refused?

   | Slip | Rest of the plan | Result 1, with exit code 0 |
   |-|-|-|
   | A name with a `#` and no colon | `obstacle #2 1,1 9,1` ⏎ `9,9 5,9.5 1,9` | 0,0 to 10,9 |
   | A `#` just after the colon | `obstacle shed: #2 1,1 9,1` ⏎ `9,9 5,9.5 1,9` | 0,0 to 10,9 |
   | One line of corners commented out | `obstacle 1,1 9,1` ⏎ `9,9` ⏎ `# 1,9` | 0,5 to 5,10 |
   | A file cut short before its last corner, `1,9` | `obstacle 1,1 9,1 9,9` | 0,5 to 5,10 |
   | A commented-out heading with a capital | `obstacle 1,1 9,1 9,9 1,9` ⏎ `# Obstacle shed:` ⏎ `2,8 8,8 8,2` | 0,2 to 8,8 |

   The first comes nearest to breaking rule 8 of NOTES.md, but without a colon `#2` is a comment and not a name. Likewise, `point 5:5,4` for `point 5.5,4` gives 0,5 to 10,10 in place of 0,0 to 5,10.
2. **A layout can take gigabytes, even for one result.** On `boundary 0,0 10000,0 20000,10000 20000,20000 10000,20000 0,10000`, `--apart 0 --top 1` took 48 s and 9.2 GB, where `--top 1` alone took 8 s and 388 MB. A smaller machine would run out of memory. Is that acceptable at the largest size that's allowed?
3. **Very long lists and layouts are slow, and sooner than README.md suggests.** It gives "a few seconds" for 100,000 results, and warns only of outlines with 100,000 corners or more. These times are with four runs at once on four cores.
   - A round boundary of radius 2,000, around a round obstacle of radius 1,000, with `--top 100000`: 9 s with 5,000 corners each, 23 s with 20,000 and 60 s with 45,000. With `--top 1000`, the last took 1 s.
   - 300,000 random points in a square 20,000 across, with `--top 100000`: 49 s.
   - An empty square 4,000 across, with `--size 10x17 --apart 1 --top 99999`: 37 s for 80,586 panels.

## 2027-01-07, a second look
**No bug found.** This looked where the review above didn't, and ran the program that `stet release` builds.

### Tried
- **Larger plans.** About 3,500 plans 70 to 600 across, with up to 120 shapes, lists of up to 1,500 and layouts of up to 150, matched a new exact model in their whole output and exit code. So did about 4,600 small rooms cut by obstacles that reach the ends of the range of numbers. On 168 plans up to 9,000 across, moving the plan, reversing its corners and halving `--top` left the results that remained the same.
- **Damaged text.** About 253,000 copies of a plan, with characters and lines added, lost, swapped or commented out, matched a second reader of the format. About 175,000 were refused with the expected line, and the rest gave the model's output.
- **Input and output.** A terminal, a socket, slow and non-blocking pipes, a file that fills up three bytes from the end, full standard error, signals, and a file name that isn't UTF-8. README.md's four examples print what it shows.
- **Size.** About 85 runs on a noisy laser scan, a snowflake, slanted aisles, a car park, corridors, combs, piled obstacles, 500,000 clustered points and a million corners on one line. None panicked. Layouts of 300 at 4,000 across took up to 7 s and 495 MB, with three runs at once.

### For the owner to decide
The three above are still open. README.md or NOTES.md allows the first three here, but they could hurt a user.

4. **Joining two files can drop an obstacle without warning.** `room.txt` is `boundary 0,0 10,0 10,10 0,10 # in metres`, with no line feed at its end, and `shed.txt` is `obstacle shed: 1,1 9,1 9,9 1,9`. `cat room.txt shed.txt | freerect` gives the whole 10 x 10 room with exit code 0, since the shed has become part of the comment. With the line feed, it gives 10 x 1. Should a comment after a shape be refused if it holds a keyword and corners?

   Two invisible characters likewise get past the check for a commented-out heading: a no-break space after `# obstacle`, and a lone CR as the line end just before `# obstacle shed:`. In the last plan of the table above, with a small `o`, each gives 0,2 to 8,8, over the first obstacle.
5. **A rounded decimal ratio gives a much smaller rectangle, or none.** In `boundary 0,0 160,0 160,100 0,100`, `--ratio 1.78:1` gives 89 x 50, where `--ratio 16:9` gives 160 x 90. In a room of 800 x 600, `--ratio 1.618:1` exits with 1 and "no clear 809:500 rectangle fits". Both are exact, but only NOTES.md says what happens to decimals, and the first gives no hint. Should README.md or the output say so?
6. **"No more would fit" can come at half of what the room holds.** On `boundary 2,0 6,0 6,1 8,1 8,3 0,3 0,1 2,1`, `--size 4x2 --apart 0` places one panel, though two fit, at 0,1 and 4,1. README.md explains this, but the line itself doesn't. Should it say "beside these"?
7. **A fine slanted comb can take minutes, depending on which corner is written first.** This plan has 65,536 corners, fewer than README.md warns of, and took 47 s. With the first corner moved to the end it took 4 s, and gave the same first result. With `t = 32767`, the two took 182 s and 7 s. It isn't counted as a bug, since the teeth are far thinner than a cell, and a comb of 100,000 corners took 9 s.

       awk 'function put(x, y) { printf "%.6f,%.6f\n", 2000 + x - y, x + y }
         BEGIN { t = 16383; w = 2000 / t; print "boundary 0,0 4000,0 4000,4000 0,4000\nobstacle"
           for (i = 0; i < t; i++) { x = i * w; put(x, 2000); put(x + w / 2, 2000); put(x + w / 2, 10); put(x + w, 10) }
           put(2001, 10); put(2001, 0); put(0, 0); put(0, 5) }'
