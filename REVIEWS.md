# Reviews

## 2027-01-07, after `--center`
**No bug found.**

### Tried
- **Answers.** About 79,000 runs on small random plans matched a separate exact model, in their whole output and exit code. They mixed all the options, with concave shapes, misses by a millionth, negative coordinates and both ends of the range. About 35,000 had results. Some 300 plans with a bad outline were all refused.
- **Text.** Byte order marks, UTF-16, CR LF and other line breaks, names in other scripts, comments that look like shapes, the same plan twice, exponents and numbers past 64 bits.
- **Options and files.** Limits, repeats, other spellings of `--center`, a link, a folder, closed input and output, and the program piped into itself.
- **Size.** About 50 runs on plans 4,000 to 20,000 across: bands, rings, stars, a spiral, thousands of obstacles, long lists and layouts. None panicked, and no layout of 300 at 4,000 across took over 3 s.

### For the owner to decide
README.md names each of these gaps, at least in part, but they could hurt a user.

1. **Some slips shrink an obstacle without warning, so a result covers it.** Each plan here starts with `boundary 0,0 10,0 10,10 0,10`, and ⏎ is a new line. With the obstacle whole, result 1 is 10 x 1. Should any of them be refused?

   | Slip | Rest of the plan | Result 1, with exit code 0 |
   |-|-|-|
   | A name with a `#` and no colon | `obstacle #2 1,1 9,1` ⏎ `9,9 5,9.5 1,9` | 0,0 to 10,9 |
   | A `#` just after the colon | `obstacle shed: #2 1,1 9,1` ⏎ `9,9 5,9.5 1,9` | 0,0 to 10,9 |
   | One line of corners commented out | `obstacle 1,1 9,1` ⏎ `9,9` ⏎ `# 1,9` | 0,5 to 5,10 |
   | A file cut short before its last corner, `1,9` | `obstacle 1,1 9,1 9,9` | 0,5 to 5,10 |
   | A commented-out heading with a capital | `obstacle 1,1 9,1 9,9 1,9` ⏎ `# Obstacle shed:` ⏎ `2,8 8,8 8,2` | 0,2 to 8,8 |

   The first comes nearest to breaking rule 8 of NOTES.md, but without a colon `#2` is a comment and not a name. Likewise, `point 5:5,4` for `point 5.5,4` gives 0,5 to 10,10 in place of 0,0 to 5,10.
2. **A layout can take gigabytes, even for one result.** On `boundary 0,0 10000,0 20000,10000 20000,20000 10000,20000 0,10000`, `--apart 0 --top 1` took 48 s and 9.2 GB, where `--top 1` alone took 8 s and 388 MB. A smaller machine would run out of memory. Is that acceptable at the largest size that's allowed?
3. **Very long lists and layouts are slow, and sooner than README.md suggests.** It gives "a few seconds" for 100,000 results, and warns only of outlines with 100,000 corners or more. These times are with four runs at once on four cores.
   - A round boundary of radius 2,000, around a round obstacle of radius 1,000, with `--top 100000`: 9 s with 5,000 corners each, 23 s with 20,000 and 60 s with 45,000. With `--top 1000`, the last took 1 s.
   - 300,000 random points in a square 20,000 across, with `--top 100000`: 49 s.
   - An empty square 4,000 across, with `--size 10x17 --apart 1 --top 99999`: 37 s for 80,586 panels.
