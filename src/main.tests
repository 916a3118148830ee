// These tests run the real main on a simulated machine.
import server/scenarios { CommandResult, run_command }
import ./exact_model
import ./geometry { Rect, Side }
import ./model
import ./plan { Plan, Shape }
import ./samples { any_plan, any_point, any_point_in, any_rough_plan, any_site, as_written }
import ./search { Placement }

const room = """
  boundary 0,0 12,0 10,6 0,6
  obstacle desk: 0,0 3,0 3,2 0,2
  point 2.5,4.5
  """

fn with_tool(scene: fn()) {
  scenarios.run(main, autostart: false, files: [("room", room)], scene)
}

fn printed(lines: Str) -> CommandResult { CommandResult { stdout: "{lines}\n" } }

fn refused(exit_code: u8, message: Str) -> CommandResult {
  CommandResult { exit_code, stderr: "freerect: {message}\n" }
}

test "each result has its size, its place and what stops each side" with scenarios {
  expected = printed("""
    1. 7 x 6, area 42, from 3,0 to 10,6
       left:   desk (line 2), point (line 3)
       right:  boundary (line 1)
       bottom: boundary (line 1)
       top:    boundary (line 1)
    2. 8 x 3, area 24, from 3,0 to 11,3
       left:   desk (line 2)
       right:  boundary (line 1)
       bottom: boundary (line 1)
       top:    boundary (line 1)
    """)

  with_tool(() => {
    expect run_command("room --top 2") == expected
    expect run_command("-n 2", input: room) == expected
    expect run_command("- -n 2", input: room) == expected
  })
}

test "equal areas go lowest and then leftmost first, wherever the plan has its boundary"
    with scenarios {
  expected = printed("""
    1. 5 x 2, area 10, from 0,0 to 5,2
       left:   boundary (line 2)
       right:  boundary (line 2)
       bottom: boundary (line 2)
       top:    drain (line 1)
    2. 2 x 5, area 10, from 0,0 to 2,5
       left:   boundary (line 2)
       right:  drain (line 1)
       bottom: boundary (line 2)
       top:    boundary (line 2)
    3. 2 x 5, area 10, from 3,0 to 5,5
       left:   drain (line 1)
       right:  boundary (line 2)
       bottom: boundary (line 2)
       top:    boundary (line 2)
    4. 5 x 2, area 10, from 0,3 to 5,5
       left:   boundary (line 2)
       right:  boundary (line 2)
       bottom: drain (line 1)
       top:    boundary (line 2)
    """)

  with_tool(() => {
    scenarios.write_file("plan.txt", "point drain: 2.5,2.5\nboundary 0,0 5,0 5,5 0,5\n")
    expect run_command("plan.txt") == expected
  })
}

test "a boundary that's a millionth short costs a whole cell" with scenarios {
  expected = printed("""
    1. 4 x 3, area 12, from 0,0 to 4,3
       left:   boundary (line 1)
       right:  boundary (line 1)
       bottom: boundary (line 1)
       top:    boundary (line 1)
    2. 3 x 4, area 12, from 0,0 to 3,4
       left:   boundary (line 1)
       right:  boundary (line 1)
       bottom: boundary (line 1)
       top:    boundary (line 1)
    """)

  with_tool(() => {
    expect run_command("--top 2", input: "boundary 0,0 7.999999,0 0,8\n") == expected
  })
}

test "five are listed by default, and never more than there are" with scenarios {
  steps = "boundary 0,0 8,0 0,8"
  with_tool(() => {
    expect run_command("", input: steps).stdout.count("area") == 5
    expect run_command("-n {Int.max_value()}", input: steps).stdout.count("area") == 7
  })
}

test "--include lists only the rectangles with that point" with scenarios {
  with_tool(() => {
    expect run_command("room --include 1,3").stdout
      .starts_with("1. 10 x 2, area 20, from 0,2 to 10,4")
    expect run_command("room --include 2.5,4.5")
      == refused(1, "no clear rectangle includes 2.5,4.5")
    expect run_command("room --include -1,3") == refused(1, "no clear rectangle includes -1,3")
    expect run_command("room --include 3").exit_code == 2
  })
}

test "--include may be on a corner, beside an obstacle that's a millionth wide" with scenarios {
  plan = "boundary 0,0 10,0 10,6 0,6\nobstacle wire: 6.5,-5 6.500001,-5 6.5,20\n"
  expected = printed("""
    1. 3 x 6, area 18, from 7,0 to 10,6
       left:   wire (line 2)
       right:  boundary (line 1)
       bottom: boundary (line 1)
       top:    boundary (line 1)
    """)

  with_tool(() => { expect run_command("--include 7,6", input: plan) == expected })
}

test "--ratio shows the rectangle and the space around it" with scenarios {
  expected = printed("""
    1. 6 x 6, area 36, from 4,0 to 10,6
       in the space 7 x 6, area 42, from 3,0 to 10,6
       left:   desk (line 2), point (line 3)
       right:  boundary (line 1)
       bottom: boundary (line 1)
       top:    boundary (line 1)
    2. 1 x 1, area 1, from 9,5 to 10,6
       in the space 10 x 1, area 10, from 0,5 to 10,6
       left:   boundary (line 1)
       right:  boundary (line 1)
       bottom: point (line 3)
       top:    boundary (line 1)
    """)

  with_tool(() => {
    expect run_command("room --ratio 2:2 --include 9.5,5") == expected
    expect run_command("room --ratio 32:18") == refused(1, "no clear 16:9 rectangle fits")
    expect run_command("room --ratio 0:1").exit_code == 2
  })
}

fn note_on(width: Int, height: Int) -> Text {
  "freerect: the ratio is exactly {width}:{height}, "
    + "so only multiples of {width} x {height} can be listed\n"
}

test "a rounded ratio stays exact, and a note says so" with scenarios {
  expected = printed("""
    1. 89 x 50, area 4450, from 0,0 to 89,50
       in the space 160 x 100, area 16000, from 0,0 to 160,100
       left:   boundary (line 1)
       right:  boundary (line 1)
       bottom: boundary (line 1)
       top:    boundary (line 1)
    """)

  plan = "boundary 0,0 160,0 160,100 0,100\n"
  stderr = "freerect: the ratio is exactly 89:50, so only multiples of 89 x 50 can be listed\n"
  with_tool(() => {
    for ratio in ["1.78:1", "178:100"] {
      expect run_command("--ratio {ratio}", input: plan) == CommandResult { ..expected, stderr }
    }

    for (width, height) in [(12, 11), (11, 12)] {
      expect run_command("--ratio {width}:{height}", input: plan).stderr == note_on(width, height)
    }

    for ratio in ["13:10", "10:13", "1.5:1", "1920:1080"] {
      expect run_command("--ratio {ratio}", input: plan).stderr == ""
    }
  })
}

test "the note on a ratio comes before the message that nothing fits" with scenarios {
  stderr = note_on(809, 500) + "freerect: no clear 809:500 rectangle fits\n"
  with_tool(() => {
    expect run_command("--ratio 1.618:1", input: "boundary 0,0 800,0 800,600 0,600\n")
      == CommandResult { exit_code: 1, stderr }
  })
}

test "a layout has the note on its ratio once" with scenarios {
  expected = printed("""
    1. 12 x 11, area 132, from 0,0 to 12,11
       in the space 25 x 11, area 275, from 0,0 to 25,11
       left:   boundary (line 1)
       right:  boundary (line 1)
       bottom: boundary (line 1)
       top:    boundary (line 1)
    2. 12 x 11, area 132, from 13,0 to 25,11
       left:   result 1
       right:  boundary (line 1)
       bottom: boundary (line 1)
       top:    boundary (line 1)
    Placed 2, total area 264. No more would fit beside these.
    """)

  with_tool(() => {
    expect run_command("--ratio 24:22 --apart 1 --top 2", input: "boundary 0,0 25,0 25,11 0,11\n")
      == CommandResult { ..expected, stderr: note_on(12, 11) }
  })
}

type Term = Int where 1 <= it <= 24
type Hundredths = Int where 1 <= it <= 500

test "a ratio has a note exactly when both of its lowest terms are above 10" (
  terms: (Term, Term),
  scale: Hundredths,
  is_layout: Bool,
) with scenarios {
  ratio =
    [terms.0 * scale, terms.1 * scale].map(it => "{it / 100}.{(it % 100).zero_pad(2)}").join(":")
  common = terms.0.gcd(terms.1)
  (across, up) = (terms.0 / common, terms.1 / common)
  fits = max(across, up) <= 16
  note = if across > 10 and up > 10 { note_on(across, up) } else { "" }
  message = if fits { "" } else { "freerect: no clear {across}:{up} rectangle fits\n" }
  options = if is_layout { "--apart 0" } else { "" }
  with_tool(() => {
    result = run_command("--ratio {ratio} {options}", input: "boundary 0,0 16,0 16,16 0,16")
    expect (result.exit_code, result.stderr) == (if fits { 0 } else { 1 }, note + message)
  })
}

test "a refusal has no note on the ratio" with scenarios {
  (arguments, input) = each(
    ("", "boundary 0,0 1,1"),
    ("hall", ""),
    ("room --top 0", ""),
    ("room --center --center", ""),
    ("room --size 1x1", ""),
  )
  with_tool(() => {
    result = run_command("--ratio 12:11 {arguments}", input: input)
    expect result.exit_code == 2
    expect result == run_command("--ratio 1:1 {arguments}", input: input)
  })
}

test "--min leaves out what's too narrow or too low" with scenarios {
  with_tool(() => {
    expect run_command("room --min 7x4") == run_command("room --top 1")
    expect run_command("room --min 8x3").stdout.starts_with("1. 8 x 3, area 24, from 3,0 to 11,3")
    expect run_command("room --min 6x7") == refused(1, "no clear rectangle of at least 6 x 7 fits")
    expect run_command("room --min 7x1 --ratio 1:1")
      == refused(1, "no clear 1:1 rectangle of at least 7 x 1 fits")
    expect run_command("room --min 0x1") == refused(
      2,
      "--min must be WIDTHxHEIGHT, as in 113x172, each a whole number from 1 to 20,000 (see --help)",
    )
  })
}

test "it exits with 1 if nothing fits" with scenarios {
  with_tool(() => {
    expect run_command("", input: "boundary 0,0 1,0 0,1") == refused(1, "no clear rectangle fits")
  })
}

test "it exits with 2 for a bad plan or a bad option" with scenarios {
  with_tool(() => {
    expect run_command("hall") == refused(2, `"hall": no such file or folder`)
    expect run_command("", input: "{room}\nwall\u{1b}")
      == refused(2, `line 4: expected boundary, obstacle or point, not "wall\x1b"`)
    expect run_command("room -n 0").exit_code == 2
  })
}

test "an outline that crosses itself is refused, with the line where it starts" with scenarios {
  message = "line 2: the obstacle crosses or touches itself: "
    + "the edge from 1,1 to 5,1 meets the edge from 3,1 to 5,5"
  with_tool(() => {
    expect run_command("", input: "{square_room}\nobstacle 1,1 5,1 5,5\n  3,1 1,5\n")
      == refused(2, message)
  })
}

test "a boundary that's too wide is refused, with the cells that it spans" with scenarios {
  with_tool(() => {
    expect run_command("", input: "boundary 0,0 20000.5,0 0,4\n")
      == refused(2, "line 1: the boundary spans 20001 x 4 cells, and the most is 20000 each way")
  })
}

test "--help prints the usage" with scenarios {
  with_tool(() => {
    result = run_command("--help")
    expect (result.exit_code, result.stderr) == (0, "")
    expect result.stdout.starts_with("usage: freerect [options] [PLAN]\nLists the biggest")
    expect result.stdout.contains(
      "  --center       with --size or --ratio, put each rectangle in the middle of its space\n"
    )
    expect result.stdout.ends_with("from each other\n  -h, --help\n")
  })
}

test "an option that's given twice is refused" with scenarios {
  (option, first, second) = each(
    ("--include", "1,3", "11,1"),
    ("--ratio", "1:1", "2:1"),
    ("--top", "1", "2"),
    ("--min", "1x1", "1x1"),
    ("--size", "1x1", "2x2"),
    ("--margin", "0", "0"),
    ("--apart", "1", "2"),
  )
  with_tool(() => {
    expect run_command("room {option} {first} {option} {second}")
      == refused(2, "{option} was given twice (see --help)")
  })
}

test "points before a colon aren't taken for a name" with scenarios {
  message = "looks like a point, but it's in the name before the colon"
  with_tool(() => {
    // This is what `cat` makes of two files if the first has no final line feed.
    expect run_command("", input: "boundary 0,0 9,0 9,9 0,9obstacle pillar: 2,2 6,2 6,6 2,6")
      == refused(2, "line 1: \"0,0\" {message}")
    expect run_command("", input: "{room}\nobstacle 4,1 8,1: 8,5 6,6 4,5")
      == refused(2, "line 4: \"4,1\" {message}")
    expect run_command("", input: "{room}\npoint 5,3point drain: 1,5")
      == refused(2, "line 4: \"5,3point\" {message}")
  })
}

const square_room = "boundary 0,0 10,0 10,10 0,10"

test "a shape that's joined onto a comment is part of it, unless a line feed comes between"
    with scenarios {
  (first, second) = ("{square_room} # in metres", "obstacle shed: 1,1 9,1 9,9 1,9\n")
  expected = printed("""
    1. 10 x 1, area 10, from 0,0 to 10,1
       left:   boundary (line 1)
       right:  boundary (line 1)
       bottom: boundary (line 1)
       top:    shed (line 2)
    """)

  with_tool(() => {
    expect run_command("--top 1", input: "{first}\n{second}") == expected
    expect run_command("--top 1", input: "{first}{second}")
      == run_command("--top 1", input: square_room)
  })
}

test "a name may be a number" with scenarios {
  expected = printed("""
    1. 10 x 5, area 50, from 0,5 to 10,10
       left:   boundary (line 1)
       right:  boundary (line 1)
       bottom: 5 (line 2)
       top:    boundary (line 1)
    """)

  with_tool(() => {
    expect run_command("--top 1", input: "{square_room}\npoint 5:5,4\n") == expected
  })
}

test "--size gives one rectangle for each space, and shows the space" with scenarios {
  plan = "{square_room}\nobstacle shed: 0,0 3,0 3,3 0,3\n"
  expected = printed("""
    1. 4 x 3, area 12, from 3,0 to 7,3
       in the space 7 x 10, area 70, from 3,0 to 10,10
       left:   shed (line 2)
       right:  boundary (line 1)
       bottom: boundary (line 1)
       top:    boundary (line 1)
    2. 4 x 3, area 12, from 0,3 to 4,6
       in the space 10 x 7, area 70, from 0,3 to 10,10
       left:   boundary (line 1)
       right:  boundary (line 1)
       bottom: shed (line 2)
       top:    boundary (line 1)
    """)

  with_tool(() => {
    expect run_command("--size 4x3", input: plan) == expected
    expect run_command("--size 8x8", input: plan) == refused(1, "no clear 8 x 8 rectangle fits")
  })
}

test "--size is refused with --ratio or --min" with scenarios {
  (option, value) = each(("--ratio", "4:3"), ("--min", "1x1"))
  with_tool(() => {
    expect run_command("--size 4x3 {option} {value}", input: square_room)
      == refused(2, "--size can't be used with {option} (see --help)")
  })
}

test "--margin is a setback, and a side is stopped by what it would come too close to"
    with scenarios {
  expected = printed("""
    1. 4 x 4, area 16, from 1,1 to 5,5
       left:   boundary (line 1)
       right:  boundary (line 1)
       bottom: boundary (line 1)
       top:    boundary (line 1)
    2. 5 x 3, area 15, from 1,1 to 6,4
       left:   boundary (line 1)
       right:  boundary (line 1), drain (line 2)
       bottom: boundary (line 1)
       top:    boundary (line 1)
    """)

  with_tool(() => {
    expect run_command("--margin 1 --top 2", input: "boundary 0,0 12,0 0,12\npoint drain: 8,1\n")
      == expected
    expect run_command("room --margin 0") == run_command("room")
  })
}

test "if nothing fits, the message has the margin that was given" with scenarios {
  (options, message) = each(
    ("--margin 5", "rectangle fits with a margin of 5"),
    ("--margin 20000", "rectangle fits with a margin of 20000"),
    ("--margin 2 --include 1,5", "rectangle includes 1,5 with a margin of 2"),
    ("--margin 2 --include 1,5 --apart 0", "rectangle includes 1,5 with a margin of 2"),
    ("--margin 1 --size 9x2", "9 x 2 rectangle fits with a margin of 1"),
    ("--margin 0 --min 11x1", "rectangle of at least 11 x 1 fits with a margin of 0"),
  )
  with_tool(() => {
    expect run_command(options, input: square_room) == refused(1, "no clear {message}")
  })
}

test "a distance is a whole number from 0 to 20,000" with scenarios {
  option = each("--margin", "--apart")
  with_tool(() => {
    for value in ["-1", "20001"] {
      expect run_command("room {option} {value}")
        == refused(2, "{option}: must be from 0 to 20,000 (see --help)")
    }

    for value in ["1.5", "1e2", "1,000", "1_000", "0x10", "wide"] {
      expect run_command("room {option} {value}")
        == refused(2, "{option} has to be an integer (see --help)")
    }

    expect run_command("room {option} 18446744073709551617")
      == refused(2, "{option} is out of range (see --help)")
  })
}

const hall = """
  # A hall with slanted side walls, in metres.
  boundary 0,0 40,0 46,24 6,24
  obstacle pillar: 12,10 14,10 14,12 12,12
  obstacle stairs: 34,24 46,24 44,16.5
  point floor drain: 30.5,4.5
  """

test "--apart makes a layout, whose earlier results stop later ones" with scenarios {
  expected = printed("""
    1. 16 x 24, area 384, from 14,0 to 30,24
       left:   pillar (line 3)
       right:  floor drain (line 5)
       bottom: boundary (line 2)
       top:    boundary (line 2)
    2. 8 x 19, area 152, from 32,0 to 40,19
       left:   result 1
       right:  boundary (line 2), stairs (line 4)
       bottom: boundary (line 2)
       top:    stairs (line 4)
    3. 6 x 24, area 144, from 6,0 to 12,24
       left:   boundary (line 2)
       right:  pillar (line 3), result 1
       bottom: boundary (line 2)
       top:    boundary (line 2)
    Placed 3, total area 680. More would fit.
    """)

  with_tool(() => {
    expect run_command("--apart 2 --top 3", input: hall) == expected
  })
}

test "a layout keeps its margin from the shapes, and ends when no more fit" with scenarios {
  plan = """
    boundary roof: 0,0 14,0 14,6 0,6
    point vent: 5.5,2.5
    """

  expected = printed("""
    1. 3 x 4, area 12, from 1,1 to 4,5
       left:   roof (line 1)
       right:  vent (line 2)
       bottom: roof (line 1)
       top:    roof (line 1)
    2. 3 x 4, area 12, from 7,1 to 10,5
       in the space 6 x 4, area 24, from 7,1 to 13,5
       left:   vent (line 2)
       right:  roof (line 1)
       bottom: roof (line 1)
       top:    roof (line 1)
    Placed 2, total area 24. No more would fit beside these.
    """)

  with_tool(() => {
    expect run_command("--size 3x4 --apart 1 --margin 1 --top 9", input: plan) == expected
  })
}

test "a sliver that --min leaves out doesn't count as more that would fit" with scenarios {
  plan = """
    boundary 0,0 20,0 20,2 4,2 4,8 0,8
    obstacle post: 0,4 1,4 1,5 0,5
    """

  expected = printed("""
    1. 3 x 8, area 24, from 1,0 to 4,8
       left:   post (line 2)
       right:  boundary (line 1)
       bottom: boundary (line 1)
       top:    boundary (line 1)
    Placed 1, total area 24. No more would fit beside these.
    """)

  with_tool(() => {
    expect run_command("--apart 0 --min 3x3 --top 2", input: plan) == expected
  })
}

test "--include binds only a layout's first result" with scenarios {
  plan = """
    boundary 0,0 12,0 12,3 6,3 6,6 0,6
    """

  expected = printed("""
    1. 3 x 3, area 9, from 8,0 to 11,3
       in the space 12 x 3, area 36, from 0,0 to 12,3
       left:   boundary (line 1)
       right:  boundary (line 1)
       bottom: boundary (line 1)
       top:    boundary (line 1)
    2. 6 x 6, area 36, from 0,0 to 6,6
       left:   boundary (line 1)
       right:  boundary (line 1)
       bottom: boundary (line 1)
       top:    boundary (line 1)
    Placed 2, total area 45. No more would fit beside these.
    """)

  with_tool(() => {
    expect run_command("--apart 1 --ratio 1:1 --include 11,1 --top 2", input: plan) == expected
  })
}

test "a layout keeps its margin and least size after the result at the point" with scenarios {
  plan = "boundary 0,0 20,0 20,8 0,8\npoint vent: 14.5,4.5\n"
  expected = printed("""
    1. 3 x 6, area 18, from 16,1 to 19,7
       left:   vent (line 2)
       right:  boundary (line 1)
       bottom: boundary (line 1)
       top:    boundary (line 1)
    2. 12 x 6, area 72, from 1,1 to 13,7
       left:   boundary (line 1)
       right:  vent (line 2)
       bottom: boundary (line 1)
       top:    boundary (line 1)
    Placed 2, total area 90. No more would fit beside these.
    """)

  with_tool(() => {
    expect run_command("--apart 1 --margin 1 --min 3x3 --include 18,2 --top 3", input: plan)
      == expected
  })
}

test "a layout on a slanted band takes the two large squares first" with scenarios {
  expected = printed("""
    1. 1200 x 1200, area 1440000, from 0,0 to 1200,1200
       left:   boundary (line 1)
       right:  boundary (line 1)
       bottom: boundary (line 1)
       top:    boundary (line 1)
    2. 1200 x 1200, area 1440000, from 1200,1200 to 2400,2400
       left:   boundary (line 1)
       right:  boundary (line 1)
       bottom: boundary (line 1)
       top:    boundary (line 1)
    3. 600 x 600, area 360000, from 1200,600 to 1800,1200
       left:   result 1
       right:  boundary (line 1)
       bottom: boundary (line 1)
       top:    result 2
    4. 600 x 600, area 360000, from 600,1200 to 1200,1800
       left:   boundary (line 1)
       right:  result 2
       bottom: result 1
       top:    boundary (line 1)
    Placed 4, total area 3600000. More would fit.
    """)

  with_tool(() => {
    expect run_command(
      "--apart 0 --top 4",
      input: "boundary 0,0 1200,0 2400,1200 2400,2400 1200,2400 0,1200\n",
    ) == expected
  })
}

test "the last line doesn't deny that another arrangement could hold more" with scenarios {
  // Two would fit, at 0,1 and 4,1.
  plan = "boundary 2,0 6,0 6,1 8,1 8,3 0,3 0,1 2,1\n"
  expected = printed("""
    1. 4 x 2, area 8, from 2,0 to 6,2
       in the space 4 x 3, area 12, from 2,0 to 6,3
       left:   boundary (line 1)
       right:  boundary (line 1)
       bottom: boundary (line 1)
       top:    boundary (line 1)
    Placed 1, total area 8. No more would fit beside these.
    """)

  with_tool(() => {
    expect run_command("--size 4x2 --apart 0", input: plan) == expected
  })
}

test "a layout has five results by default, and never more than fit" with scenarios {
  with_tool(() => {
    expect run_command("--size 5x2 --apart 0", input: square_room).stdout
      .ends_with("\nPlaced 5, total area 50. More would fit.\n")
    expect run_command("--size 5x2 --apart 0 -n {Int.max_value()}", input: square_room).stdout
      .ends_with("\nPlaced 10, total area 100. No more would fit beside these.\n")
  })
}

test "--center puts the rectangle in the middle of its space" with scenarios {
  expected = printed("""
    1. 4 x 2, area 8, from 3,4 to 7,6
       in the space 10 x 10, area 100, from 0,0 to 10,10
       left:   boundary (line 1)
       right:  boundary (line 1)
       bottom: boundary (line 1)
       top:    boundary (line 1)
    """)

  with_tool(() => {
    expect run_command("--size 4x2 --center", input: square_room) == expected
  })
}

test "--center leaves an odd cell on the right and at the top, even below 0" with scenarios {
  expected = printed("""
    1. 2 x 2, area 4, from -5,-4 to -3,-2
       in the space 7 x 5, area 35, from -7,-5 to 0,0
       left:   boundary (line 1)
       right:  boundary (line 1)
       bottom: boundary (line 1)
       top:    boundary (line 1)
    """)

  with_tool(() => {
    expect run_command("--size 2x2 --center", input: "boundary -7,-5 0,-5 0,0 -7,0\n") == expected
  })
}

test "--center works at a proportion" with scenarios {
  expected = printed("""
    1. 19 x 19, area 361, from 14,5 to 33,24
       in the space 20 x 19, area 380, from 14,5 to 34,24
       left:   pillar (line 3)
       right:  stairs (line 4)
       bottom: floor drain (line 5)
       top:    boundary (line 2)
    2. 18 x 18, area 324, from 15,5 to 33,23
       in the space 21 x 18, area 378, from 14,5 to 35,23
       left:   pillar (line 3)
       right:  stairs (line 4)
       bottom: floor drain (line 5)
       top:    stairs (line 4)
    """)

  with_tool(() => {
    expect run_command("--ratio 1:1 --center --top 2", input: hall) == expected
  })
}

test "--center uses the space that's left inside the margin" with scenarios {
  expected = printed("""
    1. 2 x 2, area 4, from 5,1 to 7,3
       in the space 10 x 2, area 20, from 1,1 to 11,3
       left:   yard (line 1)
       right:  yard (line 1)
       bottom: yard (line 1)
       top:    yard (line 1)
    2. 2 x 2, area 4, from 1,5 to 3,7
       in the space 3 x 10, area 30, from 1,1 to 4,11
       left:   yard (line 1)
       right:  yard (line 1)
       bottom: yard (line 1)
       top:    yard (line 1)
    """)

  with_tool(() => {
    expect run_command(
      "--center --size 2x2 --margin 1",
      input: "boundary yard: 0,0 12,0 12,4 5,4 5,12 0,12\n",
    ) == expected
  })
}

test "a centered rectangle that two spaces give is listed once, with the better" with scenarios {
  expected = printed("""
    1. 4 x 4, area 16, from 4,3 to 8,7
       in the space 12 x 4, area 48, from 0,3 to 12,7
       left:   boundary (line 1)
       right:  boundary (line 1)
       bottom: boundary (line 1)
       top:    boundary (line 1)
    """)

  with_tool(() => {
    expect run_command(
      "--ratio 1:1 --min 3x3 --center",
      input: "boundary 4,0 8,0 8,3 12,3 12,7 8,7 8,10 4,10 4,7 0,7 0,3 4,3\n",
    ) == expected
  })
}

test "--center changes nothing without a size or a proportion" with scenarios {
  expected = printed("""
    1. 16 x 24, area 384, from 14,0 to 30,24
       left:   pillar (line 3)
       right:  floor drain (line 5)
       bottom: boundary (line 2)
       top:    boundary (line 2)
    """)

  with_tool(() => {
    expect run_command("--center --top 1", input: hall) == expected
  })
}

test "--center gives way to a required point" with scenarios {
  with_tool(() => {
    expect run_command("--size 4x2 --center --include 0.5,5", input: square_room).stdout
      .starts_with("1. 4 x 2, area 8, from 0,4 to 4,6\n")
  })
}

test "--center gives way to a required point inside a margin" with scenarios {
  plan = "boundary 0,0 12,0 12,10 0,10\n"
  expected = printed("""
    1. 4 x 2, area 8, from 6,4 to 10,6
       in the space 10 x 8, area 80, from 1,1 to 11,9
       left:   boundary (line 1)
       right:  boundary (line 1)
       bottom: boundary (line 1)
       top:    boundary (line 1)
    """)

  with_tool(() => {
    expect run_command("--size 4x2 --center --margin 1 --include 9.5,5", input: plan) == expected
  })
}

test "--center doesn't change the message that nothing fits" with scenarios {
  with_tool(() => {
    expect run_command("--size 11x2 --center", input: square_room)
      == refused(1, "no clear 11 x 2 rectangle fits")
  })
}

test "--center is refused with --apart, twice or with a value" with scenarios {
  (options, message) = each(
    ("--size 4x2 --center --apart 0", "--center can't be used with --apart"),
    ("--apart 1 --center", "--center can't be used with --apart"),
    ("--center --center", "--center was given twice"),
    ("--size 4x2 --center --center", "--center was given twice"),
    ("--center -n 1 room --center", "--center was given twice"),
    ("--center=1", "--center doesn't take a value"),
  )
  with_tool(() => {
    expect run_command(options, input: square_room) == refused(2, "{message} (see --help)")
  })
}

test "a plan's file may be named --center" with scenarios {
  with_tool(() => {
    scenarios.write_file("--center", room)
    expect run_command("--size 2x2 --center -- --center") == run_command("room --size 2x2 --center")
  })
}

test "a # in a name is refused" with scenarios {
  obstacle = each("obstacle #2: 6,6\n  0,6 0,0 6,0", "obstacle Pillar #2: 0,0 6,0 6,6 0,6")
  message = "a name can't have a #. Remove it, or if it starts a comment, put a colon before it"
  with_tool(() => {
    expect run_command("--top 1", input: "{square_room}\n{obstacle}\n")
      == refused(2, "line 2: {message}")
  })
}

test "numbers below a commented-out heading are refused" with scenarios {
  bench = "\r\nobstacle bench: 0,0 2,0 2,2\r\n  ## point drain:\r\n\r\n# moved in May\r\n  1,5\r\n"
  (rest, heading, line) = each(("\n# obstacle shed:\n  -8,10 -8,5 -8,0\n", 2, 3), (bench, 3, 6))
  message = "these numbers follow a heading that's commented out on line {heading}. "
    + "Comment them out too, or restore or remove that heading"
  with_tool(() => {
    expect run_command("--top 1", input: "{square_room}{rest}")
      == refused(2, "line {line}: {message}")
  })
}

test "a shape after a line break in a comment is refused" with scenarios {
  (start, name) = each(
    ("# note\u{c}", "a form feed"),
    ("point 9.5,9.5 # vent\u{2028}", "a line separator (U+2028)"),
  )
  with_tool(() => {
    expect run_command("--top 1", input: "{square_room}\n{start}obstacle 0,0 6,0 6,6 0,6\n")
      == refused(2, "line 2: a comment has {name} in it, but lines must end with a line feed")
  })
}

test "comments that swallow nothing are passed over" with scenarios {
  plan = """
    boundary # in cm
      0,0 10,0
    # points along the north wall:
      10,10 0,10
    # obstacle old shed:
    #   7,7 9,7 9,9
    obstacle shed: # note: wooden
      0,0 3,0 3,10 0,10
    point 9.5,9.5 # note: drain\u{c}\n
    """

  expected = printed("""
    1. 7 x 9, area 63, from 3,0 to 10,9
       left:   shed (line 7)
       right:  boundary (line 1)
       bottom: boundary (line 1)
       top:    point (line 9)
    """)

  with_tool(() => { expect run_command("--top 1", input: plan) == expected })
}

fn plan_text(plan: Plan) -> Text {
  var text = ""
  for feature in plan.features {
    (keyword, points) = as_written(feature.shape)
    text.add("{keyword} {feature.name}: {points.map(point => "{point}").join(" ")}\n")
  }

  text
}

fn expected_rect(rect: Rect) -> Text {
  Rect { left, bottom, right, top } = rect
  "{right - left} x {top - bottom}, area {model.area(rect)}, from {left},{bottom} to {right},{top}"
}

// It's a layout if there's a gap.
fn expected_list(
  plan: Plan,
  placements: [Placement],
  margin: Int,
  gap: Int?,
  blocks: fn(Shape, Rect) -> Bool,
) -> Text {
  var text = ""
  for index, found in placements {
    text.add("{index + 1}. {expected_rect(found.rect)}\n")
    if found.rect != found.space { text.add("   in the space {expected_rect(found.space)}\n") }
    for side in Side.all {
      grown = model.grown(found.space, side)
      stops = plan.features.filter(feature => blocks(feature.shape, model.moved_out(grown, margin)))
      var names = stops.map(stop => "{stop.name} (line {stop.line})")
      for number in 1..=index {
        if gap is some(least) and not model.are_apart(grown, placements[number - 1].rect, least) {
          names.push("result {number}")
        }
      }

      text.add("   {side.name}:".pad_end(11) + names.join(", ") + "\n")
    }
  }

  text
}

test "the whole output is the model's" (extra_corners: u8, has_point: Bool, has_ratio: Bool)
    with scenarios {
  plan = any_plan(extra_corners)
  var query = Query {}, arguments = "--top 999"
  if has_point {
    point = any_point()
    query.include = point
    arguments += " --include {point}"
  }

  if has_ratio {
    query.ratio = Ratio(2, 1)
    arguments += " --ratio 4:2"
  }

  expected =
    expected_list(plan, model.placements(model.clear_rects(plan), query), 0, none, model.blocks)
  with_tool(() => {
    result = run_command(arguments, input: plan_text(plan))
    expect result.stdout == expected
    expect result.exit_code == if expected.is_empty() { 1 } else { 0 }
  })
}

type Top = Int where 1 <= it <= 40
type Part = Int where 1 <= it <= 4
type Setback = Int where 1 <= it <= 2

test "the whole output is the exact model's, on rough plans" (
  dents: u8,
  top: Top,
  parts: (Part, Part),
  lengths: (Part, Part),
  margin: Setback,
) with scenarios {
  site = any_site()
  plan = any_rough_plan(site, dents)
  clear = exact_model.clear_rects(plan, site)
  (point, ratio) = (any_point_in(site), Ratio(parts.0, parts.1))
  (include_option, ratio_option) = ("--include {point}", "--ratio {parts.0}:{parts.1}")
  (size, size_text) =
    (Dimensions { width: lengths.0, height: lengths.1 }, "{lengths.0}x{lengths.1}")
  size_at_point = Query { include: point, size }
  all_three = Query { include: point, ratio, min_size: size }
  with_tool(() => {
    // Each case has its options, and then the query, the margin and the centering that they give.
    for (options, query, setback, is_centered) in [
      ("", Query {}, 0, false),
      (include_option, Query { include: point }, 0, false),
      (ratio_option, Query { ratio }, 0, false),
      ("{include_option} {ratio_option}", Query { include: point, ratio }, 0, false),
      ("--size {size_text}", Query { size }, 0, false),
      ("--size {size_text} {include_option}", size_at_point, 0, false),
      ("--min {size_text}", Query { min_size: size }, 0, false),
      ("--min {size_text} {include_option} {ratio_option}", all_three, 0, false),
      ("--margin {margin}", Query {}, margin, false),
      ("--margin {margin} {ratio_option}", Query { ratio }, margin, false),
      ("--margin {margin} --min {size_text}", Query { min_size: size }, margin, false),
      ("--margin {margin} --size {size_text} {include_option}", size_at_point, margin, false),
      ("--center {include_option}", Query { include: point }, 0, true),
      ("--center --size {size_text}", Query { size }, 0, true),
      ("--center --min {size_text} {include_option} {ratio_option}", all_three, 0, true),
      ("--center --margin {margin} {ratio_option}", Query { ratio }, margin, true),
      (
        "--center --margin {margin} --size {size_text} {include_option}",
        size_at_point,
        margin,
        true,
      ),
    ] {
      placements = model.placements(model.keeping_margin(clear, setback), query, is_centered)
      result = run_command("--top {top} {options}", input: plan_text(plan))
      expect result.stdout
        == expected_list(plan, placements.first_items(top), setback, none, exact_model.blocks)
      expect result.exit_code == if placements.is_empty() { 1 } else { 0 }
    }
  })
}

type Small = Int where 0 <= it <= 2

test "a whole layout is the exact model's, on rough plans" (
  dents: u8,
  top: Top,
  gap: Small,
  margin: Small,
  parts: (Part, Part),
) with scenarios {
  site = any_site()
  plan = any_rough_plan(site, dents)
  clear = model.keeping_margin(exact_model.clear_rects(plan, site), margin)
  (point, (width, height)) = (any_point_in(site), parts)
  size = Dimensions { width, height }
  with_tool(() => {
    for (options, query) in [
      ("", Query {}),
      ("--size {width}x{height}", Query { size }),
      ("--min {width}x{height} --include {point}", Query { min_size: size, include: point }),
      ("--ratio {width}:{height}", Query { ratio: Ratio(width, height) }),
    ] {
      with_one_more = model.layout(clear, query, gap, top + 1)
      placements = with_one_more.first_items(top)
      result =
        run_command("--top {top} --apart {gap} --margin {margin} {options}", input: plan_text(plan))
      if placements.is_empty() {
        expect (result.exit_code, result.stdout) == (1, "")
        continue
      }

      list = expected_list(plan, placements, margin, gap, exact_model.blocks)
      area = placements.sum(found => model.area(found.rect))
      more = if with_one_more.size > top {
        "More would fit"
      } else {
        "No more would fit beside these"
      }

      expect result == printed("{list}Placed {placements.size}, total area {area}. {more}.")
    }
  })
}
