// How a plan's text is read or refused: its shapes, then its names, and then its comments.
import server/scenarios { run_command }
import ../main { printed, refused, room, square_room, with_tool }

test "it exits with 2 for a plan that's missing or has an unknown word" with scenarios {
  with_tool(() => {
    expect run_command("hall") == refused(2, `"hall": no such file or folder`)
    expect run_command("", input: "{room}\nwall\u{1b}")
      == refused(2, `line 4: expected boundary, obstacle or point, not "wall\x1b"`)
  })
}

test "an outline that crosses itself is refused, with the line where it starts" with scenarios {
  message = "line 2: the obstacle crosses or touches itself: "
    + "the edge from 1,1 to 5,1 meets the edge from 3,1 to 5,5"
  with_tool(() => {
    expect run_command("", input: "{square_room}\nobstacle 1,1 5,1 5,5\n  3,1 1,5\n")
      == refused(2, message)
  })
}

test "a boundary that's too wide is refused, with the cells that it spans" with scenarios {
  with_tool(() => {
    expect run_command("", input: "boundary 0,0 20000.5,0 0,4\n")
      == refused(2, "line 1: the boundary spans 20001 x 4 cells, and the most is 20000 each way")
  })
}

test "a name may be a number" with scenarios {
  expected = printed("""
    1. 10 x 5, area 50, from 0,5 to 10,10
       left:   boundary (line 1)
       right:  boundary (line 1)
       bottom: 5 (line 2)
       top:    boundary (line 1)
    """)

  with_tool(() => {
    expect run_command("--top 1", input: "{square_room}\npoint 5:5,4\n") == expected
  })
}

test "points before a colon aren't taken for a name" with scenarios {
  message = "looks like a point, but it's in the name before the colon"
  with_tool(() => {
    // This is what `cat` makes of two files if the first has no final line feed.
    expect run_command("", input: "boundary 0,0 9,0 9,9 0,9obstacle pillar: 2,2 6,2 6,6 2,6")
      == refused(2, "line 1: \"0,0\" {message}")
    expect run_command("", input: "{room}\nobstacle 4,1 8,1: 8,5 6,6 4,5")
      == refused(2, "line 4: \"4,1\" {message}")
    expect run_command("", input: "{room}\npoint 5,3point drain: 1,5")
      == refused(2, "line 4: \"5,3point\" {message}")
  })
}

test "comments that swallow nothing are passed over" with scenarios {
  plan = """
    boundary # in cm
      0,0 10,0
    # points along the north wall:
      10,10 0,10
    # obstacle old shed:
    #   7,7 9,7 9,9
    obstacle shed: # note: wooden
      0,0 3,0 3,10 0,10
    point 9.5,9.5 # note: drain\u{c}\n
    """

  expected = printed("""
    1. 7 x 9, area 63, from 3,0 to 10,9
       left:   shed (line 7)
       right:  boundary (line 1)
       bottom: boundary (line 1)
       top:    point (line 9)
    """)

  with_tool(() => { expect run_command("--top 1", input: plan) == expected })
}

test "a # in a name is refused" with scenarios {
  obstacle = each("obstacle #2: 6,6\n  0,6 0,0 6,0", "obstacle Pillar #2: 0,0 6,0 6,6 0,6")
  message = "a name can't have a #. Remove it, or if it starts a comment, put a colon before it"
  with_tool(() => {
    expect run_command("--top 1", input: "{square_room}\n{obstacle}\n")
      == refused(2, "line 2: {message}")
  })
}

test "numbers below a commented-out heading are refused" with scenarios {
  bench = "\r\nobstacle bench: 0,0 2,0 2,2\r\n  ## point drain:\r\n\r\n# moved in May\r\n  1,5\r\n"
  (rest, heading, line) = each(("\n# obstacle shed:\n  -8,10 -8,5 -8,0\n", 2, 3), (bench, 3, 6))
  message = "these numbers follow a heading that's commented out on line {heading}. "
    + "Comment them out too, or restore or remove that heading"
  with_tool(() => {
    expect run_command("--top 1", input: "{square_room}{rest}")
      == refused(2, "line {line}: {message}")
  })
}

test "a shape after a line break in a comment is refused" with scenarios {
  (start, name) = each(
    ("# note\u{c}", "a form feed"),
    ("point 9.5,9.5 # vent\u{2028}", "a line separator (U+2028)"),
  )
  with_tool(() => {
    expect run_command("--top 1", input: "{square_room}\n{start}obstacle 0,0 6,0 6,6 0,6\n")
      == refused(2, "line 2: a comment has {name} in it, but lines must end with a line feed")
  })
}

test "a shape that's joined onto a comment is part of it, unless a line feed comes between"
    with scenarios {
  (first, second) = ("{square_room} # in metres", "obstacle shed: 1,1 9,1 9,9 1,9\n")
  expected = printed("""
    1. 10 x 1, area 10, from 0,0 to 10,1
       left:   boundary (line 1)
       right:  boundary (line 1)
       bottom: boundary (line 1)
       top:    shed (line 2)
    """)

  with_tool(() => {
    expect run_command("--top 1", input: "{first}\n{second}") == expected
    expect run_command("--top 1", input: "{first}{second}")
      == run_command("--top 1", input: square_room)
  })
}
