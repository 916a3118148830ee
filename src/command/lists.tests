// Plain lists, and the options that choose their rectangles.
import server/scenarios { run_command }
import ../main { printed, refused, room, square_room, with_tool }

test "each result has its size, its place and what stops each side" with scenarios {
  expected = printed("""
    1. 7 x 6, area 42, from 3,0 to 10,6
       left:   desk (line 2), point (line 3)
       right:  boundary (line 1)
       bottom: boundary (line 1)
       top:    boundary (line 1)
    2. 8 x 3, area 24, from 3,0 to 11,3
       left:   desk (line 2)
       right:  boundary (line 1)
       bottom: boundary (line 1)
       top:    boundary (line 1)
    """)

  with_tool(() => {
    expect run_command("room --top 2") == expected
    expect run_command("-n 2", input: room) == expected
    expect run_command("- -n 2", input: room) == expected
  })
}

test "equal areas go lowest and then leftmost first, wherever the plan has its boundary"
    with scenarios {
  expected = printed("""
    1. 5 x 2, area 10, from 0,0 to 5,2
       left:   boundary (line 2)
       right:  boundary (line 2)
       bottom: boundary (line 2)
       top:    drain (line 1)
    2. 2 x 5, area 10, from 0,0 to 2,5
       left:   boundary (line 2)
       right:  drain (line 1)
       bottom: boundary (line 2)
       top:    boundary (line 2)
    3. 2 x 5, area 10, from 3,0 to 5,5
       left:   drain (line 1)
       right:  boundary (line 2)
       bottom: boundary (line 2)
       top:    boundary (line 2)
    4. 5 x 2, area 10, from 0,3 to 5,5
       left:   boundary (line 2)
       right:  boundary (line 2)
       bottom: drain (line 1)
       top:    boundary (line 2)
    """)

  with_tool(() => {
    scenarios.write_file("plan.txt", "point drain: 2.5,2.5\nboundary 0,0 5,0 5,5 0,5\n")
    expect run_command("plan.txt") == expected
  })
}

test "a boundary that's a millionth short costs a whole cell" with scenarios {
  expected = printed("""
    1. 4 x 3, area 12, from 0,0 to 4,3
       left:   boundary (line 1)
       right:  boundary (line 1)
       bottom: boundary (line 1)
       top:    boundary (line 1)
    2. 3 x 4, area 12, from 0,0 to 3,4
       left:   boundary (line 1)
       right:  boundary (line 1)
       bottom: boundary (line 1)
       top:    boundary (line 1)
    """)

  with_tool(() => {
    expect run_command("--top 2", input: "boundary 0,0 7.999999,0 0,8\n") == expected
  })
}

test "five are listed by default, and never more than there are" with scenarios {
  steps = "boundary 0,0 8,0 0,8"
  with_tool(() => {
    expect run_command("", input: steps).stdout.count("area") == 5
    expect run_command("-n {Int.max_value()}", input: steps).stdout.count("area") == 7
  })
}

test "it exits with 1 if nothing fits" with scenarios {
  with_tool(() => {
    expect run_command("", input: "boundary 0,0 1,0 0,1") == refused(1, "no clear rectangle fits")
  })
}

test "--include lists only the rectangles with that point" with scenarios {
  with_tool(() => {
    expect run_command("room --include 1,3").stdout
      .starts_with("1. 10 x 2, area 20, from 0,2 to 10,4")
    expect run_command("room --include 2.5,4.5")
      == refused(1, "no clear rectangle includes 2.5,4.5")
    expect run_command("room --include -1,3") == refused(1, "no clear rectangle includes -1,3")
  })
}

test "--include may be on a corner, beside an obstacle that's a millionth wide" with scenarios {
  plan = "boundary 0,0 10,0 10,6 0,6\nobstacle wire: 6.5,-5 6.500001,-5 6.5,20\n"
  expected = printed("""
    1. 3 x 6, area 18, from 7,0 to 10,6
       left:   wire (line 2)
       right:  boundary (line 1)
       bottom: boundary (line 1)
       top:    boundary (line 1)
    """)

  with_tool(() => { expect run_command("--include 7,6", input: plan) == expected })
}

test "--min leaves out what's too narrow or too low" with scenarios {
  with_tool(() => {
    expect run_command("room --min 7x4") == run_command("room --top 1")
    expect run_command("room --min 8x3").stdout.starts_with("1. 8 x 3, area 24, from 3,0 to 11,3")
    expect run_command("room --min 6x7") == refused(1, "no clear rectangle of at least 6 x 7 fits")
    expect run_command("room --min 7x1 --ratio 1:1")
      == refused(1, "no clear 1:1 rectangle of at least 7 x 1 fits")
  })
}

test "--size gives one rectangle for each space, and shows the space" with scenarios {
  plan = "{square_room}\nobstacle shed: 0,0 3,0 3,3 0,3\n"
  expected = printed("""
    1. 4 x 3, area 12, from 3,0 to 7,3
       in the space 7 x 10, area 70, from 3,0 to 10,10
       left:   shed (line 2)
       right:  boundary (line 1)
       bottom: boundary (line 1)
       top:    boundary (line 1)
    2. 4 x 3, area 12, from 0,3 to 4,6
       in the space 10 x 7, area 70, from 0,3 to 10,10
       left:   boundary (line 1)
       right:  boundary (line 1)
       bottom: shed (line 2)
       top:    boundary (line 1)
    """)

  with_tool(() => {
    expect run_command("--size 4x3", input: plan) == expected
    expect run_command("--size 8x8", input: plan) == refused(1, "no clear 8 x 8 rectangle fits")
  })
}

test "--margin is a setback, and a side is stopped by what it would come too close to"
    with scenarios {
  expected = printed("""
    1. 4 x 4, area 16, from 1,1 to 5,5
       left:   boundary (line 1)
       right:  boundary (line 1)
       bottom: boundary (line 1)
       top:    boundary (line 1)
    2. 5 x 3, area 15, from 1,1 to 6,4
       left:   boundary (line 1)
       right:  boundary (line 1), drain (line 2)
       bottom: boundary (line 1)
       top:    boundary (line 1)
    """)

  with_tool(() => {
    expect run_command("--margin 1 --top 2", input: "boundary 0,0 12,0 0,12\npoint drain: 8,1\n")
      == expected
    expect run_command("room --margin 0") == run_command("room")
  })
}

test "if nothing fits, the message has the margin that was given" with scenarios {
  (options, message) = each(
    ("--margin 5", "rectangle fits with a margin of 5"),
    ("--margin 20000", "rectangle fits with a margin of 20000"),
    ("--margin 2 --include 1,5", "rectangle includes 1,5 with a margin of 2"),
    ("--margin 2 --include 1,5 --apart 0", "rectangle includes 1,5 with a margin of 2"),
    ("--margin 1 --size 9x2", "9 x 2 rectangle fits with a margin of 1"),
    ("--margin 0 --min 11x1", "rectangle of at least 11 x 1 fits with a margin of 0"),
  )
  with_tool(() => {
    expect run_command(options, input: square_room) == refused(1, "no clear {message}")
  })
}
