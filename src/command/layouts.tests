// Layouts, which --apart makes.
import server/scenarios { run_command }
import ../main { hall, printed, square_room, with_tool }

test "--apart makes a layout, whose earlier results stop later ones" with scenarios {
  expected = printed("""
    1. 16 x 24, area 384, from 14,0 to 30,24
       left:   pillar (line 3)
       right:  floor drain (line 5)
       bottom: boundary (line 2)
       top:    boundary (line 2)
    2. 8 x 19, area 152, from 32,0 to 40,19
       left:   result 1
       right:  boundary (line 2), stairs (line 4)
       bottom: boundary (line 2)
       top:    stairs (line 4)
    3. 6 x 24, area 144, from 6,0 to 12,24
       left:   boundary (line 2)
       right:  pillar (line 3), result 1
       bottom: boundary (line 2)
       top:    boundary (line 2)
    Placed 3, total area 680. More would fit.
    """)

  with_tool(() => {
    expect run_command("--apart 2 --top 3", input: hall) == expected
  })
}

test "a layout has five results by default, and never more than fit" with scenarios {
  with_tool(() => {
    expect run_command("--size 5x2 --apart 0", input: square_room).stdout
      .ends_with("\nPlaced 5, total area 50. More would fit.\n")
    expect run_command("--size 5x2 --apart 0 -n {Int.max_value()}", input: square_room).stdout
      .ends_with("\nPlaced 10, total area 100. No more would fit beside these.\n")
  })
}

test "a layout keeps its margin from the shapes, and ends when no more fit" with scenarios {
  plan = """
    boundary roof: 0,0 14,0 14,6 0,6
    point vent: 5.5,2.5
    """

  expected = printed("""
    1. 3 x 4, area 12, from 1,1 to 4,5
       left:   roof (line 1)
       right:  vent (line 2)
       bottom: roof (line 1)
       top:    roof (line 1)
    2. 3 x 4, area 12, from 7,1 to 10,5
       in the space 6 x 4, area 24, from 7,1 to 13,5
       left:   vent (line 2)
       right:  roof (line 1)
       bottom: roof (line 1)
       top:    roof (line 1)
    Placed 2, total area 24. No more would fit beside these.
    """)

  with_tool(() => {
    expect run_command("--size 3x4 --apart 1 --margin 1 --top 9", input: plan) == expected
  })
}

test "a layout keeps its margin and least size after the result at the point" with scenarios {
  plan = "boundary 0,0 20,0 20,8 0,8\npoint vent: 14.5,4.5\n"
  expected = printed("""
    1. 3 x 6, area 18, from 16,1 to 19,7
       left:   vent (line 2)
       right:  boundary (line 1)
       bottom: boundary (line 1)
       top:    boundary (line 1)
    2. 12 x 6, area 72, from 1,1 to 13,7
       left:   boundary (line 1)
       right:  vent (line 2)
       bottom: boundary (line 1)
       top:    boundary (line 1)
    Placed 2, total area 90. No more would fit beside these.
    """)

  with_tool(() => {
    expect run_command("--apart 1 --margin 1 --min 3x3 --include 18,2 --top 3", input: plan)
      == expected
  })
}

test "--include binds only a layout's first result" with scenarios {
  plan = """
    boundary 0,0 12,0 12,3 6,3 6,6 0,6
    """

  expected = printed("""
    1. 3 x 3, area 9, from 8,0 to 11,3
       in the space 12 x 3, area 36, from 0,0 to 12,3
       left:   boundary (line 1)
       right:  boundary (line 1)
       bottom: boundary (line 1)
       top:    boundary (line 1)
    2. 6 x 6, area 36, from 0,0 to 6,6
       left:   boundary (line 1)
       right:  boundary (line 1)
       bottom: boundary (line 1)
       top:    boundary (line 1)
    Placed 2, total area 45. No more would fit beside these.
    """)

  with_tool(() => {
    expect run_command("--apart 1 --ratio 1:1 --include 11,1 --top 2", input: plan) == expected
  })
}

test "a sliver that --min leaves out doesn't count as more that would fit" with scenarios {
  plan = """
    boundary 0,0 20,0 20,2 4,2 4,8 0,8
    obstacle post: 0,4 1,4 1,5 0,5
    """

  expected = printed("""
    1. 3 x 8, area 24, from 1,0 to 4,8
       left:   post (line 2)
       right:  boundary (line 1)
       bottom: boundary (line 1)
       top:    boundary (line 1)
    Placed 1, total area 24. No more would fit beside these.
    """)

  with_tool(() => {
    expect run_command("--apart 0 --min 3x3 --top 2", input: plan) == expected
  })
}

test "the last line doesn't deny that another arrangement could hold more" with scenarios {
  // Two would fit, at 0,1 and 4,1.
  plan = "boundary 2,0 6,0 6,1 8,1 8,3 0,3 0,1 2,1\n"
  expected = printed("""
    1. 4 x 2, area 8, from 2,0 to 6,2
       in the space 4 x 3, area 12, from 2,0 to 6,3
       left:   boundary (line 1)
       right:  boundary (line 1)
       bottom: boundary (line 1)
       top:    boundary (line 1)
    Placed 1, total area 8. No more would fit beside these.
    """)

  with_tool(() => {
    expect run_command("--size 4x2 --apart 0", input: plan) == expected
  })
}

test "a layout on a slanted band takes the two large squares first" with scenarios {
  expected = printed("""
    1. 1200 x 1200, area 1440000, from 0,0 to 1200,1200
       left:   boundary (line 1)
       right:  boundary (line 1)
       bottom: boundary (line 1)
       top:    boundary (line 1)
    2. 1200 x 1200, area 1440000, from 1200,1200 to 2400,2400
       left:   boundary (line 1)
       right:  boundary (line 1)
       bottom: boundary (line 1)
       top:    boundary (line 1)
    3. 600 x 600, area 360000, from 1200,600 to 1800,1200
       left:   result 1
       right:  boundary (line 1)
       bottom: boundary (line 1)
       top:    result 2
    4. 600 x 600, area 360000, from 600,1200 to 1200,1800
       left:   boundary (line 1)
       right:  result 2
       bottom: result 1
       top:    boundary (line 1)
    Placed 4, total area 3600000. More would fit.
    """)

  with_tool(() => {
    expect run_command(
      "--apart 0 --top 4",
      input: "boundary 0,0 1200,0 2400,1200 2400,2400 1200,2400 0,1200\n",
    ) == expected
  })
}
