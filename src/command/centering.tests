// --center.
import server/scenarios { run_command }
import ../main { hall, printed, refused, square_room, with_tool }

test "--center puts the rectangle in the middle of its space" with scenarios {
  expected = printed("""
    1. 4 x 2, area 8, from 3,4 to 7,6
       in the space 10 x 10, area 100, from 0,0 to 10,10
       left:   boundary (line 1)
       right:  boundary (line 1)
       bottom: boundary (line 1)
       top:    boundary (line 1)
    """)

  with_tool(() => {
    expect run_command("--size 4x2 --center", input: square_room) == expected
  })
}

test "--center leaves an odd cell on the right and at the top, even below 0" with scenarios {
  expected = printed("""
    1. 2 x 2, area 4, from -5,-4 to -3,-2
       in the space 7 x 5, area 35, from -7,-5 to 0,0
       left:   boundary (line 1)
       right:  boundary (line 1)
       bottom: boundary (line 1)
       top:    boundary (line 1)
    """)

  with_tool(() => {
    expect run_command("--size 2x2 --center", input: "boundary -7,-5 0,-5 0,0 -7,0\n") == expected
  })
}

test "--center works at a proportion" with scenarios {
  expected = printed("""
    1. 19 x 19, area 361, from 14,5 to 33,24
       in the space 20 x 19, area 380, from 14,5 to 34,24
       left:   pillar (line 3)
       right:  stairs (line 4)
       bottom: floor drain (line 5)
       top:    boundary (line 2)
    2. 18 x 18, area 324, from 15,5 to 33,23
       in the space 21 x 18, area 378, from 14,5 to 35,23
       left:   pillar (line 3)
       right:  stairs (line 4)
       bottom: floor drain (line 5)
       top:    stairs (line 4)
    """)

  with_tool(() => {
    expect run_command("--ratio 1:1 --center --top 2", input: hall) == expected
  })
}

test "--center uses the space that's left inside the margin" with scenarios {
  expected = printed("""
    1. 2 x 2, area 4, from 5,1 to 7,3
       in the space 10 x 2, area 20, from 1,1 to 11,3
       left:   yard (line 1)
       right:  yard (line 1)
       bottom: yard (line 1)
       top:    yard (line 1)
    2. 2 x 2, area 4, from 1,5 to 3,7
       in the space 3 x 10, area 30, from 1,1 to 4,11
       left:   yard (line 1)
       right:  yard (line 1)
       bottom: yard (line 1)
       top:    yard (line 1)
    """)

  with_tool(() => {
    expect run_command(
      "--center --size 2x2 --margin 1",
      input: "boundary yard: 0,0 12,0 12,4 5,4 5,12 0,12\n",
    ) == expected
  })
}

test "a centered rectangle that two spaces give is listed once, with the better" with scenarios {
  expected = printed("""
    1. 4 x 4, area 16, from 4,3 to 8,7
       in the space 12 x 4, area 48, from 0,3 to 12,7
       left:   boundary (line 1)
       right:  boundary (line 1)
       bottom: boundary (line 1)
       top:    boundary (line 1)
    """)

  with_tool(() => {
    expect run_command(
      "--ratio 1:1 --min 3x3 --center",
      input: "boundary 4,0 8,0 8,3 12,3 12,7 8,7 8,10 4,10 4,7 0,7 0,3 4,3\n",
    ) == expected
  })
}

test "--center changes nothing without a size or a proportion" with scenarios {
  expected = printed("""
    1. 16 x 24, area 384, from 14,0 to 30,24
       left:   pillar (line 3)
       right:  floor drain (line 5)
       bottom: boundary (line 2)
       top:    boundary (line 2)
    """)

  with_tool(() => {
    expect run_command("--center --top 1", input: hall) == expected
  })
}

test "--center gives way to a required point" with scenarios {
  with_tool(() => {
    expect run_command("--size 4x2 --center --include 0.5,5", input: square_room).stdout
      .starts_with("1. 4 x 2, area 8, from 0,4 to 4,6\n")
  })
}

test "--center gives way to a required point inside a margin" with scenarios {
  plan = "boundary 0,0 12,0 12,10 0,10\n"
  expected = printed("""
    1. 4 x 2, area 8, from 6,4 to 10,6
       in the space 10 x 8, area 80, from 1,1 to 11,9
       left:   boundary (line 1)
       right:  boundary (line 1)
       bottom: boundary (line 1)
       top:    boundary (line 1)
    """)

  with_tool(() => {
    expect run_command("--size 4x2 --center --margin 1 --include 9.5,5", input: plan) == expected
  })
}

test "--center doesn't change the message that nothing fits" with scenarios {
  with_tool(() => {
    expect run_command("--size 11x2 --center", input: square_room)
      == refused(1, "no clear 11 x 2 rectangle fits")
  })
}
