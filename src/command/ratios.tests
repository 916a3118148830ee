// --ratio, and the note on one that has only coarse multiples.
import server/scenarios { CommandResult, run_command }
import ../main { printed, refused, with_tool }

test "--ratio shows the rectangle and the space around it" with scenarios {
  expected = printed("""
    1. 6 x 6, area 36, from 4,0 to 10,6
       in the space 7 x 6, area 42, from 3,0 to 10,6
       left:   desk (line 2), point (line 3)
       right:  boundary (line 1)
       bottom: boundary (line 1)
       top:    boundary (line 1)
    2. 1 x 1, area 1, from 9,5 to 10,6
       in the space 10 x 1, area 10, from 0,5 to 10,6
       left:   boundary (line 1)
       right:  boundary (line 1)
       bottom: point (line 3)
       top:    boundary (line 1)
    """)

  with_tool(() => {
    expect run_command("room --ratio 2:2 --include 9.5,5") == expected
    expect run_command("room --ratio 32:18") == refused(1, "no clear 16:9 rectangle fits")
  })
}

fn note_on(width: Int, height: Int) -> Text {
  "freerect: the ratio is exactly {width}:{height}, "
    + "so only multiples of {width} x {height} can be listed\n"
}

test "a rounded ratio stays exact, and a note says so" with scenarios {
  expected = printed("""
    1. 89 x 50, area 4450, from 0,0 to 89,50
       in the space 160 x 100, area 16000, from 0,0 to 160,100
       left:   boundary (line 1)
       right:  boundary (line 1)
       bottom: boundary (line 1)
       top:    boundary (line 1)
    """)

  plan = "boundary 0,0 160,0 160,100 0,100\n"
  stderr = "freerect: the ratio is exactly 89:50, so only multiples of 89 x 50 can be listed\n"
  with_tool(() => {
    for ratio in ["1.78:1", "178:100"] {
      expect run_command("--ratio {ratio}", input: plan) == CommandResult { ..expected, stderr }
    }

    for (width, height) in [(12, 11), (11, 12)] {
      expect run_command("--ratio {width}:{height}", input: plan).stderr == note_on(width, height)
    }

    for ratio in ["13:10", "10:13", "1.5:1", "1920:1080"] {
      expect run_command("--ratio {ratio}", input: plan).stderr == ""
    }
  })
}

test "the note on a ratio comes before the message that nothing fits" with scenarios {
  stderr = note_on(809, 500) + "freerect: no clear 809:500 rectangle fits\n"
  with_tool(() => {
    expect run_command("--ratio 1.618:1", input: "boundary 0,0 800,0 800,600 0,600\n")
      == CommandResult { exit_code: 1, stderr }
  })
}

test "a layout has the note on its ratio once" with scenarios {
  expected = printed("""
    1. 12 x 11, area 132, from 0,0 to 12,11
       in the space 25 x 11, area 275, from 0,0 to 25,11
       left:   boundary (line 1)
       right:  boundary (line 1)
       bottom: boundary (line 1)
       top:    boundary (line 1)
    2. 12 x 11, area 132, from 13,0 to 25,11
       left:   result 1
       right:  boundary (line 1)
       bottom: boundary (line 1)
       top:    boundary (line 1)
    Placed 2, total area 264. No more would fit beside these.
    """)

  with_tool(() => {
    expect run_command("--ratio 24:22 --apart 1 --top 2", input: "boundary 0,0 25,0 25,11 0,11\n")
      == CommandResult { ..expected, stderr: note_on(12, 11) }
  })
}

type Term = Int where 1 <= it <= 24
type Hundredths = Int where 1 <= it <= 500

test "a ratio has a note exactly when both of its lowest terms are above 10" (
  terms: (Term, Term),
  scale: Hundredths,
  is_layout: Bool,
) with scenarios {
  ratio =
    [terms.0 * scale, terms.1 * scale].map(it => "{it / 100}.{(it % 100).zero_pad(2)}").join(":")
  common = terms.0.gcd(terms.1)
  (across, up) = (terms.0 / common, terms.1 / common)
  fits = max(across, up) <= 16
  note = if across > 10 and up > 10 { note_on(across, up) } else { "" }
  message = if fits { "" } else { "freerect: no clear {across}:{up} rectangle fits\n" }
  options = if is_layout { "--apart 0" } else { "" }
  with_tool(() => {
    result = run_command("--ratio {ratio} {options}", input: "boundary 0,0 16,0 16,16 0,16")
    expect (result.exit_code, result.stderr) == (if fits { 0 } else { 1 }, note + message)
  })
}

test "a refusal has no note on the ratio" with scenarios {
  (arguments, input) = each(
    ("", "boundary 0,0 1,1"),
    ("hall", ""),
    ("room --top 0", ""),
    ("room --center --center", ""),
    ("room --size 1x1", ""),
  )
  with_tool(() => {
    result = run_command("--ratio 12:11 {arguments}", input: input)
    expect result.exit_code == 2
    expect result == run_command("--ratio 1:1 {arguments}", input: input)
  })
}
