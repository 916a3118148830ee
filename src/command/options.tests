// The usage, and the command lines that are refused.
import server/scenarios { run_command }
import ../main { refused, room, square_room, with_tool }

test "--help prints the usage" with scenarios {
  with_tool(() => {
    result = run_command("--help")
    expect (result.exit_code, result.stderr) == (0, "")
    expect result.stdout.starts_with("usage: freerect [options] [PLAN]\nLists the biggest")
    expect result.stdout.contains(
      "  --center       with --size or --ratio, put each rectangle in the middle of its space\n"
    )
    expect result.stdout.ends_with("from each other\n  -h, --help\n")
  })
}

test "a value that an option can't take is refused" with scenarios {
  with_tool(() => {
    expect run_command("room -n 0").exit_code == 2
    expect run_command("room --include 3").exit_code == 2
    expect run_command("room --ratio 0:1").exit_code == 2
    expect run_command("room --min 0x1") == refused(
      2,
      "--min must be WIDTHxHEIGHT, as in 113x172, each a whole number from 1 to 20,000 (see --help)",
    )
  })
}

test "an option that's given twice is refused" with scenarios {
  (option, first, second) = each(
    ("--include", "1,3", "11,1"),
    ("--ratio", "1:1", "2:1"),
    ("--top", "1", "2"),
    ("--min", "1x1", "1x1"),
    ("--size", "1x1", "2x2"),
    ("--margin", "0", "0"),
    ("--apart", "1", "2"),
  )
  with_tool(() => {
    expect run_command("room {option} {first} {option} {second}")
      == refused(2, "{option} was given twice (see --help)")
  })
}

test "a distance is a whole number from 0 to 20,000" with scenarios {
  option = each("--margin", "--apart")
  with_tool(() => {
    for value in ["-1", "20001"] {
      expect run_command("room {option} {value}")
        == refused(2, "{option}: must be from 0 to 20,000 (see --help)")
    }

    for value in ["1.5", "1e2", "1,000", "1_000", "0x10", "wide"] {
      expect run_command("room {option} {value}")
        == refused(2, "{option} has to be an integer (see --help)")
    }

    expect run_command("room {option} 18446744073709551617")
      == refused(2, "{option} is out of range (see --help)")
  })
}

test "--size is refused with --ratio or --min" with scenarios {
  (option, value) = each(("--ratio", "4:3"), ("--min", "1x1"))
  with_tool(() => {
    expect run_command("--size 4x3 {option} {value}", input: square_room)
      == refused(2, "--size can't be used with {option} (see --help)")
  })
}

test "--center is refused with --apart, twice or with a value" with scenarios {
  (options, message) = each(
    ("--size 4x2 --center --apart 0", "--center can't be used with --apart"),
    ("--apart 1 --center", "--center can't be used with --apart"),
    ("--center --center", "--center was given twice"),
    ("--size 4x2 --center --center", "--center was given twice"),
    ("--center -n 1 room --center", "--center was given twice"),
    ("--center=1", "--center doesn't take a value"),
  )
  with_tool(() => {
    expect run_command(options, input: square_room) == refused(2, "{message} (see --help)")
  })
}

test "a plan's file may be named --center" with scenarios {
  with_tool(() => {
    scenarios.write_file("--center", room)
    expect run_command("--size 2x2 --center -- --center") == run_command("room --size 2x2 --center")
  })
}
