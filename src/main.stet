// The command: reads a plan, and prints its best clear rectangles.
import cli
import io
import system
import ./answer { Answer }
import ./geometry { Distance, Point }
import ./layout { Layout }
import ./plan { Plan }
import ./plan_file
import ./query { Dimensions, Query, Ratio }
import ./report
import ./search { Count }
import ./solver

// Lists the biggest upright rectangles that fit inside a boundary, among obstacles.
//
// The plan comes from the file PLAN, or from standard input, and has lines like these:
//   boundary 0,0 40,0 46,24 6,24
//   obstacle pillar: 10,10 14,10 12,13.5
//   point drain: 30,5
data Options {
  plan: cli.FileOrDash?,
  top: Count = 5,     // how many rectangles to list
  include: Point?,    // only list rectangles that include this point
  ratio: Ratio?,      // rank by the largest rectangle of exactly this proportion
  min: Dimensions?,   // only list rectangles that are at least this wide and high
  size: Dimensions?,  // only list rectangles of exactly this width and height
  center: Bool,       // with --size or --ratio, put each rectangle in the middle of its space
  margin: Distance?,  // keep this far from the boundary, obstacles and points (0 by default)
  apart: Distance?,   // make a layout, whose results are all at least this far from each other
}
  where size is none or ratio is none, "--size can't be used with --ratio",
    size is none or min is none, "--size can't be used with --min",
    not center or apart is none, "--center can't be used with --apart"

Options is cli.Cli {
  plan as "PLAN",
  top as "-n --top N",
  include as "--include X,Y",
  ratio as "--ratio W:H",
  min as "--min WxH",
  size as "--size WxH",
  center as "--center",
  margin as "--margin M",
  apart as "--apart GAP"
}

spec fn Options.asks_for(
  self,
  query: Query,
  margin: Distance,
  is_centered: Bool,
  gap: Distance?,
  count: Count,
) -> Bool {
  query.include == @include
    and query.ratio == @ratio
    and query.min_size == @min
    and query.size == @size
    and is_centered == @center
    and margin == (@margin else 0)
    and gap == @apart
    and count == @top
}

spec fn has_coarse_ratio(query: Query) -> Bool {
  query.ratio is some(ratio) and ratio.width > 10 and ratio.height > 10
}

// cli's `reject_repeats` only covers options that take a value. After `--`, an argument is a file.
fn is_repeated(flag: Str) -> Bool {
  arguments = Env.args()
  end = arguments.find_where(argument => argument == "--") else arguments.size
  arguments[..end].count(argument => argument == flag) > 1
}

const nothing_fits: u8 = 1
const bad_input: u8 = 2
const output_lost: u8 = 3

fn complain(exit_code: u8, message: Str) -> u8 {
  io.report(exit_code, "freerect: {system.unquoted_line(message)}")
}

fn complain_of_lost_output(error: io.Error) -> u8 {
  complain(output_lost, "the output is incomplete: {error}")
}

// cli can print the help itself, but would exit with 101 if it couldn't be written.
fn print_help(lines: [LogLine]) -> u8 {
  io.with_stdout(print => for line in lines { print("{line}\n") }) catch e {
    return complain_of_lost_output(e)
  }

  0
}

fn find_answer(plan: Plan, query: Query, options: Options) -> Answer {
  claim result.has_spaces_in(plan)

  margin = options.margin else 0
  if options.apart is some(gap) {
    Layout { placements, has_room_for_more } =
      take solver.lay_out(plan, query, margin, gap, options.top)
    Answer { placements, margin, kind: :layout(gap, has_room_for_more) }
  } else {
    placements = solver.solve(plan, query, margin, options.center, options.top)
    Answer { placements, margin, kind: :list }
  }
}

fn main() -> u8 {
  // The search is for just what was asked, in the plan that was read.
  claim before solver.solve(searched, asked, margin, is_centered, count) {
    (any plan_file.read(_) returned given { given == searched })
      and any cli.read<Options>(_, _, _, _, _) returned given {
        given.asks_for(asked, margin, is_centered, none, count)
      }
  }

  claim before solver.lay_out(searched, asked, margin, gap, count) {
    (any plan_file.read(_) returned given { given == searched })
      and any cli.read<Options>(_, _, _, _, _) returned given {
        given.asks_for(asked, margin, false, gap, count)
      }
  }

  // Before a search, the user is told exactly when both of the ratio's lowest terms are above 10.
  claim before solver.solve(_, asked, _, _, _) {
    (io.print_error called) == has_coarse_ratio(asked)
  }

  claim before solver.lay_out(_, asked, _, _, _) {
    (io.print_error called) == has_coarse_ratio(asked)
  }

  // It says that nothing fits exactly when the search found nothing.
  claim every solver.solve(_, _, _, _, _) returned placements {
    (result == nothing_fits) == placements.is_empty()
  }

  claim every solver.lay_out(_, _, _, _, _) returned found {
    (result == nothing_fits) == found.placements.is_empty()
  }

  options = cli.read<Options>("freerect", reject_repeats: true, prints_help: false) catch e {
    return if e.reason is :help { print_help(e.help) } else { cli.report(e) }
  }

  if is_repeated("--center") {
    return cli.report(cli.invalid("freerect", "--center was given twice"))
  }

  input = io.reader_or_stdin(options.plan?.path()).read_all() catch e {
    return complain(bad_input, "{e}")
  }

  plan = plan_file.read(input) catch mistake { return complain(bad_input, "{mistake}") }
  query = Query {
    include: options.include,
    ratio: options.ratio,
    min_size: options.min,
    size: options.size,
  }

  if query.ratio is some(ratio) and ratio.is_coarse() {
    io.print_error("freerect: {report.describe_multiples(ratio)}")
  }

  answer = find_answer(plan, query, options)
  if answer.placements.is_empty() {
    return complain(nothing_fits, report.describe_nothing(query, options.margin))
  }

  io.with_stdout(print => report.write_answer(answer, plan, print)) catch e {
    return complain_of_lost_output(e)
  }

  0
}
