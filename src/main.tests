// These tests run the real main on a simulated machine, and compare its whole output with the slow
// models'. The worked examples are in command/, a file for each subject, and share the helpers
// here.
import server/scenarios { CommandResult, run_command }
import ./exact_model
import ./model
import ./model_output { expected_list, expected_total }
import ./samples {
  Part, SmallDistance, any_plan, any_point, any_point_in, any_rough_plan, any_site, plan_text,
}

pub const room = """
  boundary 0,0 12,0 10,6 0,6
  obstacle desk: 0,0 3,0 3,2 0,2
  point 2.5,4.5
  """

pub const square_room = "boundary 0,0 10,0 10,10 0,10"

pub const hall = """
  # A hall with slanted side walls, in metres.
  boundary 0,0 40,0 46,24 6,24
  obstacle pillar: 12,10 14,10 14,12 12,12
  obstacle stairs: 34,24 46,24 44,16.5
  point floor drain: 30.5,4.5
  """

pub fn with_tool(scene: fn()) {
  scenarios.run(main, autostart: false, files: [("room", room)], scene)
}

pub fn printed(lines: Str) -> CommandResult { CommandResult { stdout: "{lines}\n" } }

pub fn refused(exit_code: u8, message: Str) -> CommandResult {
  CommandResult { exit_code, stderr: "freerect: {message}\n" }
}

test "the whole output is the model's" (extra_corners: u8, has_point: Bool, has_ratio: Bool)
    with scenarios {
  plan = any_plan(extra_corners)
  var query = Query {}, arguments = "--top 999"
  if has_point {
    point = any_point()
    query.include = point
    arguments += " --include {point}"
  }

  if has_ratio {
    query.ratio = Ratio(2, 1)
    arguments += " --ratio 4:2"
  }

  expected =
    expected_list(plan, model.placements(model.clear_rects(plan), query), 0, none, model.blocks)
  with_tool(() => {
    result = run_command(arguments, input: plan_text(plan))
    expect result.stdout == expected
    expect result.exit_code == if expected.is_empty() { 1 } else { 0 }
  })
}

type Top = Int where 1 <= it <= 40
type Setback = Int where 1 <= it <= 2

test "the whole output is the exact model's, on rough plans" (
  dents: u8,
  top: Top,
  parts: (Part, Part),
  lengths: (Part, Part),
  margin: Setback,
) with scenarios {
  site = any_site()
  plan = any_rough_plan(site, dents)
  clear = exact_model.clear_rects(plan, site)
  (point, ratio) = (any_point_in(site), Ratio(parts.0, parts.1))
  (include_option, ratio_option) = ("--include {point}", "--ratio {parts.0}:{parts.1}")
  (size, size_text) =
    (Dimensions { width: lengths.0, height: lengths.1 }, "{lengths.0}x{lengths.1}")
  size_at_point = Query { include: point, size }
  all_three = Query { include: point, ratio, min_size: size }
  with_tool(() => {
    // Each case has its options, and then the query, the margin and the centering that they give.
    for (options, query, setback, is_centered) in [
      ("", Query {}, 0, false),
      (include_option, Query { include: point }, 0, false),
      (ratio_option, Query { ratio }, 0, false),
      ("{include_option} {ratio_option}", Query { include: point, ratio }, 0, false),
      ("--size {size_text}", Query { size }, 0, false),
      ("--size {size_text} {include_option}", size_at_point, 0, false),
      ("--min {size_text}", Query { min_size: size }, 0, false),
      ("--min {size_text} {include_option} {ratio_option}", all_three, 0, false),
      ("--margin {margin}", Query {}, margin, false),
      ("--margin {margin} {ratio_option}", Query { ratio }, margin, false),
      ("--margin {margin} --min {size_text}", Query { min_size: size }, margin, false),
      ("--margin {margin} --size {size_text} {include_option}", size_at_point, margin, false),
      ("--center {include_option}", Query { include: point }, 0, true),
      ("--center --size {size_text}", Query { size }, 0, true),
      ("--center --min {size_text} {include_option} {ratio_option}", all_three, 0, true),
      ("--center --margin {margin} {ratio_option}", Query { ratio }, margin, true),
      (
        "--center --margin {margin} --size {size_text} {include_option}",
        size_at_point,
        margin,
        true,
      ),
    ] {
      placements = model.placements(model.keeping_margin(clear, setback), query, is_centered)
      result = run_command("--top {top} {options}", input: plan_text(plan))
      expect result.stdout
        == expected_list(plan, placements.first_items(top), setback, none, exact_model.blocks)
      expect result.exit_code == if placements.is_empty() { 1 } else { 0 }
    }
  })
}

test "a whole layout is the exact model's, on rough plans" (
  dents: u8,
  top: Top,
  gap: SmallDistance,
  margin: SmallDistance,
  parts: (Part, Part),
) with scenarios {
  site = any_site()
  plan = any_rough_plan(site, dents)
  clear = model.keeping_margin(exact_model.clear_rects(plan, site), margin)
  (point, (width, height)) = (any_point_in(site), parts)
  size = Dimensions { width, height }
  with_tool(() => {
    for (options, query) in [
      ("", Query {}),
      ("--size {width}x{height}", Query { size }),
      ("--min {width}x{height} --include {point}", Query { min_size: size, include: point }),
      ("--ratio {width}:{height}", Query { ratio: Ratio(width, height) }),
    ] {
      with_one_more = model.layout(clear, query, gap, top + 1)
      placements = with_one_more.first_items(top)
      result =
        run_command("--top {top} --apart {gap} --margin {margin} {options}", input: plan_text(plan))
      if placements.is_empty() {
        expect (result.exit_code, result.stdout) == (1, "")
        continue
      }

      list = expected_list(plan, placements, margin, gap, exact_model.blocks)
      total = expected_total(placements, has_room_for_more: with_one_more.size > top)
      expect result == printed(list + total)
    }
  })
}
