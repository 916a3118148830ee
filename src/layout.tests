import ./exact_model
import ./model
import ./plan_file
import ./query { Dimensions, Ratio }
import ./samples { Part, SmallDistance, any_point_in, any_rough_plan, any_site, point, rect }

fn layout_of(
  plan_text: Str,
  query: Query,
  gap: Distance,
  count: Count,
  margin: Distance = 0,
) -> (List<Rect>, Bool) {
  layout = place_all(plan_file.read(plan_text), query, margin, gap, count)
  (layout.placements.map(placement => placement.rect), layout.has_room_for_more)
}

const box = "boundary 0,0 7,0 7,3 0,3"
const tile = Dimensions { width: 3, height: 1 }

test "results may touch at a gap of 0, and are the gap apart otherwise" {
  expect layout_of(box, Query { size: tile }, 0, 3)
    == ([rect(0, 0, 3, 1), rect(3, 0, 6, 1), rect(0, 1, 3, 2)], true)
  expect layout_of(box, Query { size: tile }, 1, 9)
    == ([rect(0, 0, 3, 1), rect(4, 0, 7, 1), rect(0, 2, 3, 3), rect(4, 2, 7, 3)], false)
  expect layout_of(box, Query { size: tile }, 20_000, 9) == ([rect(0, 0, 3, 1)], false)
}

test "no more would fit if the count is reached just as the room runs out" {
  expect layout_of(box, Query { size: tile }, 0, 5).1
  expect not layout_of(box, Query { size: tile }, 0, 6).1
}

test "the margin doesn't apply between results" {
  expect layout_of(box, Query { ratio: Ratio(2, 1) }, 0, 9, margin: 1)
    == ([rect(1, 1, 3, 2), rect(3, 1, 5, 2)], false)
}

test "nothing is placed if no first result includes the point" {
  expect layout_of(box, Query { include: point("9,9") }, 0, 9) == ([], false)
}

type LayoutLength = Int where 1 <= it <= 30
type FewBatches = Int where 2 <= it <= 12

test "a layout is the model's, however few spaces it keeps" (
  dents: u8,
  count: LayoutLength,
  gap: SmallDistance,
  margin: SmallDistance,
  parts: (Part, Part),
  few_batches: FewBatches,
) {
  site = any_site()
  plan = any_rough_plan(site, dents)
  clear = model.keeping_margin(exact_model.clear_rects(plan, site), margin)
  (size, ratio) = (Dimensions { width: parts.0, height: parts.1 }, Ratio(parts.1, parts.0))
  for include in [none, some(any_point_in(site))] {
    plain = Query { include }
    for query in [
      plain,
      Query { ..plain, size },
      Query { ..plain, min_size: size },
      Query { ..plain, ratio },
      Query { ..plain, ratio, min_size: size },
    ] {
      expected = model.layout(clear, query, gap, count + 1)
      for capacity in [max_batches, 1, Int(few_batches)] {
        layout = place_all(plan, query, margin, gap, count, capacity)
        expect layout.placements == expected.first_items(count)
        expect layout.has_room_for_more == (expected.size > count)
      }
    }
  }
}
