import sim
import ./batches { spaces_in }
import ./exact_model
import ./model
import ./query { Dimensions }
import ./samples { SmallDistance, any_rough_plan, any_site, rect }

fn Pool.spaces(self) -> Set<Rect> { spaces_in(@kept) }

test "taking a rectangle leaves a space on each side of it, past the gap" {
  var pool = Pool(Grid.all_clear(rect(0, 0, 10, 9)), Query {})
  pool.remove(rect(3, 2, 5, 4), 1)
  expect pool.spaces()
    == Set.of([rect(0, 0, 2, 9), rect(6, 0, 10, 9), rect(0, 0, 10, 1), rect(0, 5, 10, 9)])
  expect pool.best()?.rect == rect(0, 5, 10, 9)

  pool.remove(rect(0, 5, 10, 9), 20_000)
  expect pool.best() is none
}

test "a space that's too small for the query is dropped" {
  var pool =
    Pool(Grid.all_clear(rect(0, 0, 7, 3)), Query { size: Dimensions { width: 3, height: 2 } })
  pool.remove(rect(0, 0, 3, 2), 0)
  expect pool.spaces() == Set.of([rect(3, 0, 7, 3)])
}

test "a full pool drops its worst spaces, and needs filling once the better ones are gone" {
  var grid = Grid.all_clear(rect(0, 0, 3, 5))
  for (y, from) in [(0, 1), (1, 0), (3, 0), (4, 2)] { grid.block(y, from, 3) }

  var pool = Pool(grid, Query {}, capacity: 2)
  expect pool.spaces() == Set.of([rect(0, 2, 3, 3), rect(0, 4, 2, 5)])

  pool.remove(rect(0, 2, 3, 3), 0)
  expect not pool.needs_filling()

  // What's left of this space is as large as the one that was dropped, but higher.
  pool.remove(rect(0, 4, 1, 5), 0)
  expect pool.needs_filling()
}

// Keeping parts that could grow would change no answer, but would make long layouts slow.
test "whatever is taken, the spaces are just the model's" (dents: u8, gap: SmallDistance) {
  site = any_site()
  plan = any_rough_plan(site, dents)
  var pool = Pool(Grid.of(plan), Query {}), free = exact_model.clear_rects(plan, site)
  for _ in 0..6 {
    expected = model.placements(free, Query {})
    expect pool.spaces() == Set.of(expected.map(placement => placement.space))
    expect pool.best() == expected.first()

    (x, y) = (site.left + Sim.below(site.width()), site.bottom + Sim.below(site.height()))
    taken = rect(x, y, x + 1 + Sim.below(4), y + 1 + Sim.below(4))
    pool.remove(taken, gap)
    free.retain(other => model.are_apart(other, taken, gap))
  }
}
