import ./grid { Grid }
import ./pool { Pool }
import ./samples { rect }

pub fn spaces_in(batches: Batches) -> Set<Rect> {
  Set.of(batches.list.flat_map(batch => copy batch.spaces))
}

test "a row with more spaces than a batch holds loses none" {
  count = 2 * batch_size + 1
  var grid = Grid.all_clear(rect(0, 0, 2 * count, 1))
  for index in 0..count { grid.block(0, 2 * index + 1, 2 * index + 2) }

  var pool = Pool(grid, Query {})
  for index in 0..count {
    cell = rect(2 * index, 0, 2 * index + 1, 1)
    expect pool.best() == Placement { rect: cell, space: cell }
    pool.remove(cell, 1)
  }

  expect pool.best() is none
}
