// Why cutting the list short, again and again, loses none of the best results.
part of search

spec fn is_in_order(list: [Placement]) -> Bool {
  every j in 0..list.size {
    every i in 0..j { not list[j].rect.beats(list[i].rect) }
  }
}

pub proof fn order_is_total(a: Rect, b: Rect) { claim a == b or a.beats(b) or b.beats(a) }

pub proof fn larger_beats(inner: Rect) {
  claim every outer: Rect {
    if outer.holds(inner) and outer != inner { outer.beats(inner) }
  }
}

proof fn dedup_ranks(list: [Placement]) {
  require is_in_order(list)
  decreases list.size

  spec kept = list.deduped_by(placement => placement.rect)
  claim is_ranked(kept)
  claim every placement in kept { list.has(placement) }
  claim every placement in list {
    any other in kept { other.rect == placement.rect }
  }

  claim if list.size > 0 { kept[kept.size - 1].rect == list[list.size - 1].rect }

  if list.size > 0 { dedup_ranks(list[..list.size - 1]) }
  if list.size > 1 {
    order_is_total(list[list.size - 2].rect, list[list.size - 1].rect)
  }
}

// Where a ranked list's items are all in another, none has moved up.
proof fn none_moves_up(some_of: [Placement], all_of: [Placement], index: Int) {
  require is_ranked(some_of), is_ranked(all_of), 0 <= index < some_of.size
  require every placement in some_of {
    any other in all_of { other.rect == placement.rect }
  }

  decreases index
  claim any at in index..all_of.size { all_of[at].rect == some_of[index].rect }

  if index > 0 { none_moves_up(some_of, all_of, index - 1) }
}

proof fn cut_accounts(before: [Placement], ranked: [Placement], count: Int) {
  require is_ranked(ranked), count > 0
  require every placement in before {
    any other in ranked { other.rect == placement.rect }
  }

  claim every rect: Rect {
    if accounts_for(before, count, rect) {
      accounts_for(ranked[..min(count, ranked.size)], count, rect)
    }
  }

  if count <= before.size and is_ranked(before[..count]) {
    none_moves_up(before[..count], ranked, count - 1)
  }
}

proof fn more_accounts(list: [Placement], more: [Placement], count: Int) {
  claim every rect: Rect {
    if accounts_for(list, count, rect) { accounts_for(list + more, count, rect) }
  }

  claim every placement in more { accounts_for(list + more, count, placement.rect) }
}

spec fn has_no_fit(query: Query, space: Rect) -> Bool {
  every rect: Rect { not (space.holds(rect) and query.allows(rect)) }
}

spec fn is_listed(list: [Placement], query: Query, is_centered: Bool, space: Rect) -> Bool {
  has_no_fit(query, space)
    or any placement in list { query.is_best_in(space, placement.rect, is_centered) }
}

spec fn is_handled(
  list: [Placement],
  query: Query,
  is_centered: Bool,
  count: Int,
  space: Rect,
) -> Bool {
  has_no_fit(query, space) or any rect: Rect {
    query.is_best_in(space, rect, is_centered) and accounts_for(list, count, rect)
  }
}

// Any clear rectangle grows into a space.
pub spec fn space_holding(grid: Grid, margin: Int, rect: Rect) -> Rect {
  require margin >= 0, grid.is_clear_with_margin(rect, margin)
  decreases (rect.left - grid.frame.left)
    + (rect.bottom - grid.frame.bottom)
    + (grid.frame.right - rect.right)
    + (grid.frame.top - rect.top)
  claim grid.is_space_with_margin(result, margin) and result.holds(rect)

  (left, right) = (rect.left - grid.frame.left - margin, rect.right - grid.frame.left + margin)
  (bottom, top) = (rect.bottom - grid.frame.bottom - margin, rect.top - grid.frame.bottom + margin)
  if grid.is_clear_at(left - 1, bottom, right, top) {
    return space_holding(grid, margin, Rect { ..rect, left: rect.left - 1 })
  }

  if grid.is_clear_at(left, bottom - 1, right, top) {
    return space_holding(grid, margin, Rect { ..rect, bottom: rect.bottom - 1 })
  }

  if grid.is_clear_at(left, bottom, right + 1, top) {
    return space_holding(grid, margin, Rect { ..rect, right: rect.right + 1 })
  }

  if grid.is_clear_at(left, bottom, right, top + 1) {
    return space_holding(grid, margin, Rect { ..rect, top: rect.top + 1 })
  }

  rect
}

proof fn handled_is_complete(
  grid: Grid,
  margin: Distance,
  query: Query,
  is_centered: Bool,
  count: Int,
  list: [Placement],
) {
  require is_ranked(list)
  require every space: Rect {
    if grid.is_space_with_margin(space, margin) {
      is_handled(list, query, is_centered, count, space)
    }
  }

  claim every space: Rect {
    every rect: Rect {
      if grid.is_space_with_margin(space, margin) and query.is_best_in(space, rect, is_centered) {
        accounts_for(list, count, rect)
      }
    }
  }

  claim every rival: Rect {
    if grid.is_clear_with_margin(rival, margin) and query.allows(rival) {
      list.first() is some(first) and may_lead(first.rect, rival, is_centered)
    }
  } by {
    prove is_handled(list, query, is_centered, count, space_holding(grid, margin, rival))
  }
}
