// Why centering never changes whether anything fits, or the area of the first result.
part of solver

// This is here only to be proved, so keep it though nothing calls it. A claim on `solve` is about
// one search, and this rule compares two. It isn't a lemma, because a lemma that called `solve`
// would have to show that it never panics.
pub fn centering_keeps_first_area(
  plan: Plan,
  query: Query,
  margin: Distance,
  count: Count,
) -> Bool {
  claim result

  centered = solve(plan, query, margin, is_centered: true, count: count)
  plain = solve(plan, query, margin, is_centered: false, count: count)
  centered.first()?.rect.area() == plain.first()?.rect.area()
}
