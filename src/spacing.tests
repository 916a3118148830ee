import ./samples { rect }

test "a side is stopped by the results a gap beyond it, even past its corner" {
  earlier = [rect(0, 0, 2, 2), rect(0, 7, 2, 9), rect(0, 8, 2, 9), rect(0, 4, 1, 5)].map(
    it => Placement { rect: it, space: it }
  )
  spacing = Spacing { margin: 0, gap: 2, earlier }
  expect Side.all.map(side => spacing.results_stopping(rect(4, 0, 9, 6), side))
    == [[0, 1], [], [], []]
}
