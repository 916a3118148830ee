import ./samples { rect }

test "a cut through more spaces than a group holds leaves just the outermost parts" {
  count = 2 * group_size + 1
  spaces = List.filled_by(count, index => rect(index % 3, 0, 9, 1 + index))
  expect parts_beyond(spaces, rect(4, 0, 5, count), :right) == [rect(5, 0, 9, count)]
}
