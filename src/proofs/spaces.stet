// Why the sweep finds every space, and nothing else.
part of spaces

// Whether a band of columns is as tall as its shortest, and has a shorter one on each side.
spec fn is_plateau(heights: [Size], left: Int, right: Int, height: Int) -> Bool {
  0 <= left < right <= heights.size
    and height > 0
    and (every x in left..right { heights[x] >= height })
    and (any x in left..right { heights[x] == height })
    and (left == 0 or heights[left - 1] < height)
    and (right == heights.size or heights[right] < height)
}

spec fn is_capped_plateau(heights: [Size], above: [Bool], left: Int, top: Int, rect: Rect) -> Bool {
  above.size == heights.size
    and rect.top == top
    and is_plateau(heights, rect.left - left, rect.right - left, top - rect.bottom)
    and any x in rect.left - left..rect.right - left { not above[x] }
}

spec fn is_run_start(heights: [Size], x: Int, start: Int) -> Bool {
  0 <= start <= x < heights.size
    and (every i in start..x { heights[i] >= heights[x] })
    and (start == 0 or heights[start - 1] < heights[x])
}

// Whether `last` is the last blocked cell of the row before `end`, or -1 if there's none.
spec fn is_last_blocked(row: [Bool], end: Int, last: Int) -> Bool {
  -1 <= last < end <= row.size
    and (every i in last + 1..end { row[i] })
    and (last == -1 or not row[last])
}
