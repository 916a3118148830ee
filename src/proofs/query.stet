// Why no rectangle in a space beats the one that `fit` chooses.
part of query

proof fn product_divides(n: Int, first: Int, second: Int) {
  require n > 0, first > 0, second > 0, n % first == 0, (n / first) % second == 0
  claim n % (first * second) == 0 and first * second <= n
}

proof fn reduced_is_coprime(a: Int, b: Int, common: Int) {
  require 0 < a <= Int.max_value(), b > 0, common > 0, a % common == 0, b % common == 0
  require every d: Int {
    if d > 0 and a % d == 0 and b % d == 0 { common % d == 0 }
  }

  claim are_coprime(a / common, b / common)

  prove every d in 2..min(a / common, b / common) + 1 {
    (a / common) % d != 0 or (b / common) % d != 0
  } by {
    if (a / common) % d == 0 and (b / common) % d == 0 { product_divides(a, common, d) }
  }
}

// Euclid's lemma: whole numbers in the proportion a:b are the same multiple of a and of b.
spec fn multiplier(a: Int, b: Int, width: Int, height: Int) -> Int {
  require a > 0, b > 0
  decreases a + b

  if a == b { return width }
  if a > b {
    multiplier(a - b, b, width - height, height)
  } else {
    multiplier(a, b - a, width, height - width)
  }
}

proof fn is_whole_multiple(a: Int, b: Int, width: Int, height: Int) {
  require a > 0, b > 0, are_coprime(a, b), width * b == height * a
  decreases a + b
  claim width == multiplier(a, b, width, height) * a
    and height == multiplier(a, b, width, height) * b

  if a > b {
    is_whole_multiple(a - b, b, width - height, height)
  } else if a < b {
    is_whole_multiple(a, b - a, width, height - width)
  } else {
    prove a % a == 0
  }
}

proof fn scale_is_largest(ratio: Ratio, space: Rect, scale: Int) {
  require scale
    == min((space.right - space.left) / ratio.width, (space.top - space.bottom) / ratio.height)
  claim 0 <= scale * ratio.width <= space.right - space.left
  claim 0 <= scale * ratio.height <= space.top - space.bottom
  claim every other: Rect {
    (width, height) = (other.right - other.left, other.top - other.bottom)
    if space.holds(other) and width * ratio.height == height * ratio.width {
      scale > 0
        and width <= scale * ratio.width
        and height <= scale * ratio.height
        and (other.cell_count() < (scale * ratio.width) * (scale * ratio.height)
          or (width == scale * ratio.width and height == scale * ratio.height))
    }
  } by {
    (across, up) = (other.right - other.left, other.top - other.bottom)
    if space.holds(other) and across * ratio.height == up * ratio.width {
      is_whole_multiple(ratio.width, ratio.height, across, up)
    }
  }
}
