// Sums over rectangles of cells, and the ways to rearrange them.

// Unlike an Area, this leaves out its right and bottom edges, and may be empty.
pub spec data Rect { left: Int, top: Int, right: Int, bottom: Int }

pub spec fn rect(left: Int, top: Int, width: Int, height: Int) -> Rect {
  Rect { left, top, right: left + width, bottom: top + height }
}

pub spec fn Rect.has(self, x: Int, y: Int) -> Bool { @left <= x < @right and @top <= y < @bottom }

pub spec fn line_sum(from: Int, to: Int, f: fn(Int) -> Int) -> Int {
  opaque

  range_list(from, to).sum(f)
}

pub spec fn sum_over(area: Rect, f: fn(Int, Int) -> Int) -> Int {
  opaque

  line_sum(area.top, area.bottom, y => line_sum(area.left, area.right, x => f(x, y)))
}

// Where the two lines don't overlap, `f` takes nothing from its sum and `g` adds nothing to its.
proof fn line_is_at_most(
  from: Int,
  to: Int,
  f: fn(Int) -> Int,
  start: Int,
  end: Int,
  g: fn(Int) -> Int,
  by: Int,
) {
  decreases max(to - from, 0) + max(end - start, 0)
  require every x in from..to {
    f(x) <= if start <= x + by < end { g(x + by) } else { 0 }
  }

  require every x in start..end { from <= x - by < to or g(x) >= 0 }
  claim line_sum(from, to, f) <= line_sum(start, end, g)

  line_ends(from, to, f)
  line_ends(start, end, g)
  if from < to and (start >= end or to + by > end) {
    line_is_at_most(from, to - 1, f, start, end, g, by)
  } else if start < end and (from >= to or to + by < end) {
    line_is_at_most(from, to, f, start, end - 1, g, by)
  } else if from < to {
    line_is_at_most(from, to - 1, f, start, end - 1, g, by)
  }
}

pub proof fn line_ends(from: Int, to: Int, f: fn(Int) -> Int) {
  claim line_sum(from, to, f) == if from < to { line_sum(from, to - 1, f) + f(to - 1) } else { 0 }
}

// The first sum is at most the second, if it's so cell by cell once it's moved by (dx, dy).
pub proof fn is_at_most(
  a: Rect,
  f: fn(Int, Int) -> Int,
  b: Rect,
  g: fn(Int, Int) -> Int,
  dx: Int,
  dy: Int,
) {
  require every x in a.left..a.right, y in a.top..a.bottom {
    f(x, y) <= if b.has(x + dx, y + dy) { g(x + dx, y + dy) } else { 0 }
  }

  require every x in b.left..b.right, y in b.top..b.bottom { a.has(x - dx, y - dy) or g(x, y) >= 0 }
  claim sum_over(a, f) <= sum_over(b, g)

  prove every y in a.top..a.bottom {
    line_sum(a.left, a.right, x => f(x, y))
      <= if b.top <= y + dy < b.bottom { line_sum(b.left, b.right, x => g(x, y + dy)) } else { 0 }
  } by {
    if b.top <= y + dy < b.bottom {
      line_is_at_most(a.left, a.right, x => f(x, y), b.left, b.right, x => g(x, y + dy), dx)
    }
  }

  prove every y in b.top..b.bottom {
    a.top <= y - dy < a.bottom or line_sum(b.left, b.right, x => g(x, y)) >= 0
  } by {
    line_is_between(b.left, b.right, x => g(x, y))
  }

  line_is_at_most(
    a.top,
    a.bottom,
    y => line_sum(a.left, a.right, x => f(x, y)),
    b.top,
    b.bottom,
    y => line_sum(b.left, b.right, x => g(x, y)),
    dy,
  )
}

proof fn line_is_between(from: Int, to: Int, f: fn(Int) -> Int) {
  claim if every x in from..to { f(x) <= 0 } { line_sum(from, to, f) <= 0 }
  claim if every x in from..to { f(x) >= 0 } { line_sum(from, to, f) >= 0 }
}

pub proof fn are_equal(
  a: Rect,
  f: fn(Int, Int) -> Int,
  b: Rect,
  g: fn(Int, Int) -> Int,
  dx: Int,
  dy: Int,
) {
  require every x in a.left..a.right, y in a.top..a.bottom {
    f(x, y) == if b.has(x + dx, y + dy) { g(x + dx, y + dy) } else { 0 }
  }

  require every x in b.left..b.right, y in b.top..b.bottom { a.has(x - dx, y - dy) or g(x, y) == 0 }
  claim sum_over(a, f) == sum_over(b, g)

  is_at_most(a, f, b, g, dx, dy)
  is_at_most(b, g, a, f, -dx, -dy)
}

// The prover only sees at once that two closures are the same if they're written alike, over plain
// variables. Otherwise it needs a long search, which may fail in an importer's program. So a lemma
// about a sum takes its caller's closure, and uses this to match that with its own.
pub proof fn are_same(area: Rect, f: fn(Int, Int) -> Int, g: fn(Int, Int) -> Int) {
  require every x in area.left..area.right, y in area.top..area.bottom { f(x, y) == g(x, y) }
  claim sum_over(area, f) == sum_over(area, g)

  are_equal(area, f, area, g, 0, 0)
}

// If `h` is `f` plus `factor` times `g`, so is its sum.
pub proof fn add_up(
  area: Rect,
  h: fn(Int, Int) -> Int,
  f: fn(Int, Int) -> Int,
  factor: Int,
  g: fn(Int, Int) -> Int,
) {
  require every x in area.left..area.right, y in area.top..area.bottom {
    h(x, y) == f(x, y) + factor * g(x, y)
  }

  claim sum_over(area, h) == sum_over(area, f) + factor * sum_over(area, g)

  spec (left, right) = (area.left, area.right)
  prove every y in area.top..area.bottom {
    line_sum(left, right, x => h(x, y))
      == line_sum(left, right, x => f(x, y)) + factor * line_sum(left, right, x => g(x, y))
  } by {
    lines_add_up(left, right, x => h(x, y), x => f(x, y), factor, x => g(x, y))
  }

  lines_add_up(
    area.top,
    area.bottom,
    y => line_sum(left, right, x => h(x, y)),
    y => line_sum(left, right, x => f(x, y)),
    factor,
    y => line_sum(left, right, x => g(x, y)),
  )
}

pub proof fn differ_by(
  area: Rect,
  after: fn(Int, Int) -> Int,
  before: fn(Int, Int) -> Int,
  f: fn(Int, Int) -> Int,
  factor: Int,
  g: fn(Int, Int) -> Int,
) {
  require every x in area.left..area.right, y in area.top..area.bottom {
    after(x, y) - before(x, y) == f(x, y) + factor * g(x, y)
  }

  claim sum_over(area, after) - sum_over(area, before)
    == sum_over(area, f) + factor * sum_over(area, g)

  add_up(area, (x, y) => after(x, y) - before(x, y), after, -1, before)
  add_up(area, (x, y) => after(x, y) - before(x, y), f, factor, g)
}

// If `h` is at least `a` times `f` plus `b` times `g`, so is its sum.
pub proof fn is_at_least(
  area: Rect,
  h: fn(Int, Int) -> Int,
  a: Int,
  f: fn(Int, Int) -> Int,
  b: Int,
  g: fn(Int, Int) -> Int,
) {
  require every x in area.left..area.right, y in area.top..area.bottom {
    h(x, y) >= a * f(x, y) + b * g(x, y)
  }

  claim sum_over(area, h) >= a * sum_over(area, f) + b * sum_over(area, g)

  spec (left, right) = (area.left, area.right)
  prove every y in area.top..area.bottom {
    line_sum(left, right, x => h(x, y))
      >= a * line_sum(left, right, x => f(x, y)) + b * line_sum(left, right, x => g(x, y))
  } by {
    line_is_at_least(left, right, x => h(x, y), a, x => f(x, y), b, x => g(x, y))
  }

  line_is_at_least(
    area.top,
    area.bottom,
    y => line_sum(left, right, x => h(x, y)),
    a,
    y => line_sum(left, right, x => f(x, y)),
    b,
    y => line_sum(left, right, x => g(x, y)),
  )
}

proof fn line_is_at_least(
  from: Int,
  to: Int,
  h: fn(Int) -> Int,
  a: Int,
  f: fn(Int) -> Int,
  b: Int,
  g: fn(Int) -> Int,
) {
  decreases to - from
  require every x in from..to { h(x) >= a * f(x) + b * g(x) }
  claim line_sum(from, to, h) >= a * line_sum(from, to, f) + b * line_sum(from, to, g)

  line_ends(from, to, h)
  line_ends(from, to, f)
  line_ends(from, to, g)
  if from < to { line_is_at_least(from, to - 1, h, a, f, b, g) }
}

proof fn lines_add_up(
  from: Int,
  to: Int,
  h: fn(Int) -> Int,
  f: fn(Int) -> Int,
  factor: Int,
  g: fn(Int) -> Int,
) {
  decreases to - from
  require every x in from..to { h(x) == f(x) + factor * g(x) }
  claim line_sum(from, to, h) == line_sum(from, to, f) + factor * line_sum(from, to, g)

  line_ends(from, to, h)
  line_ends(from, to, f)
  line_ends(from, to, g)
  if from < to { lines_add_up(from, to - 1, h, f, factor, g) }
}

pub proof fn line_is_split(from: Int, at: Int, to: Int, f: fn(Int) -> Int) {
  decreases to - at
  require from <= at <= to
  claim line_sum(from, to, f) == line_sum(from, at, f) + line_sum(at, to, f)

  if at < to { line_is_split(from, at, to - 1, f) }
}

pub proof fn split_at_row(area: Rect, y: Int, f: fn(Int, Int) -> Int) {
  require area.top <= y <= area.bottom
  claim sum_over(area, f)
    == sum_over(Rect { ..area, bottom: y }, f) + sum_over(Rect { ..area, top: y }, f)

  line_is_split(area.top, y, area.bottom, row => line_sum(area.left, area.right, x => f(x, row)))
}

pub proof fn split_at_column(area: Rect, at: Int, f: fn(Int, Int) -> Int) {
  require area.left <= at <= area.right
  claim sum_over(area, f)
    == sum_over(Rect { ..area, right: at }, f) + sum_over(Rect { ..area, left: at }, f)

  spec (left, right) = (area.left, area.right)
  prove every y in area.top..area.bottom {
    line_sum(left, right, x => f(x, y))
      == line_sum(left, at, x => f(x, y)) + line_sum(at, right, x => f(x, y))
  }

  lines_add_up(
    area.top,
    area.bottom,
    y => line_sum(left, right, x => f(x, y)),
    y => line_sum(left, at, x => f(x, y)),
    1,
    y => line_sum(at, right, x => f(x, y)),
  )
}

pub proof fn is_bounded(area: Rect, f: fn(Int, Int) -> Int, low: Int, high: Int) {
  require every x in area.left..area.right, y in area.top..area.bottom { low <= f(x, y) <= high }

  spec (width, height) = (max(area.right - area.left, 0), max(area.bottom - area.top, 0))
  claim low * width * height <= sum_over(area, f) <= high * width * height

  prove every y in area.top..area.bottom {
    low * width <= line_sum(area.left, area.right, x => f(x, y)) <= high * width
  } by {
    line_is_bounded(area.left, area.right, x => f(x, y), low, high)
  }

  line_is_bounded(
    area.top,
    area.bottom,
    y => line_sum(area.left, area.right, x => f(x, y)),
    low * width,
    high * width,
  )
}

proof fn line_is_bounded(from: Int, to: Int, f: fn(Int) -> Int, low: Int, high: Int) {
  require every x in from..to { low <= f(x) <= high }
  claim low * max(to - from, 0) <= line_sum(from, to, f) <= high * max(to - from, 0)

  sum_bounds(range_list(from, to), f, low, high)
}

// A row of cells sums to the difference of two counts of bits.
pub proof fn row_is_counted(left: Int, y: Int, f: fn(Int, Int) -> Int, plus: u64, minus: u64) {
  require every k in 0..64 {
    f(left + k, y) == Int(has_bit(plus, k)) - Int(has_bit(minus, k))
  }

  claim sum_over(rect(left, y, 64, 1), f) == plus.count_ones() - minus.count_ones()

  bits_are_counted(plus)
  bits_are_counted(minus)
  lines_add_up(
    0,
    64,
    k => f(left + k, y),
    k => Int(has_bit(plus, k)),
    -1,
    k => Int(has_bit(minus, k)),
  )
  line_is_at_most(0, 64, k => f(left + k, y), left, left + 64, x => f(x, y), left)
  line_is_at_most(left, left + 64, x => f(x, y), 0, 64, k => f(left + k, y), -left)
  line_ends(y, y + 1, row => line_sum(left, left + 64, x => f(x, row)))
  line_ends(y, y, row => line_sum(left, left + 64, x => f(x, row)))
}

proof fn bits_are_counted(bits: u64) {
  claim bits.count_ones() == line_sum(0, 64, k => Int(has_bit(bits, k)))

  prove bits.count_ones() == range_list(0, 64).sum(k => Int(has_bit(bits, k)))
}

pub proof fn differ_at(
  area: Rect,
  f: fn(Int, Int) -> Int,
  g: fn(Int, Int) -> Int,
  at_x: Int,
  at_y: Int,
) {
  require area.has(at_x, at_y)
  require every x in area.left..area.right, y in area.top..area.bottom {
    (x == at_x and y == at_y) or f(x, y) == g(x, y)
  }

  claim sum_over(area, f) - f(at_x, at_y) == sum_over(area, g) - g(at_x, at_y)

  add_up(area, f, g, 1, (x, y) => f(x, y) - g(x, y))
  are_equal(
    area,
    (x, y) => f(x, y) - g(x, y),
    rect(at_x, at_y, 1, 1),
    (x, y) => f(x, y) - g(x, y),
    0,
    0,
  )
  is_bounded(
    rect(at_x, at_y, 1, 1),
    (x, y) => f(x, y) - g(x, y),
    f(at_x, at_y) - g(at_x, at_y),
    f(at_x, at_y) - g(at_x, at_y),
  )
}

// The same, for a row of `width` cells.
pub proof fn short_row_is_counted(
  left: Int,
  y: Int,
  width: Int,
  f: fn(Int, Int) -> Int,
  bits: u64,
) {
  require 0 <= width <= 64,
    every k in 0..64 {
      Int(has_bit(bits, k)) == if k < width { f(left + k, y) } else { 0 }
    }

  claim sum_over(rect(left, y, width, 1), f) == bits.count_ones()

  row_is_counted(left, y, (x, _) => Int(has_bit(bits, x - left)), bits, 0)
  are_equal(
    rect(left, y, width, 1),
    f,
    rect(left, y, 64, 1),
    (x, _) => Int(has_bit(bits, x - left)),
    0,
    0,
  )
}

pub spec fn Rect.transposed(self) -> Rect {
  Rect { left: @top, top: @left, right: @bottom, bottom: @right }
}

pub proof fn is_transposed(area: Rect, f: fn(Int, Int) -> Int, g: fn(Int, Int) -> Int) {
  decreases area.bottom - area.top
  require every x in area.left..area.right, y in area.top..area.bottom { f(x, y) == g(y, x) }
  claim sum_over(area, f) == sum_over(area.transposed(), g)

  if area.top >= area.bottom {
    is_bounded(area.transposed(), g, 0, 0)
  } else {
    spec last = area.bottom - 1
    is_transposed(Rect { ..area, bottom: last }, f, g)
    split_at_row(area, last, f)
    split_at_column(area.transposed(), last, g)
    row_is_a_column(area.left, area.right, last, f, g)
  }
}

proof fn row_is_a_column(
  from: Int,
  to: Int,
  at: Int,
  f: fn(Int, Int) -> Int,
  g: fn(Int, Int) -> Int,
) {
  require every x in from..to { f(x, at) == g(at, x) }

  spec row = Rect { left: from, top: at, right: to, bottom: at + 1 }
  claim sum_over(row, f) == sum_over(row.transposed(), g)

  line_is_bounded(
    at,
    at + 1,
    y => line_sum(from, to, x => f(x, y)),
    line_sum(from, to, x => f(x, at)),
    line_sum(from, to, x => f(x, at)),
  )
  prove every y in from..to { line_sum(at, at + 1, x => g(x, y)) == f(y, at) } by {
    line_is_bounded(at, at + 1, x => g(x, y), f(y, at), f(y, at))
  }

  line_is_mirrored(from, to, x => f(x, at), from, y => line_sum(at, at + 1, x => g(x, y)), false)
}

// Where x goes when a line is moved to `start`, and maybe flipped end for end.
pub spec fn mirrored(x: Int, from: Int, to: Int, start: Int, is_flipped: Bool) -> Int {
  start + if is_flipped { to - 1 - x } else { x - from }
}

proof fn line_is_mirrored(
  from: Int,
  to: Int,
  f: fn(Int) -> Int,
  start: Int,
  g: fn(Int) -> Int,
  is_flipped: Bool,
) {
  decreases to - from
  require every x in from..to { f(x) == g(mirrored(x, from, to, start, is_flipped)) }

  spec end = start + to - from
  claim line_sum(from, to, f) == line_sum(start, end, g)

  line_ends(from, to, f)
  line_ends(start, end, g)
  if from < to and is_flipped {
    line_is_split(start, start + 1, end, g)
    line_is_bounded(start, start + 1, g, g(start), g(start))
    line_is_mirrored(from, to - 1, f, start + 1, g, true)
  } else if from < to {
    line_is_mirrored(from, to - 1, f, start, g, false)
  }
}

pub proof fn is_mirrored(
  a: Rect,
  f: fn(Int, Int) -> Int,
  b: Rect,
  g: fn(Int, Int) -> Int,
  flips_x: Bool,
  flips_y: Bool,
) {
  require b == rect(b.left, b.top, a.right - a.left, a.bottom - a.top)
  require every x in a.left..a.right, y in a.top..a.bottom {
    f(x, y) == g(
      mirrored(x, a.left, a.right, b.left, flips_x),
      mirrored(y, a.top, a.bottom, b.top, flips_y),
    )
  }

  claim sum_over(a, f) == sum_over(b, g)

  prove every y in a.top..a.bottom {
    line_sum(a.left, a.right, x => f(x, y))
      == line_sum(b.left, b.right, x => g(x, mirrored(y, a.top, a.bottom, b.top, flips_y)))
  } by {
    line_is_mirrored(
      a.left,
      a.right,
      x => f(x, y),
      b.left,
      x => g(x, mirrored(y, a.top, a.bottom, b.top, flips_y)),
      flips_x,
    )
  }

  line_is_mirrored(
    a.top,
    a.bottom,
    y => line_sum(a.left, a.right, x => f(x, y)),
    b.top,
    y => line_sum(b.left, b.right, x => g(x, y)),
    flips_y,
  )
}
