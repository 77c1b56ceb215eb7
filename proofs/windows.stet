// Why a summary has its sheet's counts, and why no window weighs more than its peak.

part of summaries

pub proof fn marks_are_a_sum(sheet: Sheet, mark: Mark, area: Rect, f: fn(Int, Int) -> Int) {
  require every x in area.left..area.right, y in area.top..area.bottom {
    f(x, y) == marked(sheet, mark, x, y)
  }

  claim marks_in(sheet, mark, area) == sum_over(area, f)

  sums.are_same(area, f, (x, y) => marked(sheet, mark, x, y))
}

spec fn Rows.are_of(self, sheet: Sheet, mark: Mark, side: Int) -> Bool {
  @sheet == sheet and @mark == mark and @side == side
}

// The byte has the marks in row y of the squares' column i.
spec fn is_row_of(byte: u8, sheet: Sheet, mark: Mark, side: Int, i: Int, y: Int) -> Bool {
  every k in 0..8 {
    Int(has_bit(byte, k))
      == if k < side { marked(sheet, mark, square(side, i, 0, k, 0).left, y) } else { 0 }
  }
}

spec fn blank_byte(mark: Mark) -> u8 {
  if mark is :not_clear { 0xff } else { 0 }
}

// The strips before `strip` are copied, and so are that one's rows above `top`.
spec fn are_copied_up_to(
  bytes: [u8],
  pitch: Int,
  sheet: Sheet,
  mark: Mark,
  strip: Int,
  top: Int,
) -> Bool {
  bytes.size == pitch * (sheet.height + 16) + 128
    and byte_at(bytes, pitch, 0, sheet.height + 16) == blank_byte(mark)
    and every column in 0..pitch, row in 0..sheet.height + 16 {
      (i, y) = (column - 1, row - 8)
      if i >= 0 and 0 <= y < sheet.height and (i < strip * 8 or (i < strip * 8 + 8 and y < top)) {
        is_row_of(byte_at(bytes, pitch, column, row), sheet, mark, 8, i, y)
      } else {
        byte_at(bytes, pitch, column, row) == blank_byte(mark)
      }
    }
}

proof fn rows_start_blank(bytes: [u8], pitch: Size, sheet: Sheet, mark: Mark) {
  require bytes.size == pitch * (sheet.height + 16) + 128,
    every byte in bytes { byte == blank_byte(mark) }
  claim are_copied_up_to(bytes, pitch, sheet, mark, 0, 0)
}

proof fn loaded_bits(bytes: [u8], at: Int, i: Int) {
  require 0 <= at <= bytes.size - 8, 0 <= i < 8
  claim every k in 0..8 {
    has_bit(bytes[at + i], k) == has_bit(bytes.load_le64(at), 8 * i + k)
  }

  prove bytes[at + i] == u8.wrap(bytes.load_le64(at) >> (8 * i))
}

proof fn word_is_copied(
  after: [u8],
  before: [u8],
  pitch: Int,
  sheet: Sheet,
  mark: Mark,
  strip: Size,
  y: Size,
  word: u64,
) {
  spec at = (y + 8) * pitch + 1 + strip * 8

  require pitch == sheet.strips() * 8 + 1,
    strip < sheet.strips(),
    y < sheet.height,
    0 <= at <= after.size - 8
  require are_copied_up_to(before, pitch, sheet, mark, strip, y)
  require has_run(after, before, at, after[at..at + 8]), after.load_le64(at) == word
  require every k in 0..64 {
    Int(has_bit(word, k)) == marked(sheet, mark, strip * 64 + k, y)
  }

  claim are_copied_up_to(after, pitch, sheet, mark, strip, y + 1)

  prove every i in strip * 8..strip * 8 + 8 {
    is_row_of(after[at + i - strip * 8], sheet, mark, 8, i, y)
  } by {
    loaded_bits(after, at, i - strip * 8)
  }
}

proof fn rows_are_copied(bytes: [u8], pitch: Int, sheet: Sheet, mark: Mark) {
  require pitch == sheet.strips() * 8 + 1,
    are_copied_up_to(bytes, pitch, sheet, mark, sheet.strips(), 0)
  claim every i in -1..sheet.width / 8 + 1, y in -8..sheet.height + 8 {
    is_row_of(byte_at(bytes, pitch, 8 * pitch + 1 + i, y), sheet, mark, 8, i, y)
  } by {
    tables.row_runs_on(bytes, pitch, i + 1, y + 8)
  }
}

proof fn byte_is_halved(rows: Rows, halves: [u8], i: Int, y: Int) {
  require rows.side == 8,
    -1 <= i <= rows.sheet.width / 4,
    -8 <= y < rows.sheet.height + 8,
    halves.size == 2 * rows.bytes.size
  require every at in 0..rows.bytes.size {
    halves[2 * at] == rows.bytes[at] & 15 and halves[2 * at + 1] == rows.bytes[at] >> 4
  }

  claim is_row_of(
    byte_at(halves, 2 * rows.pitch, 2 * rows.first + i, y),
    rows.sheet,
    rows.mark,
    4,
    i,
    y,
  )

  spec (whole, half) = (i.floor_div(2), i.floor_mod(2))
  spec byte = byte_at(rows.bytes, rows.pitch, rows.first + whole, y)
  prove byte_at(halves, 2 * rows.pitch, 2 * rows.first + i, y)
    == if half == 0 { byte & 15 } else { byte >> 4 }
  prove is_row_of(byte, rows.sheet, rows.mark, 8, whole, y)
}

proof fn marks_are_split(
  sheet: Sheet,
  mark: Mark,
  left: Int,
  top: Int,
  width: Int,
  upper: Int,
  lower: Int,
) {
  require upper >= 0, lower >= 0
  claim marks_in(sheet, mark, rect(left, top, width, upper + lower))
    == marks_in(sheet, mark, rect(left, top, width, upper))
      + marks_in(sheet, mark, rect(left, top + upper, width, lower))

  sums.split_at_row(
    rect(left, top, width, upper + lower),
    top + upper,
    (x, y) => marked(sheet, mark, x, y),
  )
}

// The bits of a window, from left to right.
spec fn lined_up(left: u8, right: u8, side: Int, shift: Int) -> u64 {
  if not 0 <= shift <= side <= 8 { return 0 }
  ((u64(left) | (u64(right) <<% side)) >> shift) & ((u64(1) <<% side) -% 1)
}

proof fn bits_are_lined_up(left: u8, right: u8, side: Int, shift: Int) {
  require side == 8
    or (side == 4
      and not has_bit(left, 4)
      and not has_bit(left, 5)
      and not has_bit(left, 6)
      and not has_bit(left, 7))
  require 0 <= shift <= side
  claim lined_up(left, right, side, shift).count_ones() == mixed(left, right, shift).count_ones()

  claim every k in 0..64 {
    has_bit(lined_up(left, right, side, shift), k)
      == (k < side
        and if shift + k < side {
          has_bit(left, shift + k)
        } else {
          has_bit(right, shift + k - side)
        })
  }
}

proof fn window_is_counted(rows: Rows, i: Int, y: Int, shift: Int) {
  require 0 <= i <= rows.sheet.width / rows.side,
    -8 <= y < rows.sheet.height + 8,
    0 <= shift <= rows.side

  spec left = byte_at(rows.bytes, rows.pitch, rows.first + i - 1, y)
  spec right = byte_at(rows.bytes, rows.pitch, rows.first + i, y)
  spec start = square(rows.side, i - 1, 0, shift, 0).left
  claim mixed(left, right, shift).count_ones()
    == marks_in(rows.sheet, rows.mark, rect(start, y, rows.side, 1))

  prove is_row_of(left, rows.sheet, rows.mark, rows.side, i - 1, y)
  prove is_row_of(right, rows.sheet, rows.mark, rows.side, i, y)
  bits_are_lined_up(left, right, rows.side, shift)
  sums.short_row_is_counted(
    start,
    y,
    rows.side,
    (x, row) => marked(rows.sheet, rows.mark, x, row),
    lined_up(left, right, rows.side, shift),
  )
}

spec fn Chart.is_counted_up_to(self, rows: Rows, x: Int, y: Int) -> Bool {
  every i in 0..@width, j in 0..@height {
    if j < y or (j == y and i < x) {
      @at(i, j) == marks_in(rows.sheet, rows.mark, square(rows.side, i, j, 0, 0))
    }
  }
}

// The corners before column x are done. So are the next 64 columns for the windows before `shift`,
// and for that one above row y.
spec fn Chart.has_peaks_up_to(
  self,
  sheet: Sheet,
  role: Role,
  side: Int,
  x: Int,
  shift: Int,
  y: Int,
) -> Bool {
  every i in 0..@width, j in 0..@height, right in 0..side + Int(role == :today) {
    if i < x or (i < x + 64 and (right < shift or (right == shift and j < y))) {
      is_peak(@at(i, j), sheet, role, side, i, j, right)
    }
  }
}

spec fn is_weighed(
  weights: [RowWeight; 64],
  sheet: Sheet,
  role: Role,
  side: Int,
  x: Int,
  y: Int,
  shift: Int,
) -> Bool {
  every k in 0..64 {
    left = square(side, x + k - 1, 0, 0, 0).left
    left >= sheet.width or weights[k] == weight_in(sheet, role, rect(left + shift, y, side, 1))
  }
}

spec fn are_weighed(
  rows: [[RowWeight; 64]],
  sheet: Sheet,
  role: Role,
  x: Int,
  y: Int,
  shift: Int,
) -> Bool {
  every row in 0..rows.size {
    is_weighed(rows[row], sheet, role, rows.size, x, square(rows.size, 0, y, 0, row).top, shift)
  }
}

// The total of lane k in the first `count` rows.
spec fn running(rows: [[RowWeight; 64]], count: Int, k: Lane) -> Int {
  decreases count
  claim 0 <= result <= 16 * max(count, 0)

  if not 0 < count <= rows.size { return 0 }
  running(rows, count - 1, k) + rows[count - 1][k]
}

spec fn window_of(upper: [[RowWeight; 64]], lower: [[RowWeight; 64]], down: Int, k: Lane) -> Int {
  running(upper, upper.size, k) - running(upper, down, k) + running(lower, down, k)
}

proof fn running_is_bounded(rows: [[RowWeight; 64]], from: Int, to: Int, k: Lane) {
  decreases to
  require 0 <= from <= to <= rows.size
  claim 0 <= running(rows, to, k) - running(rows, from, k) <= 16 * (to - from)

  if from < to { running_is_bounded(rows, from, to - 1, k) }
}

proof fn running_is_weight(
  rows: [[RowWeight; 64]],
  sheet: Sheet,
  role: Role,
  x: Int,
  y: Int,
  shift: Int,
  count: Int,
  k: Lane,
) {
  decreases count

  spec window = square(rows.size, x + k - 1, y, shift, 0)

  require are_weighed(rows, sheet, role, x, y, shift),
    0 <= count <= rows.size,
    window.left - shift < sheet.width

  claim running(rows, count, k)
    == weight_in(sheet, role, rect(window.left, window.top, rows.size, count))

  marks_are_split(
    sheet,
    :not_clear,
    window.left,
    window.top,
    rows.size,
    max(count - 1, 0),
    min(count, 1),
  )
  marks_are_split(
    sheet,
    :blocked,
    window.left,
    window.top,
    rows.size,
    max(count - 1, 0),
    min(count, 1),
  )
  if count > 0 {
    running_is_weight(rows, sheet, role, x, y, shift, count - 1, k)
  }
}

proof fn window_slides(sheet: Sheet, mark: Mark, left: Int, top: Int, side: Int, down: Int) {
  require 0 <= down <= side
  claim marks_in(sheet, mark, rect(left, top + down, side, side))
    == marks_in(sheet, mark, rect(left, top, side, side))
      - marks_in(sheet, mark, rect(left, top, side, down))
      + marks_in(sheet, mark, rect(left, top + side, side, down))

  marks_are_split(sheet, mark, left, top, side, down, side)
  marks_are_split(sheet, mark, left, top, side, side, down)
}

proof fn heaviest_is_a_peak(
  peak: Int,
  upper: [[RowWeight; 64]],
  lower: [[RowWeight; 64]],
  sheet: Sheet,
  role: Role,
  x: Int,
  y: Int,
  shift: Int,
  k: Lane,
) {
  spec side = upper.size
  spec first = square(side, x + k - 1, y - 1, shift, 0)

  require side == 4 or side == 8, lower.size == side, first.left - shift < sheet.width
  require are_weighed(upper, sheet, role, x, y - 1, shift),
    are_weighed(lower, sheet, role, x, y, shift)
  require every down in 0..side + Int(role == :today) { window_of(upper, lower, down, k) <= peak }

  claim is_peak(peak, sheet, role, side, x + k, y, shift)

  prove every down in 0..side + 1 {
    window_of(upper, lower, down, k)
      == weight_in(sheet, role, square(side, x + k - 1, y - 1, shift, down))
  } by {
    running_is_weight(upper, sheet, role, x, y - 1, shift, side, k)
    running_is_weight(upper, sheet, role, x, y - 1, shift, down, k)
    running_is_weight(lower, sheet, role, x, y, shift, down, k)
    window_slides(sheet, :not_clear, first.left, first.top, side, down)
    window_slides(sheet, :blocked, first.left, first.top, side, down)
  }
}
