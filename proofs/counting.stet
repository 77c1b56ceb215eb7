// Why a ground has its sheet's cells, and why its counters add them up.

part of ground

// The byte for the cell (x, y) and the three below it.
spec fn code_at(sheet: Sheet, x: Int, y: Int) -> Int {
  85
    + sheet.sign(x, y)
    + 4 * sheet.sign(x, y + 1)
    + 16 * sheet.sign(x, y + 2)
    + 64 * sheet.sign(x, y + 3)
}

spec fn code_in(byte: u8, cell: Quarter) -> Int {
  opaque

  claim 0 <= result <= 3, byte != 0 or result == 0

  (byte >> (2 * cell)) & 3
}

// The strips before `strip` are filled in, and so are that one's rows from `first_row` on.
spec fn is_filled_up_to(bytes: [u8], pitch: Int, sheet: Sheet, strip: Int, first_row: Int) -> Bool {
  bytes.size == pitch * (sheet.height + 16)
    and every column in 0..pitch, row in 0..sheet.height + 16 {
      x = column - 64
      is_filled = x < strip * 64 or (x < strip * 64 + 64 and row >= first_row)
      byte_at(bytes, pitch, column, row) == if is_filled { code_at(sheet, x, row - 8) } else { 85 }
    }
}

proof fn blanks_are_filled(bytes: [u8], pitch: Int, sheet: Sheet) {
  require bytes.size == pitch * (sheet.height + 16), every byte in bytes { byte == four_blanks }
  claim is_filled_up_to(bytes, pitch, sheet, 0, sheet.height + 16)
}

proof fn codes_are_pushed(
  sheet: Sheet,
  after: Vector,
  before: Vector,
  plus: u64,
  minus: u64,
  x: Int,
  y: Int,
) {
  require sheet.has_signs(plus, minus, x, y),
    every k in 0..64 { before[k] == code_at(sheet, x + k, y + 1) }
  require every k in 0..64 { after[k] == (before[k] <<% 2) | code_of(plus, minus, k) }
  claim every k in 0..64 { after[k] == code_at(sheet, x + k, y) } by {
    code_is_pushed(before[k], code_of(plus, minus, k))
  }
}

proof fn code_is_pushed(byte: u8, code: u8) {
  require code < 4
  claim (byte <<% 2) | code == byte % 64 * 4 + code
}

proof fn bits_are_added(sum: u8, a: u8, b: u8, cell: Quarter) {
  claim code_in(sum ^ a ^ b, cell) + 2 * code_in((a & b) | (sum & (a ^ b)), cell)
    == code_in(sum, cell) + code_in(a, cell) + code_in(b, cell)
}

spec fn cell_sum(sums: [Vector; 4], cell: Quarter, k: Lane) -> Int {
  if cell < 3 {
    (Int(sums[cell][k]) - 4 * Int(sums[cell + 1][k])).floor_mod(256)
  } else {
    sums[cell][k]
  }
}

proof fn shifted_is_added(
  after: [Vector; 4],
  before: [Vector; 4],
  byte: u8,
  cell: Quarter,
  k: Lane,
) {
  require every i in 0..4 { after[i][k] == before[i][k] +% (byte >> (2 * i)) }
  claim cell_sum(after, cell, k) == (cell_sum(before, cell, k) + code_in(byte, cell)) % 256

  prove code_in(byte, cell)
    == (byte >> (2 * cell)) - if cell < 3 { 4 * (byte >> (2 * (cell + 1))) } else { 0 }
}

spec fn Counter.below_four(self, cell: Quarter, k: Lane) -> Int {
  code_in(@ones[k], cell) + 2 * code_in(@twos[k], cell)
}

spec fn Counter.below_eight(self, cell: Quarter, k: Lane) -> Int {
  @below_four(cell, k) + 4 * code_in(@fours[k], cell)
}

spec fn Counter.count(self, cell: Quarter, k: Lane) -> Int {
  @below_eight(cell, k) + 8 * code_in(@eights[k], cell) + 16 * cell_sum(@sixteens, cell, k)
}

// The sum of one cell's codes in lane k of the first `count` loads.
spec fn loaded(
  bytes: [u8],
  starts: [u32],
  count: Int,
  alternates: Bool,
  cell: Quarter,
  k: Int,
) -> Int {
  decreases count
  claim 0 <= result <= 3 * max(count, 0)

  if not 0 < count <= starts.size { return 0 }
  byte = if 0 <= starts[count - 1] + k < bytes.size { bytes[starts[count - 1] + k] } else { u8(0) }
  flip: u8 = if alternates and count % 2 == 0 { 0xff } else { 0 }
  loaded(bytes, starts, count - 1, alternates, cell, k) + code_in(byte ^ flip, cell)
}

spec fn Counter.has_counted(
  self,
  bytes: [u8],
  starts: [u32],
  groups: Int,
  alternates: Bool,
) -> Bool {
  every cell in 0..4, k in 0..64 {
    @count(cell, k) == loaded(bytes, starts, groups * group_size, alternates, cell, k)
  }
}

// The first `cells` of the four have been added to their rows.
spec fn Counter.is_added(
  self,
  after: i32,
  before: i32,
  cell: Int,
  k: Lane,
  cells: Int,
  excess: Int,
  weight: Int,
) -> Bool {
  if 0 <= cell < min(cells, 4) {
    is_wrapped(after, before + weight * (@count(cell, k) - excess))
  } else {
    after == before
  }
}

spec fn Ground.has_totals(
  self,
  counter: Counter,
  first_row: Int,
  excess: Int,
  places: [u32],
  done: Int,
  count: Int,
  alternates: Bool,
  x: Int,
  y: Int,
) -> Bool {
  every row in first_row..first_row + 4, k in 0..64 {
    counter.count(row - first_row, k) - excess
      == total_under(@sheet, places, done + count, alternates, x + k, y + row)
        - total_under(@sheet, places, done, alternates, x + k, y + row)
  }
}

proof fn code_is_read(sheet: Sheet, byte: u8, x: Int, y: Int, cell: Quarter) {
  require byte == code_at(sheet, x, y)
  claim code_in(byte, cell) == sheet.sign(x, y + cell) + 1
  claim code_in(byte ^ 0xff, cell) == 3 - code_in(byte, cell)
}

// A load has the cells under its place, even if that's off the sheet.
proof fn place_is_loaded(ground: Ground, at: u32, x: Offset, y: Offset, first_row: Int, k: Lane) {
  require first_row == 0 or first_row == 4

  spec index = ground.start_of(at, x, y) + first_row * ground.pitch + k
  claim index < ground.bytes.size - (4 - first_row) * ground.pitch
  claim ground.bytes[index] == code_at(ground.sheet, x_of(at) + x + k, y_of(at) + y + first_row)

  spec column = (x_of(at) + x + 64).clamp(0, ground.width + 64) + k
  spec row = (y_of(at) + y + 8).clamp(0, ground.height + 8) + first_row
  tables.row_runs_on(ground.bytes, ground.pitch, column, row)
  prove byte_at(ground.bytes, ground.pitch, column, row)
    == code_at(ground.sheet, column - 64, row - 8)
}

spec fn Ground.has_loads(
  self,
  bytes: [u8],
  first_row: Int,
  starts: [u32],
  places: [u32],
  done: Int,
  count: Int,
  x: Int,
  y: Int,
) -> Bool {
  0 <= done
    and 0 <= count <= starts.size
    and done + count <= places.size
    and every i in 0..count, k in 0..64 {
      starts[i] + k < bytes.size
        and bytes[starts[i] + k]
          == code_at(@sheet, x_of(places[done + i]) + x + k, y_of(places[done + i]) + y + first_row)
    }
}

proof fn loads_add_up(
  ground: Ground,
  bytes: [u8],
  first_row: Int,
  starts: [u32],
  places: [u32],
  done: Int,
  count: Int,
  alternates: Bool,
  x: Int,
  y: Int,
  cell: Quarter,
  k: Lane,
) {
  decreases count
  require ground.has_loads(bytes, first_row, starts, places, done, count, x, y), done % 2 == 0

  spec (left, top) = (x + k, y + first_row + cell)
  claim loaded(bytes, starts, count, alternates, cell, k)
      - count
      - (if alternates { count / 2 } else { 0 })
    == total_under(ground.sheet, places, done + count, alternates, left, top)
      - total_under(ground.sheet, places, done, alternates, left, top)

  if count > 0 {
    spec at = places[done + count - 1]
    code_is_read(
      ground.sheet,
      bytes[starts[count - 1] + k],
      x_of(at) + left,
      y_of(at) + y + first_row,
      cell,
    )
    loads_add_up(
      ground,
      bytes,
      first_row,
      starts,
      places,
      done,
      count - 1,
      alternates,
      x,
      y,
      cell,
      k,
    )
    unfold loaded(bytes, starts, count, alternates, cell, k)
    unfold total_under(ground.sheet, places, done + count, alternates, left, top)
  }
}

proof fn chunk_is_counted(
  ground: Ground,
  counter: Counter,
  bytes: [u8],
  first_row: Int,
  starts: [u32],
  places: [u32],
  done: Size,
  count: Size,
  alternates: Bool,
  x: Offset,
  y: Offset,
) {
  require first_row == 0 or first_row == 4, count <= starts.size, done + count <= places.size
  require bytes == ground.bytes[first_row * ground.pitch..][..ground.bytes.size - 4 * ground.pitch]
  require done % 2 == 0,
    count % group_size == 0,
    counter.has_counted(bytes, starts, count / group_size, alternates)
  require every i in 0..count { starts[i] == ground.start_of(places[done + i], x, y) }

  spec excess = if alternates { count / 2 * 3 } else { count }
  claim ground.has_totals(counter, first_row, excess, places, done, count, alternates, x, y)

  prove every i in 0..count, k in 0..64 {
    starts[i] + k < bytes.size
      and bytes[starts[i] + k] == code_at(
        ground.sheet,
        x_of(places[done + i]) + x + k,
        y_of(places[done + i]) + y + first_row,
      )
  } by {
    place_is_loaded(ground, places[done + i], x, y, first_row, k)
  }

  prove every row in first_row..first_row + 4, k in 0..64 {
    counter.count(row - first_row, k) - excess
      == total_under(ground.sheet, places, done + count, alternates, x + k, y + row)
        - total_under(ground.sheet, places, done, alternates, x + k, y + row)
  } by {
    loads_add_up(
      ground,
      bytes,
      first_row,
      starts,
      places,
      done,
      count,
      alternates,
      x,
      y,
      row - first_row,
      k,
    )
  }
}

// The total of some places from the middle of a list.
pub proof fn totals_join(
  sheet: Sheet,
  places: [u32],
  start: Int,
  end: Int,
  count: Int,
  x: Int,
  y: Int,
) {
  decreases count
  require 0 <= start <= end <= places.size, 0 <= count <= end - start

  spec part = total_under(sheet, places[start..end], count, false, x, y)
  claim total_under(sheet, places, start + count, false, x, y)
    == total_under(sheet, places, start, false, x, y) + part
  claim -count <= part <= count

  if count > 0 { totals_join(sheet, places, start, end, count - 1, x, y) }
}
