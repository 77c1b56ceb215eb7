// What a relief's tables hold. A byte may be less than its entry, since a cost may be rounded down.

part of ceilings

type Kind = weights | weights_of_four | openness

spec fn width_of(saved: Summary) -> Int { min(saved.blocked.width, max_squares) }

spec fn height_of(saved: Summary) -> Int { min(saved.blocked.height, max_squares) }

// The points that 1 in a table stands for, as a multiple.
spec fn in_points(grain: Grain, n: Int) -> Int {
  if grain == :coarse { 2 * n } else { n }
}

spec fn in_units(grain: Grain, points: Int) -> Int {
  if grain == :coarse { points / 2 } else { points }
}

spec fn weight_entry(saved: Summary, x: Int, y: Int) -> Int {
  if not (0 <= x < width_of(saved) and 0 <= y < height_of(saved)) { return 0 }
  in_units(saved.grain, min(Int(saved.not_clear.at(x, y)) + saved.blocked.at(x, y), 255))
}

// What a table has for the saved square (x, y).
spec fn entry(saved: Summary, kind: Kind, x: Int, y: Int) -> Int {
  opaque

  claim 0 <= result <= 255,
    result == 0 or (-1 <= x < width_of(saved) and -1 <= y < height_of(saved))

  match kind {
    :weights => weight_entry(saved, x, y)
    :weights_of_four => min(
      weight_entry(saved, x, y)
        + weight_entry(saved, x + 1, y)
        + weight_entry(saved, x, y + 1)
        + weight_entry(saved, x + 1, y + 1),
      255,
    )
    :openness => if -1 <= x < width_of(saved) and -1 <= y < height_of(saved) {
      in_units(saved.grain, max(2 * Int(cells_in(saved.grain)) - saved.peaks.at(x + 1, y + 1), 0))
    } else {
      0
    }
  }
}

spec fn is_table(table: [u8], saved: Summary, kind: Kind) -> Bool {
  pitch = (width_of(saved) + border) * 8
  every at in 0..pitch, row: Size {
    byte_at(table, pitch, at, row) <= entry(saved, kind, at / 8 - border, row - border + at % 8)
  }
}

spec fn byte_in(word: u64, k: Int) -> u8 { u8.wrap(word >> (8 * k.floor_mod(8))) }

spec fn has_words(after: [u8], before: [u8], words: [u64; 8], at: Int, count: Int) -> Bool {
  count <= 8 and after.size == before.size and every i in 0..after.size {
    after[i]
      == if at <= i < at + count * 8 {
        byte_in(words[(i - at) / 8], (i - at) % 8)
      } else {
        before[i]
      }
  }
}

proof fn run_is_stacked(bytes: [u8], at: Int, top: u8, k: Int) {
  require 0 <= at <= bytes.size - 8, 0 <= k < 8
  claim byte_in((bytes.load_le64(at) <<% 8) | u64(top), k)
    == if k == 0 { top } else { bytes[at + k - 1] }
}

spec fn is_stacked(after: [u8], before: [u8], row: [u8], at: Int, pitch: Int, runs: Int) -> Bool {
  after.size == before.size
    and runs <= row.size
    and pitch >= 0
    and at + pitch + runs * 8 <= after.size
    and every i in 0..after.size {
      after[i]
        == if not at <= i < at + runs * 8 {
          before[i]
        } else if (i - at) % 8 == 0 {
          row[(i - at) / 8]
        } else {
          before[i + pitch - 1]
        }
    }
}

// The last few runs may be in the next row's border, where they're blank.
proof fn row_is_stacked(
  after: [u8],
  before: [u8],
  saved: Summary,
  kind: Kind,
  row: [u8],
  groups: Int,
  left: Int,
  y: Int,
) {
  spec pitch = (width_of(saved) + border) * 8
  spec start = (y + border) * pitch + (border + left) * 8

  require is_table(before, saved, kind),
    -1 <= left <= 0,
    -8 <= y < max_squares,
    left + groups * 8 <= width_of(saved) + 7
  require every x in 0..row.size { row[x] <= entry(saved, kind, x + left, y) }
  require is_stacked(after, before, row, start, pitch, groups * 8)

  claim is_table(after, saved, kind)

  prove every at in 0..pitch, other: Size {
    byte_at(after, pitch, at, other) <= entry(saved, kind, at / 8 - border, other - border + at % 8)
  } by {
    spec index = index_of(pitch, at, other)
    if start <= index < start + groups * 64 {
      prove index + pitch - 1 == index_of(pitch, at - 1, other + 1)
    }
  }
}

spec fn byte_or_zero(bytes: [u8], at: Int) -> Int {
  if 0 <= at < bytes.size { bytes[at] } else { 0 }
}

spec fn are_fours(sums: [u8], weights: [u8], pitch: Int) -> Bool {
  sums.size == weights.size and every i in 0..sums.size {
    sums[i]
      <= weights[i]
        + byte_or_zero(weights, i + 8)
        + byte_or_zero(weights, i + pitch)
        + byte_or_zero(weights, i + pitch + 8)
  }
}

// Reading on past the end of a row only finds the next one's border.
proof fn byte_is_an_entry(table: [u8], saved: Summary, kind: Kind, at: Int, row: Int) {
  spec pitch = (width_of(saved) + border) * 8

  require is_table(table, saved, kind), 0 <= at < pitch + 64, row >= 0, table.size <= 1 << 48

  claim byte_or_zero(table, row * pitch + at)
    <= entry(saved, kind, at / 8 - border, row - border + at % 8)

  tables.row_runs_on(table, pitch, at, row)
}

proof fn fours_are_a_table(fours: [u8], weights: [u8], saved: Summary) {
  spec pitch = (width_of(saved) + border) * 8

  require is_table(weights, saved, :weights),
    are_fours(fours, weights, pitch),
    weights.size <= 1 << 48

  claim is_table(fours, saved, :weights_of_four)

  prove every at in 0..pitch, row: Size {
    byte_at(fours, pitch, at, row)
      <= entry(saved, :weights_of_four, at / 8 - border, row - border + at % 8)
  } by {
    byte_is_an_entry(weights, saved, :weights, at + 8, row)
    byte_is_an_entry(weights, saved, :weights, at, row + 1)
    byte_is_an_entry(weights, saved, :weights, at + 8, row + 1)
  }
}
