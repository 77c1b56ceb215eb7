// Counts how many of today's cells could land on the saved map at all, which is a first ceiling on
// the scores. It only needs the totals of today's columns and rows of blocks.

import ./summaries { Summary }

// Running totals of the cells that are clear or blocked, for each column or each row of blocks.
pub type Profile { totals: List<Int> }

// The profiles across and down.
pub simd fn profiles_of(today: Summary) -> (Profile, Profile) {
  var columns = List.filled(today.blocked.width, 0), rows = List<Int>()
  for y in 0..today.blocked.height {
    (not_clear, blocked) = (today.not_clear.row(y), today.blocked.row(y))
    var total = 0
    for x in 0..columns.size {
      seen = 64 - Int(not_clear[x]) + Int(blocked[x])
      columns[x] += seen
      total += seen
    }

    rows.push(total)
  }

  (Profile.of(columns), Profile.of(rows))
}

fn Profile.of(counts: [Int]) -> Profile {
  var totals = List.filled(counts.size + 1, 0)
  for i, count in counts { totals[i + 1] = totals[i] + count }
  Profile { totals }
}

pub fn Profile.reversed(self) -> Profile {
  Profile { totals: List.filled_by(@totals.size, i => @total() - @totals[@totals.size - 1 - i]) }
}

pub fn Profile.total(self) -> Int { @totals[@totals.size - 1] }

// Along one axis, `count` of today's cells may land on the saved map, and `overhang` lines of cells
// can't.
pub data Reach { count: Int, overhang: Int }

// The reach at the blocks of offsets from `first` to `last`, on a saved map of `length` blocks.
pub fn Profile.reach(self, length: Int, first: Int, last: Int) -> Reach {
  size = @totals.size - 1
  start = (-1 - last).clamp(0, size)
  end = (length - first).clamp(start, size)
  Reach { count: @totals[end] - @totals[start], overhang: (size - (end - start)) * 8 }
}

// The most that can overlap, of `total` cells. Those that overhang both ways have been taken off
// twice, and there can't be more of them than fit in that corner.
pub inline fn overlap(across: Reach, down: Reach, total: Int) -> Int {
  min(
    min(across.count, down.count),
    across.count + down.count - total + across.overhang * down.overhang,
  )
}
