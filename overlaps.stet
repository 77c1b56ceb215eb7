// Counts how many of today's cells could land on the saved map at all, which is a first ceiling on
// the scores. It only needs the totals of today's columns and rows of blocks.

import ./ceilings { Patch }
import ./geometry { max_coordinate }
import ./summaries { Summary }

// Running totals of the cells that are clear or blocked, for each column or each row of blocks.
pub type Profile { totals: List<Int> }

// The profiles across and down.
pub simd fn profiles_of(today: Summary) -> (Profile, Profile) {
  var columns = List.filled(today.blocked.pitch, 0), rows = List<Int>()
  for y in 0..today.blocked.height {
    (not_clear, blocked) = (today.not_clear.row(y), today.blocked.row(y))
    var total = 0
    for x, edit column in columns[..not_clear.size] {
      seen = 64 - Int(not_clear[x]) + Int(blocked[x])
      column += seen
      total += seen
    }

    rows.push(total)
  }

  (Profile.of(columns[..today.blocked.width]), Profile.of(rows))
}

fn Profile.of(counts: [Int]) -> Profile {
  var totals = List.filled(counts.size + 1, 0)
  for i, count in counts { totals[i + 1] = totals[i] + count }
  Profile { totals }
}

pub fn Profile.reversed(self) -> Profile {
  Profile { totals: List.filled_by(@totals.size, i => @total() - @totals[@totals.size - 1 - i]) }
}

fn Profile.total(self) -> Int { @totals[@totals.size - 1] }

// A frame is at most a block longer than the longest area.
pub type Length = Int where 0 <= it <= 2 * max_coordinate + 8

// Along one axis, `count` of today's cells may land on the saved map, and `overhang` lines of cells
// can't.
pub data Reach { count: Size, overhang: Length }

// The reach at the blocks of offsets from `first` to `last`, on a saved map of `length` blocks.
fn Profile.reach(self, length: Int, first: Int, last: Int) -> Reach {
  size = @totals.size - 1
  start = (-1 - last).clamp(0, size)
  end = (length - first).clamp(start, size)
  Reach { count: @totals[end] - @totals[start], overhang: (size - (end - start)) * 8 }
}

// Eight blocks of offsets from `start` on, with the reach of them all and of each.
pub data Span { start: Int, reach: Reach, counts: [Size; 8], overhangs: [Length; 8] }

// The offsets from `first` to `last` in one direction, and the `total` of today's cells.
pub data Axis { first: Int, last: Int, total: Int, spans: List<Span> }

pub fn Axis.new(profile: Profile, saved_length: Int, first: Int, last: Int) -> Axis {
  (first_block, last_block, length) = (first.floor_div(8), last.floor_div(8), saved_length / 8)

  // Spans are lined up so that two maps of one size fit in the middle of one.
  var spans = List<Span>()
  for start in (first_block + 4).floor_div(8) * 8 - 4..=last_block by 8 {
    (from, to) = (max(start, first_block), min(start + 7, last_block))
    var span = Span {
      start,
      reach: profile.reach(length, from, to),
      counts: [0; 8],
      overhangs: [0; 8],
    }

    for block in from..=to {
      reach = profile.reach(length, block, block)
      (span.counts[block - start], span.overhangs[block - start]) = (reach.count, reach.overhang)
    }

    spans.push(span)
  }

  Axis { first, last, total: profile.total(), spans }
}

pub fn Axis.span_at(self, start: Int) -> read Span { @spans[(start - @spans[0].start) / 8] }

pub fn Axis.best_reach(self) -> Reach {
  @spans.max_by(span => span.reach.count)?.reach else panic("an axis has a span")
}

// The overlap of each block in a patch, plus `bonus`.
pub simd fn overlaps_in(across: Span, down: Span, total: Size, bonus: Size) -> Patch {
  var patch: Patch = [[0; 8]; 8]
  for column in 0..8 {
    ours = Reach { count: across.counts[column], overhang: across.overhangs[column] }
    for k in 0..8 {
      patch[column][k] =
        overlap(ours, Reach { count: down.counts[k], overhang: down.overhangs[k] }, total) + bonus
    }
  }

  patch
}

// The most that can overlap, of `total` cells. Those that overhang both ways have been taken off
// twice, and there can't be more of them than fit in that corner.
pub inline fn overlap(across: Reach, down: Reach, total: Size) -> Int {
  min(
    min(across.count, down.count),
    across.count + down.count - total + across.overhang * down.overhang,
  )
}
