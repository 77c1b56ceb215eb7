// Counts how many of today's cells could land on the saved map at all, which is a first ceiling on
// the scores. It only needs the totals of today's columns and rows of blocks.

part proofs/reaches

import ./ceilings { Ceilings }
import ./geometry { Turn, max_coordinate }
import ./proofs/sums { Rect, rect, sum_over }
import ./proofs/views { View }
import ./sheets { Sheet, Shift, Side }
import ./summaries { Summary, marked, marks_in }

// Running totals of the cells that are clear or blocked, for each column or each row of blocks.
pub type Profile { pub readonly bearing: ProofOnly<Bearing>, totals: List<Size> }
  where 1 <= totals.size <= max_coordinate / 4 + 2
  claim @totals.size == @bearing.blocks() + 1
  claim every i in 0..@totals.size { @totals[i] == @bearing.seen_between(0, i) }

// The profiles across and down.
internal simd fn profiles_of(today: Summary) -> (Profile, Profile) {
  proved require today.grain == :coarse
  claim result.0.bearing == across_of(today.sheet, :zero)
    and result.1.bearing == down_of(today.sheet, :zero)

  spec sheet = today.sheet
  (width, height) = (today.blocked.width, today.blocked.height)
  var columns = List.filled(width, 0), rows = List<Int>()
  for y in 0..height {
    invariant rows.size == y and every above in 0..y {
      rows[above] == seen_in(sheet, rect(0, 8 * above, 8 * width, 8))
    }

    (not_clear, blocked) = (today.not_clear.row(y), today.blocked.row(y))
    var total = 0
    for x in 0..width {
      invariant columns.size == width and total == seen_in(sheet, rect(0, 8 * y, 8 * x, 8))
      invariant every i in 0..width {
        columns[i] == seen_in(sheet, rect(8 * i, 0, 8, 8 * y + if i < x { 8 } else { 0 }))
      }

      seen = 64 - Int(not_clear[x]) + Int(blocked[x])
      proof block_is_seen(sheet, x, y)
      columns[x] += seen
      total += seen
    }

    rows.push(total)
  }

  (
    Profile.of(proof_only(across_of(sheet, :zero)), columns),
    Profile.of(proof_only(down_of(sheet, :zero)), rows),
  )
}

fn Profile.of(bearing: ProofOnly<Bearing>, counts: [Int]) -> Profile {
  proved require counts.size == bearing.blocks()
  proved require every i in 0..counts.size {
    counts[i] == seen_in(bearing.sheet, bearing.band(i, i + 1))
  }

  claim result.bearing == bearing

  var totals = List.filled(counts.size + 1, Size(0))
  for i, count in counts {
    proof bands_join(bearing, 0, i, i + 1)
    totals[i + 1] = totals[i] + count
  }

  Profile { bearing, totals }
}

pub fn Profile.reversed(self) -> Profile {
  claim result.bearing == @bearing.reversed()

  last = @totals.size - 1
  totals = List.filled_by(@totals.size, i => Size(@totals[last] - @totals[last - i]))
  prove every i in 0..last + 1 { totals[i] == @bearing.reversed().seen_between(0, i) } by {
    bands_join(@bearing, 0, last - i, last)
  }

  Profile { bearing: proof_only(@bearing.reversed()), totals }
}

// A frame is at most a block longer than the longest area.
pub type Length = Int where 0 <= it <= 2 * max_coordinate + 8

// Along one axis, `count` of today's cells may land on the saved map, and `overhang` lines of cells
// can't.
pub data Reach { count: Size, overhang: Length }

// The reach at the blocks of offsets from `first` to `last`, on a saved map of `length` blocks.
fn Profile.reach(self, length: Shift, first: Shift, last: Shift) -> Reach {
  claim result.is_for(@bearing, length, first, last)

  size = @totals.size - 1
  start = (-1 - last).clamp(0, size)
  end = (length - first).clamp(start, size)
  proof bands_join(@bearing, 0, start, end)
  Reach { count: @totals[end] - @totals[start], overhang: (size - (end - start)) * 8 }
}

// Eight blocks of offsets from `start` on, with the reach of them all and of each.
pub data Span { start: Start, reach: Reach, counts: [Size; 8], overhangs: [Length; 8] }

// An offset at which two sheets overlap, and a block that's near one.
pub type Offset = Int where -9 * max_coordinate <= it <= 9 * max_coordinate
pub type Start = Int where -1_200_000_000 <= it <= 1_200_000_000

pub inline fn Span.reach_of(self, block: Int) -> Reach {
  require 0 <= block < 8

  Reach { count: @counts[block], overhang: @overhangs[block] }
}

// The offsets from `first` to `last` in one direction, and the `total` of today's cells.
pub type Axis {
  pub readonly bearing: ProofOnly<Bearing>,
  pub readonly saved_length: Side,
  pub readonly first: Offset,
  pub readonly last: Offset,
  pub readonly total: Size,
  pub readonly spans: List<Span>,
} where first <= last and spans.size > 0
  claim @total == seen_in(@bearing.sheet, @bearing.sheet.cells())
  claim @spans.size == span_index(@first, @last.floor_div(8)) + 1
  claim every i in 0..@spans.size {
    @spans[i].start == first_start(@first) + 8 * i
      and @spans[i].is_for(@bearing, @saved_length, @first, @last)
  }

// Spans are lined up so that two maps of one size fit in the middle of one.
pub inline fn first_start(first: Offset) -> Start { (first.floor_div(8) + 4).floor_div(8) * 8 - 4 }

// Which span has the block, on an axis that starts at the offset `first`.
pub spec fn span_index(first: Offset, block: Int) -> Int {
  (block - first_start(first)).floor_div(8)
}

pub fn Axis.new(profile: Profile, saved_length: Side, first: Offset, last: Offset) -> Axis {
  require first <= last
  claim result.bearing == profile.bearing and result.saved_length == saved_length
  claim result.first == first and result.last == last

  count = (last.floor_div(8) - first_start(first)) / 8 + 1
  spans =
    List.filled_by(count, i => profile.span(saved_length, first, last, first_start(first) + 8 * i))
  Axis {
    bearing: profile.bearing,
    saved_length,
    first,
    last,
    total: profile.totals[profile.totals.size - 1],
    spans,
  }
}

fn Profile.span(self, saved_length: Side, first: Offset, last: Offset, start: Start) -> Span {
  claim result.start == start and result.is_for(@bearing, saved_length, first, last)

  (from, to) = (max(start, first.floor_div(8)), min(start + 7, last.floor_div(8)))
  var span = Span {
    start,
    reach: @reach(saved_length / 8, from, to),
    counts: [0; 8],
    overhangs: [0; 8],
  }

  for block in from..to + 1 {
    reach = @reach(saved_length / 8, block, block)
    (span.counts[block - start], span.overhangs[block - start]) = (reach.count, reach.overhang)
  }

  span
}

// The span that has the block.
pub inline fn Axis.span_at(self, block: Start) -> read Span {
  @spans[(block - first_start(@first)).floor_div(8)]
}

pub fn Axis.best_reach(self) -> Reach {
  var best = @spans[0].reach
  for span in @spans {
    if span.reach.count > best.count { best = span.reach }
  }

  best
}

// The overlap of each block in a patch.
pub simd fn overlaps_in(across: Span, down: Span, total: Size) -> Ceilings {
  claim every column in 0..8, row in 0..8 {
    result[column][row] == overlap(across.reach_of(column), down.reach_of(row), total)
  }

  var ceilings: Ceilings = [[0; 8]; 8]
  for column in 0..8 {
    for k in 0..8 {
      ceilings[column][k] = overlap(across.reach_of(column), down.reach_of(k), total)
    }
  }

  ceilings
}

// The most that can overlap, of `total` cells. Those that overhang both ways have been taken off
// twice, and there can't be more of them than fit in that corner.
pub inline fn overlap(across: Reach, down: Reach, total: Size) -> Int {
  min(
    min(across.count, down.count),
    across.count + down.count - total + across.overhang * down.overhang,
  )
}
