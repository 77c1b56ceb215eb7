// Scores blocks of offsets, using the scores that it found just above and to the left.
//
// The score of a tidied sheet at (x, y), less those at (x - 1, y) and (x, y - 1), plus that at
// (x - 1, y - 1), only depends on the saved cells under its corners. So only the top and left edges
// of a run of blocks have to be scored cell by cell. The stray cells are then added on.

part proofs/sweeping

import masks
import ./cells { Lane }
import ./ground { Band, Ground, Starts, group_size, is_wrapped, max_side, total_under }
import ./outlines { Outline }
import ./sheets { Sheet }

// A column or a row of blocks of offsets.
pub type Block = Int where -1_500_000_000 <= it <= 1_500_000_000

pub type Row = Int where 0 <= it < 8

// The saved map, ready to be scored on.
pub type Surface { pub readonly sheet: Sheet, ground: Ground? }
  claim if @ground is some(own) { own.sheet == @sheet }

pub fn Surface.of(take sheet: Sheet) -> Surface {
  claim result.sheet == old sheet

  ground = if fits_ground(sheet) { Ground.of(sheet) } else { none }
  Surface { sheet, ground }
}

fn fits_ground(sheet: Sheet) -> Bool { max(sheet.width, sheet.height) <= max_side }

// Today's map after a turn, and the scores of its latest run.
pub type Scorer = plain(Sheet, Box<[[Int; 8]; 64]>) | sweeping(Box<Sweep>)

pub spec fn Scorer.today(self) -> Sheet {
  match self {
    :plain(today, _) => today
    :sweeping(sweep) => sweep.value.outline.sheet
  }
}

// A sweep remembers scores, so it has to keep to one saved sheet.
pub spec fn Scorer.is_on(self, saved: Sheet) -> Bool {
  self is not :sweeping(sweep) or sweep.value.saved == saved
}

// The scorer will be asked for runs that start at the blocks from `first` to `last`.
pub fn Scorer.new(saved: Surface, take today: Sheet, first: Block, last: Block) -> Scorer {
  require first <= last
  claim result.today() == old today and result.is_on(saved.sheet)

  outline = if saved.ground is not none and fits_ground(today) { Outline.of(today) } else { none }
  columns = last - first + 8
  :sweeping(Box.of(Sweep {
    saved: proof_only(saved.sheet),
    outline: outline else return :plain(today, Box.of([[0; 8]; 64])),
    first,
    bottoms: Bottoms { scores: List.filled(columns * 8, i32(0)), rows: List.filled(columns, none) },
  }))
}

// Scores those of the 8 blocks from (x, y) to the right that have a bit set in `wanted`. The result
// has a bit for each of them that has a score above `threshold`, and only their scores may be read.
internal fn Scorer.run(
  edit self,
  saved: Surface,
  x: Block,
  y: Block,
  wanted: u8,
  threshold: Int,
) -> u8 {
  proved require @is_on(saved.sheet)
  claim @is_on(saved.sheet) and @today() == (old self).today()
  claim every column in 0..64, row in 0..8 {
    is_scored(
      @score(column, row),
      saved.sheet.score(@today(), x * 8 + column, y * 8 + row),
      column,
      wanted,
      result,
      threshold,
    )
  }

  match edit self {
    :plain(today, columns) =>
      run_plainly(saved.sheet, today, x, y, wanted, threshold, edit columns.value)
    :sweeping(sweep) => {
      ground = saved.ground else panic("a sweep has a ground")
      sweep.value.run(saved.sheet, ground, x, y, wanted, threshold)
    }
  }
}

// A wanted block is either `high`, and its scores were found, or none is above the threshold.
pub spec fn is_scored(
  found: Int,
  score: Int,
  column: Lane,
  wanted: u8,
  high: u8,
  threshold: Int,
) -> Bool {
  if has_block(high, column / 8) {
    has_block(wanted, column / 8) and found == score
  } else {
    not has_block(wanted, column / 8) or score <= threshold
  }
}

fn run_plainly(
  saved: Sheet,
  today: Sheet,
  x: Block,
  y: Block,
  wanted: u8,
  threshold: Int,
  edit columns: [[Int; 8]; 64],
) -> u8 {
  claim every column in 0..64, row in 0..8 {
    is_scored(
      columns[column][row],
      saved.score(today, x * 8 + column, y * 8 + row),
      column,
      wanted,
      result,
      threshold,
    )
  }

  var high: u8 = 0
  for column in 0..64 {
    invariant every block in 0..8 { has_block(wanted, block) or not has_block(high, block) }
    invariant every done in 0..column, row in 0..8 {
      if has_block(wanted, done / 8) {
        columns[done][row] == saved.score(today, x * 8 + done, y * 8 + row)
          and (has_block(high, done / 8) or columns[done][row] <= threshold)
      }
    }

    if not has_block(wanted, column / 8) { continue }
    columns[column] = saved.column_scores(today, x * 8 + column, y * 8)
    high = with_block(high, column / 8, columns[column].any(score => score > threshold))
  }

  high
}

// A score of the latest run, counting from its top left offset.
pub inline fn Scorer.score(self, column: Lane, row: Row) -> Int {
  match self {
    :plain(_, columns) => columns.value[column][row]
    :sweeping(sweep) => Int(sweep.band[row][column])
  }
}

pub inline fn has_block(wanted: u8, block: Row) -> Bool { ((wanted >> block) & 1) == 1 }

pub inline fn with_block(blocks: u8, block: Row, is_added: Bool) -> u8 {
  claim every other in 0..8 {
    has_block(result, other) == (has_block(blocks, other) or (is_added and other == block))
  }

  blocks | u8(Int(is_added) << block)
}

// For each column of blocks, the last row of scores of the latest block that was scored, and which
// row of blocks that was in.
type Bottoms { scores: List<i32>, rows: List<Int?> } where scores.size == 8 * rows.size

// The scores here are those of the tidied sheet.
pub type Sweep {
  saved: ProofOnly<Sheet>,
  outline: Outline,

  // These start at the column of blocks `first`.
  first: Block,
  bottoms: Bottoms,

  // The block just after the latest run, and how much more each row's last score was than the one
  // above it.
  next: (Int, Int)? = none,
  rises: [i32; 8] = [0; 8],

  band: Band = [[0; 64]; 8],
  starts: Starts = Starts {},
}
  claim every column in 0..@bottoms.rows.size {
    scores_on(@saved, @outline).has_bottom(@bottoms, @first, column, @bottoms.rows[column])
  }
  claim if @next is some((x, y)) {
    scores_on(@saved, @outline).has_rises(@rises, x * 8 - 1, y * 8)
  }

simd fn Sweep.run(
  edit self,
  saved: Sheet,
  ground: Ground,
  x: Block,
  y: Block,
  wanted: u8,
  threshold: Int,
) -> u8 {
  require 0 <= x - @first <= @bottoms.rows.size - 8
  require (x * 8).abs() < 2 * max_side, (y * 8).abs() < 2 * max_side
  proved require @saved == saved, ground.sheet == saved
  claim @saved == old @saved and @outline == old @outline
  claim every column in 0..64, row in 0..8 {
    is_scored(
      @band[row][column],
      saved.score(@outline.sheet, x * 8 + column, y * 8 + row),
      column,
      wanted,
      result,
      threshold,
    )
  }

  spec scores = scores_on(saved, @outline)
  (left, top, column) = (x * 8, y * 8, x - @first)
  is_joined = @next == (x, y)
  @bottoms.start_run(saved, @outline, @first, x, y, with_block(wanted, 0, not is_joined))
  find_differences(ground, @outline, left, top, edit @starts, edit @band)
  if not is_joined {
    find_rises(saved, @outline, left, top, @bottoms.scores[column * 8], @band, edit @rises)
  }

  integrate(
    proof_only(scores),
    left,
    top,
    edit @band,
    edit @rises,
    edit @bottoms.scores[column * 8..][..64],
  )
  @next = (x + 8, y)
  add_strays(ground, @outline, left, top, wanted, threshold, edit @starts, edit @band)
}

// Makes sure that each needed block of a run has the scores just above it.
inline fn Bottoms.start_run(
  edit self,
  saved: Sheet,
  outline: Outline,
  first: Block,
  x: Block,
  y: Block,
  needed: u8,
) {
  spec scores = scores_on(saved, outline)
  require 0 <= x - first <= @rows.size - 8
  proved require every column in 0..@rows.size {
    scores.has_bottom(self, first, column, @rows[column])
  }

  claim @rows.size == old @rows.size and scores.are_started(self, first, x, y, needed, 8)

  for block in 0..8 {
    invariant @rows.size == old @rows.size and scores.are_started(self, first, x, y, needed, block)

    column = x - first + block
    if @rows[column] == y - 1 {
      @rows[column] = y
    } else if has_block(needed, block) {
      above = saved.row_scores(outline.tidied, (x + block) * 8, y * 8 - 1)
      for k in 0..8 { @scores[column * 8 + k] = i32.wrap(above[k]) }
      @rows[column] = y
    } else {
      @rows[column] = none
    }
  }
}

// The offsets of a run, on sheets that fit a ground.
type Near = Int where -2 * max_side < it < 2 * max_side

inline fn find_differences(
  ground: Ground,
  outline: Outline,
  left: Near,
  top: Near,
  edit starts: Starts,
  edit band: Band,
) {
  claim every row in 0..8 {
    scores_on(ground.sheet, outline).has_differences(band[row], left, top + row)
  }

  for row in 0..8 {
    invariant every above in 0..row, k in 0..64 { band[above][k] == 0 }

    for k in 0..64 { band[row][k] = 0 }
  }

  ground.add_differences(outline.seen_corners, 1, left - 1, top - 1, edit starts, edit band)
  ground.add_differences(outline.blocked_corners, -2, left - 1, top - 1, edit starts, edit band)
  prove every row in 0..8, k in 0..64 {
    is_wrapped(band[row][k], scores_on(ground.sheet, outline).difference(left + k, top + row))
  } by {
    outlines.corners_give_differences(outline, ground.sheet, left - 1 + k, top - 1 + row)
  }
}

// Works out the rises just to the left of a run, from its first column and the score above that.
inline fn find_rises(
  saved: Sheet,
  outline: Outline,
  left: Near,
  top: Near,
  corner: i32,
  band: Band,
  edit rises: [i32; 8],
) {
  spec scores = scores_on(saved, outline)
  proved require is_wrapped(corner, scores.at(left, top - 1))
  proved require every row in 0..8 { scores.has_differences(band[row], left, top + row) }
  claim scores.has_rises(rises, left - 1, top)

  var above = corner
  for row, score in saved.column_scores(outline.tidied, left, top) {
    invariant is_wrapped(above, scores.at(left, top + row - 1))
    invariant every done in 0..row { is_wrapped(rises[done], scores.rise(left - 1, top + done)) }

    rises[row] = i32.wrap(score) -% above -% band[row][0]
    above = i32.wrap(score)
  }
}

// Turns the tidied sheet's scores into the whole sheet's, unless the run is ruled out first.
inline fn add_strays(
  ground: Ground,
  outline: Outline,
  left: Near,
  top: Near,
  wanted: u8,
  threshold: Int,
  edit starts: Starts,
  edit band: Band,
) -> u8 {
  spec run = Run { saved: ground.sheet, outline, left, top, wanted }
  proved require run.has_strays(band, 0, 0)
  claim every column in 0..64, row in 0..8 {
    is_scored(
      band[row][column],
      ground.sheet.score(outline.sheet, left + column, top + row),
      column,
      wanted,
      result,
      threshold,
    )
  }

  // A speck adds at most 2, and nearly always takes 2 off. So the run is often ruled out before
  // they've all been added.
  (specks, holes) = (outline.specks[..], outline.holes[..])
  proof strays_are_bounded(run, band, 0, 0)
  if blocks_above(band, wanted, threshold - 2 * specks.size - holes.size) == 0 { return 0 }
  ground.add_sums(holes, -1, left, top, edit starts, edit band)
  var done = 0
  loop {
    invariant 0 <= done <= specks.size
      and done % group_size == 0
      and run.has_strays(band, holes.size, done)
    decreases specks.size - done

    proof strays_are_bounded(run, band, holes.size, done)
    high = blocks_above(band, wanted, threshold - 2 * (specks.size - done))
    if high == 0 or done == specks.size { return high }
    end = min(done + 512, specks.size)
    spec before = band
    ground.add_sums(specks[done..end], -2, left, top, edit starts, edit band)
    proof specks_are_added(run, band, before, done, end)
    done = end
  }
}

// Turns the band's second differences into scores. Where a bottom isn't known, the scores below it
// mean nothing, and may wrap.
inline fn integrate(
  scores: ProofOnly<Scores>,
  left: Near,
  top: Near,
  edit band: Band,
  edit rises: [i32; 8],
  edit bottoms: [i32],
) {
  require bottoms.size == 64
  proved require scores.has_rises(rises, left - 1, top)
  proved require every row in 0..8 { scores.has_differences(band[row], left, top + row) }
  claim scores.has_rises(rises, left + 63, top)
  claim scores.are_integrated(band, bottoms, old bottoms, left, top, 8)

  for row in 0..8 {
    spec (differences, rise, above) = (band[row], rises[row], bottoms)
    integrate_row(edit band[row], edit rises[row], edit bottoms)
    prove every k in 0..65 {
      (Int(rise) + differences[..k].sum() - scores.rise(left + k - 1, top + row)) % (1 << 32) == 0
    } by {
      differences_add_up(scores, differences, rise, left, top + row, k)
    }

    prove every k in 0..64 {
      if is_wrapped(above[k], scores.at(left + k, top + row - 1)) {
        is_wrapped(bottoms[k], scores.at(left + k, top + row))
      }
    }
  }
}

inline fn integrate_row(edit row: [i32; 64], edit rise: i32, edit bottoms: [i32]) {
  require bottoms.size == 64
  claim is_wrapped(rise, old rise + (old row)[..64].sum())
  claim every k in 0..64 {
    row[k] == bottoms[k]
      and is_wrapped(row[k], Int((old bottoms)[k]) + old rise + (old row)[..k + 1].sum())
  }

  var carry = [rise; 16]
  for part in 0..4 {
    invariant every k in 0..16 { is_wrapped(carry[k], rise + (old row)[..part * 16].sum()) }

    var sums = [i32(0); 16]
    for k in 0..16 { sums[k] = row[part * 16 + k] }
    prove are_windows(sums, old row, part * 16, 1)
    add_earlier<1>(edit sums)
    add_earlier<2>(edit sums)
    add_earlier<4>(edit sums)
    add_earlier<8>(edit sums)
    prove are_windows(sums, old row, part * 16, 16)
    for k in 0..16 { sums[k] = sums[k] +% carry[k] }
    prove every k in 0..16 {
      is_wrapped(sums[k], rise + (old row)[..part * 16 + k + 1].sum())
    }

    for k in 0..16 { carry[k] = sums[15] }
    for k in 0..16 { sums[k] = sums[k] +% bottoms[part * 16 + k] }
    for k in 0..16 { bottoms[part * 16 + k] = sums[k] }
    for k in 0..16 { row[part * 16 + k] = sums[k] }
  }

  rise = carry[0]
}

inline fn add_earlier<distance>(edit sums: [i32; 16]) {
  claim every row: [i32; 64], first: Lane {
    if are_windows(old sums, row, first, distance) { are_windows(sums, row, first, 2 * distance) }
  }

  var earlier = [i32(0); 16]
  for k in 0..16 {
    earlier[k] = if k >= distance { sums[k - distance] } else { 0 }
  }

  for k in 0..16 { sums[k] = sums[k] +% earlier[k] }
}

inline fn blocks_above(band: Band, wanted: u8, threshold: Int) -> u8 {
  claim every block in 0..8 { has_block(wanted, block) or not has_block(result, block) }
  claim every column in 0..64, row in 0..8 {
    if has_block(wanted, column / 8) and band[row][column] > max(threshold, i32.min_value()) {
      has_block(result, column / 8)
    }
  }

  var most = copy band[0]
  for row in 1..8 {
    invariant every above in 0..row, k in 0..64 { band[above][k] <= most[k] }

    for k in 0..64 { most[k] = max(most[k], band[row][k]) }
  }

  least = i32(threshold.clamp(i32.min_value(), i32.max_value()))
  blocks_of(masks.bitmask_x64(k => most[k] > least)) & wanted
}

inline fn blocks_of(columns: u64) -> u8 {
  claim every column in 0..64 {
    if has_bit(columns, column) { has_block(result, column / 8) }
  }

  var blocks: u8 = 0
  for block in 0..8 {
    blocks |= u8(Int(u8.wrap(columns >> (8 * block)) != 0) << block)
  }

  blocks
}
