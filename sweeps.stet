// Scores blocks of offsets, using the scores that it found just above and to the left.
//
// The score of a tidied sheet at (x, y), less those at (x - 1, y) and (x, y - 1), plus that at
// (x - 1, y - 1), only depends on the saved cells under its corners. So only the top and left edges
// of a run of blocks have to be scored cell by cell. The stray cells are then added on.

import masks
import ./ground { Band, Ground, Starts, max_side }
import ./outlines { Outline }
import ./sheets { Sheet }

// One layer of the saved map.
pub type Surface { pub readonly sheet: Sheet, ground: Ground? }

pub fn Surface.of(take sheet: Sheet) -> Surface {
  ground = if fits_ground(sheet) { Ground.of(sheet) } else { none }
  Surface { sheet, ground }
}

fn fits_ground(sheet: Sheet) -> Bool { max(sheet.width, sheet.height) <= max_side }

// One layer of today's map after a turn, and the scores of its latest run.
pub type Scorer = plain(Sheet, List<[Int; 8]>) | sweeping(Box<Sweep>)

// The scorer will be asked for runs that start at the blocks from `first` to `last`.
pub fn Scorer.new(saved: Surface, take today: Sheet, first: Int, last: Int) -> Scorer {
  if saved.ground is none or not fits_ground(today) {
    return :plain(today, List.filled(64, [0; 8]))
  }

  outline = Outline.of(today) else return :plain(today, List.filled(64, [0; 8]))
  columns = last - first + 8
  :sweeping(Box.of(Sweep {
    outline,
    first,
    bottoms: List.filled(columns * 8, i32(0)),
    bottom_rows: List.filled(columns, none),
  }))
}

// Scores those of the 8 blocks from (x, y) to the right that have a bit set in `wanted`. The result
// has a bit for each of them that has a score above `floor`, and only their scores may be read.
pub fn Scorer.run(edit self, saved: Surface, x: Int, y: Int, wanted: u8, floor: Int) -> u8 {
  match edit self {
    :plain(today, columns) => {
      var high: u8 = 0
      for column in 0..64 {
        if not has_block(wanted, column / 8) { continue }
        columns[column] = saved.sheet.column_scores(today, x * 8 + column, y * 8)
        if columns[column].any(score => score > floor) { high |= u8(1) << (column / 8) }
      }

      high
    }
    :sweeping(sweep) => {
      ground = saved.ground else panic("a sweep has a ground")
      sweep.value.run(saved.sheet, ground, x, y, wanted, floor)
    }
  }
}

// A score of the latest run, counting from its top left offset.
pub inline fn Scorer.score(self, column: Int, row: Int) -> Int {
  match self {
    :plain(_, columns) => columns[column][row]
    :sweeping(sweep) => Int(sweep.band[row][column])
  }
}

pub inline fn has_block(wanted: u8, block: Int) -> Bool { ((wanted >> block) & 1) == 1 }

// The scores here are those of the tidied sheet.
pub type Sweep {
  outline: Outline,

  // For each column of blocks from `first` on, the last row of scores of the latest block that was
  // scored, and which row of blocks that was in.
  first: Int,
  bottoms: List<i32>,
  bottom_rows: List<Int?>,

  // The block just after the latest run, and how much more each row's last score was than the one
  // above it.
  next: (Int, Int)? = none,
  rises: [i32; 8] = [0; 8],

  band: Band = [[0; 64]; 8],
  starts: Starts = Starts {},
}

simd fn Sweep.run(
  edit self,
  saved: Sheet,
  ground: Ground,
  x: Int,
  y: Int,
  wanted: u8,
  floor: Int,
) -> u8 {
  (left, top, column) = (x * 8, y * 8, x - @first)
  is_joined = @next == (x, y)
  for block in 0..8 {
    if @bottom_rows[column + block] == y - 1 {
      @bottom_rows[column + block] = y
    } else if has_block(wanted, block) or (block == 0 and not is_joined) {
      scores = saved.row_scores(@outline.tidied, left + block * 8, top - 1)
      for k in 0..8 { @bottoms[(column + block) * 8 + k] = i32(scores[k]) }
      @bottom_rows[column + block] = y
    } else {
      @bottom_rows[column + block] = none
    }
  }

  for row in 0..8 {
    for k in 0..64 { @band[row][k] = 0 }
  }

  ground.add_differences(@outline.seen_corners, 1, left - 1, top - 1, edit @starts, edit @band)
  ground.add_differences(@outline.blocked_corners, -2, left - 1, top - 1, edit @starts, edit @band)
  if not is_joined {
    var above = @bottoms[column * 8]
    for row, score in saved.column_scores(@outline.tidied, left, top) {
      @rises[row] = i32(score) - above - @band[row][0]
      above = i32(score)
    }
  }

  integrate(edit @band, edit @rises, edit @bottoms[column * 8..][..64])
  @next = (x + 8, y)

  // A speck adds at most 2, and nearly always takes 2 off. So the run is often ruled out before
  // they've all been added.
  if blocks_above(@band, wanted, floor - 2 * @outline.specks.size - @outline.holes.size) == 0 {
    return 0
  }

  ground.add_sums(@outline.holes, -1, left, top, edit @starts, edit @band)
  var specks = @outline.specks[..]
  loop {
    high = blocks_above(@band, wanted, floor - 2 * specks.size)
    if high == 0 or specks.is_empty() { return high }
    count = min(specks.size, 512)
    ground.add_sums(specks[..count], -2, left, top, edit @starts, edit @band)
    specks = specks[count..]
  }
}

// Turns the band's second differences into scores. Where a bottom isn't known, the scores below it
// mean nothing, and may wrap.
inline fn integrate(edit band: Band, edit rises: [i32; 8], edit bottoms: [i32]) {
  require bottoms.size == 64

  for row in 0..8 {
    var carry = [rises[row]; 16]
    for part in 0..4 {
      var sums = [i32(0); 16]
      for k in 0..16 { sums[k] = band[row][part * 16 + k] }
      add_earlier<1>(edit sums)
      add_earlier<2>(edit sums)
      add_earlier<4>(edit sums)
      add_earlier<8>(edit sums)
      for k in 0..16 { sums[k] = sums[k] +% carry[k] }
      for k in 0..16 { carry[k] = sums[15] }
      for k in 0..16 { sums[k] = sums[k] +% bottoms[part * 16 + k] }
      for k in 0..16 { bottoms[part * 16 + k] = sums[k] }
      for k in 0..16 { band[row][part * 16 + k] = sums[k] }
    }

    rises[row] = carry[0]
  }
}

inline fn add_earlier<distance>(edit sums: [i32; 16]) {
  var earlier = [i32(0); 16]
  for k in 0..16 {
    earlier[k] = if k >= distance { sums[k - distance] } else { 0 }
  }

  for k in 0..16 { sums[k] = sums[k] +% earlier[k] }
}

inline fn blocks_above(band: Band, wanted: u8, floor: Int) -> u8 {
  var most = copy band[0]
  for row in 1..8 {
    for k in 0..64 { most[k] = max(most[k], band[row][k]) }
  }

  least = i32(floor.clamp(i32.min_value(), i32.max_value()))
  columns = masks.bitmask_x64(k => most[k] > least)
  var blocks: u8 = 0
  for block in 0..8 {
    blocks |= u8(Int(u8.wrap(columns >> (8 * block)) != 0) << block)
  }

  blocks & wanted
}
