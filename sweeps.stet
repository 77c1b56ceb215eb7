// Scores blocks of offsets, using the scores that it found just above and to the left.
//
// The score of a tidied sheet at (x, y), less those at (x - 1, y) and (x, y - 1), plus that at
// (x - 1, y - 1), only depends on the saved cells under its corners. So only the top and left edges
// of a run of blocks have to be scored cell by cell. The stray cells are then added on.

import ./ground { Band, Ground, max_side }
import ./outlines { Outline }
import ./sheets { Sheet }

// The scores of one block of offsets, row by row.
pub type Block = [[Int; 8]; 8]

// One layer of the saved map.
pub type Surface { sheet: Sheet, ground: Ground? }

pub fn Surface.of(take sheet: Sheet) -> Surface {
  ground = if fits_ground(sheet) { Ground.of(sheet) } else { none }
  Surface { sheet, ground }
}

fn fits_ground(sheet: Sheet) -> Bool { max(sheet.width, sheet.height) <= max_side }

// One layer of today's map after a turn.
pub type Scorer = plain(Sheet) | sweeping(Sweep)

// The scorer will be asked for runs that start at the blocks from `first` to `last`.
pub fn Scorer.new(saved: Surface, take today: Sheet, first: Int, last: Int) -> Scorer {
  if saved.ground is none or not fits_ground(today) { return :plain(today) }
  outline = Outline.of(today) else return :plain(today)
  columns = last - first + 8
  :sweeping(Sweep {
    outline,
    first,
    bottoms: List.filled(columns * 8, i32(0)),
    bottom_rows: List.filled(columns, none),
  })
}

// Adds the scores of a run of 8 blocks, from (x, y) to the right, for those that have a bit set in
// `wanted`. It may return false instead, if none of them has a score above `floor`.
pub fn Scorer.add_run(
  edit self,
  saved: Surface,
  x: Int,
  y: Int,
  wanted: u8,
  floor: Int,
  edit blocks: [Block; 8],
) -> Bool {
  match edit self {
    :plain(today) => {
      for column in 0..64 {
        if not has_block(wanted, column / 8) { continue }
        for row, score in saved.sheet.column_scores(today, x * 8 + column, y * 8) {
          blocks[column / 8][row][column % 8] += score
        }
      }

      true
    }
    :sweeping(sweep) => {
      ground = saved.ground else panic("a sweep has a ground")
      sweep.add_run(saved.sheet, ground, x, y, wanted, floor, edit blocks)
    }
  }
}

pub inline fn has_block(wanted: u8, block: Int) -> Bool { ((wanted >> block) & 1) == 1 }

// The scores here are those of the tidied sheet.
pub type Sweep {
  outline: Outline,

  // For each column of blocks from `first` on, the last row of scores of the latest block that was
  // scored, and which row of blocks that was in.
  first: Int,
  bottoms: List<i32>,
  bottom_rows: List<Int?>,

  // The block just after the latest run, and how much more each row's last score was than the one
  // above it.
  next: (Int, Int)? = none,
  rises: [i32; 8] = [0; 8],
}

simd fn Sweep.add_run(
  edit self,
  saved: Sheet,
  ground: Ground,
  x: Int,
  y: Int,
  wanted: u8,
  floor: Int,
  edit blocks: [Block; 8],
) -> Bool {
  (left, top, column) = (x * 8, y * 8, x - @first)
  is_joined = @next == (x, y)
  for block in 0..8 {
    if @bottom_rows[column + block] == y - 1 {
      @bottom_rows[column + block] = y
    } else if has_block(wanted, block) or (block == 0 and not is_joined) {
      scores = saved.row_scores(@outline.tidied, left + block * 8, top - 1)
      for k in 0..8 { @bottoms[(column + block) * 8 + k] = i32(scores[k]) }
      @bottom_rows[column + block] = y
    } else {
      @bottom_rows[column + block] = none
    }
  }

  var band: Band = [[0; 64]; 8]
  ground.add_differences(@outline.seen_corners, 1, left - 1, top - 1, edit band)
  ground.add_differences(@outline.blocked_corners, -2, left - 1, top - 1, edit band)
  if not is_joined {
    var above = @bottoms[column * 8]
    for row, score in saved.column_scores(@outline.tidied, left, top) {
      @rises[row] = i32(score) - above - band[row][0]
      above = i32(score)
    }
  }

  integrate(edit band, edit @rises, edit @bottoms[column * 8..][..64])
  @next = (x + 8, y)

  most_from_strays = 2 * @outline.specks.size + @outline.holes.size
  if highest(band, wanted) + most_from_strays <= floor { return false }
  ground.add_sums(@outline.specks, -2, left, top, edit band)
  ground.add_sums(@outline.holes, -1, left, top, edit band)
  if highest(band, wanted) <= floor { return false }
  for block in 0..8 {
    if not has_block(wanted, block) { continue }
    for row in 0..8 {
      for k in 0..8 { blocks[block][row][k] += Int(band[row][block * 8 + k]) }
    }
  }

  true
}

// Turns the band's second differences into scores. Where a bottom isn't known, the scores below it
// mean nothing, and may wrap.
inline fn integrate(edit band: Band, edit rises: [i32; 8], edit bottoms: [i32]) {
  require bottoms.size == 64

  for row in 0..8 {
    var carry = [rises[row]; 16]
    for part in 0..4 {
      var sums = [i32(0); 16]
      for k in 0..16 { sums[k] = band[row][part * 16 + k] }
      add_earlier<1>(edit sums)
      add_earlier<2>(edit sums)
      add_earlier<4>(edit sums)
      add_earlier<8>(edit sums)
      for k in 0..16 { sums[k] = sums[k] +% carry[k] }
      for k in 0..16 { carry[k] = sums[15] }
      for k in 0..16 { sums[k] = sums[k] +% bottoms[part * 16 + k] }
      for k in 0..16 { bottoms[part * 16 + k] = sums[k] }
      for k in 0..16 { band[row][part * 16 + k] = sums[k] }
    }

    rises[row] = carry[0]
  }
}

inline fn add_earlier<distance>(edit sums: [i32; 16]) {
  var earlier = [i32(0); 16]
  for k in 0..16 {
    earlier[k] = if k >= distance { sums[k - distance] } else { 0 }
  }

  for k in 0..16 { sums[k] = sums[k] +% earlier[k] }
}

inline fn highest(band: Band, wanted: u8) -> Int {
  var most = [i32.min_value(); 8]
  for block in 0..8 {
    if not has_block(wanted, block) { continue }
    for row in 0..8 {
      for k in 0..8 { most[k] = max(most[k], band[row][block * 8 + k]) }
    }
  }

  var top = most[0]
  for k in 0..8 { top = max(top, most[k]) }
  top
}
