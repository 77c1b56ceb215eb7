// Finds where today's map fits on the saved one.

import ./ceilings { Blur }
import ./geometry { Area, Coordinate, Placement, Turn }
import ./grid { FloorMap }
import ./ranking { Fit, Margin, Ranking }
import ./scoring { Piece, batch, pieces_of, scores }

// The placements to try: each of `turns`, with today's cell (0, 0) at each cell of `offsets`.
pub data SearchRange {
  offsets: Area,
  turns: List<Turn> = [:zero, :quarter, :half, :three_quarters],
}

// Today's map after one of the turns, and the offsets to try it at.
type Pose { turn: Turn, pieces: List<Piece>, offsets: Area }

// A pose's offsets are split into coarse blocks, those into fine ones, and those into placements.
type Level = whole | coarse | fine

const coarse_side = 16
const fine_side = 4

// Some offsets of `poses[pose]`, none of which scores more than `ceiling`.
type Block { pose: Size, level: Level, offsets: Area, ceiling: Int }

// Ranks the placements in the range, apart from any that can't change the verdict. It keeps
// splitting the block that has the highest ceiling, until no block is left that could matter.
pub fn rank(saved: FloorMap, today: FloorMap, range: SearchRange, margin: Margin) -> Ranking {
  poses = poses_of(saved, today, range)
  fine_blur = Blur.new(saved).widened(fine_side)
  coarse_blur = fine_blur.widened(coarse_side)
  var ranking = Ranking.new(margin), blocks = Heap<Block>()
  for index, pose in poses {
    block = Block { pose: index, level: :whole, offsets: pose.offsets, ceiling: Int.max_value() }
    blocks.push(block, is_more_promising)
  }

  while blocks.pop(is_more_promising) is some(block) and block.ceiling > ranking.score_to_beat() {
    pose = poses[block.pose]
    match block.level {
      :whole => split(block, pose, :coarse, coarse_blur, edit blocks)
      :coarse => split(block, pose, :fine, fine_blur, edit blocks)
      :fine => score_each(block, pose, saved, edit ranking)
    }
  }

  ranking
}

fn is_more_promising(a: Block, b: Block) -> Bool { a.ceiling > b.ceiling }

// Adds the parts of `block` to `blocks`. They're as wide as the blur's groups.
fn split(block: Block, pose: Pose, level: Level, blur: Blur, edit blocks: Heap<Block>) {
  (whole, side) = (block.offsets, blur.side)
  for left in whole.left..=whole.right by side {
    right = min(left + side - 1, whole.right)
    for y in whole.top..=whole.bottom by side * batch {
      count = min(batch, (whole.bottom - y) / side + 1)
      ceilings = blur.ceilings(pose.pieces, left, y, count)
      for down in 0..count {
        top = y + down * side
        offsets = Area { left, top, right, bottom: min(top + side - 1, whole.bottom) }
        blocks.push(Block { ..block, level, offsets, ceiling: ceilings[down] }, is_more_promising)
      }
    }
  }
}

fn score_each(block: Block, pose: Pose, saved: FloorMap, edit ranking: Ranking) {
  offsets = block.offsets
  for x in offsets.left..=offsets.right {
    totals = scores(saved, pose.pieces, x, offsets.top, offsets.height())
    for down in 0..offsets.height() {
      placement = Placement { turn: pose.turn, x, y: offsets.top + down }
      ranking.offer(Fit { placement, score: totals[down] })
    }
  }
}

fn poses_of(saved: FloorMap, today: FloorMap, range: SearchRange) -> List<Pose> {
  saved_area = saved.known_area() else return []
  today_area = today.known_area() else return []
  Turn.all.filter_map(turn => {
    if not range.turns.has(turn) { return none }
    offsets = try overlapping(range.offsets, saved_area, today_area.turned(turn))
    Pose { turn, pieces: pieces_of(today, today_area, turn), offsets }
  })
}

// The offsets at which `moving` overlaps `fixed`. The others all score 0, so a range that's far
// larger than the maps costs nothing more.
fn overlapping(offsets: Area, fixed: Area, moving: Area) -> Area? {
  claim every x: Coordinate, y: Coordinate {
    (result is some(area) and area.has(x, y))
      == (offsets.has(x, y)
        and moving.left + x <= fixed.right
        and moving.right + x >= fixed.left
        and moving.top + y <= fixed.bottom
        and moving.bottom + y >= fixed.top)
  }

  left = max(offsets.left, fixed.left - moving.right)
  top = max(offsets.top, fixed.top - moving.bottom)
  right = min(offsets.right, fixed.right - moving.left)
  bottom = min(offsets.bottom, fixed.bottom - moving.top)
  if left > right or top > bottom { return none }
  Area { left, top, right, bottom }
}
