// Finds where today's map fits on the saved one. Offsets are grouped into blocks of 8 by 8, and
// those into patches of 8 by 8 blocks. A block is only scored if its ceiling could matter.

import ./ceilings { Patch, Relief, Stencil, highest }
import ./geometry { Area, Coordinate, Placement, Turn }
import ./grid { FloorMap }
import ./overlaps { Profile, Reach, overlap, profiles_of }
import ./ranking { Fit, Margin, Ranking }
import ./sheets { Frame, Sheet }
import ./summaries { Summary }
import ./sweeps { Block, Scorer, Surface, has_block }

// The placements to try: each of `turns`, with today's cell (0, 0) at each cell of `offsets`.
pub data SearchRange {
  offsets: Area,
  turns: List<Turn> = [:zero, :quarter, :half, :three_quarters],
}

// What all four turns share.
type Scene {
  today: read FloorMap,
  today_summary: Summary,
  relief: Relief,
  floor: Surface,
  no_go: Surface?,

  // The most that forbidden cells can add to a score.
  no_go_bonus: Int,
}

// One direction of a pose. Here an offset is that of today's sheet on the saved one.
type Axis {
  profile: Profile,
  saved_blocks: Int,

  // The first and last offsets to try, and what to add to one to get the placement's coordinate.
  first: Int,
  last: Int,
  origin: Int,
}

// The first block of each patch. They're lined up so that maps of one size are in a patch's middle.
fn Axis.patch_starts(self) -> List<Int> {
  first = (@first.floor_div(8) + 4).floor_div(8) * 8 - 4
  List.filled_by((@last.floor_div(8) - first) / 8 + 1, i => first + i * 8)
}

// None of today's cells count in blocks that are out of range.
fn Axis.reach(self, first_block: Int, count: Int) -> Reach {
  first = max(first_block, @first.floor_div(8))
  last = min(first_block + count - 1, @last.floor_div(8))
  if first > last { return Reach { count: 0, overhang: 0 } }
  @profile.reach(@saved_blocks, first, last)
}

// A patch whose top left block is (x, y). The ceiling of a block that's been scored is 0.
data Candidate { x: Int, y: Int, ceilings: Patch }

// Today's map after one of the turns. Its stencil and sheets are made when they're first needed.
type Pose {
  turn: Turn,
  frame: Frame,
  across: Axis,
  down: Axis,
  stencil: Stencil? = none,
  floor: Scorer? = none,
  no_go: Scorer? = none,
  candidates: List<Candidate> = [],
}

// Ranks the placements in the range, apart from any that can't change the verdict.
pub fn rank(saved: FloorMap, today: FloorMap, range: SearchRange, margin: Margin) -> Ranking {
  var ranking = Ranking.new(margin)
  saved_area = saved.known_area() else return ranking
  today_area = today.known_area() else return ranking
  scene = Scene.new(saved, Frame.around(saved_area), today, Frame.around(today_area))
  var poses = poses_of(scene, saved_area, today_area, range)

  // The patches with nearly the most overlap probably hold the best placement. Once that's been
  // scored, most of the others can be ruled out by their overlap alone.
  most = poses.map(pose => pose.most_overlap()).max() else return ranking
  cutoff = most - most / 32 - 1
  for edit pose in poses { pose.add_candidates(scene, cutoff, Int.max_value(), 0) }
  if poses.max_by(pose => pose.highest_ceiling()) is not none {
    poses.sort_by(pose => -pose.highest_ceiling())
    poses[0].score_around_highest(scene, edit ranking)
  }

  for edit pose in poses {
    floor = ranking.score_to_beat()
    pose.add_candidates(scene, floor - scene.no_go_bonus, cutoff, floor)
    pose.score_the_rest(scene, edit ranking)
  }

  ranking
}

fn Scene.new(saved: FloorMap, saved_frame: Frame, today: FloorMap, today_frame: Frame) -> Scene {
  floor = Sheet.of(saved, :zero, saved_frame, :floor)
  relief = Relief.of(Summary.of(floor, :double))
  var no_go_bonus = today.count(:forbidden)
  if no_go_bonus > 0 { no_go_bonus = min(no_go_bonus, saved.count(:forbidden)) }
  no_go = if no_go_bonus > 0 {
    Surface.of(Sheet.of(saved, :zero, saved_frame, :no_go))
  } else {
    none
  }

  today_summary = Summary.of(Sheet.of(today, :zero, today_frame, :floor), :single)
  Scene { today, today_summary, relief, floor: Surface.of(floor), no_go, no_go_bonus }
}

fn poses_of(scene: Scene, saved_area: Area, today_area: Area, range: SearchRange) -> List<Pose> {
  saved = Frame.around(saved_area)
  var poses = List<Pose>()
  var (across, down) = profiles_of(scene.today_summary)
  for turn in Turn.all {
    if range.turns.has(turn)
        and overlapping(range.offsets, saved_area, today_area.turned(turn)) is some(offsets) {
      frame = Frame.around(today_area).turned(turn)
      (x, y) = (saved.left - frame.left, saved.top - frame.top)
      poses.push(Pose {
        turn,
        frame,
        across: Axis {
          profile: across,
          saved_blocks: saved.width / 8,
          first: offsets.left - x,
          last: offsets.right - x,
          origin: x,
        },
        down: Axis {
          profile: down,
          saved_blocks: saved.height / 8,
          first: offsets.top - y,
          last: offsets.bottom - y,
          origin: y,
        },
      })
    }

    (across, down) = (down.reversed(), across)
  }

  poses
}

fn Pose.most_overlap(self) -> Int {
  overlap(@across.best_reach(), @down.best_reach(), @across.profile.total())
}

fn Axis.best_reach(self) -> Reach {
  @patch_starts().map(start => @reach(start, 8)).max_by(reach => reach.count)
    else panic("an axis has a patch")
}

// Adds the patches whose overlap is more than `least` and at most `most`, and that have a ceiling
// above `floor`.
fn Pose.add_candidates(edit self, scene: Scene, least: Int, most: Int, floor: Int) {
  total = @across.profile.total()
  columns = @across.patch_starts().map(x => (x, @across.reach(x, 8)))
  for y in @down.patch_starts() {
    down = @down.reach(y, 8)
    if down.count <= least { continue }
    for (x, across) in columns {
      if not least < overlap(across, down, total) <= most { continue }
      var ceilings = @overlaps(x, y, scene.no_go_bonus)
      if highest(ceilings) <= floor { continue }
      if @stencil is none { @stencil = Stencil.of(scene.today_summary, @turn) }
      if @stencil is some(stencil) and scene.relief.lower(stencil, x, y, floor, edit ceilings) {
        @candidates.push(Candidate { x, y, ceilings })
      }
    }
  }
}

fn Pose.overlaps(self, x: Int, y: Int, bonus: Int) -> Patch {
  total = @across.profile.total()
  var patch: Patch = [[0; 8]; 8], across = [Reach { count: 0, overhang: 0 }; 8]
  for k in 0..8 { across[k] = @across.reach(x + k, 1) }
  for row in 0..8 {
    down = @down.reach(y + row, 1)
    for k in 0..8 { patch[row][k] = overlap(across[k], down, total) + bonus }
  }

  patch
}

fn Pose.highest_ceiling(self) -> Int {
  @candidates.map(candidate => highest(candidate.ceilings)).max() else 0
}

// Scores the most promising block and its neighbors, to get a good score to beat.
fn Pose.score_around_highest(edit self, scene: Scene, edit ranking: Ranking) {
  best = @candidates.find_max_by(candidate => highest(candidate.ceilings)) else return
  edit candidate = @candidates[best]
  top = highest(candidate.ceilings)
  at = List.filled_by(64, i => candidate.ceilings[i / 8][i % 8]).find(top) else return
  (x, y) = (candidate.x + at % 8, candidate.y + at / 8)
  @score_blocks(
    scene,
    (block_x, block_y, ceiling) => (block_x - x).abs() <= 1
      and (block_y - y).abs() <= 1
      and ceiling > top - top / 16,
    edit ranking,
  )
}

fn Pose.score_the_rest(edit self, scene: Scene, edit ranking: Ranking) {
  @score_blocks(scene, (_, _, _) => true, edit ranking)
}

// Goes through the blocks row by row, so that each can use the scores above it.
fn Pose.score_blocks(
  edit self,
  scene: Scene,
  is_wanted: fn(Int, Int, Int) -> Bool,
  edit ranking: Ranking,
) {
  floor = ranking.score_to_beat()
  var order = List.filled_by(@candidates.size, i => i)
  order.retain(i => highest(@candidates[i].ceilings) > floor)
  order.sort_by(i => (@candidates[i].y, @candidates[i].x))
  var columns = List<Int>(), start = 0
  while start < order.size {
    top = @candidates[order[start]].y
    end = start + order[start..].partition_point(i => @candidates[i].y == top)
    for row in 0..8 {
      columns.clear()
      least = ranking.score_to_beat()
      for i in order[start..end] {
        edit candidate = @candidates[i]
        for k in 0..8 {
          ceiling = candidate.ceilings[row][k]
          if ceiling > least and is_wanted(candidate.x + k, top + row, ceiling) {
            candidate.ceilings[row][k] = 0
            columns.push(candidate.x + k)
          }
        }
      }

      @score_row(scene, columns, top + row, edit ranking)
    }

    start = end
  }
}

// Scores the blocks at `columns`, which are in order, in runs of eight.
fn Pose.score_row(edit self, scene: Scene, columns: [Int], y: Int, edit ranking: Ranking) {
  var done = 0, next: Int? = none
  while done < columns.size {
    // A run that starts where the last one ended is quicker.
    x = if next is some(joined) and columns[done] < joined + 4 { joined } else { columns[done] }
    var wanted: u8 = 0
    while done < columns.size and columns[done] < x + 8 {
      wanted |= u8(1) << (columns[done] - x)
      done += 1
    }

    @score_run(scene, x, y, wanted, edit ranking)
    next = x + 8
  }
}

fn Pose.scorer(self, scene: Scene, saved: Surface, layer: sheets.Layer) -> Scorer {
  sheet = Sheet.of(scene.today, @turn, @frame, layer)
  Scorer.new(saved, sheet, @across.first.floor_div(8) - 8, @across.last.floor_div(8) + 8)
}

fn Pose.score_run(edit self, scene: Scene, x: Int, y: Int, wanted: u8, edit ranking: Ranking) {
  var blocks: [Block; 8] = [[[0; 8]; 8]; 8]
  if @floor is none { @floor = @scorer(scene, scene.floor, :floor) }
  edit floor = @floor else return
  if not floor.add_run(
    scene.floor,
    x,
    y,
    wanted,
    ranking.score_to_beat() - scene.no_go_bonus,
    edit blocks,
  ) {
    return
  }

  if scene.no_go is some(saved) {
    if @no_go is none { @no_go = @scorer(scene, saved, :no_go) }
    edit no_go = @no_go else return
    _ = no_go.add_run(saved, x, y, wanted, 0, edit blocks)
  }

  for block in 0..8 {
    if not has_block(wanted, block) or highest(blocks[block]) <= ranking.score_to_beat() {
      continue
    }

    left = (x + block) * 8
    for offset_y in max(y * 8, @down.first)..=min(y * 8 + 7, @down.last) {
      for offset_x in max(left, @across.first)..=min(left + 7, @across.last) {
        placement = Placement {
          turn: @turn,
          x: offset_x + @across.origin,
          y: offset_y + @down.origin,
        }

        ranking.offer(Fit { placement, score: blocks[block][offset_y - y * 8][offset_x - left] })
      }
    }
  }
}

// The offsets at which `moving` overlaps `fixed`. The others all score 0, so a range that's far
// larger than the maps costs nothing more.
fn overlapping(offsets: Area, fixed: Area, moving: Area) -> Area? {
  claim every x: Coordinate, y: Coordinate {
    (result is some(area) and area.has(x, y))
      == (offsets.has(x, y)
        and moving.left + x <= fixed.right
        and moving.right + x >= fixed.left
        and moving.top + y <= fixed.bottom
        and moving.bottom + y >= fixed.top)
  }

  left = max(offsets.left, fixed.left - moving.right)
  top = max(offsets.top, fixed.top - moving.bottom)
  right = min(offsets.right, fixed.right - moving.left)
  bottom = min(offsets.bottom, fixed.bottom - moving.top)
  if left > right or top > bottom { return none }
  Area { left, top, right, bottom }
}
