// Scores the blocks that are still candidates, and offers their placements to the pose's ranking.

part of search

type Scorers { floor: Scorer, no_go: Scorer? }

// Scores the most promising block, and its neighbors that are nearly as good, to get a high score
// to beat.
fn Pose.score_around_highest(edit self, scene: Scene) {
  best = @candidates.max_by(candidate => candidate.highest()) else return
  top = best.highest()
  at = best.blocks_above(top - 1).trailing_zeros()
  (x, y) = (best.x + at / 8, best.y + at % 8)
  @score_blocks(
    scene,
    top - top / 32,
    (column, row) => max((column - x).abs(), (row - y).abs()) <= 1,
  )
}

fn Pose.score_the_rest(edit self, scene: Scene) {
  @score_blocks(scene, @score_to_beat(), (_, _) => true)
}

// Goes row by row through the wanted blocks whose ceilings are above `floor`, so that each can use
// the scores above it.
fn Pose.score_blocks(edit self, scene: Scene, floor: Int, is_wanted: fn(Int, Int) -> Bool) {
  var left = List<(Int, u64)>()
  for i, candidate in @candidates {
    blocks = candidate.blocks_above(floor)
    if blocks != 0 { left.push((i, blocks)) }
  }

  left.sort_by(((i, _)) => (@candidates[i].y, @candidates[i].x))
  var columns = List<Int>(), start = 0
  while start < left.size {
    top = @candidates[left[start].0].y
    end = start + left[start..].partition_point(((i, _)) => @candidates[i].y == top)
    for row in 0..8 {
      columns.clear()
      least = @score_to_beat()
      for (i, blocks) in left[start..end] {
        edit candidate = @candidates[i]
        var in_row = (blocks >> row) & 0x0101_0101_0101_0101
        while in_row != 0 {
          column = in_row.trailing_zeros() / 8
          in_row = masks.clear_first_set_bit(in_row)
          if candidate.ceilings[column][row] > least
              and is_wanted(candidate.x + column, top + row) {
            candidate.ceilings[column][row] = 0
            columns.push(candidate.x + column)
          }
        }
      }

      @score_row(scene, columns, top + row)
    }

    start = end
  }
}

// Scores the blocks at `columns`, which are in order, in runs of eight.
fn Pose.score_row(edit self, scene: Scene, columns: [Int], y: Int) {
  var done = 0, next: Int? = none
  while done < columns.size {
    // A run that starts where the last one ended is quicker.
    x = if next is some(joined) and columns[done] < joined + 4 { joined } else { columns[done] }
    var wanted: u8 = 0
    while done < columns.size and columns[done] < x + 8 {
      wanted |= u8(1) << (columns[done] - x)
      done += 1
    }

    @score_run(scene, x, y, wanted)
    next = x + 8
  }
}

fn Pose.make_scorers(self, scene: Scene) -> Scorers {
  (first, last) =
    (@stance.across.spans[0].start, @stance.across.spans[@stance.across.spans.size - 1].start + 7)
  sheet = Sheet.of(scene.today, @stance.turn, @stance.frame, :floor)
  no_go = if scene.no_go is some(saved) {
    Scorer.new(saved, Sheet.of(scene.today, @stance.turn, @stance.frame, :no_go), first, last)
  } else {
    none
  }

  Scorers { floor: Scorer.new(scene.floor, sheet, first, last), no_go }
}

fn Pose.score_run(edit self, scene: Scene, x: Int, y: Int, wanted: u8) {
  if @scorers is none { @scorers = @make_scorers(scene) }
  floor = @score_to_beat()
  edit scorers = @scorers else panic("the scorers were just made")
  high = scorers.floor.run(scene.floor, x, y, wanted, floor - scene.no_go_bonus)
  if high == 0 { return }
  if scene.no_go is some(saved) and edit scorers.no_go is some(scorer) {
    _ = scorer.run(saved, x, y, high, -1)
  }

  for block in 0..8 {
    if not has_block(high, block) { continue }
    left = (x + block) * 8
    for offset_y in max(y * 8, @stance.down.first)..=min(y * 8 + 7, @stance.down.last) {
      for offset_x in max(left, @stance.across.first)..=min(left + 7, @stance.across.last) {
        (column, row) = (offset_x - x * 8, offset_y - y * 8)
        score = scorers.floor.score(column, row) + (scorers.no_go?.score(column, row) else 0)
        if score <= floor { continue }
        placement = Placement {
          turn: @stance.turn,
          x: offset_x + @stance.origin.0,
          y: offset_y + @stance.origin.1,
        }

        @ranking.offer(Fit { placement, score })
      }
    }
  }
}
