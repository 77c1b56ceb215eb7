// Scores the blocks that are left in a pose's patches, and offers their placements to its ranking.

part of search

// Scores the most promising block, and its neighbors that are nearly as good, to get a high score
// to beat.
fn Pose.score_around_highest(edit self, scene: Scene, cutoff: ProofOnly<Int>) {
  proved require @is_ready(scene, cutoff)
  claim @is_ready(scene, cutoff) and @follows(old self)

  best = @patches.max_by(patch => patch.highest()) else return
  top = best.highest()
  at = best.blocks_above(top - 1).trailing_zeros()
  @score_blocks(scene, top - top / 32, around: (best.x + at / 8, best.y + at % 8))
}

fn Pose.score_the_rest(edit self, scene: Scene) {
  proved require @is_sound(scene)
  claim @is_sound(scene) and @follows(old self)
  claim every placement: Placement {
    if @stance.has(placement) and @stance.is_pending(scene, old @patches, placement) {
      @is_settled(scene, placement)
    }
  }

  @score_blocks(scene, @score_to_beat(), around: none)
}

// Goes row by row through the blocks whose ceilings are above `threshold`, so that each can use the
// scores above it. With `around`, it only takes that block and its neighbors.
fn Pose.score_blocks(edit self, scene: Scene, threshold: Int, around: (Block, Block)?) {
  proved require @is_sound(scene)
  claim @is_sound(scene) and @follows(old self) and @loses_nothing(scene, old @patches)
  claim around is not none
    or every patch in @patches { patch.is_under(max(threshold, @score_to_beat()), 8) }

  order = in_order(@patches, threshold)
  var columns = List<Block>(), start = 0
  while start < order.size {
    // A block only leaves its patch once its placements have been ranked.
    invariant @is_sound(scene) and @follows(old self) and @loses_nothing(scene, old @patches)
    invariant around is not none or every i in 0..@patches.size {
      order[start..].has(i) or @patches[i].is_under(max(threshold, @score_to_beat()), 8)
    }

    decreases order.size - start

    top = @patches[order[start]].y
    var end = start + 1
    while end < order.size and @patches[order[end]].y == top { end += 1 }

    for row in 0..8 {
      invariant around is not none or every i in 0..@patches.size {
        order[end..].has(i)
          or @patches[i].is_under(
            max(threshold, @score_to_beat()),
            if order[start..end].has(i) { row } else { 8 },
          )
      }

      spec before = self
      take_row(
        edit @patches,
        order[start..end],
        top,
        row,
        max(threshold, @score_to_beat()),
        around,
        edit columns,
      )
      @score_row(scene, columns, top + row)
      proof taken_row_is_settled(scene, self, before, old @patches, columns, top + row)
    }

    start = end
  }
}

// The positions of the patches that have a ceiling above `threshold`, row by row.
fn in_order(patches: [Patch], threshold: Int) -> List<Size> {
  claim every i in 0..patches.size { result.has(i) or patches[i].is_under(threshold, 8) }

  var order = List<Size>()
  for at, patch in patches {
    if patch.highest() > threshold { order.push(at) }
  }

  order.sort_by(i => (patches[i].y, patches[i].x))
  order
}

// Lists the wanted blocks that are above `least` in one row of the chosen patches, and marks
// them as scored.
fn take_row(
  edit patches: [Patch],
  chosen: [Size],
  top: Start,
  row: Row,
  least: Int,
  around: (Block, Block)?,
  edit columns: List<Block>,
) {
  proved require least >= 0, every i in chosen { i < patches.size and patches[i].y == top }
  claim every i in 0..patches.size {
    patches[i].is_taken_from((old patches)[i], columns, top + row)
  }

  claim around is not none or every i in chosen {
    every column in 0..8 { patches[i].ceilings[column][row] <= least }
  }

  columns.clear()
  for at in chosen { patches[at].take_row(row, least, around, edit columns) }
}

inline fn Patch.take_row(
  edit self,
  row: Row,
  least: Int,
  around: (Block, Block)?,
  edit columns: List<Block>,
) {
  proved require least >= 0
  claim @is_taken_from(old self, columns, @y + row)
    and every column in old columns { columns.has(column) }
  claim around is not none or every column in 0..8 { @ceilings[column][row] <= least }

  for column in 0..8 {
    if @ceilings[column][row] <= least { continue }
    if around is some((x, y)) and max((@x + column - x).abs(), (@y + row - y).abs()) > 1 {
      continue
    }

    @ceilings[column][row] = 0
    columns.push(@x + column)
  }
}

// Scores the blocks at `columns`, which are in order, in runs of eight.
fn Pose.score_row(edit self, scene: Scene, columns: [Block], y: Block) {
  proved require @is_sound(scene)
  claim @is_sound(scene) and @follows(old self) and @patches == old @patches
  claim every column in columns { @has_settled(scene, column, y) }

  var done = 0, next: Block? = none
  while done < columns.size {
    decreases columns.size - done

    // A run that starts where the last one ended is quicker.
    x = if next is some(joined) and columns[done] < joined + 4 { joined } else { columns[done] }
    spec first = done
    var wanted: u8 = 0
    while done < columns.size and columns[done] < x + 8 {
      invariant every i in first..done {
        0 <= columns[i] - x < 8 and has_block(wanted, columns[i] - x)
      }

      wanted = with_block(wanted, columns[done] - x, true)
      done += 1
    }

    @score_run(scene, x, y, wanted)
    next = x + 8
  }
}

fn Stance.new_scorer(self, scene: Scene) -> Scorer {
  proved require @is_in(scene)
  claim @is_scored_by(scene, result)

  (first, last) = (overlaps.first_start(@across.first), @across.last.floor_div(8) + 7)
  proof turned_frame_holds(scene.today_frame, scene.today, @turn)
  Scorer.new(scene.surface, Sheet.of(scene.today, @turn, @frame), first, last)
}

fn Pose.score_run(edit self, scene: Scene, x: Block, y: Block, wanted: u8) {
  proved require @is_sound(scene)
  claim @is_sound(scene) and @follows(old self) and @patches == old @patches
  claim every block in 0..8 {
    if has_block(wanted, block) { @has_settled(scene, x + block, y) }
  }

  if @scorer is none { @scorer = @stance.new_scorer(scene) }
  threshold = @score_to_beat()
  edit scorer = @scorer else panic("the scorer was just made")
  high = scorer.run(scene.surface, x, y, wanted, threshold)
  proof run_scores_placements(scene, @stance, scorer, x, y, wanted, high, threshold)
  for block in 0..8 {
    // In the wanted blocks so far, each placement has been offered or is too low to matter.
    invariant scene.search().has_true_fits(@ranking) and @ranking.follows(old @ranking)
    invariant every done in 0..block {
      if has_block(wanted, done) {
        @stance.is_offered_up_to(scene, @ranking, threshold, x + done, y, 8 * (x + done), 8 * y + 8)
      }
    }

    if not has_block(high, block) { continue }
    @stance.offer_block(scene, scorer, x, y, block, threshold, edit @ranking)
  }
}

// Offers the placements in one block of the scorer's latest run that are above `threshold`.
inline fn Stance.offer_block(
  self,
  scene: Scene,
  scorer: Scorer,
  x: Block,
  y: Block,
  block: Row,
  threshold: Int,
  edit ranking: Ranking,
) {
  proved require @is_in_range(scene), scene.search().has_true_fits(ranking)
  proved require every placement: Placement {
    if @has(placement) and @column_of(placement) == x + block and @row_of(placement) == y {
      scorer.score(@x_of(placement) - x * 8, @y_of(placement) - y * 8) == scene.score(placement)
    }
  }

  claim scene.search().has_true_fits(ranking) and ranking.follows(old ranking)
  claim @is_offered_up_to(scene, ranking, threshold, x + block, y, 8 * (x + block), 8 * y + 8)

  left = (x + block) * 8
  for offset_y in max(y * 8, @down.first)..min(y * 8 + 7, @down.last) + 1 {
    invariant scene.search().has_true_fits(ranking) and ranking.follows(old ranking)

    for offset_x in max(left, @across.first)..min(left + 7, @across.last) + 1 {
      invariant scene.search().has_true_fits(ranking) and ranking.follows(old ranking)
      invariant @is_offered_up_to(scene, ranking, threshold, x + block, y, offset_x, offset_y)

      score = scorer.score(offset_x - x * 8, offset_y - y * 8)
      if score <= threshold { continue }
      placement = Placement { turn: @turn, x: offset_x + @origin.0, y: offset_y + @origin.1 }
      ranking.offer(Fit { placement, score })
    }
  }
}
