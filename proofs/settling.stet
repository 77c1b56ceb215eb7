// Why scoring a patch's blocks settles their placements.

part of search

spec fn Stance.is_in_range(self, scene: Scene) -> Bool {
  every placement: Placement {
    if @has(placement) { scene.range.has(placement) }
  }
}

spec fn Stance.is_scored_by(self, scene: Scene, scorer: Scorer) -> Bool {
  scorer.is_on(scene.surface.sheet) and scorer.today().is_of(scene.today, @turn, @frame)
}

// What `Scorer.run` says of the sheets' offsets holds of the maps' placements.
proof fn run_scores_placements(
  scene: Scene,
  stance: Stance,
  scorer: Scorer,
  x: Int,
  y: Int,
  wanted: u8,
  high: u8,
  threshold: Int,
) {
  require stance.is_in(scene), stance.is_scored_by(scene, scorer)
  require every column in 0..64, row in 0..8 {
    score = scene.surface.sheet.score(scorer.today(), x * 8 + column, y * 8 + row)
    is_scored(scorer.score(column, row), score, column, wanted, high, threshold)
  }

  claim every placement: Placement {
    (column, row) = (stance.x_of(placement) - x * 8, stance.y_of(placement) - y * 8)
    if placement.turn == stance.turn and 0 <= column < 64 and 0 <= row < 8 {
      is_scored(scorer.score(column, row), scene.score(placement), column, wanted, high, threshold)
    }
  } by {
    if placement.turn == stance.turn {
      sheets.score_as_maps_do(
        scene.saved,
        scene.saved_frame,
        scene.surface.sheet,
        scene.today,
        stance.frame,
        scorer.today(),
        placement,
      )
    }
  }
}

// In the block at `column` and `row`, the offsets before (x, y) have been offered or are too low.
spec fn Stance.is_offered_up_to(
  self,
  scene: Scene,
  ranking: Ranking,
  threshold: Int,
  column: Int,
  row: Int,
  x: Int,
  y: Int,
) -> Bool {
  every placement: Placement {
    is_done = @y_of(placement) < y or (@y_of(placement) == y and @x_of(placement) < x)
    if @has(placement)
        and @column_of(placement) == column
        and @row_of(placement) == row
        and is_done {
      scene.score(placement) <= threshold or ranking.accounts_for(placement, scene.score(placement))
    }
  }
}

spec fn Pose.is_sound(self, scene: Scene) -> Bool {
  @stance.is_in(scene)
    and @stance.is_in_range(scene)
    and scene.search().has_true_fits(@ranking)
    and (@scorer is not some(scorer) or @stance.is_scored_by(scene, scorer))
}

spec fn Pose.follows(self, earlier: Pose) -> Bool {
  @stance == earlier.stance
    and @threshold == earlier.threshold
    and @ranking.follows(earlier.ranking)
}

// There's no need to look at the placement again.
spec fn Pose.is_settled(self, scene: Scene, placement: Placement) -> Bool {
  scene.score(placement) <= @threshold or @ranking.accounts_for(placement, scene.score(placement))
}

spec fn Pose.has_settled(self, scene: Scene, column: Int, row: Int) -> Bool {
  every placement: Placement {
    if @stance.has(placement)
        and @stance.column_of(placement) == column
        and @stance.row_of(placement) == row {
      @is_settled(scene, placement)
    }
  }
}

// What the patches held before, they still hold, unless it's settled.
spec fn Pose.loses_nothing(self, scene: Scene, before: [Patch]) -> Bool {
  @patches.size == before.size and every i in 0..before.size, placement: Placement {
    if @stance.has(placement) and @stance.holds(scene, before[i], placement) {
      @stance.holds(scene, @patches[i], placement) or @is_settled(scene, placement)
    }
  }
}

// No ceiling in the first few rows is above `threshold`.
spec fn Patch.is_under(self, threshold: Int, rows: Int) -> Bool {
  every column in 0..8, row in 0..min(rows, 8) { @ceilings[column][row] <= threshold }
}

// The only blocks that have changed are now 0, and are in row y at `columns`.
spec fn Patch.is_taken_from(self, before: Patch, columns: [Block], y: Int) -> Bool {
  @x == before.x and @y == before.y and every column in 0..8, row in 0..8 {
    @ceilings[column][row] == before.ceilings[column][row]
      or (@ceilings[column][row] == 0 and @y + row == y and columns.has(@x + column))
  }
}

proof fn taken_row_is_settled(
  scene: Scene,
  after: Pose,
  before: Pose,
  first: [Patch],
  columns: [Block],
  y: Int,
) {
  require after.follows(before),
    before.loses_nothing(scene, first),
    after.patches.size == first.size
  require every i in 0..first.size {
    after.patches[i].is_taken_from(before.patches[i], columns, y)
  }

  require every column in columns { after.has_settled(scene, column, y) }
  claim after.loses_nothing(scene, first)
}
