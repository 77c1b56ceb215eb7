// Why scoring a candidate's blocks settles their placements.

part of search

spec fn Stance.is_in_range(self, scene: Scene) -> Bool {
  every placement: Placement {
    if @has(placement) { scene.range.has(placement) }
  }
}

spec fn Scorers.are_for(self, scene: Scene, stance: Stance) -> Bool {
  @floor.is_on(scene.floor.sheet)
    and @floor.today().is_of(scene.today, stance.turn, stance.frame, :floor)
    and if scene.no_go is some(saved) {
      @no_go is some(scorer)
        and scorer.is_on(saved.sheet)
        and scorer.today().is_of(scene.today, stance.turn, stance.frame, :no_go)
    } else {
      @no_go is none
    }
}

spec fn Scorers.found(self, column: Lane, row: Row) -> Int {
  @floor.score(column, row) + if @no_go is some(scorer) { scorer.score(column, row) } else { 0 }
}

spec fn Scorers.have_run(
  self,
  scene: Scene,
  stance: Stance,
  x: Int,
  y: Int,
  wanted: u8,
  high: u8,
  floor: Int,
) -> Bool {
  every placement: Placement {
    (column, row) = (stance.x_of(placement) - x * 8, stance.y_of(placement) - y * 8)
    if placement.turn == stance.turn and 0 <= column < 64 and 0 <= row < 8 {
      is_scored(@found(column, row), scene.score(placement), column, wanted, high, floor)
    }
  }
}

proof fn scorers_score_the_layers(
  scene: Scene,
  stance: Stance,
  scorers: Scorers,
  placement: Placement,
) {
  require stance.is_in(scene), scorers.are_for(scene, stance), placement.turn == stance.turn

  spec no_go = layer_score(scene.saved, scene.today, placement, :no_go)
  claim 0 <= no_go <= scene.no_go_bonus
  claim scene.score(placement)
    == scene.floor.sheet.score(
      scorers.floor.today(),
      stance.x_of(placement),
      stance.y_of(placement),
    ) + no_go
  claim if scene.no_go is some(saved) and scorers.no_go is some(scorer) {
    no_go == saved.sheet.score(scorer.today(), stance.x_of(placement), stance.y_of(placement))
  }

  sheets.layers_add_up(scene.saved, scene.today, placement)
  sheets.score_as_maps_do(
    scene.saved,
    scene.saved_frame,
    scene.floor.sheet,
    scene.today,
    stance.frame,
    scorers.floor.today(),
    placement,
    :floor,
  )
  if scene.no_go is some(saved) and scorers.no_go is some(scorer) {
    sheets.score_as_maps_do(
      scene.saved,
      scene.saved_frame,
      saved.sheet,
      scene.today,
      stance.frame,
      scorer.today(),
      placement,
      :no_go,
    )
  }
}

// In the block at `column` and `row`, the offsets before (x, y) have been offered or are too low.
spec fn Stance.is_offered_up_to(
  self,
  scene: Scene,
  ranking: Ranking,
  floor: Int,
  column: Int,
  row: Int,
  x: Int,
  y: Int,
) -> Bool {
  every placement: Placement {
    is_done = @y_of(placement) < y or (@y_of(placement) == y and @x_of(placement) < x)
    if @has(placement)
        and @column_of(placement) == column
        and @row_of(placement) == row
        and is_done {
      scene.score(placement) <= floor or ranking.accounts_for(placement, scene.score(placement))
    }
  }
}

spec fn Pose.is_sound(self, scene: Scene) -> Bool {
  @stance.is_in(scene)
    and @stance.is_in_range(scene)
    and scene.search().has_true_fits(@ranking)
    and (@scorers is not some(scorers) or scorers.are_for(scene, @stance))
}

spec fn Pose.follows(self, earlier: Pose) -> Bool {
  @stance == earlier.stance and @floor == earlier.floor and @ranking.follows(earlier.ranking)
}

// There's no need to look at the placement again.
spec fn Pose.is_settled(self, scene: Scene, placement: Placement) -> Bool {
  scene.score(placement) <= @floor or @ranking.accounts_for(placement, scene.score(placement))
}

spec fn Pose.has_settled(self, scene: Scene, column: Int, row: Int) -> Bool {
  every placement: Placement {
    if @stance.has(placement)
        and @stance.column_of(placement) == column
        and @stance.row_of(placement) == row {
      @is_settled(scene, placement)
    }
  }
}

// What the candidates held before, they still hold, unless it's settled.
spec fn Pose.loses_nothing(self, scene: Scene, before: [Candidate]) -> Bool {
  @candidates.size == before.size and every i in 0..before.size, placement: Placement {
    if @stance.has(placement) and @stance.holds(scene, before[i], placement) {
      @stance.holds(scene, @candidates[i], placement) or @is_settled(scene, placement)
    }
  }
}

// No ceiling in the first few rows is above `floor`.
spec fn Candidate.is_under(self, floor: Int, rows: Int) -> Bool {
  every column in 0..8, row in 0..min(rows, 8) { @ceilings[column][row] <= floor }
}

// The only blocks that have changed are now 0, and are in row y at `columns`.
spec fn Candidate.is_taken_from(self, before: Candidate, columns: [Block], y: Int) -> Bool {
  @x == before.x and @y == before.y and every column in 0..8, row in 0..8 {
    @ceilings[column][row] == before.ceilings[column][row]
      or (@ceilings[column][row] == 0 and @y + row == y and columns.has(@x + column))
  }
}

proof fn taken_row_is_settled(
  scene: Scene,
  after: Pose,
  before: Pose,
  first: [Candidate],
  columns: [Block],
  y: Int,
) {
  require after.follows(before),
    before.loses_nothing(scene, first),
    after.candidates.size == first.size
  require every i in 0..first.size {
    after.candidates[i].is_taken_from(before.candidates[i], columns, y)
  }

  require every column in columns { after.has_settled(scene, column, y) }
  claim after.loses_nothing(scene, first)
}
