// Finds the blocks of a pose's offsets whose ceilings are high enough to matter.

part of search

// Both maps' sides of the costs, at one grain.
type Gauge { relief: Relief, stencil: Stencil }

fn Gauge.new(saved: Sheet, today: Summary) -> Gauge {
  Gauge { relief: Relief.of(Summary.of(saved, today.grain, :saved)), stencil: Stencil.of(today) }
}

fn Gauge.lower(self, turn: Turn, x: Int, y: Int, floor: Int, edit patch: Patch) -> Bool {
  @relief.lower(@stencil, turn, x, y, floor, edit patch)
}

fn Scene.fine_gauge(self) -> Gauge {
  Gauge.new(@floor.sheet, Summary.of(@today_sheet, :fine, :today))
}

// A patch whose top left block is (x, y). The ceiling of a block that's been scored is 0.
data Candidate { x: Int, y: Int, ceilings: Patch }

// Bit `8 * column + row` is set for each block whose ceiling is above `floor`.
simd fn Candidate.blocks_above(self, floor: Int) -> u64 {
  masks.bitmask_x64(k => @ceilings[k / 8][k % 8] > floor)
}

simd fn Candidate.highest(self) -> Int { highest(@ceilings) }

fn Pose.highest_ceiling(self) -> Int {
  @candidates.map(candidate => candidate.highest()).max() else 0
}

fn Pose.count_above(self, floor: Int) -> Int {
  @candidates.sum(candidate => candidate.blocks_above(floor).count_ones())
}

fn Pose.most_overlap(self) -> Int {
  overlap(@across.best_reach(), @down.best_reach(), @across.total)
}

// Adds the patches whose overlap is more than `least` and at most `most`, and that have a ceiling
// above `floor`.
fn Pose.add_candidates(edit self, scene: Scene, least: Int, most: Int, floor: Int) {
  for down in @down.spans {
    if down.reach.count <= least { continue }
    for across in @across.spans {
      if not least < overlap(across.reach, down.reach, @across.total) <= most { continue }
      var candidate = Candidate {
        x: across.start,
        y: down.start,
        ceilings: overlaps_in(across, down, @across.total, scene.no_go_bonus),
      }

      if candidate.highest() <= floor { continue }
      if scene.coarse.lower(@turn, candidate.x, candidate.y, floor, edit candidate.ceilings) {
        @candidates.push(candidate)
      }
    }
  }
}

// Lowers each ceiling that's above `floor` to the highest of its four quarters' finer ones.
fn Pose.refine(edit self, scene: Scene, fine: Gauge, floor: Int) {
  for edit candidate in @candidates {
    blocks = candidate.blocks_above(floor)
    if blocks == 0 { continue }
    tops = overlaps_in(
      @across.span_at(candidate.x),
      @down.span_at(candidate.y),
      @across.total,
      scene.no_go_bonus,
    )
    for (left, top) in [(0, 0), (4, 0), (0, 4), (4, 4)] {
      if (blocks & (u64(0x0f0f_0f0f) << (8 * left + top))) == 0 { continue }

      // Blocks that are ruled out already start at the floor, so that they hold nothing up.
      var quarters: Patch = [[floor; 8]; 8]
      for column in 0..4 {
        for row in 0..4 {
          start = if candidate.ceilings[left + column][top + row] > floor {
            tops[left + column][top + row]
          } else {
            floor
          }

          for k in 0..4 { quarters[2 * column + k / 2][2 * row + k % 2] = start }
        }
      }

      _ = fine.lower(@turn, 2 * (candidate.x + left), 2 * (candidate.y + top), floor, edit quarters)
      for column in 0..4 {
        (first, second) = (quarters[2 * column], quarters[2 * column + 1])
        for row in 0..4 {
          edit ceiling = candidate.ceilings[left + column][top + row]
          ceiling = min(
            ceiling,
            max(max(first[2 * row], first[2 * row + 1]), max(second[2 * row], second[2 * row + 1])),
          )
        }
      }
    }
  }
}
