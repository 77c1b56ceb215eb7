// Finds the blocks of a pose's offsets whose ceilings are high enough to matter.

part of search

// Both maps' sides of the costs, at one grain.
type Gauge { relief: Relief, stencil: Stencil }

fn Gauge.new(saved: Sheet, today: Summary) -> Gauge {
  proved require today.role == :today
  claim result.is_for(saved, today.sheet, today.grain)

  Gauge { relief: Relief.of(Summary.of(saved, today.grain, :saved)), stencil: Stencil.of(today) }
}

fn Gauge.lower(
  self,
  turn: Turn,
  x: Square,
  y: Square,
  threshold: Int,
  edit ceilings: Ceilings,
) -> Bool {
  claim every column in 0..8, row in 0..8 {
    ceilings[column][row] >= (old ceilings)[column][row] - @cost(turn, x + column, y + row)
      and (result or ceilings[column][row] <= threshold)
  }

  @relief.lower(@stencil, turn, x, y, threshold, edit ceilings)
}

fn Scene.fine_gauge(self) -> Gauge {
  claim result.is_for(@surface.sheet, @today_sheet, :fine)

  Gauge.new(@surface.sheet, Summary.of(@today_sheet, :fine, :today))
}

// A patch whose top left block is (x, y). The ceiling of a block that's been scored is 0.
data Patch { x: Start, y: Start, ceilings: Ceilings }

// Bit `8 * column + row` is set for each block whose ceiling is above `threshold`.
simd fn Patch.blocks_above(self, threshold: Int) -> u64 {
  claim every column in 0..8, row in 0..8 {
    has_bit(result, 8 * column + row) == (@ceilings[column][row] > threshold)
  }

  masks.bitmask_x64(k => @ceilings[k / 8][k % 8] > threshold)
}

simd fn Patch.highest(self) -> Int { highest(@ceilings) }

fn Pose.highest_ceiling(self) -> Int { @patches.map(patch => patch.highest()).max() else 0 }

fn Pose.count_above(self, threshold: Int) -> Int {
  @patches.sum(patch => patch.blocks_above(threshold).count_ones())
}

fn Stance.most_overlap(self) -> Int {
  overlap(@across.best_reach(), @down.best_reach(), @across.total)
}

// Adds the patches whose overlap is more than `least` and at most `most`, and that have a ceiling
// above `threshold`.
fn Pose.add_patches(edit self, scene: Scene, least: Int, most: Int, threshold: Int) {
  proved require @stance.is_in(scene)
  claim self == Pose { ..old self, patches: @patches } and (old @patches).is_prefix_of(@patches)
  claim @stance.are_added_up_to(scene, @patches, least, most, threshold, 0, @stance.down.spans.size)

  for j, down in @stance.down.spans {
    invariant (old @patches).is_prefix_of(@patches)
    invariant @stance.are_added_up_to(scene, @patches, least, most, threshold, 0, j)

    if down.reach.count <= least { continue }
    for i, across in @stance.across.spans {
      invariant (old @patches).is_prefix_of(@patches)
      invariant @stance.are_added_up_to(scene, @patches, least, most, threshold, i, j)

      if not least < overlap(across.reach, down.reach, @stance.across.total) <= most { continue }
      patch = @stance.patch_at(scene, i, j, threshold) else continue
      proof patch_is_added(scene, @stance, @patches, patch)
      @patches.push(patch)
    }
  }
}

// The patch where span i across meets span j down, unless all its ceilings are at most `threshold`.
inline fn Stance.patch_at(self, scene: Scene, i: Int, j: Int, threshold: Int) -> Patch? {
  require 0 <= i < @across.spans.size, 0 <= j < @down.spans.size
  proved require @is_in(scene)
  claim every placement: Placement {
    if @has(placement) and @patch_of(placement) == (i, j) and scene.score(placement) > threshold {
      result is some(patch) and @holds(scene, patch, placement)
    }
  } by {
    if @has(placement) {
      score_is_bounded(scene, self, scene.coarse, :coarse, placement)
    }
  }

  (across, down) = (@across.spans[i], @down.spans[j])
  var patch = Patch {
    x: across.start,
    y: down.start,
    ceilings: overlaps_in(across, down, @across.total),
  }

  if patch.highest() <= threshold { return none }
  if not scene.coarse.lower(@turn, patch.x, patch.y, threshold, edit patch.ceilings) { return none }

  patch
}

fn Pose.refine(edit self, scene: Scene, fine: Gauge, threshold: Int) {
  proved require @stance.is_in(scene), fine.is_for(scene.surface.sheet, scene.today_sheet, :fine)
  claim self == Pose { ..old self, patches: @patches }
  claim @stance.are_still_held(scene, @patches, old @patches, threshold)

  for i in 0..@patches.size {
    // A ceiling comes down, but never below a score that's above the threshold.
    invariant @stance.are_still_held(scene, @patches, old @patches, threshold)

    @stance.refine(scene, fine, threshold, edit @patches[i])
  }
}

// Lowers each ceiling that's above `threshold` to the highest of its four quarters' finer ones.
fn Stance.refine(self, scene: Scene, fine: Gauge, threshold: Int, edit patch: Patch) {
  proved require @is_in(scene), fine.is_for(scene.surface.sheet, scene.today_sheet, :fine)
  claim @still_holds(scene, patch, old patch, threshold)

  blocks = patch.blocks_above(threshold)
  if blocks == 0 { return }
  tops = overlaps_in(@across.span_at(patch.x), @down.span_at(patch.y), @across.total)
  for corner in 0..4 {
    invariant patch.x == old patch.x and patch.y == old patch.y
    invariant @still_holds(scene, patch, old patch, threshold)

    (left, top) = (corner % 2 * 4, corner / 2 * 4)
    if (blocks & (u64(0x0f0f_0f0f) << (8 * left + top))) == 0 { continue }
    spec before = patch
    var quarters = quarters_of(patch.ceilings, tops, left, top, threshold)
    spec unlowered = quarters
    _ = fine.lower(@turn, 2 * (patch.x + left), 2 * (patch.y + top), threshold, edit quarters)
    lower_to_quarters(edit patch.ceilings, quarters, left, top)
    prove every placement: Placement {
      if @has(placement)
          and @holds(scene, before, placement)
          and scene.score(placement) > threshold {
        @holds(scene, patch, placement)
      }
    } by {
      score_is_bounded(scene, self, fine, :fine, placement)
      spec (column, row) = (@column_of(placement) - before.x, @row_of(placement) - before.y)
      prove tops[column][row] == @block_overlap(placement)
      if left <= column < left + 4 and top <= row < top + 4 {
        spec i = square_of(:fine, @x_of(placement)) - 2 * (before.x + left)
        spec j = square_of(:fine, @y_of(placement)) - 2 * (before.y + top)
        prove 0 <= i < 8 and 0 <= j < 8 and left + i / 2 == column and top + j / 2 == row
        prove unlowered[i][j] == tops[column][row]
        prove quarters[i][j] >= scene.score(placement)
      }
    }
  }
}

// The first of four columns or rows of blocks.
type Corner = Int where it == 0 or it == 4

// Each of the 4 by 4 blocks from (left, top) on gives its overlap to its four quarters. Those that
// are ruled out already start at the threshold, so that they hold nothing up.
inline fn quarters_of(
  ceilings: Ceilings,
  tops: Ceilings,
  left: Corner,
  top: Corner,
  threshold: Int,
) -> Ceilings {
  claim every i in 0..8, j in 0..8 {
    ceilings[left + i / 2][top + j / 2] <= threshold
      or result[i][j] == tops[left + i / 2][top + j / 2]
  }

  var quarters: Ceilings = [[threshold; 8]; 8]
  for column in 0..8 {
    (own, overlaps_here) = (ceilings[left + column / 2], tops[left + column / 2])
    for row in 0..8 {
      quarters[column][row] = if own[top + row / 2] > threshold {
        overlaps_here[top + row / 2]
      } else {
        threshold
      }
    }
  }

  quarters
}

inline fn lower_to_quarters(
  edit ceilings: Ceilings,
  quarters: Ceilings,
  left: Corner,
  top: Corner,
) {
  claim are_lowered(ceilings, old ceilings, quarters, left, top, 4)

  for column in 0..4 {
    (first, second) = (quarters[2 * column], quarters[2 * column + 1])
    for row in 0..4 {
      edit ceiling = ceilings[left + column][top + row]
      ceiling = min(
        ceiling,
        max(max(first[2 * row], first[2 * row + 1]), max(second[2 * row], second[2 * row + 1])),
      )
    }
  }
}
