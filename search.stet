// Finds where today's map fits on the saved one. Offsets are grouped into blocks of 8 by 8, and
// those into patches of 8 by 8 blocks. A block is only scored if its ceiling could matter.

part patches, runs, proofs/ranges, proofs/skipping, proofs/settling, proofs/joining

import masks
import parallel
import ./ceilings { Ceilings, Gauging, Relief, Square, Stencil, highest, square_of }
import ./geometry { Area, Coordinate, Placement, Turn, max_coordinate }
import ./grid { FloorMap }
import ./overlaps {
  Axis, Profile, Start, across_of, down_of, overlap, overlaps_in, profiles_of, span_index,
}
import ./proofs/sums { sum_over }
import ./proofs/views { Motion, View }
import ./rules
import ./ranking { Fit, Margin, Ranking }
import ./sheets { Frame, Sheet, Shift, points_at }
import ./summaries { Grain, Summary }
import ./sweeps { Block, Row, Scorer, Surface, has_block, is_scored, with_block }

// The placements to try: each of `turns`, with today's cell (0, 0) at each cell of `offsets`.
pub data SearchRange {
  offsets: Area,
  turns: List<Turn> = [:zero, :quarter, :half, :three_quarters],
}

pub spec fn SearchRange.has(self, placement: Placement) -> Bool {
  @turns.has(placement.turn) and @offsets.has(placement.x, placement.y)
}

// What a search is asked.
pub spec data Search { saved: FloorMap, today: FloorMap, range: SearchRange }

pub spec fn Search.score(self, placement: Placement) -> Int {
  rules.score(@saved, @today, placement)
}

// The fit is in the range, and has its placement's score.
pub spec fn Search.is_true(self, fit: Fit) -> Bool {
  @range.has(fit.placement) and fit.score == @score(fit.placement)
}

pub spec fn Search.has_true_fits(self, ranking: Ranking) -> Bool {
  (ranking.best is not some(best) or @is_true(best))
    and (ranking.runner_up is not some(second) or @is_true(second))
}

pub spec fn Search.is_ranked_by(self, ranking: Ranking) -> Bool {
  @has_true_fits(ranking) and every placement: Placement {
    if @range.has(placement) { ranking.accounts_for(placement, @score(placement)) }
  }
}

// What all four turns share.
type Scene {
  saved: ProofOnly<FloorMap>,
  today: read FloorMap,
  range: ProofOnly<SearchRange>,
  saved_frame: Frame,
  today_frame: Frame,
  today_sheet: Sheet,
  profiles: (Profile, Profile),
  coarse: Gauge,
  surface: Surface,
}
  claim @today_frame.holds(@today, :zero) and @today_sheet.is_of(@today, :zero, @today_frame)
  claim @surface.sheet.is_of(@saved, :zero, @saved_frame)
  claim @surface.sheet.width == @saved_frame.width and @surface.sheet.height == @saved_frame.height
  claim @coarse.is_for(@surface.sheet, @today_sheet, :coarse)
  claim @profiles.0.bearing == across_of(@today_sheet, :zero)
    and @profiles.1.bearing == down_of(@today_sheet, :zero)

type Origin = Int where -8 * max_coordinate <= it <= 8 * max_coordinate

// Today's map after one of the turns. Here an offset is that of its sheet on the saved one, and
// `origin` is the placement at the offset (0, 0).
type Stance { turn: Turn, frame: Frame, origin: (Origin, Origin), across: Axis, down: Axis }

// The search of one stance. Its scorer is made when it's needed.
type Pose {
  stance: Stance,
  ranking: Ranking,

  // A score to beat that was found in some pose.
  threshold: Threshold = 0,
  patches: List<Patch> = [],
  scorer: Scorer? = none,
}

// A score to beat. A placement that scores no more than this can be skipped.
type Threshold = Int where it >= 0

// Scoring this many columns of 8 offsets takes about as long as getting ready to skip any.
const few_columns = 40

// Ranks the placements in the range, apart from any that can't change the verdict.
pub fn rank(saved: FloorMap, today: FloorMap, range: SearchRange, margin: Margin) -> Ranking {
  spec search = Search { saved, today, range }
  claim result.margin == margin and search.is_ranked_by(result)

  (saved_known, today_known) = (saved.known_area(), today.known_area())
  proof apart_score_nothing(search, saved_known, today_known)
  saved_area = saved_known else return Ranking.new(margin)
  today_area = today_known else return Ranking.new(margin)
  (saved_frame, today_frame) = (Frame.around(saved_area), Frame.around(today_area))
  ranges = ranges_of(saved_area, today_area, range)
  if ranges.sum(((_, offsets)) => offsets.width() * offsets.height().ceil_div(8)) <= few_columns {
    return rank_all(saved, saved_frame, today, today_frame, proof_only(range), ranges, margin)
  }

  rank_by_ceilings(
    Scene.new(saved, saved_frame, today, today_frame, proof_only(range)),
    ranges,
    margin,
  )
}

fn rank_by_ceilings(scene: Scene, ranges: [(Turn, Area)], margin: Margin) -> Ranking {
  proved require scene.search().is_narrowed_to(ranges)
  claim result.margin == margin and scene.search().is_ranked_by(result)

  // The patches with nearly the most overlap probably hold the best placement. Once that's been
  // scored, most of the others can be ruled out by their overlap alone.
  var poses = poses_of(scene, ranges, margin)
  most = poses.map(pose => pose.stance.most_overlap()).max() else 0
  cutoff = most - most / 32 - 1
  for i in 0..poses.size {
    invariant are_poses_of(poses, scene, ranges, margin)
    invariant every done in 0..i { poses[done].is_ready(scene, cutoff) }

    poses[i].start(scene, cutoff)
  }

  if poses.find_max_by(pose => pose.highest_ceiling()) is some(best) {
    poses[best].score_around_highest(scene, proof_only(cutoff))
  }

  prove are_poses_of(poses, scene, ranges, margin)
    and every pose in poses { pose.is_ready(scene, cutoff) }
  threshold = highest_to_beat(poses)
  blocks = poses.sum(pose => pose.count_above(threshold))
  fine = if is_worth_refining(blocks, threshold, most) { scene.fine_gauge() } else { none }

  // Each pose keeps its own ranking, so the answer doesn't depend on which thread is first.
  spec ready = poses
  rankings = if is_worth_threads(blocks, most) {
    finish_on_threads(poses, scene, fine, cutoff, threshold)
  } else {
    finish_in_turn(poses, scene, fine, cutoff, threshold)
  }

  ranking = joined(rankings, margin)
  proof joined_ranking_is_right(scene, ranges, ready, rankings, threshold, ranking)
  ranking
}

fn highest_to_beat(poses: [Pose]) -> Threshold {
  claim result == 0 or any pose in poses { result == pose.ranking.score_to_beat() }

  poses.map(pose => pose.ranking.score_to_beat()).max() else 0
}

fn finish_on_threads(
  poses: [Pose],
  scene: Scene,
  fine: Gauge?,
  cutoff: Int,
  threshold: Threshold,
) -> List<Ranking> {
  proved require every pose in poses { pose.can_finish(scene, fine, cutoff, threshold) }
  claim result.size == poses.size
    and every i in 0..poses.size { poses[i].is_finished_by(result[i], scene, threshold) }

  // A thread works on a copy, since memory that's freed by another thread is slow to be reused.
  // With `parallel.map`, an importer's proof doesn't get past this call.
  parallel.filled_by(poses.size, i => (copy poses[i]).finish(scene, fine, cutoff, threshold))
}

fn finish_in_turn(
  take poses: List<Pose>,
  scene: Scene,
  fine: Gauge?,
  cutoff: Int,
  threshold: Threshold,
) -> List<Ranking> {
  proved require every pose in poses { pose.can_finish(scene, fine, cutoff, threshold) }
  claim result.size == (old poses).size
    and every i in 0..result.size { (old poses)[i].is_finished_by(result[i], scene, threshold) }

  var rankings = List<Ranking>()
  for pose in take poses { rankings.push(pose.finish(scene, fine, cutoff, threshold)) }

  rankings
}

fn joined(rankings: [Ranking], margin: Margin) -> Ranking {
  claim result.margin == margin and is_joined_from(result, rankings, rankings.size)

  var ranking = Ranking.new(margin)
  for done, own in rankings {
    // Nothing that could change the verdict is lost from the rankings so far.
    invariant ranking.margin == margin and is_joined_from(ranking, rankings, done)

    ranking.offer_all(own)
  }

  ranking
}

// Scores every placement.
fn rank_all(
  saved: FloorMap,
  saved_frame: Frame,
  today: FloorMap,
  today_frame: Frame,
  range: ProofOnly<SearchRange>,
  ranges: [(Turn, Area)],
  margin: Margin,
) -> Ranking {
  spec search = Search { saved, today, range }
  proved require saved_frame.holds(saved, :zero),
    today_frame.holds(today, :zero),
    search.is_narrowed_to(ranges)
  claim result.margin == margin and search.is_ranked_by(result)

  var ranking = Ranking.new(margin)
  below = Sheet.of(saved, :zero, saved_frame)
  for done, (turn, offsets) in ranges {
    invariant every placement: Placement {
      if is_among(placement, ranges, done) {
        ranking.accounts_for(placement, search.score(placement))
      }
    }

    spec before = ranking
    frame = today_frame.turned(turn)
    proof turned_frame_holds(today_frame, today, turn)
    above = Sheet.of(today, turn, frame)
    for x in offsets.left..offsets.right + 1 {
      for top in offsets.top..offsets.bottom + 1 by 8 {
        invariant ranking.follows(before) and search.is_ranked_up_to(ranking, turn, offsets, x, top)

        scores = below.column_scores(
          above,
          x + frame.left - saved_frame.left,
          top + frame.top - saved_frame.top,
        )
        for y in top..min(top + 8, offsets.bottom + 1) {
          invariant ranking.follows(before) and search.is_ranked_up_to(ranking, turn, offsets, x, y)

          placement = Placement { turn, x, y }
          proof sheets.score_as_maps_do(saved, saved_frame, below, today, frame, above, placement)
          ranking.offer(Fit { placement, score: scores[y - top] })
        }
      }
    }
  }

  ranking
}

// Adds the patches whose overlap is more than `cutoff`.
fn Pose.start(edit self, scene: Scene, cutoff: Int) {
  proved require @is_sound(scene), @threshold == 0
  claim @is_ready(scene, cutoff) and @follows(old self)

  @add_patches(scene, cutoff, Int.max_value(), 0)
}

// Adds the patches whose overlap is at most `cutoff`, and ranks all that's above `threshold`.
fn Pose.finish(
  take self,
  scene: Scene,
  fine: Gauge?,
  cutoff: Int,
  threshold: Threshold,
) -> Ranking {
  proved require @can_finish(scene, fine, cutoff, threshold)
  claim (old self).is_finished_by(result, scene, threshold)

  @threshold = threshold
  @add_patches(scene, threshold, cutoff, threshold)
  prove every placement: Placement {
    if @stance.has(placement) { @keeps(scene, placement) }
  } by {
    if @stance.has(placement) {
      score_is_bounded(scene, @stance, scene.coarse, :coarse, placement)
    }
  }

  if fine is some(gauge) { @refine(scene, gauge, threshold) }
  prove every placement: Placement {
    if @stance.has(placement) { @keeps(scene, placement) }
  }

  @score_the_rest(scene)
  @ranking
}

// A fit with no more than this score can't change the verdict.
fn Pose.score_to_beat(self) -> Threshold { max(@threshold, @ranking.score_to_beat()) }

// Finer ceilings take longer than scoring a few blocks does. They also don't pay if even the best
// placement loses much of its overlap, since they can only account for part of such a loss.
fn is_worth_refining(blocks: Int, threshold: Int, most_overlap: Int) -> Bool {
  blocks >= 64 and threshold > most_overlap - most_overlap / 4
}

// Waking other cores and filling their caches only pays if the blocks have a few million cells to
// score between them. A handful of blocks are likely to be in one pose.
fn is_worth_threads(blocks: Int, most_overlap: Int) -> Bool {
  blocks >= 24 and most_overlap >= 4_000_000 / blocks
}

fn Scene.new(
  saved: FloorMap,
  saved_frame: Frame,
  today: FloorMap,
  today_frame: Frame,
  range: ProofOnly<SearchRange>,
) -> Scene {
  proved require saved_frame.holds(saved, :zero), today_frame.holds(today, :zero)
  claim result.search() == Search { saved, today, range }

  surface = Surface.of(Sheet.of(saved, :zero, saved_frame))
  today_sheet = Sheet.of(today, :zero, today_frame)
  summary = Summary.of(today_sheet, :coarse, :today)
  (coarse, profiles) = (Gauge.new(surface.sheet, summary), profiles_of(summary))
  Scene {
    saved: proof_only(saved),
    today,
    range,
    saved_frame,
    today_frame,
    today_sheet,
    profiles,
    coarse,
    surface,
  }
}

fn poses_of(scene: Scene, ranges: [(Turn, Area)], margin: Margin) -> List<Pose> {
  proved require scene.search().is_narrowed_to(ranges)
  claim are_poses_of(result, scene, ranges, margin)

  var poses = List<Pose>()
  for done, (turn, offsets) in ranges {
    invariant are_poses_of(poses, scene, ranges[..done], margin)

    stance = Stance.new(scene, turn, offsets)
    prove every placement: Placement {
      if stance.has(placement) { is_among(placement, ranges, ranges.size) }
    }

    poses.push(Pose { stance, ranking: Ranking.new(margin) })
  }

  poses
}

fn Stance.new(scene: Scene, turn: Turn, offsets: Area) -> Stance {
  claim result.is_in(scene)
  claim every placement: Placement {
    result.has(placement) == (placement.turn == turn and offsets.has(placement.x, placement.y))
  }

  (right, down) = scene.profiles
  (across_profile, down_profile) = match turn {
    :zero => (copy right, copy down)
    :quarter => (down.reversed(), copy right)
    :half => (right.reversed(), down.reversed())
    :three_quarters => (copy down, right.reversed())
  }

  (saved, frame) = (scene.saved_frame, scene.today_frame.turned(turn))
  (x, y) = (saved.left - frame.left, saved.top - frame.top)
  Stance {
    turn,
    frame,
    origin: (x, y),
    across: Axis.new(across_profile, saved.width, offsets.left - x, offsets.right - x),
    down: Axis.new(down_profile, saved.height, offsets.top - y, offsets.bottom - y),
  }
}

// Each turn that's worth trying, and its offsets.
fn ranges_of(saved: Area, today: Area, range: SearchRange) -> List<(Turn, Area)> {
  claim every placement: Placement {
    is_among(placement, result, result.size)
      == (range.has(placement) and do_overlap(saved, today, placement))
  }

  var ranges = List<(Turn, Area)>()
  for done, turn in Turn.all {
    invariant every placement: Placement {
      is_among(placement, ranges, ranges.size)
        == (Int(placement.turn) < done
          and range.has(placement)
          and do_overlap(saved, today, placement))
    }

    if not range.turns.has(turn) { continue }
    offsets = overlapping(range.offsets, saved, today.turned(turn)) else continue
    ranges.push((turn, offsets))
  }

  ranges
}

// The offsets at which `moving` overlaps `fixed`. The others all score 0, so a range that's far
// larger than the maps costs nothing more.
fn overlapping(offsets: Area, fixed: Area, moving: Area) -> Area? {
  claim every x: Coordinate, y: Coordinate {
    (result is some(area) and area.has(x, y))
      == (offsets.has(x, y)
        and moving.left + x <= fixed.right
        and moving.right + x >= fixed.left
        and moving.top + y <= fixed.bottom
        and moving.bottom + y >= fixed.top)
  }

  left = max(offsets.left, fixed.left - moving.right)
  top = max(offsets.top, fixed.top - moving.bottom)
  right = min(offsets.right, fixed.right - moving.left)
  bottom = min(offsets.bottom, fixed.bottom - moving.top)
  if left > right or top > bottom { return none }
  Area { left, top, right, bottom }
}
