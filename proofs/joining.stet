// Why the poses' rankings, which share a threshold, join into the ranking of the whole range.

part of search

spec fn are_poses_of(poses: [Pose], scene: Scene, ranges: [(Turn, Area)], margin: Int) -> Bool {
  poses.size == ranges.size and every i in 0..poses.size {
    poses[i].is_sound(scene)
      and poses[i].threshold == 0
      and poses[i].ranking.margin == margin
      and poses[i].stance.covers(ranges[i].0, ranges[i].1)
  }
}

spec fn Stance.covers(self, turn: Turn, offsets: Area) -> Bool {
  every placement: Placement {
    if placement.turn == turn and offsets.has(placement.x, placement.y) { @has(placement) }
  }
}

spec fn Pose.keeps(self, scene: Scene, placement: Placement) -> Bool {
  @is_settled(scene, placement) or @stance.is_pending(scene, @patches, placement)
}

// It has all that could matter in the patches whose overlap is more than `cutoff`.
spec fn Pose.is_ready(self, scene: Scene, cutoff: Int) -> Bool {
  @is_sound(scene) and @threshold == 0 and every placement: Placement {
    if @stance.has(placement) and @stance.patch_overlap(placement) > cutoff {
      @keeps(scene, placement)
    }
  }
}

spec fn Pose.can_finish(self, scene: Scene, fine: Gauge?, cutoff: Int, threshold: Int) -> Bool {
  @is_ready(scene, cutoff)
    and threshold >= 0
    and (fine is not some(gauge) or gauge.is_for(scene.surface.sheet, scene.today_sheet, :fine))
}

spec fn Pose.is_finished_by(self, ranking: Ranking, scene: Scene, threshold: Int) -> Bool {
  ranking.follows(@ranking)
    and scene.search().has_true_fits(ranking)
    and every placement: Placement {
      if @stance.has(placement) {
        scene.score(placement) <= threshold
          or ranking.accounts_for(placement, scene.score(placement))
      }
    }
}

// It accounts for all that the first `count` rankings do, and has no fit that isn't one of theirs.
spec fn is_joined_from(ranking: Ranking, rankings: [Ranking], count: Int) -> Bool {
  count <= rankings.size
    and (every i in 0..count {
      rankings[i].margin != ranking.margin or ranking.follows(rankings[i])
    })
    and every fit: Fit {
      if ranking.has(fit) {
        any i in 0..count { rankings[i].has(fit) }
      }
    }
}

proof fn joined_ranking_is_right(
  scene: Scene,
  ranges: [(Turn, Area)],
  poses: [Pose],
  rankings: [Ranking],
  threshold: Int,
  ranking: Ranking,
) {
  require scene.search().is_narrowed_to(ranges), are_poses_of(poses, scene, ranges, ranking.margin)
  require rankings.size == poses.size,
    every i in 0..poses.size { poses[i].is_finished_by(rankings[i], scene, threshold) }
  require threshold == 0 or any pose in poses { threshold == pose.ranking.score_to_beat() }
  require is_joined_from(ranking, rankings, rankings.size)
  claim scene.search().is_ranked_by(ranking)

  // Whichever pose set the threshold has at least that to beat, so the whole ranking has too.
  prove threshold <= ranking.score_to_beat()
  prove every fit: Fit {
    if ranking.has(fit) { scene.search().is_true(fit) }
  }

  prove every i in 0..poses.size, placement: Placement {
    if poses[i].stance.has(placement) { ranking.accounts_for(placement, scene.score(placement)) }
  }
}
