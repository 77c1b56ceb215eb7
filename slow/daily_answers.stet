// Works out the answers that test/daily.sh expects, without the package's search or its merging. It
// scores every placement, and merges one cell at a time. This takes a few minutes:
//
//   stet build slow/daily_answers.stet -o tmp/daily_answers && tmp/daily_answers

import floormap { Area, FloorMap }
import ../bench/daily { Outcome, Stored, margin }
import ../test/scores { Scores, neighbors_outside }

// Leaving out the unknown border changes no score, and saves most of the time.
fn cropped(map: FloorMap) -> FloorMap {
  area = map.known_area() else panic("a home has known cells")
  var known = FloorMap.new(area)
  for y in area.top..=area.bottom {
    for x in area.left..=area.right { known.set(x, y, map.get(x, y)) }
  }

  known
}

fn merge_plainly(stored_saved: Stored, stored_today: Stored) -> Outcome {
  saved = FloorMap.from_bytes(stored_saved.area, stored_saved.bytes)
  today = cropped(FloorMap.from_bytes(stored_today.area, stored_today.bytes))
  scores = Scores.of(cropped(saved), today, saved.area)
  (best, second) = scores.two_highest()
  if best < margin { return :refused(:no_match) }
  fit = scores.find(best)

  // The checksum has a refusal's scores, and not its placements.
  if best - second < margin { return :refused(:too_close(fit, scores.find(second))) }

  outside = neighbors_outside(saved, today, fit.placement, saved.area)
  if outside.max_by(other => other.score) is some(highest) and highest.score > best {
    return :refused(:out_of_range(fit, highest))
  }

  seen = today.turned(fit.placement.turn).shifted(fit.placement.x, fit.placement.y)
  area = saved.area.union(seen.area)
  var map = FloorMap.new(area), changes = FloorMap.new(area)
  for y in area.top..=area.bottom {
    for x in area.left..=area.right {
      (before, now) = (saved.get(x, y), seen.get(x, y))
      map.set(x, y, if before == :forbidden or now == :unknown { before } else { now })
      if (before, now) is (:clear, :blocked) | (:blocked, :clear) { changes.set(x, y, now) }
    }
  }

  :merged(fit, map.to_bytes(), changes.to_bytes())
}

fn main() { daily.run_days(20, merge_plainly) }
