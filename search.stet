// Finds where today's map fits on the saved one.

import ./geometry { Area, Coordinate, Placement, Turn }
import ./grid { FloorMap }
import ./ranking { Fit, Margin, Ranking }
import ./scoring { batch, pieces_of, scores }

// The placements to try: each of `turns`, with today's cell (0, 0) at each cell of `offsets`.
pub data SearchRange {
  offsets: Area,
  turns: List<Turn> = [:zero, :quarter, :half, :three_quarters],
}

// Ranks the placements in the range, apart from any that can't change the verdict.
pub fn rank(saved: FloorMap, today: FloorMap, range: SearchRange, margin: Margin) -> Ranking {
  var ranking = Ranking.new(margin)
  saved_area = saved.known_area() else return ranking
  today_area = today.known_area() else return ranking
  for turn in Turn.all {
    if not range.turns.has(turn) { continue }
    offsets = overlapping(range.offsets, saved_area, today_area.turned(turn)) else continue
    pieces = pieces_of(today, today_area, turn)
    for x in offsets.left..=offsets.right {
      for top in offsets.top..=offsets.bottom by batch {
        count = min(batch, offsets.bottom - top + 1)
        totals = scores(saved, pieces, x, top, count)
        for down in 0..count {
          ranking.offer(Fit {
            placement: Placement { turn, x, y: top + down },
            score: totals[down],
          })
        }
      }
    }
  }

  ranking
}

// The offsets at which `moving` overlaps `fixed`. The others all score 0, so a range that's far
// larger than the maps costs nothing more.
fn overlapping(offsets: Area, fixed: Area, moving: Area) -> Area? {
  claim every x: Coordinate, y: Coordinate {
    (result is some(area) and area.has(x, y))
      == (offsets.has(x, y)
        and moving.left + x <= fixed.right
        and moving.right + x >= fixed.left
        and moving.top + y <= fixed.bottom
        and moving.bottom + y >= fixed.top)
  }

  left = max(offsets.left, fixed.left - moving.right)
  top = max(offsets.top, fixed.top - moving.bottom)
  right = min(offsets.right, fixed.right - moving.left)
  bottom = min(offsets.bottom, fixed.bottom - moving.top)
  if left > right or top > bottom { return none }
  Area { left, top, right, bottom }
}
