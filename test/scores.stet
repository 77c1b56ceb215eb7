// The score of every placement in a range, worked out from `get` alone. This shares no code with
// the search, and is quick enough to check it on whole homes.

import floormap { Area, Cell, Fit, FloorMap, Placement, Turn }
import parallel

table points(saved: Cell, today: Cell) -> i32 {
  :clear or :forbidden | :clear or :forbidden => 1
  :blocked             | :blocked             => 1
  :clear or :forbidden | :blocked             => -1
  :blocked             | :clear or :forbidden => -1
  _                    | _                    => 0
}

// The scores of one turn at each of `offsets`, row by row. Each run of like cells in today's map
// scores the difference of two running totals along the saved row that it lands on.
simd fn scores_of(saved: FloorMap, today: FloorMap, turn: Turn, offsets: Area) -> List<i32> {
  (area, across) = (today.area.turned(turn), offsets.width())
  totals = List.filled_by(4 * saved.area.height(), i => {
    var row = List.filled(area.width() + across, i32(0))
    for k in 1..row.size {
      below = saved.get(area.left + offsets.left + k - 1, saved.area.top + i / 4)
      row[k] = row[k - 1] + points(below, Cell.all[i % 4])
    }

    row
  })

  var scores = List.filled(across * offsets.height(), i32(0))
  for y in area.top..=area.bottom {
    cells = List.filled_by(area.width(), k => {
      (from_x, from_y) = turn.inverse().apply(area.left + k, y)
      today.get(from_x, from_y)
    })

    var start = 0
    for end in 1..=cells.size {
      if end < cells.size and cells[end] == cells[start] { continue }
      for down in max(offsets.top, saved.area.top - y)..=min(
        offsets.bottom,
        saved.area.bottom - y,
      ) {
        row = totals[4 * (y + down - saved.area.top) + Int(cells[start])]
        (before, after) = (row[start..][..across], row[end..][..across])
        edit out = scores[(down - offsets.top) * across..][..across]
        for k in 0..across { out[k] = out[k] +% after[k] -% before[k] }
      }

      start = end
    }
  }

  scores
}

pub type Scores { offsets: Area, by_turn: List<List<i32>> }

pub fn Scores.of(saved: FloorMap, today: FloorMap, offsets: Area) -> Scores {
  by_turn = parallel.map(Turn.all, turn => scores_of(saved, today, turn, offsets))
  Scores { offsets, by_turn }
}

pub fn Scores.has(self, fit: Fit) -> Bool {
  Placement { turn, x, y } = fit.placement
  @offsets.has(x, y)
    and fit.score == @by_turn[Int(turn)][(y - @offsets.top) * @offsets.width() + x - @offsets.left]
}

// Neither is less than 0.
pub fn Scores.two_highest(self) -> (Int, Int) {
  var best = 0, second = 0
  for scores in @by_turn {
    for score in scores {
      (best, second) = (max(best, score), max(second, min(best, score)))
    }
  }

  (best, second)
}

// The first placement that has the score.
pub fn Scores.find(self, score: Int) -> Fit {
  for turn in Turn.all {
    at = @by_turn[Int(turn)].find(i32(score)) else continue
    (x, y) = (@offsets.left + at % @offsets.width(), @offsets.top + at / @offsets.width())
    return Fit { placement: Placement { turn, x, y }, score }
  }

  panic("no placement scores {score}")
}

// The placements next to this one, with the same turn, whose offsets aren't among `offsets`.
pub fn neighbors_outside(
  saved: FloorMap,
  today: FloorMap,
  placement: Placement,
  offsets: Area,
) -> List<Fit> {
  around = Area.around(placement.x, placement.y, 1)
  var fits = List<Fit>()
  for at, score in scores_of(saved, today, placement.turn, around) {
    (x, y) = (around.left + at % 3, around.top + at / 3)
    if not offsets.has(x, y) {
      fits.push(Fit { placement: Placement { ..placement, x, y }, score })
    }
  }

  fits
}
