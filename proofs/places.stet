// A sum over a list of places is a sum over cells, each times how often it's in the list.

import ../ground { x_of, y_of }
import ./sums { Rect, rect, sum_over }

pub spec fn every_place() -> Rect { rect(0, 0, 65_536, 65_536) }

pub spec fn count_at(places: [u32], x: Int, y: Int) -> Int {
  places.count(at => x_of(at) == x and y_of(at) == y)
}

// How often (x, y) is among the first `count` places. If it `alternates`, every second one counts
// against it.
pub spec fn weight_at(places: [u32], count: Int, alternates: Bool, x: Int, y: Int) -> Int {
  decreases count
  claim if not alternates and 0 <= count <= places.size {
    result == count_at(places[..count], x, y)
  }

  if not 0 < count <= places.size { return 0 }
  weight = Int(x_of(places[count - 1]) == x and y_of(places[count - 1]) == y)
  weight_at(places, count - 1, alternates, x, y)
    + if alternates and count % 2 == 0 { -weight } else { weight }
}

// `total` is a running total of `f` at the places.
pub proof fn add_up(
  places: [u32],
  count: Int,
  alternates: Bool,
  f: fn(Int, Int) -> Int,
  total: fn(Int) -> Int,
) {
  decreases count
  require 0 <= count <= places.size, total(0) == 0
  require every i in 0..count {
    term = f(x_of(places[i]), y_of(places[i]))
    total(i + 1) == total(i) + if alternates and i % 2 == 1 { -term } else { term }
  }

  claim total(count)
    == sum_over(every_place(), (x, y) => weight_at(places, count, alternates, x, y) * f(x, y))

  if count == 0 {
    sums.is_bounded(
      every_place(),
      (x, y) => weight_at(places, count, alternates, x, y) * f(x, y),
      0,
      0,
    )
  } else {
    spec (last_x, last_y) = (x_of(places[count - 1]), y_of(places[count - 1]))
    add_up(places, count - 1, alternates, f, total)
    sums.differ_at(
      every_place(),
      (x, y) => weight_at(places, count, alternates, x, y) * f(x, y),
      (x, y) => weight_at(places, count - 1, alternates, x, y) * f(x, y),
      last_x,
      last_y,
    )
    prove weight_at(places, count, alternates, last_x, last_y)
      == weight_at(places, count - 1, alternates, last_x, last_y)
        + if alternates and count % 2 == 0 { -1 } else { 1 }
  }
}
