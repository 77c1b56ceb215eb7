// Places on the floor, and the ways to move them. x grows to the right, and y grows downward.

must not panic

// Within this limit, the number of cells in any area fits in an Int.
pub const max_coordinate = 1_000_000_000

pub type Coordinate = Int where -max_coordinate <= it <= max_coordinate

// An area would have had no cells, or a cell beyond `max_coordinate`.
pub type BadArea {}

BadArea is Shown {
  fn text(self) -> Text {
    "an area needs at least one cell, and none beyond {max_coordinate} in any direction"
  }
}

// A rectangle of cells, which includes all four of its edges.
pub data Area { left: Coordinate, top: Coordinate, right: Coordinate, bottom: Coordinate }
  where left <= right and top <= bottom

// An area can have these edges.
pub spec fn are_edges(left: Int, top: Int, right: Int, bottom: Int) -> Bool {
  -max_coordinate <= left <= right <= max_coordinate
    and -max_coordinate <= top <= bottom <= max_coordinate
}

pub fn Area.new(left: Int, top: Int, width: Int, height: Int) -> Area fails BadArea {
  claim succeeds == are_edges(left, top, left + width - 1, top + height - 1)
  claim if succeeds {
    result.left == left
      and result.top == top
      and result.width() == width
      and result.height() == height
  }

  if not fits(left, width) or not fits(top, height) { fail BadArea {} }
  Area { left, top, right: left + width - 1, bottom: top + height - 1 }
}

fn fits(start: Int, length: Int) -> Bool {
  -max_coordinate <= start <= max_coordinate and 1 <= length <= max_coordinate - start + 1
}

// The square of cells that are at most `radius` from (x, y) in each direction.
pub fn Area.around(x: Int, y: Int, radius: Int) -> Area fails BadArea {
  claim succeeds == are_edges(x - radius, y - radius, x + radius, y + radius)
  claim if succeeds {
    every other_x: Int, other_y: Int {
      result.has(other_x, other_y)
        == (-radius <= other_x - x <= radius and -radius <= other_y - y <= radius)
    }
  }

  if not is_distance(x) or not is_distance(y) or not is_distance(radius) { fail BadArea {} }
  Area.new(x - radius, y - radius, 2 * radius + 1, 2 * radius + 1)
}

// The cell (x, y), and those of its eight neighbors that are within the limit.
pub fn neighborhood(x: Coordinate, y: Coordinate) -> Area {
  Area {
    left: max(x - 1, -max_coordinate),
    top: max(y - 1, -max_coordinate),
    right: min(x + 1, max_coordinate),
    bottom: min(y + 1, max_coordinate),
  }
}

// No two cells are farther apart, and sums of a few such numbers can't overflow.
fn is_distance(n: Int) -> Bool { -2 * max_coordinate <= n <= 2 * max_coordinate }

pub fn Area.width(self) -> Int { @right - @left + 1 }

pub fn Area.height(self) -> Int { @bottom - @top + 1 }

pub fn Area.has(self, x: Int, y: Int) -> Bool { @left <= x <= @right and @top <= y <= @bottom }

// The smallest area that contains both.
pub fn Area.union(self, other: Area) -> Area {
  Area {
    left: min(@left, other.left),
    top: min(@top, other.top),
    right: max(@right, other.right),
    bottom: max(@bottom, other.bottom),
  }
}

pub fn Area.shifted(self, x: Int, y: Int) -> Area fails BadArea {
  claim succeeds == are_edges(@left + x, @top + y, @right + x, @bottom + y)
  claim if succeeds {
    result.left == @left + x
      and result.top == @top + y
      and result.right == @right + x
      and result.bottom == @bottom + y
  }

  if not is_distance(x) or not is_distance(y) { fail BadArea {} }
  Area.new(@left + x, @top + y, @width(), @height())
}

pub fn Area.turned(self, turn: Turn) -> Area {
  claim every x: Coordinate, y: Coordinate {
    result.has(turn.apply(x, y).0, turn.apply(x, y).1) == @has(x, y)
  }

  (x1, y1) = turn.apply(@left, @top)
  (x2, y2) = turn.apply(@right, @bottom)
  Area { left: min(x1, x2), top: min(y1, y2), right: max(x1, x2), bottom: max(y1, y2) }
}

// A clockwise turn about the cell (0, 0).
pub type Turn = zero | quarter | half | three_quarters

// Returns where the turn takes the cell (x, y). The lowest Int has no opposite.
pub fn Turn.apply(self, x: Int, y: Int) -> (Int, Int) {
  require x > Int.min_value(), y > Int.min_value()

  match self {
    :zero => (x, y)
    :quarter => (-y, x)
    :half => (-x, -y)
    :three_quarters => (y, -x)
  }
}

pub fn Turn.inverse(self) -> Turn {
  claim every x: Coordinate, y: Coordinate {
    result.apply(@apply(x, y).0, @apply(x, y).1) == (x, y)
  }

  match self {
    :zero | :half => self
    :quarter => :three_quarters
    :three_quarters => :quarter
  }
}

// A way to lay one map on another: turn it, and then move its cell (0, 0) to (x, y).
pub data Placement { turn: Turn, x: Coordinate, y: Coordinate }

// Returns where the placement takes the cell (x, y).
pub fn Placement.apply(self, x: Coordinate, y: Coordinate) -> (Int, Int) {
  (turned_x, turned_y) = @turn.apply(x, y)
  (turned_x + @x, turned_y + @y)
}
