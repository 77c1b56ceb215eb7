// The saved sheet as it's seen from today's, which is where the ceilings are worked out.

import ../geometry { Turn }
import ../sheets { Sheet, times }
import ./sums { Rect, sum_over }

// A turn about the cell (0, 0), and then a shift.
pub spec data Motion { turn: Turn, right: Int, down: Int }

pub spec fn Motion.x(self, x: Int, y: Int) -> Int {
  @right + match @turn {
    :zero => x
    :quarter => -y
    :half => -x
    :three_quarters => y
  }
}

pub spec fn Motion.y(self, x: Int, y: Int) -> Int {
  @down + match @turn {
    :zero => y
    :quarter => x
    :half => -y
    :three_quarters => -x
  }
}

pub spec fn Motion.moved(self, area: Rect) -> Rect {
  (left, top, right, bottom) = match @turn {
    :zero => (area.left, area.top, area.right, area.bottom)
    :quarter => (1 - area.bottom, area.left, 1 - area.top, area.right)
    :half => (1 - area.right, 1 - area.bottom, 1 - area.left, 1 - area.top)
    :three_quarters => (area.top, 1 - area.right, area.bottom, 1 - area.left)
  }

  Rect { left: left + @right, top: top + @down, right: right + @right, bottom: bottom + @down }
}

// Turns the cells up to (last_x, last_y), and puts their new top left cell at (x, y).
pub spec fn motion_of(turn: Turn, last_x: Int, last_y: Int, x: Int, y: Int) -> Motion {
  match turn {
    :zero => Motion { turn, right: x, down: y }
    :quarter => Motion { turn, right: x + last_y, down: y }
    :half => Motion { turn, right: x + last_x, down: y + last_y }
    :three_quarters => Motion { turn, right: x, down: y + last_x }
  }
}

pub proof fn sum_is_moved(
  motion: Motion,
  area: Rect,
  f: fn(Int, Int) -> Int,
  g: fn(Int, Int) -> Int,
) {
  require every x in area.left..area.right, y in area.top..area.bottom {
    f(x, y) == g(motion.x(x, y), motion.y(x, y))
  }

  claim sum_over(area, f) == sum_over(motion.moved(area), g)

  spec (flips_x, flips_y) =
    (motion.turn is :quarter | :half, motion.turn is :half | :three_quarters)
  if motion.turn is :zero | :half {
    sums.is_mirrored(area, f, motion.moved(area), g, flips_x, flips_y)
  } else {
    sums.is_transposed(area, f, (x, y) => f(y, x))
    sums.is_mirrored(area.transposed(), (x, y) => f(y, x), motion.moved(area), g, flips_x, flips_y)
  }
}

// Today's sheet, which isn't turned, and the offset of its turned sheet on the saved one.
pub spec data View { saved: Sheet, today: Sheet, turn: Turn, x: Int, y: Int }

pub spec fn View.motion(self) -> Motion {
  motion_of(@turn, @today.width - 1, @today.height - 1, @x, @y)
}

// The saved sign under today's cell (x, y).
pub spec fn View.under(self, x: Int, y: Int) -> Int {
  @saved.sign(@motion().x(x, y), @motion().y(x, y))
}

pub spec fn View.score(self) -> Int {
  opaque

  sum_over(@today.cells(), (x, y) => times(@today.sign(x, y), @under(x, y)))
}

// Whether the cell's block touches the saved sheet at some offset in this one's block.
pub spec fn View.is_near(self, x: Int, y: Int) -> Bool {
  -8 <= @motion().x(x, y) - @x.floor_mod(8) < @saved.width
    and -8 <= @motion().y(x, y) - @y.floor_mod(8) < @saved.height
}

// How many of today's clear or blocked cells are near.
pub spec fn View.near_count(self) -> Int {
  opaque

  sum_over(@today.cells(), (x, y) => Int(@today.sign(x, y) != 0 and @is_near(x, y)))
}
