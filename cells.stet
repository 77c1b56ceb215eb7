// One cell, and 64 cells side by side.

// A cell's two-bit code is its position in this table.
pub table Cell | symbol: Char {
  unknown      | '?'
  clear        | '.'
  blocked      | '#'
  forbidden    | 'x'
}

pub type Lane = Int where 0 <= it < 64

// Bit i of `low` and of `high` are the two bits of cell i. With the bits apart like this, a rule
// about cells takes a few instructions for all 64 of them.
pub data Word { low: u64, high: u64 }

pub fn Word.cell(self, lane: Lane) -> Cell {
  cell_of(((@low >> lane) & 1) == 1, ((@high >> lane) & 1) == 1)
}

pub table cell_of(low: Bool, high: Bool) -> Cell {
  false | false => :unknown
  true  | false => :clear
  false | true  => :blocked
  true  | true  => :forbidden
}

// Returns this word with `cell` in each lane whose bit is set in `mask`.
pub fn Word.painted(self, mask: u64, cell: Cell) -> Word {
  claim every lane: Lane {
    result.cell(lane) == if has_bit(mask, lane) { cell } else { @cell(lane) }
  }

  Word {
    low: if cell is :clear | :forbidden { @low | mask } else { @low & ~mask },
    high: if cell is :blocked | :forbidden { @high | mask } else { @high & ~mask },
  }
}

pub inline fn Word.known(self) -> u64 { @low | @high }

pub inline fn Word.clear(self) -> u64 { @low & ~@high }

pub inline fn Word.blocked(self) -> u64 { @high & ~@low }

pub inline fn Word.forbidden(self) -> u64 { @low & @high }

// The 64 bits from bit `start` of `left` onward.
pub inline fn window(left: u64, right: u64, start: Lane) -> u64 {
  claim every lane: Lane {
    has_bit(result, lane)
      == if start + lane < 64 {
        has_bit(left, start + lane)
      } else {
        has_bit(right, start + lane - 64)
      }
  }

  (left >> start) | ((right <<% 1) <<% (63 - start))
}

pub inline fn lanes_between(first: Lane, last: Lane) -> u64 {
  claim every lane: Lane { has_bit(result, lane) == (first <= lane <= last) }

  (u64.max_value() <<% first) & (u64.max_value() >> (63 - last))
}

// The lanes where both words know the cell, and say the same.
pub inline fn Word.agreements(self, other: Word) -> u64 {
  claim every lane: Lane {
    has_bit(result, lane) == (@cell(lane) != :unknown and @cell(lane) == other.cell(lane))
  }

  @known() & ~((@low ^ other.low) | (@high ^ other.high))
}

// The lanes where one word says clear, and the other says blocked.
pub inline fn Word.conflicts(self, other: Word) -> u64 {
  claim every lane: Lane {
    has_bit(result, lane)
      == ((@cell(lane), other.cell(lane)) is (:clear, :blocked) | (:blocked, :clear))
  }

  (@low ^ @high) & (@low ^ other.low) & (@high ^ other.high)
}

// 64 cells as numbers, each of which is 1, -1 or 0. Two cells score the product of their numbers.
pub data Signs { plus: u64, minus: u64 }

pub spec fn Signs.sign(self, lane: Lane) -> Int {
  Int(has_bit(@plus, lane)) - Int(has_bit(@minus, lane))
}

pub inline fn Word.signs(self) -> Signs {
  Signs { plus: @clear() | @forbidden(), minus: @blocked() }
}

// The sum of the 64 products.
pub inline fn Signs.score(self, other: Signs) -> Int {
  other.picked_by(@plus).count_ones() - other.picked_by(@minus).count_ones()
}

// This takes one instruction. Its count of bits is the sum of the numbers in `mask`, plus the count
// of all the minuses, which cancels out in `score`.
pub inline fn Signs.picked_by(self, mask: u64) -> u64 { (@plus & mask) | (@minus & ~mask) }

// Today's cells replace the saved ones, unless they're unknown or the saved ones are forbidden.
pub inline fn merged_word(saved: Word, today: Word) -> Word {
  claim every lane: Lane {
    if saved.cell(lane) == :forbidden or today.cell(lane) == :unknown {
      result.cell(lane) == saved.cell(lane)
    } else {
      result.cell(lane) == today.cell(lane)
    }
  }

  // No cell stops being forbidden, and none becomes so by itself.
  claim every lane: Lane {
    (result.cell(lane) == :forbidden)
      == (saved.cell(lane) == :forbidden or today.cell(lane) == :forbidden)
  }

  // Nothing that was known is forgotten, and nothing is made up.
  claim every lane: Lane {
    (result.cell(lane) == :unknown)
      == (saved.cell(lane) == :unknown and today.cell(lane) == :unknown)
  }

  kept = saved.forbidden() | ~today.known()
  Word { low: today.low | (saved.low & kept), high: today.high | (saved.high & kept) }
}

// Blocked where furniture has appeared, clear where it has gone, and unknown everywhere else.
pub inline fn changed_word(saved: Word, today: Word) -> Word {
  claim every lane: Lane {
    result.cell(lane) == match (saved.cell(lane), today.cell(lane)) {
      (:clear, :blocked) => Cell.blocked
      (:blocked, :clear) => Cell.clear
      else => Cell.unknown
    }
  }

  changed = today.conflicts(saved)
  Word { low: today.low & changed, high: today.high & changed }
}
