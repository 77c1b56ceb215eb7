// Works out scores that no placement in a block of offsets can exceed, for 8 by 8 blocks at a time.
//
// Each of today's cells that's clear or blocked scores at most 1. Call a saved cell's weight 0 if
// it's clear, 2 if it's blocked, and otherwise 1. Then a clear cell loses the weight that it lands
// on, and a blocked one loses 2 less that weight. So wherever in the block the offset is:
// - A saved block costs its weight, less 2 for each of today's cells on it that isn't clear.
// - One of today's blocks costs 2 for each blocked cell, less the weight that it lands on.
// Summaries give the most that either could be let off. All of these are halved to fit in bytes.

import ./geometry { Turn }
import ./summaries { Chart, Summary }

// The ceilings of a patch of 8 by 8 blocks of offsets, row by row.
pub type Patch = [[Int; 8]; 8]

// The blank blocks on each side of a relief.
const border = 12

// The saved map's side of both costs. Every block starts a row of 8 bytes that has it and the next
// seven to its right, and those are stored from top to bottom. So a patch is one vector.
pub type Relief {
  width: Size,
  height: Size,
  weights: List<u8>,

  // 64 less the most weight that one of today's blocks could land on from here.
  openness: List<u8>,
}

pub fn Relief.of(saved: Summary) -> Relief {
  (width, height) = (saved.blocked.width, saved.blocked.height)
  size = (width + border) * (height + 2 * border) * 8
  var relief = Relief {
    width,
    height,
    weights: List.filled(size, u8(0)),
    openness: List.filled(size, u8(0)),
  }

  var weights = List.filled(border + width + 8, u8(0)), openness = copy weights
  for y in -1..height {
    if y >= 0 {
      put_weights(saved.not_clear.row(y), saved.blocked.row(y), edit weights[border..])
    }

    put_openness(saved.peaks.row(y + 1), edit openness[border - 1..])
    for x in -8..width {
      at = relief.index(x, y)
      relief.weights.store_le64(at, weights.load_le64(border + x))
      relief.openness.store_le64(at, openness.load_le64(border + x))
    }
  }

  relief
}

simd fn put_weights(not_clear: [u8], blocked: [u8], edit out: [u8]) {
  require blocked.size == not_clear.size, out.size >= not_clear.size

  for x in 0..not_clear.size { out[x] = u8((u16(not_clear[x]) + u16(blocked[x])) / 2) }
}

simd fn put_openness(peaks: [u8], edit out: [u8]) {
  require out.size >= peaks.size

  for x in 0..peaks.size { out[x] = u8(128).saturating_sub(peaks[x]) / 2 }
}

inline fn Relief.index(self, x: Int, y: Int) -> Int {
  ((x + border) * (@height + 2 * border) + y + border) * 8
}

// Today's side of both costs, after a turn, column by column. It's what each is let off.
pub type Stencil { width: Size, height: Size, not_clear: List<u8>, not_blocked: List<u8> }

pub fn Stencil.of(today: Summary, turn: Turn) -> Stencil {
  (width, height) = turned_size(today.blocked, turn)

  // Columns are padded to groups of four with bytes that cost nothing.
  padded = height.round_up(4)
  var not_clear = List.filled(width * padded, u8(64)), not_blocked = copy not_clear
  (peak, peak_across, peak_down) = today.peaks.steps(turn)
  (block, block_across, block_down) = today.blocked.steps(turn)
  for x in 0..width {
    for y in 0..height {
      not_clear[x * padded + y] = today.peaks.bytes[peak + x * peak_across + y * peak_down]
      not_blocked[x * padded + y] =
        64 - today.blocked.bytes[block + x * block_across + y * block_down]
    }
  }

  Stencil { width, height: padded, not_clear, not_blocked }
}

fn turned_size(chart: Chart, turn: Turn) -> (Size, Size) {
  if turn is :zero | :half { (chart.width, chart.height) } else { (chart.height, chart.width) }
}

// Takes the costs off the ceilings of the patch whose top left block of offsets is (x, y). It stops
// and returns false as soon as none is above `floor`.
pub simd fn Relief.lower(
  self,
  today: Stencil,
  x: Int,
  y: Int,
  floor: Int,
  edit patch: Patch,
) -> Bool {
  (left, right) = (max(0, -8 - x), min(today.width, @width - x))
  top = max(0, -8 - y) / 4 * 4
  rows = (min(today.height, @height - y) - top).round_up(4)
  if rows <= 0 or left >= right { return highest(patch) > floor }

  for first in left..right by 8 {
    // A sum that saturates only leaves a ceiling higher than it could be.
    var costs = [u16(0); 64]
    for column in first..min(first + 8, right) {
      (at, ours) = (@index(x + column, y + top), column * today.height + top)
      (weights, openness) = (@weights[at..][..rows * 8 + 56], @openness[at..][..rows * 8 + 56])
      (not_clear, not_blocked) =
        (today.not_clear[ours..][..rows], today.not_blocked[ours..][..rows])
      for group in 0..rows - 3 by 4 {
        var sums = [u8(0); 64]
        for step in 0..4 {
          row = group + step
          for k in 0..64 {
            sums[k] = sums[k]
              .saturating_add(weights[row * 8 + k].saturating_sub(not_clear[row]))
              .saturating_add(openness[row * 8 + k].saturating_sub(not_blocked[row]))
          }
        }

        for k in 0..64 { costs[k] = costs[k].saturating_add(u16(sums[k])) }
      }
    }

    for row in 0..8 {
      for k in 0..8 { patch[row][k] = patch[row][k] -% 2 * Int(costs[row * 8 + k]) }
    }

    if highest(patch) <= floor { return false }
  }

  true
}

pub inline fn highest(patch: Patch) -> Int {
  var most = patch[0]
  for row in 1..8 {
    for k in 0..8 { most[k] = max(most[k], patch[row][k]) }
  }

  var top = most[0]
  for k in 0..8 { top = max(top, most[k]) }
  top
}
