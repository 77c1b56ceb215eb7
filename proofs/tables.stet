// Tables that are stored row by row, `pitch` items apart.

pub spec fn index_of(pitch: Int, x: Int, y: Int) -> Int {
  opaque

  y * pitch + x
}

pub spec fn byte_at(bytes: [u8], pitch: Int, x: Int, y: Int) -> u8 {
  index = index_of(pitch, x, y)
  if 0 <= index < bytes.size { bytes[index] } else { 0 }
}

pub proof fn indexes_differ(pitch: Int, x: Int, y: Int, other_x: Int, other_y: Int) {
  require 0 <= x < pitch, 0 <= other_x < pitch
  claim (index_of(pitch, x, y) == index_of(pitch, other_x, other_y))
    == (x == other_x and y == other_y)
}

pub proof fn index_is_inside(pitch: Int, rows: Int, x: Int, y: Int) {
  require 0 <= x < pitch, 0 <= y < rows
  claim 0 <= index_of(pitch, x, y) < pitch * rows
}

// Reading past the end of a row reads the start of the next.
pub proof fn row_runs_on(bytes: [u8], pitch: Int, x: Int, y: Int) {
  claim byte_at(bytes, pitch, x, y) == byte_at(bytes, pitch, x - pitch, y + 1)
}

pub spec fn has_run(after: [u8], before: [u8], at: Int, run: [u8]) -> Bool {
  after.size == before.size and 0 <= at <= after.size - run.size and every i in 0..after.size {
    after[i] == if at <= i < at + run.size { run[i - at] } else { before[i] }
  }
}

pub proof fn run_is_written(after: [u8], before: [u8], pitch: Int, left: Int, top: Int, run: [u8]) {
  require 0 <= left <= pitch - run.size, has_run(after, before, top * pitch + left, run)
  claim every x in 0..pitch, y: Size {
    byte_at(after, pitch, x, y)
      == if y == top and left <= x < left + run.size {
        run[x - left]
      } else {
        byte_at(before, pitch, x, y)
      }
  }
}
