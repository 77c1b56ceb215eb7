// Writes 64 bytes at once into any of the search's tables.

import ./proofs/tables { has_run }

pub inline fn store(vector: [u8; 64], at: Int, edit bytes: [u8]) {
  require 0 <= at <= bytes.size - 64
  claim has_run(bytes, old bytes, at, vector)

  for k in 0..64 { bytes[at + k] = vector[k] }
}
