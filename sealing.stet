// Wraps bytes so that a reader can tell if they've been damaged. They come after a tag and the size
// of the whole, and before a CRC-32 of all that precedes it.

import crc { crc32, crc32_of }

// This is "FLH1" in ASCII. Another layout would need another tag.
const tag: u32 = 0x3148_4c46

const head_size = 12

pub spec fn is_sealed(bytes: [u8]) -> Bool {
  end = bytes.size - 4
  end >= head_size
    and bytes.load_le32(0) == tag
    and bytes.load_le64(4) == bytes.size
    and bytes.load_le32(end) == crc32_of(0, bytes[..end])
}

pub spec fn is_seal_of(bytes: [u8], body: [u8]) -> Bool {
  is_sealed(bytes) and bytes[head_size..bytes.size - 4] == body
}

pub fn sealed(body: [u8]) -> List<u8> {
  claim is_seal_of(result, body)

  var bytes = List<u8>()
  bytes.reserve(head_size + body.size + 4)
  bytes.put_le32(tag)
  bytes.put_le64(u64(head_size + body.size + 4))
  bytes.extend(body)
  bytes.put_le32(crc32(0, bytes))
  bytes
}

// Returns none if the bytes are cut short, are too long, or have had any one changed.
pub fn unsealed(bytes: [u8]) -> [u8]? {
  claim if result is some(body) { is_seal_of(bytes, body) } else { not is_sealed(bytes) }

  end = bytes.size - 4
  if end < head_size or bytes.load_le32(0) != tag or bytes.load_le64(4) != u64(bytes.size) {
    return none
  }

  if bytes.load_le32(end) != crc32(0, bytes[..end]) { return none }
  bytes[head_size..end]
}

// `damaged` is `bytes` cut short, or with more at the end, or with one byte changed.
pub spec fn is_damaged(damaged: [u8], bytes: [u8]) -> Bool {
  damaged != bytes
    and (bytes.starts_with(damaged)
      or damaged.starts_with(bytes)
      or any at in 0..bytes.size, byte: u8 { damaged == bytes.with_item_at(at, byte) })
}

pub proof fn damage_breaks_the_seal(damaged: [u8], bytes: [u8]) {
  claim if is_sealed(bytes) and is_damaged(damaged, bytes) { not is_sealed(damaged) }

  prove every at in 0..bytes.size, byte: u8 {
    if is_sealed(bytes) and byte != bytes[at] { not is_sealed(bytes.with_item_at(at, byte)) }
  } by {
    spec end = bytes.size - 4
    if at < end { crc.crc32_shows_change(0, bytes[..end], at, byte) }
  }
}
