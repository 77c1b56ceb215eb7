// Wraps bytes so that a reader can tell if they've been damaged. They come after a tag and the size
// of the whole, and before a CRC-32 of all that precedes it.

import crc { crc32 }

// This is "FLH1" in ASCII. Another layout would need another tag.
const tag: u32 = 0x3148_4c46

const head_size = 12

pub fn sealed(body: [u8]) -> List<u8> {
  var bytes = List<u8>()
  bytes.reserve(head_size + body.size + 4)
  bytes.put_le32(tag)
  bytes.put_le64(u64(head_size + body.size + 4))
  bytes.extend(body)
  bytes.put_le32(crc32(0, bytes))
  bytes
}

// Returns none if the bytes are cut short, are too long, or have had any one changed.
pub fn unsealed(bytes: [u8]) -> [u8]? {
  end = bytes.size - 4
  if end < head_size or bytes.load_le32(0) != tag or bytes.load_le64(4) != u64(bytes.size) {
    return none
  }

  if bytes.load_le32(end) != crc32(0, bytes[..end]) { return none }
  bytes[head_size..end]
}
