import ./fixtures { home_of, two_floors }
import ./geometry { max_coordinate }
import ./samples { any_map, noise }

fn with_a_blank_floor() -> Home {
  var home = two_floors()
  home.add("étage 2", FloorMap.new(Area.new(-70, 5, 130, 3)))
  home.remove("upstairs")
  home
}

test "a home reads back from its bytes, even with no floors" {
  home = each(with_a_blank_floor(), Home.new())
  expect Home.from_bytes(home.to_bytes()) == home
}

test "a generated home reads back from its bytes" (floors: [(Text, u32); 3]) {
  var home = Home.new()
  for i, (name, seed) in floors { home.add("{name.repeat(seed % 30)}/{i}", any_map(seed)) }
  expect Home.from_bytes(home.to_bytes()) == home
}

test "a floor in any corner of the plane reads back, whether it's wide or tall" {
  (width, height) = each((3, 2), (2, 3))
  left = each(-max_coordinate, max_coordinate - width + 1)
  top = each(-max_coordinate, max_coordinate - height + 1)
  var home = Home.new()
  home.add("far", noise(Area.new(left, top, width, height), 1))
  expect Home.from_bytes(home.to_bytes()) == home
}

// The checksum is from Python's zlib.
test "the layout, worked by hand" {
  var home = Home.new()
  home.add("up", FloorMap.parse("#.x?#", left: -1, top: 2))
  home.add("é", FloorMap.parse("#\n."))
  head: List<u8> = ['F', 'L', 'H', '1', 57, 0, 0, 0, 0, 0, 0, 0]
  wide: List<u8> = [2, 'u', 'p', 255, 255, 255, 255, 2, 0, 0, 0, 5, 0, 0, 0, 1, 0, 0, 0, 0x36, 2]
  tall: List<u8> = [2, 0xc3, 0xa9, 0, 0, 0, 0, 0, 0, 0, 0, 1, 0, 0, 0, 2, 0, 0, 0, 9]
  expect home.to_bytes() == head + wide + tall + [0xdb, 0xea, 0x83, 0xc0]
}

test "a floor of any shape takes about two bits a cell" {
  (width, height) = each((1, 10_000), (5, 2000), (2000, 5), (101, 101))
  var home = Home.new()
  home.add("a", noise(Area.new(0, 0, width, height), 1))
  expect home.to_bytes().size * 8 <= width * height * 21 / 10
}

test "bytes that are cut short, too long or have one changed are refused" {
  bytes = each(with_a_blank_floor(), Home.new()).to_bytes()
  for size in 0..bytes.size { expect Home.from_bytes(bytes[..size]) fails BadHome {} }
  for byte in 0..256 {
    expect Home.from_bytes(bytes + [u8(byte)]) fails BadHome {}
    for at in 0..bytes.size {
      if bytes[at] == byte { continue }
      var changed = copy bytes
      changed[at] = u8(byte)
      expect Home.from_bytes(changed) fails BadHome {}
    }
  }
}

test "bytes that aren't a home are explained" {
  expect Home.from_bytes([]) fails BadHome(why)
    and "{why}" == "these bytes are damaged, or aren't a saved home"
}

fn raw_floor(name: [u8], area: [Int; 4], cells: [u8]) -> List<u8> {
  var bytes = List<u8>()
  cursor.put_length_prefixed(edit bytes, name)
  for n in area { bytes.put_le32(u32.wrap(n)) }
  bytes + cells
}

test "a good checksum doesn't make a bad home pass" {
  good = raw_floor("a", [0, 0, 1, 1], [1])
  expect Home.from_bytes(sealing.sealed(good)) == home_of([("a", ".")])
  whole_plane = [-max_coordinate, -max_coordinate, 2 * max_coordinate + 1, 2 * max_coordinate + 1]
  body = each(
    good + good,
    good + [0],
    raw_floor("", [0, 0, 1, 1], [1]),
    raw_floor([0xff], [0, 0, 1, 1], [1]),
    raw_floor("a", [0, 0, 0, 1], []),
    raw_floor("a", [max_coordinate, 0, 2, 1], [1]),
    raw_floor("a", [0, 0, -1, -1], [1]),
    raw_floor("a", whole_plane, [1]),
    List.filled(30, u8(0xff)),
  )

  expect Home.from_bytes(sealing.sealed(body)) fails BadHome {}
}

test "no damage under a good checksum causes a panic" (changes: List<(u8, u8)>, cut: u8) {
  var body = copy (sealing.unsealed(with_a_blank_floor().to_bytes()) else panic("not sealed"))
  for (at, byte) in changes { body[at % body.size] = byte }
  body.truncate(cut)
  home = Home.from_bytes(sealing.sealed(body)) catch BadHome(_) { return }
  expect Home.from_bytes(home.to_bytes()) == home
}
