// A home as bytes, which are its floors one after another, sealed. README.md has the layout.

part of floors

// The bytes are damaged, or were never a home's.
pub type BadHome {}

BadHome is Shown {
  fn text(self) -> Text { "these bytes are damaged, or aren't a saved home" }
}

pub fn Home.to_bytes(self) -> List<u8> {
  var body = List<u8>()
  for floor in @floors { put_floor(edit body, floor) }
  sealing.sealed(body)
}

// Reads what `to_bytes` writes.
pub fn Home.from_bytes(bytes: [u8]) -> Home fails BadHome {
  var input = cursor.new(sealing.unsealed(bytes) else fail BadHome {}), home = Home.new()
  while not input.is_at_end() {
    floor = read_floor(edit input) catch _ { fail BadHome {} }
    home.add(floor.name, take floor.map) catch _ { fail BadHome {} }
  }

  home
}

fn put_floor(edit out: List<u8>, floor: Floor) {
  area = floor.map.area
  cursor.put_length_prefixed(edit out, floor.name.bytes)
  for n in [area.left, area.top, area.width(), area.height()] { out.put_le32(u32.wrap(n)) }
  if is_tall(area) {
    out.extend(floor.map.turned(:quarter).to_bytes())
  } else {
    out.extend(floor.map.to_bytes())
  }
}

fn read_floor(edit input: cursor.Cursor) -> Floor {
  name = input.length_prefixed().utf8() else fail BadHome {}
  (left, top) = (i32.wrap(input.le32()), i32.wrap(input.le32()))
  area = Area.new(left, top, input.le32(), input.le32())
  stored = if is_tall(area) { area.turned(:quarter) } else { area }

  // No memory is taken for a map until all its bytes are known to be there.
  map = FloorMap.from_bytes(stored, input.bytes(stored.width().ceil_div(4) * stored.height()))
  Floor { name, map: if is_tall(area) { map.turned(:three_quarters) } else { map } }
}

// Such a map is stored on its side. Each row starts a new byte, so a map that's one cell wide would
// otherwise take eight bits a cell.
fn is_tall(area: Area) -> Bool { area.height() > area.width() }
