// A home as bytes, which are its floors one after another, sealed. README.md has the layout.

part of floors

// The bytes are damaged, or were never a home's.
pub type BadHome {}

BadHome is Shown {
  fn text(self) -> Text { "these bytes are damaged, or aren't a saved home" }
}

pub spec fn Home.is_saved_as(self, bytes: [u8]) -> Bool {
  sealing.is_seal_of(bytes, @floors.flat_map(floor_bytes))
}

pub fn Home.to_bytes(self) -> List<u8> {
  claim @is_saved_as(result)

  var body = List<u8>()
  for i, floor in @floors {
    invariant body == @floors[..i].flat_map(floor_bytes)

    put_floor(edit body, floor)
  }

  sealing.sealed(body)
}

// Reads what `to_bytes` writes.
pub fn Home.from_bytes(bytes: [u8]) -> Home fails BadHome {
  claim never panics
  claim every saved: Home {
    if saved.is_saved_as(bytes) { succeeds and result == saved }
  }

  claim if not sealing.is_sealed(bytes) { fails }

  var input = cursor.new(sealing.unsealed(bytes) else fail BadHome {}), home = Home.new()
  while not input.is_at_end() {
    decreases input.remaining()
    invariant home.floors.size + input.remaining() <= bytes.size
    invariant every saved: Home {
      if saved.is_saved_as(bytes) {
        home.floors.size <= saved.floors.size
          and home.floors == saved.floors[..home.floors.size]
          and input.rest == saved.floors[home.floors.size..].flat_map(floor_bytes)
      }
    }

    floor = read_floor(edit input) catch _ { fail BadHome {} }
    home.add(floor.name, take floor.map) catch _ { fail BadHome {} }
  }

  home
}

fn put_floor(edit out: List<u8>, floor: Floor) {
  claim out == old out + floor_bytes(floor)

  cursor.put_length_prefixed(edit out, floor.name.bytes)
  put_area(edit out, floor.map.area)
  out.extend(stored_cells(floor.map))
}

fn read_floor(edit input: cursor.Cursor) -> Floor {
  claim never panics
  claim if succeeds { input.remaining() < old input.remaining() }
  claim every floor: Floor {
    if (old input.rest).starts_with(floor_bytes(floor)) {
      succeeds and result == floor and old input.rest == floor_bytes(floor) + input.rest
    }
  }

  name = read_name(edit input)
  area = read_area(edit input)
  Floor { name, map: read_cells(edit input, area) }
}

fn read_name(edit input: cursor.Cursor) -> Text {
  claim if succeeds { input.remaining() < old input.remaining() }
  claim every name: Text {
    if (old input.rest).starts_with(name_bytes(name)) {
      succeeds and result == name and old input.rest == name_bytes(name) + input.rest
    }
  }

  copy (input.length_prefixed().utf8() else fail BadHome {})
}

fn put_area(edit out: List<u8>, area: Area) {
  claim out == old out + area_bytes(area)

  out.put_le32(u32.wrap(area.left))
  out.put_le32(u32.wrap(area.top))
  out.put_le32(u32(area.width()))
  out.put_le32(u32(area.height()))
}

fn read_area(edit input: cursor.Cursor) -> Area {
  claim input.remaining() <= old input.remaining()
  claim every area: Area {
    if (old input.rest).starts_with(area_bytes(area)) {
      succeeds and result == area and old input.rest == area_bytes(area) + input.rest
    }
  }

  bytes = input.bytes(16)
  (left, top) = (i32.wrap(bytes.load_le32(0)), i32.wrap(bytes.load_le32(4)))
  Area.new(left, top, bytes.load_le32(8), bytes.load_le32(12))
}

// A tall map is stored on its side. Each row starts a new byte, so a map that's one cell wide would
// otherwise take eight bits a cell.
fn stored_turn(area: Area) -> Turn {
  if area.height() > area.width() { :quarter } else { :zero }
}

fn stored_cells(map: FloorMap) -> List<u8> {
  claim result == cell_bytes(map)

  turn = stored_turn(map.area)
  bytes = if turn == :zero { map.to_bytes() } else { map.turned(turn).to_bytes() }
  proof cells_decide_bytes(map, bytes)
  bytes
}

fn read_cells(edit input: cursor.Cursor, area: Area) -> FloorMap {
  claim never panics
  claim input.remaining() <= old input.remaining()
  claim every map: FloorMap {
    if map.area == area and (old input.rest).starts_with(cell_bytes(map)) {
      succeeds and result == map and old input.rest == cell_bytes(map) + input.rest
    }
  }

  turn = stored_turn(area)
  stored = area.turned(turn)

  // No memory is taken for a map until all its bytes are known to be there.
  bytes = input.bytes(stored.width().ceil_div(4) * stored.height())
  var found = FloorMap.from_bytes(stored, bytes)
  spec lying = found
  if turn != :zero { found = found.turned(turn.inverse()) }
  prove every map: FloorMap {
    if map.area == area and bytes == cell_bytes(map) { found == map }
  } by {
    cells_are_read_back(map, bytes, lying, found)
  }

  found
}
