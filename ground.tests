import random
import ./cells { Cell }
import ./geometry { Area }
import ./grid { FloorMap }
import ./places { place }
import ./samples { any_area, noise }
import ./sheets { Frame }

fn ground_of(map: FloorMap) -> Ground { Ground.of(Sheet.of(map, :zero, Frame.around(map.area))) }

fn sign(cell: Cell) -> Int { Int(cell is :clear | :forbidden) - Int(cell == :blocked) }

test "the signs under places add up as they do one by one" (seed: u32, x: i8, y: i8) {
  map = noise(any_area(seed), seed)
  var starts = Starts {}
  var rng = random.new(seed), sums: Band = [[7; 64]; 8], differences: Band = [[0; 64]; 8]
  places = List.filled_by(rng.below(4) * group_size, _ => (rng.below(150), rng.below(150)))
  packed = places.map(((left, top)) => place(left, top))
  ground_of(map).add_sums(packed, -2, x, y, edit starts, edit sums)
  ground_of(map).add_differences(packed, 1, x, y, edit starts, edit differences)
  for row in 0..8 {
    for k in 0..64 {
      (left, top) = (map.area.left + x + k, map.area.top + y + row)
      signs = places.map(((right, down)) => sign(map.get(left + right, top + down)))
      expect Int(sums[row][k]) == 7 - 2 * signs.sum()
      expect Int(differences[row][k]) == signs.chunks(2).map(pair => pair[0] - pair[1]).sum()
    }
  }
}

test "the highest and lowest sums don't overflow a lane" {
  var starts = Starts {}
  var map = FloorMap.new(Area.new(0, 0, 64, 16)), band: Band = [[0; 64]; 8]
  (upper, lower) = each((Cell.clear, Cell.blocked), (Cell.blocked, Cell.clear))
  map.fill(map.area, upper)
  map.fill(Area.new(0, 8, 64, 8), lower)
  count = 20 * chunk_size + group_size
  ground_of(map).add_differences(
    List.filled_by(count, i => place(0, i % 2 * 8)),
    -2,
    0,
    0,
    edit starts,
    edit band,
  )
  ground_of(map).add_sums(List.filled(count, place(0, 0)), -2, 0, 0, edit starts, edit band)
  expect band == [[i32(-4 * count * sign(upper)); 64]; 8]
}
