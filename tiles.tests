test "a turn takes each cell of a tile to its place" (tile: Tile, turn: Turn) {
  var turned = tile
  turned.turn(turn)
  for y in 0..64 {
    for x in 0..64 {
      (to_x, to_y) = match turn {
        :zero => (x, y)
        :quarter => (63 - y, x)
        :half => (63 - x, 63 - y)
        :three_quarters => (y, 63 - x)
      }

      expect turned.row(to_y).cell(to_x) == tile.row(y).cell(x)
    }
  }
}

test "transposing moves each single bit across the diagonal" {
  for y in 0..64 {
    for x in 0..64 {
      var plane: Plane = [0; 64], expected: Plane = [0; 64]
      plane[y] = u64(1) << x
      expected[x] = u64(1) << y
      transpose(edit plane)
      expect plane == expected
    }
  }
}
