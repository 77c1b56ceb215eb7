// Maps as text, with a line for each row and a symbol for each cell.

part of grid

// The first line that's empty, isn't as long as the first line, or has a symbol that's no cell's.
pub data BadPicture { line_number: Int }

BadPicture is Shown {
  fn text(self) -> Text {
    "line {@line_number} has to be a row of ? . # or x that's as long as the other rows"
  }
}

spec fn is_row(lines: [Str], row: Int) -> Bool {
  0 <= row < lines.size
    and 0 < lines[row].size == lines[0].size
    and every byte in lines[row].bytes {
      any cell: Cell { cell.symbol == Char(byte) }
    }
}

// The line has the symbols of one of the map's rows, counting from its top.
spec fn FloorMap.has_row(self, line: Str, row: Int) -> Bool {
  line.size == @area.width() and every column in 0..line.size {
    @cell(@area.left + column, @area.top + row).symbol == Char(line.bytes[column])
  }
}

// Reads what `draw` writes. The picture's first cell goes at (left, top).
pub fn FloorMap.parse(picture: Str, left: Int = 0, top: Int = 0) -> FloorMap
    fails BadPicture | BadArea {
  claim if succeeds {
    result.area == Area.new(left, top, picture.lines()[0].size, picture.lines().size)
      and every row in 0..picture.lines().size { result.has_row(picture.lines()[row], row) }
  }

  claim if fails BadArea {} {
    not geometry.are_edges(
      left,
      top,
      left + picture.lines()[0].size - 1,
      top + picture.lines().size - 1,
    )
  }

  // A refusal names the first line that needs mending.
  claim if fails BadPicture { line_number } {
    1 <= line_number <= max(picture.lines().size, 1)
      and not is_row(picture.lines(), line_number - 1)
      and every row in 0..line_number - 1 { is_row(picture.lines(), row) }
  }

  lines = picture.lines()
  width = lines.first()?.size else 0
  if width == 0 { fail BadPicture { line_number: 1 } }

  // This comes first, so that a long first line can't allocate more than the text could fill.
  if lines.find_where(line => line.size != width or not has_only_symbols(line)) is some(row) {
    fail BadPicture { line_number: row + 1 }
  }

  area = Area.new(left, top, width, lines.size)
  var map = FloorMap.new(area)
  for row, line in lines {
    for column, byte in line.bytes {
      invariant map.area == area and every above in 0..row { map.has_row(lines[above], above) }
      invariant every done in 0..column {
        map.cell(left + done, top + row).symbol == Char(line.bytes[done])
      }

      map.set(left + column, top + row, cell_for(byte) else panic("the symbols were checked"))
    }
  }

  map
}

fn has_only_symbols(line: Str) -> Bool { line.bytes.all(byte => cell_for(byte) is not none) }

fn cell_for(byte: u8) -> Cell? { Cell.all.first_where(cell => cell.symbol == Char(byte)) }

// The picture is the first `size` bytes of the map's rows of symbols, each with a line break.
spec fn FloorMap.is_drawn_up_to(self, picture: [u8], size: Int) -> Bool {
  picture.size == size and every row in 0..@area.height(), column in 0..@area.width() + 1 {
    at = index_of(@area.width() + 1, column, row)
    if 0 <= at < size {
      Char(picture[at])
        == if column < @area.width() {
          @cell(@area.left + column, @area.top + row).symbol
        } else {
          '\n'
        }
    }
  }
}

pub fn FloorMap.draw(self) -> Text {
  claim @is_drawn_up_to(result.bytes, (@area.width() + 1) * @area.height() - 1)

  spec pitch = @area.width() + 1
  var picture = ""
  for y in @area.top..@area.bottom + 1 {
    invariant @is_drawn_up_to(picture.bytes, max(pitch * (y - @area.top) - 1, 0))

    if y > @area.top { picture.push('\n') }
    for x in @area.left..@area.right + 1 {
      invariant @is_drawn_up_to(picture.bytes, pitch * (y - @area.top) + x - @area.left)

      picture.push_char(@get(x, y).symbol)
    }
  }

  picture
}
