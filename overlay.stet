// Lays today's map over the saved one, once its placement is settled.

import ./cells { changed_word, merged_word }
import ./geometry { BadArea }
import ./grid { FloorMap }
import ./ranking { Fit }
import ./tiles { Tile }

pub data Merged {
  fit: Fit,

  // This has the saved map's coordinates, and its area has grown to hold today's known cells.
  map: FloorMap,

  // Over the same area, this is blocked where furniture has appeared, clear where it has gone, and
  // unknown everywhere else.
  changes: FloorMap,
}

pub fn overlay(saved: FloorMap, today: FloorMap, fit: Fit) -> Merged fails BadArea {
  claim if succeeds { result.fit == fit }

  placement = fit.placement
  known = today.known_area()
    else return Merged { fit, map: saved, changes: FloorMap.new(saved.area) }
  seen = known.turned(placement.turn).shifted(placement.x, placement.y)
  area = saved.area.union(seen)
  var map = FloorMap.new(area), changes = FloorMap.new(area)
  var saved_tile = Tile {}, today_tile = Tile {}, merged_tile = Tile {}, changed_tile = Tile {}
  for y in area.top..=area.bottom by 64 {
    for x in area.left..=area.right by 64 {
      has_saved = saved.read_tile(x, y, edit saved_tile)
      has_today = seen.left - 63 <= x <= seen.right
        and seen.top - 63 <= y <= seen.bottom
        and today.read_turned_tile(
          placement.turn,
          x - placement.x,
          y - placement.y,
          edit today_tile,
        )
      if has_saved and has_today {
        merge_tiles(saved_tile, today_tile, edit merged_tile, edit changed_tile)
        map.put_tile(x, y, merged_tile)
        changes.put_tile(x, y, changed_tile)
      } else if has_saved {
        map.put_tile(x, y, saved_tile)
      } else if has_today {
        map.put_tile(x, y, today_tile)
      }
    }
  }

  Merged { fit, map, changes }
}

simd fn merge_tiles(saved: Tile, today: Tile, edit merged: Tile, edit changed: Tile) {
  claim every y in 0..64 { merged.row(y) == merged_word(saved.row(y), today.row(y)) }
  claim every y in 0..64 { changed.row(y) == changed_word(saved.row(y), today.row(y)) }

  for y in 0..64 {
    merged.put_row(y, merged_word(saved.row(y), today.row(y)))
    changed.put_row(y, changed_word(saved.row(y), today.row(y)))
  }
}
