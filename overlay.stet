// Lays today's map over the saved one, once its placement is settled.

part overlay_rules, proofs/overlaying

import ./cells { Cell, changed_word, lanes_between, merged_word }
import ./geometry { Area, BadArea, Coordinate, Placement, max_coordinate }
import ./grid { FloorMap, is_in_earlier_tile }
import ./ranking { Fit }
import ./rules { changed_cell, merged_cell, placed_cell, taken_cell }
import ./tiles { Tile }

pub data Merged {
  fit: Fit,

  // This has the saved map's coordinates, and its area has grown to hold today's known cells. If
  // the merge keeps to the saved area, it has only grown for the forbidden ones.
  map: FloorMap,

  // Over the same area, this is blocked where furniture has appeared, clear where it has gone, and
  // unknown everywhere else.
  changes: FloorMap,
}

pub fn overlay(saved: FloorMap, today: FloorMap, fit: Fit, keep_to_saved_area: Bool) -> Merged
    fails BadArea {
  claim if succeeds {
    result.fit == fit and result.is_made_from(saved, today, keep_to_saved_area)
  }

  claim fails == goes_too_far(today, fit.placement)

  known = today.known_area()
    else return Merged { fit, map: saved, changes: FloorMap.new(saved.area) }
  seen = placed_area(today, known, fit.placement)
  both = saved.area.union(seen)

  // If all of today's cells land inside the saved area, there's nothing to leave out.
  if keep_to_saved_area and both != saved.area {
    grown = grown_for_zones(saved.area, today, known, fit.placement)
    merged_over(grown, saved, today, fit, seen, kept_to: saved.area)
  } else {
    merged_over(both, saved, today, fit, seen, kept_to: none)
  }
}

// Merges the two maps into a new one with this area, a tile at a time. Today's known cells all land
// in `seen`, and those beyond `kept_to` are left out, unless they're forbidden.
fn merged_over(
  area: Area,
  saved: FloorMap,
  today: FloorMap,
  fit: Fit,
  seen: Area,
  kept_to: Area?,
) -> Merged {
  proved require contains(area, saved.area),
    is_taken_within(today, fit.placement, kept_to, area),
    is_taken_within(today, fit.placement, none, seen)
  claim result.fit == fit and result.map.area == area
  claim result.has_right_cells(saved, today, kept_to)

  placement = fit.placement
  var merged = Merged { fit, map: FloorMap.new(area), changes: FloorMap.new(area) }
  var saved_tile = Tile {}, today_tile = Tile {}, merged_tile = Tile {}, changed_tile = Tile {}
  for y in area.top..area.bottom + 1 by 64 {
    invariant merged.fit == fit and merged.is_done_up_to(saved, today, kept_to, area, area.left, y)

    for x in area.left..area.right + 1 by 64 {
      invariant merged.fit == fit and merged.is_done_up_to(saved, today, kept_to, area, x, y)

      has_saved = saved.read_tile(x, y, edit saved_tile)
      has_today = seen.left - 63 <= x <= seen.right
        and seen.top - 63 <= y <= seen.bottom
        and today.read_turned_tile(
          placement.turn,
          x - placement.x,
          y - placement.y,
          edit today_tile,
        )
      if has_today and kept_to is some(limit) { leave_out(edit today_tile, x, y, limit) }
      prove every column in 0..64, row in 0..64 {
        taken_cell(today, placement, kept_to, x + column, y + row)
          == if has_today { today_tile.cell(column, row) } else { Cell.unknown }
      }

      if has_saved and has_today {
        merge_tiles(saved_tile, today_tile, edit merged_tile, edit changed_tile)
        merged.map.put_tile(x, y, merged_tile)
        merged.changes.put_tile(x, y, changed_tile)
      } else if has_saved {
        merged.map.put_tile(x, y, saved_tile)
      } else if has_today {
        merged.map.put_tile(x, y, today_tile)
      }
    }
  }

  merged
}

// Leaves out the cells beyond the area that aren't forbidden. The tile's first cell is (left, top).
simd fn leave_out(edit tile: Tile, left: Coordinate, top: Coordinate, area: Area) {
  claim every x in 0..64, y in 0..64 {
    cell = (old tile).cell(x, y)
    tile.cell(x, y)
      == if cell == :forbidden or area.has(left + x, top + y) { cell } else { Cell.unknown }
  }

  (first, last) = (max(area.left - left, 0), min(area.right - left, 63))
  if first == 0 and last == 63 and area.top <= top and top + 63 <= area.bottom { return }
  columns: u64 = if first <= last { lanes_between(first, last) } else { 0 }
  for y in 0..64 {
    inside: u64 = if area.top <= top + y <= area.bottom { columns } else { 0 }
    tile.put_row(y, tile.row(y).painted(~(inside | tile.row(y).forbidden()), :unknown))
  }
}

simd fn merge_tiles(saved: Tile, today: Tile, edit merged: Tile, edit changed: Tile) {
  claim every y in 0..64 { merged.row(y) == merged_word(saved.row(y), today.row(y)) }
  claim every y in 0..64 { changed.row(y) == changed_word(saved.row(y), today.row(y)) }
  claim every x in 0..64, y in 0..64 {
    merged.cell(x, y) == merged_cell(saved.cell(x, y), today.cell(x, y))
      and changed.cell(x, y) == changed_cell(saved.cell(x, y), today.cell(x, y))
  }

  for y in 0..64 {
    merged.put_row(y, merged_word(saved.row(y), today.row(y)))
    changed.put_row(y, changed_word(saved.row(y), today.row(y)))
  }
}

// Where the placement puts a map's known area.
fn placed_area(map: FloorMap, known: Area, placement: Placement) -> Area fails BadArea {
  proved require is_known_within(map, known), map.is_known_on_each_side(known)
  claim fails == goes_too_far(map, placement)
  claim if succeeds {
    is_taken_within(map, placement, none, result) and every area: Area {
      if is_taken_within(map, placement, none, area) { contains(area, result) }
    }
  }

  seen = known.turned(placement.turn).shifted(placement.x, placement.y)
  proof known_cells_reach_each_side(map, placement, known, seen)
  seen
}

// The smallest area that holds this one, and every cell that's forbidden on today's map.
fn grown_for_zones(area: Area, today: FloorMap, known: Area, placement: Placement) -> Area
    fails BadArea {
  proved require is_known_within(today, known)
  claim if succeeds {
    contains(result, area) and is_taken_within(today, placement, area, result)
  }

  claim if succeeds {
    every other: Area {
      if contains(other, area) and is_taken_within(today, placement, area, other) {
        contains(other, result)
      }
    }
  }

  claim if fails { goes_too_far(today, placement) }

  zones = zones_beyond(area, today, known, placement)
  zoned = zones.known_area() else return area
  area.union(placed_area(zones, zoned, placement))
}

// A map of today's forbidden cells, with at least those that land outside the area. `known` holds
// all of today's known cells.
fn zones_beyond(area: Area, today: FloorMap, known: Area, placement: Placement) -> FloorMap {
  proved require is_known_within(today, known)
  claim has_zones_up_to(result, area, today, placement, known.left, known.bottom + 1)

  var zones = FloorMap.new(known), tile = Tile {}
  for y in known.top..known.bottom + 1 by 64 {
    invariant zones.area == known and has_zones_up_to(zones, area, today, placement, known.left, y)

    for x in known.left..known.right + 1 by 64 {
      invariant zones.area == known and has_zones_up_to(zones, area, today, placement, x, y)

      (x1, y1) = placement.apply(x, y)
      (x2, y2) = placement.apply(min(x + 63, known.right), min(y + 63, known.bottom))
      if not (area.has(x1, y1) and area.has(x2, y2)) and today.read_tile(x, y, edit tile) {
        keep_only_zones(edit tile)
        zones.put_tile(x, y, tile)
      }
    }
  }

  zones
}

simd fn keep_only_zones(edit tile: Tile) {
  claim every x in 0..64, y in 0..64 {
    tile.cell(x, y)
      == if (old tile).cell(x, y) == :forbidden { Cell.forbidden } else { Cell.unknown }
  }

  for y in 0..64 {
    tile.put_row(y, tile.row(y).painted(~tile.row(y).forbidden(), :unknown))
  }
}
