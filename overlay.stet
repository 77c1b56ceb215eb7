// Lays today's map over the saved one, once its placement is settled.

import ./cells { Cell, changed_word, lanes_between, merged_word }
import ./geometry { Area, BadArea, Coordinate, Placement, max_coordinate }
import ./grid { FloorMap, is_in_earlier_tile }
import ./ranking { Fit }
import ./rules { changed_cell, merged_cell, placed_cell, taken_cell }
import ./tiles { Tile }

pub data Merged {
  fit: Fit,

  // This has the saved map's coordinates, and its area has grown to hold today's known cells. If
  // the merge keeps to the saved area, it has only grown for the forbidden ones.
  map: FloorMap,

  // Over the same area, this is blocked where furniture has appeared, clear where it has gone, and
  // unknown everywhere else.
  changes: FloorMap,
}

// Every cell of the merged map and of its changes follows from the two cells that meet there.
pub spec fn Merged.is_merge_of(self, saved: FloorMap, today: FloorMap) -> Bool {
  @changes.area == @map.area and every x: Int, y: Int {
    (before, now) = (saved.cell(x, y), placed_cell(today, @fit.placement, x, y))
    @map.cell(x, y) == merged_cell(before, now) and @changes.cell(x, y) == changed_cell(before, now)
  }
}

// The merged map covers the saved one's area, and is no larger than it needs to be.
pub spec fn Merged.is_snug(self, saved: FloorMap, today: FloorMap) -> Bool {
  contains(@map.area, saved.area) and every area: Area {
    if contains(area, saved.area) and is_seen_within(today, @fit.placement, area) {
      contains(area, @map.area)
    }
  }
}

// The same two rules, for a merge that keeps to the saved area.
spec fn Merged.is_kept_merge_of(self, saved: FloorMap, today: FloorMap) -> Bool {
  @changes.area == @map.area and every x: Int, y: Int {
    (before, now) = (saved.cell(x, y), taken_cell(today, @fit.placement, saved.area, x, y))
    @map.cell(x, y) == merged_cell(before, now) and @changes.cell(x, y) == changed_cell(before, now)
  }
}

spec fn is_snug_for_zones(grown: Area, area: Area, today: FloorMap, placement: Placement) -> Bool {
  contains(grown, area) and are_zones_within(today, placement, grown) and every other: Area {
    if contains(other, area) and are_zones_within(today, placement, other) {
      contains(other, grown)
    }
  }
}

spec fn are_zones_within(today: FloorMap, placement: Placement, area: Area) -> Bool {
  every x: Int, y: Int {
    placed_cell(today, placement, x, y) != :forbidden or area.has(x, y)
  }
}

// It follows the rules for the kind of merge that was asked for.
pub spec fn Merged.is_made_from(
  self,
  saved: FloorMap,
  today: FloorMap,
  keep_to_saved_area: Bool,
) -> Bool {
  if keep_to_saved_area {
    @is_kept_merge_of(saved, today)
      and is_snug_for_zones(@map.area, saved.area, today, @fit.placement)
  } else {
    @is_merge_of(saved, today) and @is_snug(saved, today)
  }
}

spec fn contains(outer: Area, inner: Area) -> Bool {
  outer.has(inner.left, inner.top) and outer.has(inner.right, inner.bottom)
}

// The placement puts a known cell beyond the limit on coordinates.
pub spec fn goes_too_far(today: FloorMap, placement: Placement) -> Bool {
  any x: Coordinate, y: Coordinate {
    (to_x, to_y) = placement.apply(x, y)
    today.cell(x, y) != :unknown and not (is_in_reach(to_x) and is_in_reach(to_y))
  }
}

spec fn is_in_reach(at: Int) -> Bool { -max_coordinate <= at <= max_coordinate }

pub fn overlay(saved: FloorMap, today: FloorMap, fit: Fit, keep_to_saved_area: Bool) -> Merged
    fails BadArea {
  claim if succeeds {
    result.fit == fit and result.is_made_from(saved, today, keep_to_saved_area)
  }

  claim fails == goes_too_far(today, fit.placement)

  placement = fit.placement
  known = today.known_area()
    else return Merged { fit, map: saved, changes: FloorMap.new(saved.area) }
  seen = placed_area(today, known, placement)
  spec kept_to: Area? = if keep_to_saved_area { saved.area } else { none }
  both = saved.area.union(seen)
  leaves_out = keep_to_saved_area and both != saved.area
  area = if leaves_out { grown_for_zones(saved.area, today, known, placement) } else { both }
  prove contains(area, saved.area)
  prove if keep_to_saved_area { is_snug_for_zones(area, saved.area, today, placement) }
  prove every x: Int, y: Int {
    area.has(x, y) or taken_cell(today, placement, kept_to, x, y) == :unknown
  } by {
    prove area.has(x, y) or placed_cell(today, placement, x, y) != :forbidden
    cases leaves_out
  }

  var merged = Merged { fit, map: FloorMap.new(area), changes: FloorMap.new(area) }
  var saved_tile = Tile {}, today_tile = Tile {}, merged_tile = Tile {}, changed_tile = Tile {}
  for y in area.top..area.bottom + 1 by 64 {
    invariant merged.fit == fit and merged.is_done_up_to(saved, today, kept_to, area, area.left, y)

    for x in area.left..area.right + 1 by 64 {
      invariant merged.fit == fit and merged.is_done_up_to(saved, today, kept_to, area, x, y)

      has_saved = saved.read_tile(x, y, edit saved_tile)
      has_today = seen.left - 63 <= x <= seen.right
        and seen.top - 63 <= y <= seen.bottom
        and today.read_turned_tile(
          placement.turn,
          x - placement.x,
          y - placement.y,
          edit today_tile,
        )
      if has_today and leaves_out { leave_out(edit today_tile, x, y, saved.area) }
      prove every column in 0..64, row in 0..64 {
        taken_cell(today, placement, kept_to, x + column, y + row)
          == if has_today { today_tile.cell(column, row) } else { Cell.unknown }
      }

      if has_saved and has_today {
        merge_tiles(saved_tile, today_tile, edit merged_tile, edit changed_tile)
        merged.map.put_tile(x, y, merged_tile)
        merged.changes.put_tile(x, y, changed_tile)
      } else if has_saved {
        merged.map.put_tile(x, y, saved_tile)
      } else if has_today {
        merged.map.put_tile(x, y, today_tile)
      }
    }
  }

  merged
}

// Where the placement puts a map's known area.
fn placed_area(map: FloorMap, known: Area, placement: Placement) -> Area fails BadArea {
  proved require is_known_within(map, known), map.is_known_on_each_side(known)
  claim fails == goes_too_far(map, placement)
  claim if succeeds {
    is_seen_within(map, placement, result) and every area: Area {
      if is_seen_within(map, placement, area) { contains(area, result) }
    }
  }

  seen = known.turned(placement.turn).shifted(placement.x, placement.y)
  prove is_seen_within(map, placement, seen)
  proof known_cells_reach_each_side(map, placement, known, seen)
  seen
}

// The smallest area that holds this one, and every cell that's forbidden on today's map.
fn grown_for_zones(area: Area, today: FloorMap, known: Area, placement: Placement) -> Area
    fails BadArea {
  proved require is_known_within(today, known)
  claim if succeeds { is_snug_for_zones(result, area, today, placement) }
  claim if fails { goes_too_far(today, placement) }

  zones = zones_beyond(area, today, known, placement)
  zoned = zones.known_area() else return area
  area.union(placed_area(zones, zoned, placement))
}

// A map of today's forbidden cells, with at least those that land outside the area. `known` holds
// all of today's known cells.
fn zones_beyond(area: Area, today: FloorMap, known: Area, placement: Placement) -> FloorMap {
  proved require is_known_within(today, known)
  claim has_zones_up_to(result, area, today, placement, known.left, known.bottom + 1)

  var zones = FloorMap.new(known), tile = Tile {}
  for y in known.top..known.bottom + 1 by 64 {
    invariant zones.area == known and has_zones_up_to(zones, area, today, placement, known.left, y)

    for x in known.left..known.right + 1 by 64 {
      invariant zones.area == known and has_zones_up_to(zones, area, today, placement, x, y)

      (x1, y1) = placement.apply(x, y)
      (x2, y2) = placement.apply(min(x + 63, known.right), min(y + 63, known.bottom))
      if not (area.has(x1, y1) and area.has(x2, y2)) and today.read_tile(x, y, edit tile) {
        keep_only_zones(edit tile)
        zones.put_tile(x, y, tile)
      }
    }
  }

  zones
}

spec fn is_known_within(map: FloorMap, area: Area) -> Bool {
  every x: Int, y: Int { map.cell(x, y) == :unknown or area.has(x, y) }
}

// It has the zones that `zones_beyond` needs from the tiles before the one at (left, top).
spec fn has_zones_up_to(
  zones: FloorMap,
  area: Area,
  today: FloorMap,
  placement: Placement,
  left: Int,
  top: Int,
) -> Bool {
  every x: Coordinate, y: Coordinate {
    (to_x, to_y) = placement.apply(x, y)
    if zones.cell(x, y) == :unknown {
      today.cell(x, y) != :forbidden
        or area.has(to_x, to_y)
        or not is_in_earlier_tile(x, y, left, top)
    } else {
      zones.cell(x, y) == :forbidden and today.cell(x, y) == :forbidden
    }
  }
}

simd fn keep_only_zones(edit tile: Tile) {
  claim every x in 0..64, y in 0..64 {
    tile.cell(x, y)
      == if (old tile).cell(x, y) == :forbidden { Cell.forbidden } else { Cell.unknown }
  }

  for y in 0..64 {
    tile.put_row(y, tile.row(y).painted(~tile.row(y).forbidden(), :unknown))
  }
}

// Leaves out the cells beyond the area that aren't forbidden. The tile's first cell is (left, top).
simd fn leave_out(edit tile: Tile, left: Coordinate, top: Coordinate, area: Area) {
  claim every x in 0..64, y in 0..64 {
    cell = (old tile).cell(x, y)
    tile.cell(x, y)
      == if cell == :forbidden or area.has(left + x, top + y) { cell } else { Cell.unknown }
  }

  (first, last) = (max(area.left - left, 0), min(area.right - left, 63))
  if first == 0 and last == 63 and area.top <= top and top + 63 <= area.bottom { return }
  columns: u64 = if first <= last { lanes_between(first, last) } else { 0 }
  for y in 0..64 {
    inside: u64 = if area.top <= top + y <= area.bottom { columns } else { 0 }
    tile.put_row(y, tile.row(y).painted(~(inside | tile.row(y).forbidden()), :unknown))
  }
}

spec fn is_seen_within(today: FloorMap, placement: Placement, area: Area) -> Bool {
  every x: Int, y: Int {
    placed_cell(today, placement, x, y) == :unknown or area.has(x, y)
  }
}

proof fn known_cells_reach_each_side(
  today: FloorMap,
  placement: Placement,
  known: Area,
  seen: Area,
) {
  require today.is_known_on_each_side(known)
  require known.turned(placement.turn).shifted(placement.x, placement.y) == seen
  claim every area: Area {
    if is_seen_within(today, placement, area) { contains(area, seen) }
  } by {
    // A side of `known` becomes a different side of `seen` for each turn.
    cases placement.turn
    prove every x: Coordinate, y: Coordinate {
      (to_x, to_y) = placement.apply(x, y)
      placed_cell(today, placement, to_x, to_y) == today.cell(x, y)
    }
  }
}

// The tiles before the one at (left, top) are merged, and the rest are still blank.
spec fn Merged.is_done_up_to(
  self,
  saved: FloorMap,
  today: FloorMap,
  kept_to: Area?,
  area: Area,
  left: Int,
  top: Int,
) -> Bool {
  @map.area == area
    and @changes.area == area
    and every x in area.left..area.right + 1, y in area.top..area.bottom + 1 {
      (before, now) = (saved.cell(x, y), taken_cell(today, @fit.placement, kept_to, x, y))
      if is_in_earlier_tile(x, y, left, top) {
        @map.cell(x, y) == merged_cell(before, now)
          and @changes.cell(x, y) == changed_cell(before, now)
      } else {
        @map.cell(x, y) == :unknown and @changes.cell(x, y) == :unknown
      }
    }
}

simd fn merge_tiles(saved: Tile, today: Tile, edit merged: Tile, edit changed: Tile) {
  claim every y in 0..64 { merged.row(y) == merged_word(saved.row(y), today.row(y)) }
  claim every y in 0..64 { changed.row(y) == changed_word(saved.row(y), today.row(y)) }
  claim every x in 0..64, y in 0..64 {
    merged.cell(x, y) == merged_cell(saved.cell(x, y), today.cell(x, y))
      and changed.cell(x, y) == changed_cell(saved.cell(x, y), today.cell(x, y))
  }

  for y in 0..64 {
    merged.put_row(y, merged_word(saved.row(y), today.row(y)))
    changed.put_row(y, changed_word(saved.row(y), today.row(y)))
  }
}
