// What overlay.stet's loops have done so far, and why a placed area is no larger than it must be.

part of overlay

spec fn is_known_within(map: FloorMap, area: Area) -> Bool {
  every x: Int, y: Int { map.cell(x, y) == :unknown or area.has(x, y) }
}

// It has the zones that `zones_beyond` needs from the tiles before the one at (left, top).
spec fn has_zones_up_to(
  zones: FloorMap,
  area: Area,
  today: FloorMap,
  placement: Placement,
  left: Int,
  top: Int,
) -> Bool {
  every x: Coordinate, y: Coordinate {
    (to_x, to_y) = placement.apply(x, y)
    if zones.cell(x, y) == :unknown {
      today.cell(x, y) != :forbidden
        or area.has(to_x, to_y)
        or not is_in_earlier_tile(x, y, left, top)
    } else {
      zones.cell(x, y) == :forbidden and today.cell(x, y) == :forbidden
    }
  }
}

proof fn known_cells_reach_each_side(
  today: FloorMap,
  placement: Placement,
  known: Area,
  seen: Area,
) {
  require today.is_known_on_each_side(known)
  require known.turned(placement.turn).shifted(placement.x, placement.y) == seen
  claim every area: Area {
    if is_taken_within(today, placement, none, area) { contains(area, seen) }
  } by {
    // A side of `known` becomes a different side of `seen` for each turn.
    cases placement.turn
    prove every x: Coordinate, y: Coordinate {
      (to_x, to_y) = placement.apply(x, y)
      placed_cell(today, placement, to_x, to_y) == today.cell(x, y)
    }
  }
}

// The tiles before the one at (left, top) are merged, and the rest are still blank.
spec fn Merged.is_done_up_to(
  self,
  saved: FloorMap,
  today: FloorMap,
  kept_to: Area?,
  area: Area,
  left: Int,
  top: Int,
) -> Bool {
  @map.area == area
    and @changes.area == area
    and every x in area.left..area.right + 1, y in area.top..area.bottom + 1 {
      (before, now) = (saved.cell(x, y), taken_cell(today, @fit.placement, kept_to, x, y))
      if is_in_earlier_tile(x, y, left, top) {
        @map.cell(x, y) == merged_cell(before, now)
          and @changes.cell(x, y) == changed_cell(before, now)
      } else {
        @map.cell(x, y) == :unknown and @changes.cell(x, y) == :unknown
      }
    }
}
