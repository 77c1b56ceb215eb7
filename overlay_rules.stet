// What a merged map should be, in the terms that overlay.stet's claims use. Nothing here is run.
//
// Each rule covers both kinds of merge. `kept_to` is the saved area if the merge keeps to it, and
// `taken_cell` says which of today's cells are then merged in.

part of overlay

// It follows both rules, for the kind of merge that was asked for.
pub spec fn Merged.is_made_from(
  self,
  saved: FloorMap,
  today: FloorMap,
  keep_to_saved_area: Bool,
) -> Bool {
  kept_to: Area? = if keep_to_saved_area { saved.area } else { none }
  @has_right_cells(saved, today, kept_to) and @has_right_area(saved, today, kept_to)
}

// Every cell of the merged map and of its changes follows from the two cells that meet there.
spec fn Merged.has_right_cells(self, saved: FloorMap, today: FloorMap, kept_to: Area?) -> Bool {
  @changes.area == @map.area and every x: Int, y: Int {
    (before, now) = (saved.cell(x, y), taken_cell(today, @fit.placement, kept_to, x, y))
    @map.cell(x, y) == merged_cell(before, now) and @changes.cell(x, y) == changed_cell(before, now)
  }
}

// The merged map covers the saved one's area, and is no larger than the cells that are taken need.
spec fn Merged.has_right_area(self, saved: FloorMap, today: FloorMap, kept_to: Area?) -> Bool {
  contains(@map.area, saved.area) and every area: Area {
    if contains(area, saved.area) and is_taken_within(today, @fit.placement, kept_to, area) {
      contains(area, @map.area)
    }
  }
}

// An importer's claims can name either rule alone, for a merge that leaves nothing out.
pub spec fn Merged.is_merge_of(self, saved: FloorMap, today: FloorMap) -> Bool {
  @has_right_cells(saved, today, none)
}

pub spec fn Merged.is_snug(self, saved: FloorMap, today: FloorMap) -> Bool {
  @has_right_area(saved, today, none)
}

// Every known cell that's taken from today's map lands in the area.
spec fn is_taken_within(today: FloorMap, placement: Placement, kept_to: Area?, area: Area) -> Bool {
  every x: Int, y: Int {
    taken_cell(today, placement, kept_to, x, y) == :unknown or area.has(x, y)
  }
}

spec fn contains(outer: Area, inner: Area) -> Bool {
  outer.has(inner.left, inner.top) and outer.has(inner.right, inner.bottom)
}

// The placement puts a known cell beyond the limit on coordinates.
pub spec fn goes_too_far(today: FloorMap, placement: Placement) -> Bool {
  any x: Coordinate, y: Coordinate {
    (to_x, to_y) = placement.apply(x, y)
    today.cell(x, y) != :unknown and not (is_in_reach(to_x) and is_in_reach(to_y))
  }
}

spec fn is_in_reach(at: Int) -> Bool { -max_coordinate <= at <= max_coordinate }
