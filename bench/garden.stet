// Times merges that keep to the saved area, beside the same merges without asking. The argument is
// the number of homes.

import floormap { Area, Cell, FloorMap, SearchRange }
import random
import ./homes { Plan, grown }

const margin = 100

// What today's map has outside the saved area. With `wavering`, that's just bits of outer wall.
type Outside = nothing | wavering | garden | garden_zone

// The map over another area.
fn reframed(map: FloorMap, area: Area) -> FloorMap {
  var result = FloorMap.new(area)
  for y in area.top..=area.bottom {
    for x in area.left..=area.right { result.set(x, y, map.get(x, y)) }
  }

  result
}

fn known_area(map: FloorMap) -> Area { map.known_area() else panic("a blank map") }

// The robot has also seen a patch of this kind, 5 m from the home.
fn with_patch(today: FloorMap, cell: Cell) -> FloorMap {
  var map = reframed(today, grown(known_area(today), 200))
  map.fill(Area.new(map.area.left, map.area.top, 100, 100), cell)
  map
}

fn time_merge(saved: FloorMap, today: FloorMap, keep_to_saved_area: Bool) -> Duration {
  began = Clock.monotonic()
  _ = floormap.merge(saved, today, SearchRange { offsets: saved.area }, margin, keep_to_saved_area)
  Clock.monotonic() - began
}

fn main() {
  count = Env.args().first()?.to_int() else 100
  var rng = random.new(1), asking = [0s; 4], not_asking = [0s; 4]
  for _ in 0..count {
    plan = Plan.new(edit rng)
    whole = plan.saved_map(edit rng)
    (seen, _) = plan.todays_map(none, edit rng)
    for outside in Outside.all {
      saved = reframed(whole, grown(known_area(whole), if outside == :wavering { -1 } else { 10 }))
      today = match outside {
        :nothing | :wavering => copy seen
        :garden => with_patch(seen, :clear)
        :garden_zone => with_patch(seen, :forbidden)
      }

      // Each gets its best of several tries.
      tries =
        List.filled_by(9, _ => (time_merge(saved, today, true), time_merge(saved, today, false)))
      asking[Int(outside)] += tries.map(it => it.0).sorted()[0]
      not_asking[Int(outside)] += tries.map(it => it.1).sorted()[0]
    }
  }

  for outside in Outside.all {
    at = Int(outside)
    Console.print(
      "{outside}: {asking[at] / count} when asked, and {not_asking[at] / count} when not"
    )
  }
}
