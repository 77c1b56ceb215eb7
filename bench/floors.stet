// Times merges into homes of three floors, beside a search of each floor alone, and counts where
// they end up. The argument is the number of homes.

import floormap { FloorMap, Home, HomeRefusal, Placement, SearchRange }
import random
import ./homes { Plan }

const margin = 100
const least_match = 75

type Outing = whole_floor | some_rooms | new_floor

type Tally { right: Int = 0, wrong: Int = 0, searching: Duration = 0s, merging: Duration = 0s }

// Today's map was made at `start` on the floor that's named.
fn Tally.add(edit self, take home: Home, today: FloorMap, name: Str, start: Placement) {
  range = SearchRange { offsets: floormap.Area.new(0, 0, 1024, 1024) }
  began = Clock.monotonic()
  for floor in home.names() {
    _ = floormap.locate(home.get(floor) else panic("no floor"), today, range, margin) catch _ {}
  }

  searched = Clock.monotonic()
  @searching += searched - began
  merged = home.merge(today, range, margin, least_match) catch HomeRefusal(_) {
    @merging += Clock.monotonic() - searched
    return
  }

  @merging += Clock.monotonic() - searched
  if merged.report.name == name and merged.report.fit.placement == start {
    @right += 1
  } else {
    @wrong += 1
  }
}

fn main() {
  count = Env.args().first()?.to_int() else 100
  var rng = random.new(1), tallies = [Tally {}; 3]
  for _ in 0..count {
    var home = Home.new(), plans = List<Plan>()
    for _ in 0..4 { plans.push(Plan.new(edit rng)) }
    for i in 0..3 { home.add("floor {i}", plans[i].saved_map(edit rng)) }
    for outing in Outing.all {
      at = if outing == :new_floor { 3 } else { rng.below(3) }
      rooms: Int? = if outing == :some_rooms { 1 + rng.below(3) } else { none }
      (today, start) = plans[at].todays_map(rooms, edit rng)
      tallies[Int(outing)].add(home, today, "floor {at}", start)
    }
  }

  for outing in Outing.all {
    Tally { right, wrong, searching, merging } = tallies[Int(outing)]
    Console.print(
      "{outing}: {right} right, {wrong} wrong and {count - right - wrong} refused, "
        + "in {merging / count} each, and {searching / count} to search each floor"
    )
  }
}
