// Times a robot's daily merges in large homes, from bytes to bytes. Making the maps isn't timed.
// The argument is the number of homes, and each has ten days.

import floormap { Area, BadArea, FloorMap, Placement, SearchRange, WrongSize }
import random
import ./homes { Plan }

type Outing = whole_home | some_rooms | other_floor

const ten_days: [Outing; 10] = [
  :whole_home,
  :some_rooms,
  :whole_home,
  :some_rooms,
  :whole_home,
  :other_floor,
  :whole_home,
  :some_rooms,
  :whole_home,
  :some_rooms,
]

pub const margin = 100

pub data Stored { area: Area, bytes: List<u8> }

pub type Outcome = merged(floormap.Fit, List<u8>, List<u8>) | refused(floormap.Refusal)

fn merge_stored(saved: Stored, today: Stored) -> Outcome {
  merged = floormap.merge(
    FloorMap.from_bytes(saved.area, saved.bytes),
    FloorMap.from_bytes(today.area, today.bytes),
    SearchRange { offsets: saved.area },
    margin,
  ) catch floormap.Refusal(why) {
    return :refused(why)
  }

  :merged(merged.fit, merged.map.to_bytes(), merged.changes.to_bytes())
}

// The checksum covers all that's specified about the answers, so every build should print the same.
type Tally {
  days: Int = 0,
  merged: Int = 0,
  found: Int = 0,
  checksum: u64 = 0,
  time: Duration = 0s,
}

fn Tally.add(edit self, outcome: Outcome, start: Placement, time: Duration) {
  @days += 1
  @time += time
  match outcome {
    :merged(fit, map, changes) => {
      @merged += 1
      @found += Int(fit.placement == start)
      @mix(u64(fit.score))
      for at in 0..map.size - 7 by 8 { @mix(map.load_le64(at) +% 5 *% changes.load_le64(at)) }
    }
    :refused(:too_close(best, runner_up)) => @mix(u64(best.score * 1_000_000 + runner_up.score))
    :refused(:out_of_range(best, outside)) => @mix(u64(best.score * 1_000_000 + outside.score))
    :refused(:no_match) => @mix(0)
  }
}

fn Tally.mix(edit self, n: u64) { @checksum = (@checksum.rotate_left(5) ^ n) *% 0x9e37_79b9 }

fn stored(map: FloorMap) -> Stored { Stored { area: map.area, bytes: map.to_bytes() } }

fn main() {
  run_days(Env.args().first()?.to_int() else 500, merge_stored)
}

pub fn run_days(home_count: Int, merge: fn(Stored, Stored) -> Outcome fails BadArea | WrongSize) {
  var rng = random.new(1), tallies = [Tally {}; 3]
  for _ in 0..home_count {
    plan = Plan.new(edit rng)
    saved = stored(plan.saved_map(edit rng))
    for outing in ten_days {
      (map, start) = match outing {
        :whole_home => plan.todays_map(none, edit rng)
        :some_rooms => plan.todays_map(1 + rng.below(3), edit rng)
        :other_floor => Plan.new(edit rng).todays_map(none, edit rng)
      }

      today = stored(map)
      began = Clock.monotonic()
      outcome = merge(saved, today)
      tallies[Int(outing)].add(outcome, start, Clock.monotonic() - began)
    }
  }

  var total = 0s
  for outing in Outing.all {
    tally = tallies[Int(outing)]
    total += tally.time
    Console.print(
      "{outing}: {tally.merged} of {tally.days} merged, {tally.found} at the start, "
        + "checksum {tally.checksum.hex(16)}, {tally.time / tally.days} each"
    )
  }

  Console.print("{total} in all, and {total / (10 * home_count)} a day")
}
