// A home, which holds a saved map for each of its floors.

part choosing, choosing_rules, saving, proofs/choices, proofs/layout

import cursor
import leb128
import ./cells { Cell, cell_of }
import ./floormap
import ./geometry { Area, BadArea, Coordinate, Placement, Turn }
import ./grid { FloorMap, packed_cell, row_size_of }
import ./overlay { Merged }
import ./proofs/tables { byte_at, index_of }
import ./ranking { Fit, Margin, Ranking, Refusal }
import ./rules
import ./sealing
import ./search { Search, SearchRange }
import ./walls { LeastMatch, WallMatch }

data Floor { name: Text, map: FloorMap }

// The floors are in the order that they were added.
pub type Home { floors: List<Floor> }
  claim every floor in @floors { not floor.name.is_empty() }
  claim every i in 0..@floors.size, j in 0..i { @floors[i].name != @floors[j].name }

Home is Equal

pub type BadName = empty | in_use(Text) | absent(Text)

BadName is Shown {
  fn text(self) -> Text {
    match self {
      :empty => "a floor's name can't be empty"
      :in_use(name) => "there's already a floor named {name}"
      :absent(name) => "there's no floor named {name}"
    }
  }
}

pub spec fn Home.has(self, name: Str) -> Bool {
  any floor in @floors { floor.name == name }
}

pub fn Home.new() -> Home {
  claim result.floors.is_empty()

  Home { floors: [] }
}

pub fn Home.names(self) -> List<Text> { @floors.map(floor => floor.name) }

fn Home.position(self, name: Str) -> Size? { @floors.find_where(floor => floor.name == name) }

pub fn Home.get(self, name: Str) -> read FloorMap? {
  from self
  claim (result is not none) == @has(name)
  claim every floor in @floors {
    if floor.name == name { result == floor.map }
  }

  @floors[try @position(name)].map
}

// Adds a floor after the others.
pub fn Home.add(edit self, name: Str, take map: FloorMap) fails BadName {
  claim fails == (name.is_empty() or (old self).has(name))
  claim @floors == if succeeds { old @floors + [Floor { name, map: old map }] } else { old @floors }

  if name.is_empty() { fail :empty }
  if @position(name) is not none { fail :in_use(name) }
  @floors.push(Floor { name, map })
}

// Gives a floor another map. It keeps its place.
pub fn Home.replace(edit self, name: Str, take map: FloorMap) fails BadName {
  claim succeeds == (old self).has(name)
  claim @floors.size == old @floors.size and every i, floor in old @floors {
    @floors[i] == if floor.name == name { Floor { name, map: old map } } else { floor }
  }

  at = @position(name) else fail :absent(name)
  @floors[at].map = map
}

pub fn Home.remove(edit self, name: Str) fails BadName {
  claim succeeds == (old self).has(name)
  claim if fails { self == old self }
  claim every i, floor in old @floors {
    if floor.name == name { @floors == (old @floors)[..i] + (old @floors)[i + 1..] }
  }

  at = @position(name) else fail :absent(name)
  _ = @floors.remove(at)
}
