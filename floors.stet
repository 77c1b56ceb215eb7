// A home, which holds a saved map for each of its floors.

part choosing, saving

import cursor
import ./floormap
import ./geometry { Area, BadArea }
import ./grid { FloorMap }
import ./overlay
import ./ranking { Fit, Margin, Ranking, Refusal }
import ./sealing
import ./search { SearchRange }
import ./walls { LeastMatch, WallMatch }

data Floor { name: Text, map: FloorMap }

// The floors are in the order that they were added.
pub type Home { floors: List<Floor> }

Home is Equal

pub type BadName = empty | in_use(Text) | absent(Text)

BadName is Shown {
  fn text(self) -> Text {
    match self {
      :empty => "a floor's name can't be empty"
      :in_use(name) => "there's already a floor named {name}"
      :absent(name) => "there's no floor named {name}"
    }
  }
}

pub fn Home.new() -> Home { Home { floors: [] } }

pub fn Home.names(self) -> List<Text> { @floors.map(floor => floor.name) }

fn Home.position(self, name: Str) -> Size? { @floors.find_where(floor => floor.name == name) }

pub fn Home.get(self, name: Str) -> read FloorMap? {
  from self

  @floors[try @position(name)].map
}

// Adds a floor after the others.
pub fn Home.add(edit self, name: Str, take map: FloorMap) fails BadName {
  if name.is_empty() { fail :empty }
  if @position(name) is not none { fail :in_use(name) }
  @floors.push(Floor { name, map })
}

// Gives a floor another map. It keeps its place.
pub fn Home.replace(edit self, name: Str, take map: FloorMap) fails BadName {
  at = @position(name) else fail :absent(name)
  @floors[at].map = map
}

pub fn Home.remove(edit self, name: Str) fails BadName {
  at = @position(name) else fail :absent(name)
  _ = @floors.remove(at)
}
