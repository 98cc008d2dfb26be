// Where the trains are.

pub type Heading = up | down

// A train fills one section of track.
pub data Train { section: Text, heading: Heading }

// Each train, by its name.
pub type Trains = Map<Text, Train>

pub fn Heading.opposite(self) -> Heading {
  match self {
    :up => :down
    :down => :up
  }
}

// Returns the name of the train that's in the section.
pub fn occupant(trains: Trains, section: Str) -> Text? {
  claim match result {
    some(name) => trains.get(name) is some(train) and train.section == section
    none => every _, train in trains { train.section != section }
  }

  for name, train in trains {
    if train.section == section { return name }
  }

  none
}
