// The road that a train was given, and how much of it is still held.
import ./locks { Lever }
import ./track { Track }

// A search copies the box for each move that it tries, so the copies share a route's sections.
pub type Route {
  sections: Frozen<Set<Text>>,
  // Those that have points, so that a lever's move doesn't look at the whole of a long route.
  with_points: Frozen<List<Text>>,
  // How many sections the train has entered. The rest are held for it.
  entered: Size = 0,
}

// `sections` are in the order that the train comes to them.
pub fn Route.new(track: Track, take sections: Set<Text>) -> Route {
  with_points = sections.keys().filter(section => track.has_any_points(section))
  Route { sections: Frozen.of(sections), with_points: Frozen.of(with_points) }
}

pub fn Route.holds(self, section: Str) -> Bool {
  @sections.position(section) is some(index) and index >= @entered
}

pub fn Route.last_section(self) -> Text { @sections.key_at(@sections.size - 1) }

// Returns the held sections in which the lever works points, in order.
pub fn Route.held_points(self, track: Track, lever: Lever) -> List<Text> {
  @with_points.filter(section => @holds(section) and track.has_points(section, lever))
}

// Returns what's left once the train has entered its next section, or none if that's the last.
pub fn Route.onward(self) -> Route? {
  if @entered + 1 < @sections.size { Route { ..self, entered: @entered + 1 } } else { none }
}
