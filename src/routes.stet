// The road that a train was given, and how much of it is still held.
import ./locks { Lever }
import ./track { Track, works_points }

// A search copies the box for each move that it tries, so the copies share a route's sections.
pub type Route {
  sections: Frozen<Set<Text>>,
  // Those that have points, so that a lever's move doesn't look at the whole of a long route.
  with_points: Frozen<List<Text>>,
  // How many sections the train has entered. The rest are held for it.
  entered: Size = 0,
}
  claim @entered <= @sections.size

// The sections that are still held, in the order that the train comes to them.
pub spec fn ahead(route: Route) -> [Text] { route.sections.keys()[route.entered..] }

// The route's list of points leaves out none that this track has.
pub spec fn knows_its_points(route: Route, track: Track) -> Bool {
  every section in route.sections {
    every lever: Lever {
      if works_points(track, section, lever) { route.with_points.has(section) }
    }
  }
}

// `sections` are in the order that the train comes to them.
pub fn Route.new(track: Track, take sections: Set<Text>) -> Route {
  claim ahead(result) == (old sections).keys() and knows_its_points(result, track)

  with_points = sections.keys().filter(section => track.has_any_points(section))
  Route { sections: Frozen.of(sections), with_points: Frozen.of(with_points) }
}

pub fn Route.holds(self, section: Str) -> Bool {
  claim result == ahead(self).has(section)

  @sections.position(section) is some(index) and index >= @entered
}

pub fn Route.last_section(self) -> Text {
  claim ahead(self).is_empty() or ahead(self).last() == result

  @sections.key_at(@sections.size - 1)
}

// Returns the held sections in which the lever works points, in order.
pub fn Route.held_points(self, track: Track, lever: Lever) -> List<Text> {
  proved require knows_its_points(self, track)
  claim every section: Text {
    result.has(section) == (ahead(self).has(section) and works_points(track, section, lever))
  }

  @with_points.filter(section => @holds(section) and track.has_points(section, lever))
}

// Returns what's left once the train has entered its next section, or none if that's the last.
pub fn Route.onward(self) -> Route? {
  claim match result {
    some(rest) => ahead(self).size > 1 and ahead(rest) == ahead(self)[1..]
    none => ahead(self).size <= 1
  }

  claim every track: Track {
    if result is some(rest) and knows_its_points(self, track) { knows_its_points(rest, track) }
  }

  if @entered + 1 < @sections.size { Route { ..self, entered: @entered + 1 } } else { none }
}
