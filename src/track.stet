// The track: named sections, each with an up end and a down end, and the signals beside them.
import ./locks { Lever, Levers, stands }
import ./trains { Heading }

// Points at one end of a section, with the section that they lead to in each position.
pub data Points { lever: Lever, normal: Text, reversed: Text }

// What's at one end of a section. Past `outside`, the line belongs to another box.
pub type End = buffers | outside | plain(Text) | points(Points)

// A signal at the end of a section, for trains with that heading. It's off while its lever is
// reversed, unless it's spent, and otherwise at danger.
pub data Signal { lever: Lever, section: Text, heading: Heading }

// The signals that a train has put back to danger by taking a route, and whose levers haven't been
// replaced since.
pub type Spent = Set<Signal>

fn Signal.is_off(self, levers: Levers, spent: Spent) -> Bool {
  levers.reversed.has(@lever) and not spent.has(self)
}

pub data Track {
  // Each section, with the line of the frame's file that first names it.
  sections: Map<Text, Int> = Map(),
  // An end that isn't listed has buffers.
  up_ends: Map<Text, End> = Map(),
  down_ends: Map<Text, End> = Map(),
  signals: List<Signal> = [],
  // Where the signals have route locking: their section, and the heading that they stop.
  route_starts: Set<(Text, Heading)> = Set(),
}

// Returns the end that a train with this heading leaves the section by.
pub fn Track.end(self, section: Str, heading: Heading) -> End {
  claim result == (listed_end(self, section, heading) else :buffers)

  match heading {
    :up => @up_ends.get(section) else :buffers
    :down => @down_ends.get(section) else :buffers
  }
}

pub data EndInUse {}

// Says what's at one end of a section, which is added with this line if it's new. Both halves of a
// crossover name the same stretch of track, so an end may be given again if the two accounts agree.
pub fn Track.set_end(edit self, section: Str, heading: Heading, take end: End, line: Int) {
  // What an end leads to is only ever added to.
  claim every from: Text {
    every way: Heading {
      every to: Text {
        leads_to(self, from, way, to)
          == (leads_to(old self, from, way, to)
            or (succeeds and from == section and way == heading and has_leg(old end, to)))
      }
    }
  }

  _ = @sections.get_or_insert(section, line)
  edit ends = if heading is :up { @up_ends } else { @down_ends }
  if ends.get(section) is some(earlier) {
    if earlier.includes(end) { return }
    if not end.includes(earlier) { fail EndInUse {} }
  }

  ends[section] = end
}

pub fn End.includes(self, other: End) -> Bool {
  match (self, other) {
    (:points(points), :plain(leg)) => leg == points.normal or leg == points.reversed
    else => self == other
  }
}

pub fn Track.has_end(self, section: Str, heading: Heading) -> Bool {
  if heading is :up { @up_ends.has(section) } else { @down_ends.has(section) }
}

// Says whether the lever works points at either end of the section.
pub fn Track.has_points(self, section: Str, lever: Lever) -> Bool {
  (@end(section, :up) is :points(up) and up.lever == lever)
    or (@end(section, :down) is :points(down) and down.lever == lever)
}

pub fn Track.has_any_points(self, section: Str) -> Bool {
  @end(section, :up) is :points(_) or @end(section, :down) is :points(_)
}

// Returns the lever of each set of points, and of each signal.
pub fn Track.levers(self) -> List<Lever> {
  claim every lever: Lever { result.has(lever) == is_worked_by(self, lever) }

  points_levers(@up_ends) + points_levers(@down_ends) + @signals.map(signal => signal.lever)
}

fn points_levers(ends: Map<Text, End>) -> List<Lever> {
  ends.filter_map((_, end) => if end is :points(points) { points.lever } else { none })
}

pub fn Track.has_signal(self, section: Str, heading: Heading) -> Bool {
  @signals.any(signal => signal.section == section and signal.heading == heading)
}

// Says whether a train that leaves the section with this heading takes a route. A route starts
// at a signal, which is what ends it on a circle.
pub fn Track.starts_route(self, section: Str, heading: Heading) -> Bool {
  claim result == is_route_start(self, section, heading)

  @route_starts.has((section, heading)) and @has_signal(section, heading)
}

// Says whether a route that has come to the section goes no further.
pub fn Track.ends_route(self, section: Str, heading: Heading) -> Bool {
  claim result == is_route_end(self, section, heading)

  @has_signal(section, heading) or @end(section, heading) is :buffers | :outside
}

pub fn Points.lie(self, levers: Levers) -> Str {
  claim result == if stands(levers, @lever, :reversed) { @reversed } else { @normal }

  match levers.position(@lever) {
    :normal => @normal
    :reversed => @reversed
  }
}

// Returns the levers of the signals that stop a train here. Several may stand together, as at a
// junction, and then any one of them lets it by.
pub fn Track.stopping_signals(
  self,
  section: Str,
  heading: Heading,
  levers: Levers,
  spent: Spent,
) -> List<Lever> {
  claim result.is_empty() == is_cleared(self, section, heading, levers, spent)
  claim result.is_empty() or are_at_danger(self, section, heading, levers, spent, result)

  here = @signals.filter(signal => signal.section == section and signal.heading == heading)
  if here.any(signal => signal.is_off(levers, spent)) { return [] }
  here.map(signal => signal.lever)
}

// Returns the signals that go back to danger as a train leaves the section, in the frame's order.
pub fn Track.signals_to_spend(
  self,
  section: Str,
  heading: Heading,
  levers: Levers,
  spent: Spent,
) -> List<Signal> {
  claim every signal: Signal {
    result.has(signal) == is_put_back(self, section, heading, levers, spent, signal)
  }

  if not @starts_route(section, heading) { return [] }
  @signals.filter(
    signal => signal.section == section
      and signal.heading == heading
      and signal.is_off(levers, spent)
  )
}

pub spec fn shows_off(signal: Signal, levers: Levers, spent: Spent) -> Bool {
  stands(levers, signal.lever, :reversed) and not spent.has(signal)
}

pub spec fn is_signalled(track: Track, section: Str, heading: Heading) -> Bool {
  any signal in track.signals { signal.section == section and signal.heading == heading }
}

// There's no signal here for a train with this heading, or one of those that there are is off.
pub spec fn is_cleared(
  track: Track,
  section: Str,
  heading: Heading,
  levers: Levers,
  spent: Spent,
) -> Bool {
  not is_signalled(track, section, heading) or any signal in track.signals {
    signal.section == section and signal.heading == heading and shows_off(signal, levers, spent)
  }
}

// There are signals here for this heading, and they have route locking.
pub spec fn is_route_start(track: Track, section: Str, heading: Heading) -> Bool {
  is_signalled(track, section, heading) and track.route_starts.has((section, heading))
}

pub spec fn is_route_end(track: Track, section: Str, heading: Heading) -> Bool {
  is_signalled(track, section, heading)
    or listed_end(track, section, heading) is none | some(:buffers) | some(:outside)
}

// The signal is one that goes back to danger as a train takes the route from here.
pub spec fn is_put_back(
  track: Track,
  section: Str,
  heading: Heading,
  levers: Levers,
  spent: Spent,
  signal: Signal,
) -> Bool {
  is_route_start(track, section, heading)
    and track.signals.has(signal)
    and signal.section == section
    and signal.heading == heading
    and shows_off(signal, levers, spent)
}

// These are the levers of all the signals here for this heading, and each of them is at danger.
pub spec fn are_at_danger(
  track: Track,
  section: Str,
  heading: Heading,
  levers: Levers,
  spent: Spent,
  named: [Lever],
) -> Bool {
  named.size > 0
    and (every lever in named {
      any signal in track.signals {
        signal.lever == lever
          and signal.section == section
          and signal.heading == heading
          and not shows_off(signal, levers, spent)
      }
    })
    and every signal in track.signals {
      if signal.section == section and signal.heading == heading { named.has(signal.lever) }
    }
}

pub spec fn listed_end(track: Track, section: Str, heading: Heading) -> End? {
  if heading is :up { track.up_ends.get(section) } else { track.down_ends.get(section) }
}

// The lever works points at one end of the section or the other.
pub spec fn works_points(track: Track, section: Str, lever: Lever) -> Bool {
  (track.up_ends.get(section) is some(:points(up)) and up.lever == lever)
    or (track.down_ends.get(section) is some(:points(down)) and down.lever == lever)
}

// The lever works points or a signal somewhere.
pub spec fn is_worked_by(track: Track, lever: Lever) -> Bool {
  (any section: Text { works_points(track, section, lever) })
    or any signal in track.signals { signal.lever == lever }
}

pub spec fn has_leg(end: End, to: Str) -> Bool {
  match end {
    :plain(next) => next == to
    :points(points) => points.normal == to or points.reversed == to
    :buffers | :outside => false
  }
}

// One section leads to the other, if any points are set that way.
pub spec fn leads_to(track: Track, from: Str, heading: Heading, to: Str) -> Bool {
  listed_end(track, from, heading) is some(end) and has_leg(end, to)
}

// Wherever the track leads down from one section to another, it leads back up, and the other way.
pub spec fn joins_both_ways(track: Track) -> Bool {
  every upper: Text {
    every lower: Text {
      leads_to(track, upper, :down, lower) == leads_to(track, lower, :up, upper)
    }
  }
}

// The end that a train with this heading comes into the section by.
spec fn entrance(track: Track, section: Str, heading: Heading) -> End? {
  if heading is :up { track.down_ends.get(section) } else { track.up_ends.get(section) }
}

// With any facing points as they lie, a train that leaves one section makes for the other.
spec fn makes_for(track: Track, from: Str, heading: Heading, to: Str, levers: Levers) -> Bool {
  match listed_end(track, from, heading) {
    some(:plain(next)) => next == to
    some(:points(facing)) => is_set_for(facing, to, levers)
    else => false
  }
}

// With the points as they lie, the rails run from one section to the other, and any points that a
// train meets from behind are set for it.
pub spec fn rails_join(track: Track, from: Str, heading: Heading, to: Str, levers: Levers) -> Bool {
  makes_for(track, from, heading, to, levers)
    and if entrance(track, to, heading) is some(:points(trailing)) {
      is_set_for(trailing, from, levers)
    } else {
      true
    }
}

// The lever works points that the train would meet from behind, and they aren't set for it.
pub spec fn are_against(
  track: Track,
  from: Str,
  heading: Heading,
  levers: Levers,
  lever: Lever,
) -> Bool {
  any to: Text {
    makes_for(track, from, heading, to, levers)
      and entrance(track, to, heading) is some(:points(trailing))
      and trailing.lever == lever
      and not is_set_for(trailing, from, levers)
  }
}

spec fn is_set_for(points: Points, section: Str, levers: Levers) -> Bool {
  (stands(levers, points.lever, :normal) and points.normal == section)
    or (stands(levers, points.lever, :reversed) and points.reversed == section)
}

// As the points lie, only one section leads into another. So the first section that a train comes
// to twice is the one that it started from.
pub proof fn only_one_way_in(track: Track, heading: Heading, to: Str, levers: Levers) {
  require joins_both_ways(track)
  claim every from: Text {
    if rails_join(track, from, heading, to, levers) { entrance(track, to, heading) is not none }
  }

  claim every one: Text {
    every other: Text {
      if rails_join(track, one, heading, to, levers)
          and rails_join(track, other, heading, to, levers) {
        one == other
      }
    }
  }
}
