// A signal box in use: how its levers stand, where its trains are, and which moves it allows.
part guarantees, proofs/signal_box

import ./frame { Frame, is_working }
import ./locks { Lever, Levers, Lock, Setting, is_broken, meets_conditions, stands }
import ./routes { Route, ahead, knows_its_points }
import ./rules
import ./track {
  Signal, Spent, Track, is_route_end, is_signalled, joins_both_ways, listed_end, only_one_way_in,
  rails_join, works_points,
}
import ./trains { Heading, Train, Trains, occupant }

pub type SignalBox {
  pub readonly frame: Frozen<Frame>,
  // The frame's levers that aren't spares.
  pub readonly working: Frozen<Set<Lever>>,
  pub readonly levers: Levers,
  pub readonly trains: Trains,
  // The route of each train that has sections held for it, by the train's name.
  pub readonly routes: Map<Text, Route>,
  pub readonly spent: Spent,
}
  claim joins_both_ways(@frame.track)
  claim every lever: Lever { @working.has(lever) == is_working(@frame, lever) }
  claim every lever in @levers.reversed { @frame.labels.has(lever) }
  // No order of moves ends with a lock broken.
  claim every lock in @frame.locks { not is_broken(lock, @levers) }
  // No two trains are ever in one section.
  claim every name, train in @trains {
    every other_name, other in @trains { name == other_name or train.section != other.section }
  }
  // What's held for a train is the rest of its route, and the points lie for it.
  claim every name, route in @routes {
    @trains.get(name) is some(train)
      and not is_signalled(@frame.track, train.section, train.heading)
      and rules.is_route(@frame.track, @levers, train, ahead(route))
  }
  claim every _, route in @routes { knows_its_points(route, @frame.track) }
  // No other train is in a held section, or has it held too.
  claim every name, route in @routes {
    every other_name, other in @trains { name == other_name or not ahead(route).has(other.section) }
  }
  claim every name, route in @routes {
    every other_name, other in @routes {
      name == other_name or every section in ahead(route) { not ahead(other).has(section) }
    }
  }
  // Without a route line, no section is ever held and no signal is spent.
  claim if @frame.track.route_starts.is_empty() { @routes.is_empty() and @spent.is_empty() }

pub type LeverRefusal =
  | no_such_lever
  | already_there
  | held(locks: List<Lock>, trains_on_points: List<Text>, routes_over_points: List<HeldSection>)

// A section that's held for a train.
pub data HeldSection { train: Text, section: Text }

pub type TrainRefusal =
  | no_such_train
  | name_in_use
  | no_such_section(Text)
  | occupied(section: Text, by: Text)
  | held_for(section: Text, train: Text)
  | routed(to: Text)
  | buffers
  | signals_at_danger(List<Lever>)
  | points_against(Lever)

// The sections that a running train entered, in order, and why it went no further.
pub data Journey { heading: Heading, arrivals: List<Arrival>, end: JourneyEnd }

// `spent` has the signals that this step put back to danger.
pub data Arrival { section: Text, routed_to: Text?, spent: List<Signal> }
pub type JourneyEnd = left(spent: List<Signal>) | stopped(TrainRefusal) | full_circle

pub fn SignalBox.new(take frame: Frame) -> SignalBox {
  proved require joins_both_ways(frame.track)
  claim rules.is_at_start(result, old frame)

  working = frame.working_levers()
  SignalBox {
    frame: Frozen.of(frame),
    working: Frozen.of(working),
    levers: Levers {},
    trains: Map(),
    routes: Map(),
    spent: Set(),
  }
}

// Returns a box whose levers stand as these do, and that no train has ever been in.
pub fn SignalBox.without_trains(self) -> SignalBox {
  SignalBox { ..self, trains: Map(), routes: Map(), spent: Set() }
}

// Returns this box with each of its spare levers put back.
pub fn SignalBox.with_spares_normal(self) -> SignalBox {
  SignalBox { ..self, levers: @levers.only(@working) }
}

// Returns why the lever can't be moved to that position, or none if it can.
pub fn SignalBox.lever_refusal(self, move: Setting) -> LeverRefusal? {
  // A lever moves if, and only if, nothing holds it.
  claim (result is none) == rules.may_throw(self, move)
  claim if result is some(refusal) { rules.explains_lever(self, move, refusal) }

  if not @frame.labels.has(move.lever) { return :no_such_lever }
  if @levers.position(move.lever) == move.position { return :already_there }
  next = @levers.with_moved(move.lever)
  holding = @frame.locks.filter(lock => lock.stops(move.lever, @levers, next, @trains))
  on_points = @trains_on_points(move.lever)
  over_points = @routes_over_points(move.lever)
  prove every train, _ in @trains {
    every section in rules.held_for(self, train) {
      over_points.has(HeldSection { train, section })
        == works_points(@frame.track, section, move.lever)
    }
  }

  if holding.is_empty() and on_points.is_empty() and over_points.is_empty() { return none }
  :held(holding, on_points, over_points)
}

fn SignalBox.trains_on_points(self, lever: Lever) -> List<Text> {
  claim every name in result {
    @trains.get(name) is some(train) and rules.stands_on_points(self, train, lever)
  }

  claim every name, train in @trains {
    if rules.stands_on_points(self, train, lever) { result.has(name) }
  }

  var names = List<Text>()
  for name, train in @trains {
    invariant every other_name, other in @trains {
      _rest.has(other_name)
        or not rules.stands_on_points(self, other, lever)
        or names.has(other_name)
    }

    if @frame.track.has_points(train.section, lever) { names.push(name) }
  }

  names
}

// These go by the order in which the trains were placed, and then along each route.
fn SignalBox.routes_over_points(self, lever: Lever) -> List<HeldSection> {
  claim every held: HeldSection { result.has(held) == rules.holds_points(self, held, lever) }

  var found = List<HeldSection>()
  for train, _ in @trains {
    invariant every held: HeldSection {
      found.has(held) == (not _rest.has(held.train) and rules.holds_points(self, held, lever))
    }

    route = @routes.get(train) else continue
    sections = route.held_points(@frame.track, lever)
    found.append(sections.map(section => HeldSection { train, section }))
  }

  found
}

// Returns the last section of the train's route, while any section is held for it.
pub fn SignalBox.routed_to(self, name: Str) -> Text? {
  claim result == rules.held_for(self, name).last()

  @routes.get(name).map(route => route.last_section())
}

pub fn SignalBox.move_lever(edit self, move: Setting) {
  claim succeeds == rules.may_throw(old self, move)
  claim if succeeds { rules.has_thrown(old self, self, move) }
  claim if fails refusal {
    identical(self, old self) and rules.explains_lever(self, move, refusal)
  }

  // Points never move under a train.
  claim every _, train in @trains {
    every heading: Heading {
      if @frame.track.end(train.section, heading) is :points(points) {
        points.lie(@levers) == points.lie(old @levers)
      }
    }
  }

  if @lever_refusal(move) is some(refusal) { fail refusal }
  @levers = @levers.with_moved(move.lever)
  @spent.retain(signal => signal.lever != move.lever)
}

pub fn SignalBox.place(edit self, name: Str, train: Train) {
  claim succeeds == rules.may_place(old self, name, train)
  claim if succeeds { rules.has_placed(old self, self, name, train) }
  claim if fails refusal {
    identical(self, old self) and rules.explains_place(self, name, train, refusal)
  }

  if @trains.has(name) { fail TrainRefusal.name_in_use }
  if not @frame.track.sections.has(train.section) {
    fail TrainRefusal.no_such_section(train.section)
  }

  @check_clear(name, train.section)
  @trains[name] = train
}

pub fn SignalBox.turn(edit self, name: Str) {
  claim succeeds == rules.may_turn(old self, name)
  claim if succeeds { rules.has_turned(old self, self, name) }
  claim if fails refusal {
    identical(self, old self) and rules.explains_turn_or_remove(self, name, refusal)
  }

  if @routed_to(name) is some(last) { fail TrainRefusal.routed(last) }
  edit train = @trains.get(name) else fail TrainRefusal.no_such_train
  train.heading = train.heading.opposite()
}

// Takes the train off the layout. A routed train is refused, since no move may keep it from the end
// of its route.
pub fn SignalBox.remove(edit self, name: Str) {
  claim succeeds == rules.may_remove(old self, name)
  claim if succeeds { rules.has_removed(old self, self, name) }
  claim if fails refusal {
    identical(self, old self) and rules.explains_turn_or_remove(self, name, refusal)
  }

  if not @trains.has(name) { fail TrainRefusal.no_such_train }
  if @routed_to(name) is some(last) { fail TrainRefusal.routed(last) }
  @trains.retain((other, _) => other != name)
}

// Moves the train into the next section, or out of the layout. Returns the signals that it put back
// to danger.
pub fn SignalBox.advance(edit self, name: Str) -> ignorable List<Signal> {
  claim succeeds == rules.may_advance(old self, name)
  claim if succeeds { rules.has_advanced(old self, self, name) }
  claim if succeeds { rules.lists_spent(old self, name, result) }
  claim if fails refusal {
    identical(self, old self) and rules.explains_advance(self, name, refusal)
  }

  train = @trains.get(name) else fail TrainRefusal.no_such_train
  signals = @frame.track.stopping_signals(train.section, train.heading, @levers, @spent)
  if not signals.is_empty() { fail TrainRefusal.signals_at_danger(signals) }
  next = @next_section(name, train)
  route = if next is none { none } else { @route_to_follow(name, train) }
  proof if route is some(given) { rest_is_a_clear_route(self, name, train, ahead(given)) }
  spent = @frame.track.signals_to_spend(train.section, train.heading, @levers, @spent)
  @spent.extend(spent)
  match route?.onward() {
    some(rest) => @routes[name] = rest
    none => _ = @routes.swap_remove(name)
  }

  match next {
    some(section) => @trains[name] = Train { section, heading: train.heading }
    none => @trains.retain((other, _) => other != name)
  }

  spent
}

// Moves the train as far as it can go, or once round a circle. A run is only refused if the train
// can't move at all.
pub fn SignalBox.run(edit self, name: Str) -> Journey {
  claim terminates
  claim succeeds == rules.may_advance(old self, name)
  claim if succeeds { rules.has_run(old self, self, name, result) }
  claim if fails refusal {
    identical(self, old self) and rules.explains_advance(self, name, refusal)
  }

  Train { section: first, heading } = @trains.get(name) else fail TrainRefusal.no_such_train
  spec start = @trains[name]
  spec entrances = if heading is :down { @frame.track.up_ends } else { @frame.track.down_ends }
  var visited = Set.of([first]), arrivals = List<Arrival>()
  spec var sections = List<Text>()
  loop {
    decreases entrances.keys().count(section => not visited.has(section))
    invariant rules.only_changes(old self, self, name)
    invariant if sections.is_empty() {
      identical(self, old self)
    } else {
      rules.may_advance(old self, name)
    }

    invariant @trains.get(name) is some(now)
      and now.heading == start.heading
      and now.section == rules.reached(start, sections, sections.size)
    invariant rules.is_journey(old self, name, start, sections)
    invariant sections == arrivals.map(arrival => arrival.section)
    invariant rules.has_made(old self, self, name, arrivals)
    invariant every section in visited {
      any step in 0..=sections.size { section == rules.reached(start, sections, step) }
    }

    invariant visited.has(start.section) and every section in sections { visited.has(section) }
    invariant rules.is_one_lap_at_most(start, sections) and not sections.has(start.section)

    spent = @advance(name) catch refusal {
      if arrivals.is_empty() { fail refusal }
      return Journey { heading, arrivals, end: :stopped(refusal) }
    }

    train = @trains.get(name) else return Journey { heading, arrivals, end: :left(spent) }

    // Each step enters a section that's listed, and that the train hasn't entered before.
    proof only_one_way_in(@frame.track, heading, train.section, @levers)
    prove not sections.has(train.section)
    prove entrances.has(train.section)
    spec sections = sections + [train.section]
    arrivals.push(Arrival { section: train.section, routed_to: @routed_to(name), spent })

    // Without these, the proof of a full circle needs the longer search.
    prove sections == arrivals.map(arrival => arrival.section)
    prove rules.is_journey(old self, name, start, sections)
    prove rules.has_made(old self, self, name, arrivals)
    spec had_visited = visited
    if not visited.add(train.section) { return Journey { heading, arrivals, end: :full_circle } }
    proof one_fewer_to_visit(entrances.keys(), had_visited, visited, train.section)
  }
}

// Returns the route that the train takes as it enters its next section, or else the one that it
// has.
fn SignalBox.route_to_follow(self, name: Str, train: Train) -> Route? {
  proved require @trains.get(name) == train
  proved require listed_end(@frame.track, train.section, train.heading) is not some(:outside)
  claim if succeeds and result is some(route) {
    rules.is_clear_route(self, name, train, ahead(route)) and knows_its_points(route, @frame.track)
  }

  claim if rules.takes_route(self, train) {
    fails or (result is not none and rules.has_clear_route(self, name, train))
  } else {
    succeeds and identical(result, @routes.get(name))
  }

  claim if fails refusal {
    rules.explains_route(self, name, train, refusal)
      and not rules.has_clear_route(self, name, train)
  }

  if not @frame.track.starts_route(train.section, train.heading) { return @routes.get(name) }
  Route(@frame.track, @clear_route(name, train))
}

// Returns the sections of the route that the train would take, or fails with the first obstacle.
fn SignalBox.clear_route(self, name: Str, start: Train) -> Set<Text> {
  proved require rules.takes_route(self, start)
  proved require listed_end(@frame.track, start.section, start.heading) is not some(:outside)
  claim terminates
  claim if succeeds { rules.is_clear_route(self, name, start, result.keys()) }
  claim if fails refusal {
    rules.explains_route(self, name, start, refusal)
      and not rules.has_clear_route(self, name, start)
  }

  spec entrances = if start.heading is :down {
    @frame.track.up_ends
  } else {
    @frame.track.down_ends
  }

  var sections = Set<Text>(), train = copy start
  loop {
    decreases entrances.keys().count(section => not sections.has(section))
    invariant train.section == rules.reached(start, sections.keys(), sections.size)
    invariant rules.is_clear_so_far(self, name, start, sections.keys())

    spec passed = sections.keys()
    proof route_goes_on(self, name, start, passed)
    train.section = @next_section(name, train) else panic("a route ends before it gets outside")
    proof road_never_repeats(@frame.track, @levers, start, passed, train.section)
    prove entrances.has(train.section)
    sections.add(train.section)
    prove sections.keys() == passed + [train.section]
    if @frame.track.ends_route(train.section, train.heading) { return sections }
  }
}

// Follows the points as they lie, whatever the signals show. Returns none if the train would leave
// the layout, and fails if something is in its way.
fn SignalBox.next_section(self, name: Str, train: Train) -> Text? {
  claim if succeeds {
    match result {
      some(next) => rails_join(@frame.track, train.section, train.heading, next, @levers)
        and rules.is_clear(self, name, next)
      none => listed_end(@frame.track, train.section, train.heading) is some(:outside)
    }
  }

  claim if fails refusal { rules.explains_obstacle(self, name, train, refusal) }

  track = @frame.track
  next: Text = match track.end(train.section, train.heading) {
    :buffers => fail TrainRefusal.buffers
    :outside => return none
    :plain(section) => section
    :points(facing) => facing.lie(@levers)
  }

  if track.end(next, train.heading.opposite()) is :points(trailing)
      and trailing.lie(@levers) != train.section {
    fail TrainRefusal.points_against(trailing.lever)
  }

  @check_clear(name, next)
  next
}

// A route round a circle comes back to its own train, which isn't in its way.
fn SignalBox.check_clear(self, name: Str, section: Str) {
  claim succeeds == rules.is_clear(self, name, section)
  claim if fails refusal { rules.explains_blocking(self, name, section, refusal) }

  if occupant(@trains, section) is some(other) and other != name {
    fail TrainRefusal.occupied(section, other)
  }

  for other, route in @routes {
    if other != name and route.holds(section) { fail TrainRefusal.held_for(section, other) }
  }
}
