// Plays generated frames and moves on the program and on a plain model of README.md's rules. The
// model shares no code with the program, and sees only the text that goes in and comes out. Its
// track is in model_track.tests, and its locking in model_locks.tests.
import random { Rng }
import ./commands
import ./frame_file
import ./model_locks { Lock, Sketch, position_word, random_locks }
import ./model_track {
  Fork, Layout, Number, Place, Railway, Signal, heading_word, random_number, random_place,
}
import ./practice { Practice }

type Name = goods | pilot
type Sketches = List<Sketch> where it.size <= 8

type Action =
  | throw_over(Number)
  | place(Name, Place, is_down: Bool)
  | advance(Name)
  | run(Name)
  | turn(Name)
  | remove(Name)

type Actions = List<Action> where it.size <= 30

// All that the frame's file says. The locking comes after the railway's lines.
data World { railway: Railway, locks: List<Lock> }

// `held` has the sections that are held for the train, in order.
data Train { name: Name, at: Place, is_down: Bool, held: List<Place> = [] }

data Model {
  // This goes by each lever's number, so its first item isn't used.
  is_reversed: [Bool; 6] = [false; 6],
  // The trains that are there, in the order that they were placed.
  trains: List<Train> = [],
  // The signals that are back at danger, in the frame's order. Each has let a train take a route on
  // its lever's present pull.
  spent: List<Signal> = [],
}

// Why a move can't be made, in the program's words if it's a train's.
data Refused { reason: Text }

fn Model.train_named(self, name: Name) -> Train? {
  @trains.first_where(train => train.name == name)
}

fn Model.train_at(self, place: Place) -> Train? { @trains.first_where(train => train.at == place) }

fn Model.train_to_move(self, name: Name) -> Train {
  @train_named(name) else fail Refused { reason: "there's no such train" }
}

// The same, for a move that a routed train can't make.
fn Model.unrouted_train(self, name: Name) -> Train {
  train = @train_to_move(name)
  if train.held.last() is some(end) { fail Refused { reason: "it's routed to {end.name}" } }
  train
}

fn Model.update(edit self, changed: Train) {
  @trains = @trains.map(train => if train.name == changed.name { changed } else { train })
}

// Works through the cases, as a locking table is read, without trying the move.
fn Model.is_held(self, lock: Lock, lever: Number) -> Bool {
  unmet = lock.conditions.filter(wanted => @is_reversed[wanted.lever] != wanted.is_reversed)
  is_in_force = unmet.is_empty()
  would_come_into_force = unmet is [only] and only.lever == lever
  match lock.rule {
    :locks(first, second) => {
      is_other_pulled =
        (lever == first and @is_reversed[second]) or (lever == second and @is_reversed[first])
      are_both_pulled = @is_reversed[first] and @is_reversed[second]
      (is_in_force and is_other_pulled) or (would_come_into_force and are_both_pulled)
    }
    :released_by(released, releases) => {
      pulled = releases.filter(release => @is_reversed[release])
      lacks_release = lever == released and pulled.is_empty()
      is_last_release = @is_reversed[released] and pulled == [lever]
      is_pulled_unreleased = @is_reversed[released] and pulled.is_empty()
      (is_in_force and (lacks_release or is_last_release))
        or (would_come_into_force and is_pulled_unreleased)
    }
    :holds(holder, held, only) =>
      is_in_force and lever == held and @stands(held, only) and @is_reversed[holder]
    :train_holds(place, held, only) =>
      is_in_force and lever == held and @stands(held, only) and @train_at(place) is not none
  }
}

// If no position is given, either will do.
fn Model.stands(self, lever: Number, only_if_reversed: Bool?) -> Bool {
  only_if_reversed is none or only_if_reversed == @is_reversed[lever]
}

fn works_points(railway: Railway, lever: Int, at: Place) -> Bool {
  railway.forks[Int(at)].any(fork => fork.ways.size == 2 and fork.points_lever == lever)
}

// Returns a line for each train that stands on points which the lever works, and then for each
// held section that has such points.
fn Model.on_points(self, railway: Railway, lever: Int) -> List<Text> {
  standing = @trains.filter(train => works_points(railway, lever, train.at))
  standing.map(train => "  {train.name.name} is standing on the points at {train.at.name}.")
    + @trains.flat_map(train => {
      over = train.held.filter(at => works_points(railway, lever, at))
      over.map(at => "  {train.name.name} is routed over the points at {at.name}.")
    })
}

fn Model.way_out(self, fork: Fork) -> Place? {
  if @is_reversed[fork.points_lever] { fork.ways.last() } else { fork.ways.first() }
}

fn Model.check_empty(self, place: Place, but_for: Name) {
  for other in @trains.filter(train => train.name != but_for) {
    if other.at == place {
      fail Refused { reason: "{other.name.name} is at {place.name}" }
    }

    if other.held.has(place) {
      fail Refused { reason: "{place.name} is held for {other.name.name}" }
    }
  }
}

// Returns the sections that have to be clear for the train to move: the next one, or a whole route.
fn Model.road(self, railway: Railway, train: Train) -> List<Place> {
  var road = List<Place>(), at = train.at
  while @way_out(railway.fork(at, train.is_down)) is some(to) {
    behind = railway.fork(to, not train.is_down)
    if @way_out(behind) != at {
      fail Refused { reason: "points {behind.points_lever} are set against it" }
    }

    @check_empty(to, train.name)
    road.push(to)
    at = to
    if not railway.fork(train.at, train.is_down).has_route { break }
    if not railway.fork(to, train.is_down).signals.is_empty() { break }
  }

  road
}

// Makes one advance, and returns what's said about it.
fn Model.advance(edit self, railway: Railway, name: Name) -> ignorable List<Text> {
  train = @train_to_move(name)

  // Nothing is checked for a routed train, so the program has to let it go on, whatever was done.
  if train.held.first() is some(to) {
    @update(Train { ..train, at: to, held: train.held[1..] })
    return [@train_text(name)]
  }

  ahead = railway.fork(train.at, train.is_down)
  signals = ahead.signals.map(lever => Signal { lever, at: train.at, is_down: train.is_down })
  off = signals.filter(signal => @is_reversed[signal.lever] and not @spent.has(signal))
  if not signals.is_empty() and off.is_empty() {
    levers = signals.map(signal => "{signal.lever}").join(" and ")
    subject = if signals.size == 1 { "signal {levers} is" } else { "signals {levers} are" }
    fail Refused { reason: "{subject} at danger" }
  }

  if ahead.ways.is_empty() and ahead.is_exit {
    @trains.retain(other => other.name != name)
  } else {
    road = @road(railway, train)
    to = road.first() else fail Refused { reason: "it's at the buffers" }
    @update(Train { ..train, at: to, held: road[1..] })
  }

  if not ahead.has_route { return [@train_text(name)] }
  @spent = railway.signals.filter(signal => @spent.has(signal) or off.has(signal))
  [@train_text(name)] + off.map(back_at_danger)
}

fn back_at_danger(signal: Signal) -> Text {
  "Signal {signal.lever} at {signal.at.name} is back at danger."
}

// Returns how things stand after a run, and what's said about it.
fn Model.ran(self, railway: Railway, name: Name) -> (Model, List<Text>) {
  start = @train_to_move(name).at
  var next = self
  var said = next.advance(railway, name)
  while next.train_named(name) is some(train) {
    if train.at == start {
      return (next, said + ["{name.name} stops: it has come full circle."])
    }

    said += next.advance(railway, name) catch refused {
      return (next, said + ["{name.name} stops: {refused.reason}."])
    }
  }

  (next, said)
}

fn Model.after(self, world: World, action: Action) -> Model {
  var next = self
  match action {
    :throw_over(lever) => {
      is_held = world.locks.any(lock => @is_held(lock, lever))
      if is_held or not @on_points(world.railway, lever).is_empty() { fail Refused { reason: "" } }
      next.is_reversed[lever] = not @is_reversed[lever]
      next.spent.retain(signal => signal.lever != lever)
    }
    :place(name, at, is_down) => {
      if @train_named(name) is not none {
        fail Refused { reason: "there's already a train with that name" }
      }

      @check_empty(at, name)
      next.trains.push(Train { name, at, is_down })
    }
    :turn(name) => {
      train = @unrouted_train(name)
      next.update(Train { ..train, is_down: not train.is_down })
    }
    :remove(name) => {
      train = @unrouted_train(name)
      next.trains.retain(other => other != train)
    }
    :advance(name) => next.advance(world.railway, name)
    :run(name) => next = @ran(world.railway, name).0
  }

  next
}

fn Model.if_allowed(self, world: World, action: Action) -> Model? {
  @after(world, action) catch _ { return none }
}

fn Model.typed(self, action: Action) -> Text {
  match action {
    :throw_over(lever) => if @is_reversed[lever] { "replace {lever}" } else { "pull {lever}" }
    :place(name, at, is_down) => "place {name.name} at {at.name} heading {heading_word(is_down)}"
    :advance(name) => "advance {name.name}"
    :run(name) => "run {name.name}"
    :turn(name) => "turn {name.name}"
    :remove(name) => "remove {name.name}"
  }
}

fn Model.train_text(self, name: Name) -> Text {
  train = @train_named(name) else return "{name.name} has left."
  route = train.held.last().map(end => ", routed to {end.name}") else ""
  "{name.name} is at {train.at.name}, heading {heading_word(train.is_down)}{route}."
}

// Returns what `show` should print.
fn Model.shown(self, world: World) -> List<Text> {
  var shown = List<Text>()
  for lever in 1..=5 {
    freedom = if @if_allowed(world, :throw_over(lever)) is none { "locked" } else { "free" }
    shown.push("   {lever}  {position_word(@is_reversed[lever]).pad_end(8)}  {freedom}")
  }

  shown + @trains.map(train => @train_text(train.name)) + @spent.map(back_at_danger)
}

fn suggestible() -> List<Action> {
  List.filled_by(5, i => Action.throw_over(i + 1))
    + Name.all.map(name => Action.advance(name))
    + Name.all.map(name => Action.turn(name))
}

// A trainee can also place and remove trains. One heading will do, as they turn.
fn every_action() -> List<Action> {
  suggestible()
    + Name.all.flat_map(name => Place.all.map(at => Action.place(name, at, true)))
    + Name.all.map(name => Action.remove(name))
}

fn Model.can_ever(self, world: World, goal: Action, actions: [Action]) -> Bool {
  var reached = Set.of([self]), done = 0
  while done < reached.size {
    model = copy reached.key_at(done)
    done += 1
    if model.if_allowed(world, goal) is not none { return true }
    reached.extend(actions.filter_map(action => model.if_allowed(world, action)))
  }

  false
}

// Returns the line of a refusal that quotes this lock.
fn Model.quoted(self, lock: Lock, line: Int, lever: Number) -> Text {
  others = lock.levers().filter(other => other != lever)
  var facts = others.map(other => "{other} is {position_word(@is_reversed[other])}")
  if lock.rule is :train_holds(place, _, _) and @train_at(place) is some(train) {
    facts.insert(0, "{train.name.name} is at {place.name}")
  }

  "  \"{lock.text()}\" (line {line}): {facts.join(", and ")}."
}

fn check_refusal(model: Model, world: World, lever: Number, answer: [Text]) {
  var opening: List<Text> = ["Can't {model.typed(:throw_over(lever))}:"]
  for index, lock in world.locks {
    line = world.railway.lines.size + index + 1
    if model.is_held(lock, lever) { opening.push(model.quoted(lock, line, lever)) }
  }

  expect answer.first_items(opening.size) == opening
  expect answer[opening.size..answer.size - 1] == model.on_points(world.railway, lever)

  hint = answer[answer.size - 1]
  moves = hint.strip_prefix("  To free it: ") else {
    // These frames are small enough that only a lever which needs `remove` defeats the search.
    expect not model.can_ever(world, :throw_over(lever), suggestible())
    expect hint
      == if model.can_ever(world, :throw_over(lever), every_action()) {
        "  A brief search found no way to free it."
      } else {
        "  No sequence of moves can free it."
      }

    return
  }

  typed = moves.split_text(", ").map(move => "{move}") + [model.typed(:throw_over(lever))]
  expect model.allows(world, typed)
  for left_out in 0..typed.size - 1 {
    expect not model.allows(world, typed[..left_out] + typed[left_out + 1..])
  }
}

// Says whether each move is one that may be suggested, and can be made in its turn.
fn Model.allows(self, world: World, moves: [Text]) -> Bool {
  var state = self
  for move in moves {
    action = suggestible().first_where(action => state.typed(action) == move) else return false
    state = state.if_allowed(world, action) else return false
  }

  true
}

// Returns none if the model refuses the action.
fn check_answer(model: Model, world: World, action: Action, answer: [Text]) -> Model? {
  next = model.after(world, action) catch refused {
    if action is :throw_over(lever) {
      check_refusal(model, world, lever, answer)
    } else {
      verb_and_name = model.typed(action).cut_text(" at ").0
      expect answer == ["Can't {verb_and_name}: {refused.reason}."]
    }

    return none
  }

  expect answer == match action {
    :throw_over(lever) => ["{if next.is_reversed[lever] { "Pulled" } else { "Replaced" }} {lever}."]
    :place(name, _, _) | :turn(name) => [next.train_text(name)]
    :remove(name) => ["Removed {name.name}."]
    :advance(name) => {
      var moved = copy model
      moved.advance(world.railway, name)
    }
    :run(name) => model.ran(world.railway, name).1
  }

  next
}

// Returns all that the program said.
fn check_play(layout: Layout, locks: [Lock], actions: [Action]) -> ignorable List<Text> {
  world = World { railway: layout.railway(), locks }
  file = (world.railway.lines + locks.map(lock => lock.text())).join("\n")
  var practice = Practice(frame_file.parse(file)), model = Model {}, has_refused = false
  var said = List<Text>()
  for action in actions {
    answer = practice.answer(commands.parse_line(model.typed(action))[0])
    match check_answer(model, world, action, answer) {
      some(next) => model = next
      none => has_refused = true
    }

    expect practice.has_refused == has_refused
    expect practice.answer(:show) == model.shown(world)
    said.append(answer)
  }

  said
}

test "the program agrees with the model" (layout: Layout, sketches: Sketches, actions: Actions) {
  check_play(layout, sketches.map(sketch => sketch.lock()), actions)
}

// Generated plays are mostly too short to bring two trains together, or to get deep into the
// locking.
fn check_long_play(layout: Layout, edit rng: Rng) -> ignorable List<Text> {
  locks = random_locks(rng.below(9), edit rng)
  choices = suggestible() + Name.all.map(name => Action.run(name))
  check_play(layout, locks, List.filled_by(150, _ => {
    if rng.chance(0.02) { return Action.remove(Name.all[rng.below(2)]) }
    if rng.chance(0.9) { return choices[rng.below(choices.size)] }
    Action.place(Name.all[rng.below(2)], random_place(edit rng), rng.chance(0.5))
  }))
}

// Brings trains to the signals at each end, and now and then tries to put one in their way.
fn check_play_with_routes(edit rng: Rng) -> ignorable List<Text> {
  layout = model_track.random_layout_with_routes(edit rng)
  locks = random_locks(rng.below(4), edit rng)
  check_play(
    layout,
    locks,
    List
      .filled_by(60, _ => {
        name = Name.all[rng.below(2)]
        turn: List<Action> = match rng.below(9) {
          0 => [:place(name, :a, true), :advance(name)]
          1 => [:place(name, :y, false), :advance(name)]
          2 => [
            :advance(name),
            :place(Name.all[1 - Int(name)], random_place(edit rng), rng.chance(0.5)),
          ]
          3 => [:run(name)]
          4 => [:turn(name), :run(name)]
          5 => [:advance(name), :remove(Name.all[rng.below(2)])]
          else => [:throw_over(random_number(edit rng)), :throw_over(random_number(edit rng))]
        }

        turn
      })
      .join([]),
  )
}

test "the program agrees with the model over long plays at a crossover" {
  var rng = random.new(each(0..200))
  check_long_play(model_track.crossover(), edit rng)
}

test "the program agrees with the model over long plays on any layout" {
  var rng = random.new(each(0..200))
  layout = model_track.random_layout(edit rng)
  check_long_play(layout, edit rng)
}

test "the program agrees with the model over long plays with routes" {
  var rng = random.new(each(0..300))
  check_play_with_routes(edit rng)
}

// A train that holds a lever in several sections has far to go, and may set off the wrong way.
test "the program agrees with the model where track circuits hold a lever" {
  var rng = random.new(each(0..1000))
  layout = model_track.random_layout_with_routes(edit rng)
  watched = Place.all.filter(_ => rng.chance(0.7))
  circuits =
    watched.map(place => Lock { rule: :train_holds(place, held: 1, only_if_reversed: none) })
  placing = Name.all.map(name => Action.place(name, random_place(edit rng), rng.chance(0.5)))
  locks = circuits + random_locks(rng.below(3), edit rng)
  check_play(layout, locks, placing.first_items(1 + rng.below(2)) + [Action.throw_over(1)])
}

test "the long plays meet the rarer cases" {
  var said = List<Text>()
  for seed in 0..200 {
    var rng = random.new(seed)
    layout = model_track.random_layout(edit rng)
    said.append(check_long_play(layout, edit rng))
  }

  phrases = [
    "full circle",
    "stops: signals",
    "stops: points",
    "stops: pilot is at",
    "on the points",
    "reversed and",
    ", turn goods",
    "No sequence",
    "found no way",
    "Removed",
  ]
  for phrase in phrases { expect said.any(line => line.contains(phrase)) }
}

test "the long plays with routes meet the rarer cases" {
  var said = List<Text>()
  for seed in 0..100 {
    var rng = random.new(seed)
    said.append(check_play_with_routes(edit rng))
  }

  phrases = [
    "is routed over",
    "it's routed to",
    "is held for goods",
    "is held for pilot",
    "back at danger",
    "Removed",
    "remove goods: it's routed",
  ]
  for phrase in phrases { expect said.any(line => line.contains(phrase)) }
}
