// Plays generated frames and moves on the program and on a plain model of README.md's rules. The
// model shares no code with the program, and sees only the text that goes in and comes out.
import random
import ./commands
import ./frame_file
import ./practice { Practice }

type Number = Int where 1 <= it <= 5
type Place = a | b | c | x | y
type Name = goods | pilot
type Kind = locks | released_by | released_by_either | holds | train_holds

// One line of locking. It uses the levers and the other fields that its kind needs.
data Line {
  kind: Kind,
  first: Number,
  shuffle: u8,
  place: Place,
  only_if_reversed: Bool?,
  condition_is_reversed: Bool?,
}

type Lines = List<Line> where it.size <= 8
type Action = throw_over(Number) | place(Name, Place, is_down: Bool) | advance(Name) | turn(Name)
type Actions = List<Action> where it.size <= 30

// Returns four different levers. The last is the one in the condition.
fn Line.levers(self) -> List<Int> {
  var others: List<Int> = [1, 2, 3, 4, 5], levers: List<Int> = [@first], choice = Int(@shuffle)
  others.retain(lever => lever != @first)
  for _ in 0..3 {
    size = others.size
    levers.push(others.remove(choice % size))
    choice /= size
  }

  levers
}

fn position_word(is_reversed: Bool?) -> Str {
  match is_reversed {
    none => ""
    some(true) => "reversed"
    some(false) => "normal"
  }
}

fn Line.text(self) -> Text {
  n = @levers()
  rule = match @kind {
    :locks => "{n[0]} locks {n[1]}"
    :released_by => "{n[0]} released by {n[1]}"
    :released_by_either => "{n[0]} released by {n[1]} or {n[2]}"
    :holds => "{n[0]} holds {n[1]} {position_word(@only_if_reversed)}"
    :train_holds => "train at {@place.name} holds {n[1]} {position_word(@only_if_reversed)}"
  }

  if @condition_is_reversed is none { return rule }
  "{rule} when {n[3]} {position_word(@condition_is_reversed)}"
}

// Two lines side by side, with a crossover from b to y. These take up 12 lines of the file.
const layout = """
  lever 1\nlever 2\nlever 3\nlever 4\nlever 5
  track outside to a to b
  points 1 b to c or y
  points 1 x or b to y
  track c to outside
  track buffers to x
  track y to buffers
  signal 2 stops down trains at a
  """

// The same layout, as pairs of sections that are joined in the down direction.
fn joins(is_crossover_reversed: Bool) -> List<(Place, Place)> {
  if is_crossover_reversed { [(:a, :b), (:b, :y)] } else { [(:a, :b), (:b, :c), (:x, :y)] }
}

data Model {
  is_reversed: [Bool; 6] = [false; 6],
  // Where each train is, and whether it's heading down.
  trains: [(Place, Bool)?; 2] = [none, none],
}

fn Model.is_occupied(self, place: Place) -> Bool {
  @trains.any(train => train is some((at, _)) and at == place)
}

// Works through the cases, as a locking table is read, without trying the move.
fn Model.is_held(self, line: Line, lever: Int) -> Bool {
  n = line.levers()
  on = @is_reversed
  is_met = line.condition_is_reversed is none or line.condition_is_reversed == on[n[3]]
  would_be_met = not is_met and lever == n[3]
  is_caught = lever == n[1] and (line.only_if_reversed else on[lever]) == on[lever]
  releases = if line.kind is :released_by { n[1..2] } else { n[1..3] }
  pulled = releases.filter(release => on[release])
  match line.kind {
    :locks => (is_met and ((lever == n[0] and on[n[1]]) or (lever == n[1] and on[n[0]])))
      or (would_be_met and on[n[0]] and on[n[1]])
    :released_by | :released_by_either => (is_met and lever == n[0] and pulled.is_empty())
      or (is_met and on[n[0]] and pulled == [lever])
      or (would_be_met and on[n[0]] and pulled.is_empty())
    :holds => is_met and is_caught and on[n[0]]
    :train_holds => is_met and is_caught and @is_occupied(line.place)
  }
}

// Returns none if the action is refused.
fn Model.after(self, lines: [Line], action: Action) -> Model? {
  var next = self
  match action {
    :throw_over(lever) => {
      if lines.any(line => @is_held(line, lever)) { return none }
      if lever == 1 and (@is_occupied(:b) or @is_occupied(:y)) { return none }
      next.is_reversed[lever] = not @is_reversed[lever]
    }
    :place(name, place, is_down) => {
      if @trains[Int(name)] is not none or @is_occupied(place) { return none }
      next.trains[Int(name)] = (place, is_down)
    }
    :turn(name) => {
      (at, is_down) = try @trains[Int(name)]
      next.trains[Int(name)] = (at, not is_down)
    }
    :advance(name) => {
      (at, is_down) = try @trains[Int(name)]
      if at is :a and is_down and not @is_reversed[2] { return none }
      next.trains[Int(name)] = none
      if (at is :c and is_down) or (at is :a and not is_down) { return next }
      ways =
        joins(@is_reversed[1]).map(((up, down)) => if is_down { (up, down) } else { (down, up) })
      (_, to) = try ways.first_where(way => way.0 == at)
      if @is_occupied(to) { return none }
      next.trains[Int(name)] = (to, is_down)
    }
  }

  next
}

fn heading_word(is_down: Bool) -> Str {
  if is_down { "down" } else { "up" }
}

fn Model.typed(self, action: Action) -> Text {
  match action {
    :throw_over(lever) => if @is_reversed[lever] { "replace {lever}" } else { "pull {lever}" }
    :place(name, at, is_down) => "place {name.name} at {at.name} heading {heading_word(is_down)}"
    :advance(name) => "advance {name.name}"
    :turn(name) => "turn {name.name}"
  }
}

// Returns what `show` should print, sorted.
fn Model.shown(self, lines: [Line]) -> List<Text> {
  var shown = List<Text>()
  for lever in 1..=5 {
    freedom = if @after(lines, :throw_over(lever)) is none { "locked" } else { "free" }
    shown.push("   {lever}  {position_word(@is_reversed[lever]).pad_end(8)}  {freedom}")
  }

  for name in Name.all {
    (at, is_down) = @trains[Int(name)] else continue
    shown.push("{name.name} is at {at.name}, heading {heading_word(is_down)}.")
  }

  shown.sorted()
}

fn suggestible() -> List<Action> {
  List.filled_by(5, i => Action.throw_over(i + 1))
    + Name.all.map(name => Action.advance(name))
    + Name.all.map(name => Action.turn(name))
}

fn Model.can_ever(self, lines: [Line], goal: Action) -> Bool {
  var reached = Set.of([self]), done = 0
  while done < reached.size {
    model = copy reached.key_at(done)
    done += 1
    if model.after(lines, goal) is not none { return true }
    reached.extend(suggestible().filter_map(action => model.after(lines, action)))
  }

  false
}

fn check_refusal(model: Model, lines: [Line], lever: Number, answer: [Text]) {
  for index, line in lines {
    expect answer.any(text => text.contains("(line {index + 13})")) == model.is_held(line, lever)
  }

  hint = answer[answer.size - 1]
  moves = hint.strip_prefix("  To free it: ") else {
    expect hint == "  No sequence of moves can free it."
    expect not model.can_ever(lines, :throw_over(lever))
    return
  }

  var state = model
  for move in moves.split_text(", ") {
    action =
      suggestible().first_where(action => state.typed(action) == move) else panic("no such move")
    state = state.after(lines, action) else panic("the suggestion has an illegal step")
  }

  expect state.is_reversed[lever] == model.is_reversed[lever]
  expect state.after(lines, :throw_over(lever)) is not none
}

fn check_play(lines: [Line], actions: [Action]) {
  var practice = Practice(frame_file.parse("{layout}\n{lines.map(line => line.text()).join("\n")}"))
  var model = Model {}
  for action in actions {
    answer = practice.answer(commands.parse_line(model.typed(action))[0])
    next = model.after(lines, action)
    expect answer[0].starts_with("Can't") == (next is none)
    if next is none and action is :throw_over(lever) { check_refusal(model, lines, lever, answer) }
    model = next else model
    expect practice.answer(:show).sorted() == model.shown(lines)
  }
}

test "the program agrees with the model" (lines: Lines, actions: Actions) {
  check_play(lines, actions)
}

// Generated plays are mostly too short to bring two trains together, or to get deep into the
// locking.
test "the program agrees with the model over long plays" {
  var rng = random.new(each(0..200))
  positions: List<Bool?> = [none, false, true]
  lines = List.filled_by(rng.below(9), _ => Line {
    kind: Kind.all[rng.below(5)],
    first: 1 + rng.below(5),
    shuffle: u8(rng.below(24)),
    place: Place.all[rng.below(5)],
    only_if_reversed: positions[rng.below(3)],
    condition_is_reversed: positions[rng.below(3)],
  })

  choices = suggestible()
  check_play(lines, List.filled_by(150, _ => {
    if rng.chance(0.9) { return choices[rng.below(choices.size)] }
    Action.place(Name.all[rng.below(2)], Place.all[rng.below(5)], rng.chance(0.5))
  }))
}
