// Puts moves, refusals and the state of the box into words.
import ./commands
import ./frame { Frame }
import ./hints { Hint }
import ./locks { Lever, Lock, Position, Setting }
import ./signal_box { Journey, LeverRefusal, SignalBox, TrainRefusal }
import ./track { Signal }
import ./trains { Heading, occupant }

fn lever_name(frame: Frame, lever: Lever) -> Text {
  if frame.labels.get(lever) is some(label) and not label.is_empty() {
    "{lever} ({label})"
  } else {
    "{lever}"
  }
}

fn lever_state(box: SignalBox, lever: Lever) -> Text {
  "{lever_name(box.frame, lever)} is {box.levers.position(lever).name}"
}

fn held_text(lever: Lever, position: Position?) -> Text {
  if position is some(only) { "{lever} {only.name}" } else { "{lever}" }
}

// Writes the lock in the frame's own language.
pub fn lock_text(lock: Lock) -> Text {
  rule = match lock.rule {
    :locks(first, second) => "{first} locks {second}"
    :released_by(released, releases) =>
      "{released} released by {releases.map(release => "{release}").join(" or ")}"
    :holds(holder, held, position) => "{holder} holds {held_text(held, position)}"
    :train_holds(section, held, position) => "train at {section} holds {held_text(held, position)}"
  }

  if lock.conditions.is_empty() { return rule }
  conditions = lock.conditions.map(condition => "{condition.lever} {condition.position.name}")
  "{rule} when {conditions.join(" and ")}"
}

// Quotes the lock, and says how its train and its other levers stand.
fn lock_reason(box: SignalBox, lock: Lock, lever: Lever) -> Text {
  var facts = List<Text>()
  if lock.rule is :train_holds(section, _, _) {
    train = occupant(box.trains, section) else panic("this lock only holds while a train is there")
    facts.push("{train} is at {section}")
  }

  for other in lock.levers() {
    if other != lever { facts.push(lever_state(box, other)) }
  }

  "\"{lock_text(lock)}\" (line {lock.line}): {facts.join(", and ")}."
}

pub fn lever_moved(frame: Frame, move: Setting) -> Text {
  verb = if move.position is :reversed { "Pulled" } else { "Replaced" }
  "{verb} {lever_name(frame, move.lever)}."
}

pub fn lever_refused(box: SignalBox, move: Setting, refusal: LeverRefusal) -> List<Text> {
  verb = if move.position is :reversed { "pull" } else { "replace" }
  heading = "Can't {verb} {lever_name(box.frame, move.lever)}"
  match refusal {
    :no_such_lever => ["{heading}: there's no such lever."]
    :already_there => ["{heading}: it's already {move.position.name}."]
    :held(holding, on_points, over_points) => ["{heading}:"]
      + holding.map(lock => "  {lock_reason(box, lock, move.lever)}")
      + on_points.map(
        train => "  {train} is standing on the points at {box.trains[train].section}."
      )
      + over_points.map(held => "  {held.train} is routed over the points at {held.section}.")
  }
}

pub fn hint_text(hint: Hint) -> Text {
  match hint {
    :moves(moves) => "  To free it: {moves.map(commands.move_text).join(", ")}"
    :impossible => "  No sequence of moves can free it."
    :not_found => "  A brief search found no way to free it."
  }
}

fn train_at(name: Str, section: Str, heading: Heading, routed_to: Text?) -> Text {
  route = if routed_to is some(last) { ", routed to {last}" } else { "" }
  "{name} is at {section}, heading {heading.name}{route}."
}

pub fn train_state(box: SignalBox, name: Str) -> Text {
  train = box.trains.get(name) else return "{name} has left."
  train_at(name, train.section, train.heading, box.routed_to(name))
}

fn spent_lines(frame: Frame, spent: [Signal]) -> List<Text> {
  spent.map(
    signal => "Signal {lever_name(frame, signal.lever)} at {signal.section} is back at danger."
  )
}

// `box` is as the advance left it.
pub fn advance_lines(box: SignalBox, name: Str, spent: [Signal]) -> List<Text> {
  [train_state(box, name)] + spent_lines(box.frame, spent)
}

// `box` is as the journey left it.
pub fn journey_lines(box: SignalBox, name: Str, journey: Journey) -> List<Text> {
  var lines = List<Text>()
  for arrival in journey.arrivals {
    lines.push(train_at(name, arrival.section, journey.heading, arrival.routed_to))
    lines.append(spent_lines(box.frame, arrival.spent))
  }

  match journey.end {
    :left(spent) => lines.append(advance_lines(box, name, spent))
    :stopped(reason) => lines.push("{name} stops: {train_reason(box, reason)}.")
    :full_circle => lines.push("{name} stops: it has come full circle.")
  }

  lines
}

pub fn train_removed(name: Str) -> Text { "Removed {name}." }

// `verb` is the word that the move is typed with.
pub fn train_refused(box: SignalBox, verb: Str, name: Str, refusal: TrainRefusal) -> Text {
  "Can't {verb} {name}: {train_reason(box, refusal)}."
}

// Says why the train can't move, or be placed.
fn train_reason(box: SignalBox, refusal: TrainRefusal) -> Text {
  match refusal {
    :no_such_train => "there's no such train"
    :name_in_use => "there's already a train with that name"
    :no_such_section(section) => "there's no section named {section}"
    :occupied(section, other) => "{other} is at {section}"
    :held_for(section, other) => "{section} is held for {other}"
    :routed(last) => "it's routed to {last}"
    :buffers => "it's at the buffers"
    :signals_at_danger(levers) => {
      names = levers.map(lever => lever_name(box.frame, lever)).join(" and ")
      if levers.size == 1 { "signal {names} is at danger" } else { "signals {names} are at danger" }
    }
    :points_against(lever) => "points {lever_name(box.frame, lever)} are set against it"
  }
}

pub fn overview(box: SignalBox) -> List<Text> {
  lever_table(box)
    + box.trains.map((name, _) => train_state(box, name))
    + spent_lines(box.frame, box.frame.track.signals.filter(signal => box.spent.has(signal)))
}

// Lists each lever, and whether it could be moved now.
fn lever_table(box: SignalBox) -> List<Text> {
  box.frame.labels.keys().sorted().map(lever => {
    position = box.levers.position(lever)
    is_free = box.lever_refusal(Setting { lever, position: position.opposite() }) is none
    number = "{lever}".pad_start(4)
    freedom = if is_free { "free  " } else { "locked" }
    "{number}  {position.name.pad_end(8)}  {freedom}  {box.frame.labels[lever]}".trim_end()
  })
}
