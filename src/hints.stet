// Searches briefly for moves that would free a lever.
part proofs/alike_states, proofs/bare_box, proofs/exhaustive_search, proofs/spares

import ./frame { Frame, is_working }
import ./locks { Lever, Levers, Setting, has_hold_of, is_broken, names }
import ./routes { ahead }
import ./rules
import ./signal_box { LeverRefusal, SignalBox, TrainRefusal, routes_agree }
import ./track { Signal, Spent, rails_join, shows_off, works_points }
import ./trains { Heading, Train, Trains, occupant }

// The moves that a search may make. Placing a train never frees a lever, and removing one isn't
// real working.
pub type Move = lever(Setting) | advance(name: Text) | turn(name: Text)

pub type Hint = moves(List<Move>) | impossible | not_found

// These are tried in order, until one of them has an answer.
type Strategy =
  // Only makes moves that bear on what's in the way, and finds the shortest sequence of those.
  | direct
  // Makes every move but a spare lever's, so it also finds a detour, or that there's no way. It
  // can't see far.
  | exhaustive
  // Like `direct`, but presses on wherever the least is left in the way, so it finds long
  // sequences.
  | greedy

// How many moves each strategy tries before it gives up.
const brief = 30_000

// Trimming plays a suggestion again for each of its moves, so a longer one is left as it was found.
const longest_to_trim = 100

spec fn is_allowed(box: SignalBox, move: Move) -> Bool {
  match move {
    :lever(setting) => rules.may_throw(box, setting)
    :advance(name) => rules.may_advance(box, name)
    :turn(name) => rules.may_turn(box, name)
  }
}

// The rules allow the move, and it takes the box from one state to the other.
spec fn is_legal_step(before: SignalBox, move: Move, after: SignalBox) -> Bool {
  opaque

  claim if result { identical(after.frame, before.frame) }

  match move {
    :lever(setting) => rules.may_throw(before, setting) and rules.has_thrown(before, after, setting)
    :advance(name) => rules.has_advanced(before, after, name)
    :turn(name) => rules.has_turned(before, after, name)
  }
}

spec fn is_legal_path(start: SignalBox, moves: [Move], end: SignalBox) -> Bool {
  claim if result { identical(end.frame, start.frame) }

  last = moves.last() else return identical(end, start)
  any before: SignalBox {
    is_legal_path(start, moves[..moves.size - 1], before) and is_legal_step(before, last, end)
  }
}

// Each move is legal in its turn, and then so is the goal.
spec fn is_way_to(start: SignalBox, moves: [Move], goal: Setting) -> Bool {
  any end: SignalBox {
    is_legal_path(start, moves, end) and rules.may_throw(end, goal)
  }
}

// With any one of the moves left out, the rest aren't legal or don't free the lever.
spec fn needs_every_move(start: SignalBox, moves: [Move], goal: Setting) -> Bool {
  every at in 0..moves.size { not is_way_to(start, moves[..at] + moves[at + 1..], goal) }
}

spec fn moves_no_spare(frame: Frame, move: Move) -> Bool {
  if move is :lever(setting) { is_working(frame, setting.lever) } else { true }
}

spec fn leave_spares_alone(frame: Frame, moves: [Move]) -> Bool {
  moves.all(move => moves_no_spare(frame, move))
}

// Every move that's allowed, but a spare's, is among these.
spec fn has_every_move(box: SignalBox, moves: [Move]) -> Bool {
  every move: Move {
    if is_allowed(box, move) and moves_no_spare(box.frame, move) { moves.has(move) }
  }
}

spec fn has_no_way_without_spares(start: SignalBox, goal: Setting) -> Bool {
  every moves: List<Move> {
    if leave_spares_alone(start.frame, moves) { not is_way_to(start, moves, goal) }
  }
}

// Moves of any kind, even placing and removing, take the box through these states to the end.
spec fn is_any_path(start: SignalBox, passed: [SignalBox], end: SignalBox) -> Bool {
  before = passed.last() else return identical(end, start)
  is_any_path(start, passed[..passed.size - 1], before) and rules.is_any_move(before, end)
}

spec fn is_held_for_good(start: SignalBox, goal: Setting) -> Bool {
  every passed: List<SignalBox> {
    every end: SignalBox {
      if is_any_path(start, passed, end) { not rules.may_throw(end, goal) }
    }
  }
}

// `goal` is a move that the box has refused, of a lever that isn't a spare.
pub fn find(box: SignalBox, goal: Setting, max_tries: Int = brief) -> Hint {
  proved require not rules.may_throw(box, goal) and is_working(box.frame, goal.lever)

  // A suggestion is legal at every step, and frees the lever.
  claim if result is :moves(moves) { is_way_to(box, moves, goal) }

  // No suggestion of up to 100 moves has a needless one.
  claim if result is :moves(moves) and moves.size <= 100 { needs_every_move(box, moves, goal) }

  // A trainee is never told to give up on a lever that could be freed.
  claim if result is :impossible { is_held_for_good(box, goal) }

  // A search never moves a spare, but each state that it keeps would list those that are reversed.
  start = box.with_spares_normal()
  match try_each_strategy(start, goal, max_tries) {
    :found(moves) => {
      proof ways_ignore_spares(start, box, moves, goal)
      :moves(if moves.size <= longest_to_trim { trimmed(box, moves, goal) } else { moves })
    }
    :out_of_moves if is_held_in_bare_box(start, goal, max_tries) => {
      proof trains_and_spares_are_no_help(box, goal)
      :impossible
    }
    :out_of_moves | :out_of_tries => :not_found
  }
}

// Stops at the first way that's found, or once the exhaustive search has shown that there's none.
fn try_each_strategy(start: SignalBox, goal: Setting, max_tries: Int) -> Outcome {
  proved require is_working(start.frame, goal.lever)
  claim if result is :found(moves) {
    is_way_to(start, moves, goal) and leave_spares_alone(start.frame, moves)
  }

  claim if result is :out_of_moves { has_no_way_without_spares(start, goal) }

  for strategy in Strategy.all {
    match search(start, goal, strategy, max_tries) {
      :found(moves) => return :found(moves)
      :out_of_moves if strategy is :exhaustive => return :out_of_moves
      :out_of_moves | :out_of_tries => {}
    }
  }

  :out_of_tries
}

// A trainee can remove trains, though a search can't. So once the search has found no way from
// `start`, this asks whether there's none in a bare box either, with the trains gone.
fn is_held_in_bare_box(start: SignalBox, goal: Setting, max_tries: Int) -> Bool {
  // With no trains or spent signals, `start` is bare already, and its search needn't be repeated.
  if start.trains.is_empty() and start.spent.is_empty() { return true }
  search(start.without_trains(), goal, :exhaustive, max_tries) is :out_of_moves
}

// Leaves out needless moves, one at a time. Losing one can make another needless, so it goes round
// until none is lost. It works backward, since a move is mostly there for the sake of later ones.
fn trimmed(box: SignalBox, take moves: List<Move>, goal: Setting) -> List<Move> {
  claim if is_way_to(box, old moves, goal) { is_way_to(box, result, goal) }
  claim needs_every_move(box, result, goal)

  loop {
    size = moves.size
    for at in reverse 0..size {
      invariant at <= moves.size <= size
      invariant if moves.size == size {
        every tried in at..size {
          not is_way_to(box, moves[..tried] + moves[tried + 1..], goal)
        }
      }

      rest = moves[..at] + moves[at + 1..]
      if frees(box, rest, goal) { moves = rest }
    }

    if moves.size == size { return moves }
  }
}

// Says whether the box would allow each of the moves in turn, and then the goal.
fn frees(box: SignalBox, moves: [Move], goal: Setting) -> Bool {
  claim result == is_way_to(box, moves, goal)

  var trial = copy box
  for index, move in moves {
    proof goes_on_only_if_allowed(box, moves, index, trial)
    make(edit trial, move) catch _ { return false }
  }

  proof paths_agree(box, moves, trial)
  trial.lever_refusal(goal) is none
}

fn make(edit box: SignalBox, move: Move) {
  claim succeeds == is_allowed(old box, move)
  claim if succeeds { is_legal_step(old box, move, box) }

  match move {
    :lever(setting) => box.move_lever(setting)
    :advance(name) => box.advance(name)
    :turn(name) => box.turn(name)
  }
}

type Outcome = found(List<Move>) | out_of_moves | out_of_tries

// A state that the search has reached, and how it got there. The lowest rank is taken up first, and
// ties go to the state that was reached first.
data Node { box: SignalBox, path: List<Move>, rank: (Int, Int) }

// The node's path leads to its state. It moves no spare, so long as the goal isn't a spare's move.
spec fn is_reached(start: SignalBox, goal: Setting, node: Node) -> Bool {
  is_legal_path(start, node.path, node.box)
    and (not is_working(start.frame, goal.lever) or leave_spares_alone(start.frame, node.path))
}

fn comes_first(a: Node, b: Node) -> Bool { a.rank < b.rank }

fn search(start: SignalBox, goal: Setting, strategy: Strategy, max_tries: Int) -> Outcome {
  claim if result is :found(moves) { is_way_to(start, moves, goal) }
  claim if result is :found(moves) and is_working(start.frame, goal.lever) {
    leave_spares_alone(start.frame, moves)
  }

  claim if result is :out_of_moves and strategy is :exhaustive {
    has_no_way_without_spares(start, goal)
  }

  proof maps_go_by_entries()
  if start.lever_refusal(goal) is none { return :found([]) }
  var waiting = Heap<Node>(), seen = Set.of([state_key(start)]), tries = 0
  waiting.push(Node { box: start, path: [], rank: (0, 0) }, comes_first)
  proof alike_states(start, goal)
  while waiting.pop(comes_first) is some(node) {
    invariant is_seen(seen, start)
    invariant if strategy is :exhaustive {
      is_accounted_for(start, goal, seen, waiting.items(), none)
    }

    invariant every each in waiting.items() { is_reached(start, goal, each) }

    if tries >= max_tries { return :out_of_tries }
    step = take_step(node.box, goal, strategy)
    tries += step.tries

    // Each move that was wanted counts double, so that progress outweighs the move that made it.
    cost = node.path.size + if strategy is :greedy { 2 * step.tries } else { 0 }
    spec reached = step.reached
    for index, (move, box) in take step.reached {
      invariant is_seen(seen, start) and every (_, done) in reached[..index] { is_seen(seen, done) }
      invariant if strategy is :exhaustive {
        is_accounted_for(start, goal, seen, waiting.items(), node.box)
      }

      invariant every each in waiting.items() { is_reached(start, goal, each) }

      spec (added, had_seen, had_nodes) = (box, seen, waiting.items())
      prove identical(added.frame, start.frame)
      if not seen.put(state_key(box)) {
        prove identical(seen, had_seen)
        continue
      }

      path = node.path + [move]
      if box.lever_refusal(goal) is none { return :found(path) }
      waiting.push(Node { box, path, rank: (cost, seen.size) }, comes_first)
      proof adds_state(start, goal, node.box, added, had_seen, seen, had_nodes, waiting.items())
    }

    proof explores(seen, node.box, reached)
  }

  proof no_way_out(start, goal, seen)
  :out_of_moves
}

// The moves that the box allowed, each with the state that it led to, and how many were tried.
data Step { reached: List<(Move, SignalBox)>, tries: Int }

// Tries the goal, then whatever would lift its refusal, then whatever would lift theirs, and so on.
fn take_step(from: SignalBox, goal: Setting, strategy: Strategy) -> Step {
  claim every (move, box) in result.reached { is_legal_step(from, move, box) }
  claim if is_working(from.frame, goal.lever) {
    every (move, _) in result.reached { moves_no_spare(from.frame, move) }
  }

  claim if strategy is :exhaustive { has_every_move(from, result.reached.map(step => step.0)) }

  var wanted = Set.of([Move.lever(goal)])
  if strategy is :exhaustive { wanted.extend(every_move(from)) }
  var reached = List<(Move, SignalBox)>(), tries = 0
  while tries < wanted.size {
    invariant if is_working(from.frame, goal.lever) {
      leave_spares_alone(from.frame, wanted.keys())
    }

    invariant if strategy is :exhaustive { has_every_move(from, wanted.keys()) }
    invariant every at in 0..tries {
      if is_allowed(from, wanted.key_at(at)) {
        any (made, _) in reached { made == wanted.key_at(at) }
      }
    }

    move = copy wanted.key_at(tries)
    tries += 1
    var box = copy from
    make(edit box, move) catch refusal {
      wanted.extend(match (move, refusal) {
        (:lever(setting), LeverRefusal(why)) => lever_remedies(from, setting, why)
        (:advance(name), TrainRefusal(why)) | (:turn(name), TrainRefusal(why)) =>
          train_remedies(from, name, why, strategy)
        else => panic("a lever is refused as a lever, and a train as a train")
      })

      continue
    }

    reached.push((move, box))
  }

  Step { reached, tries }
}

fn lever_remedies(box: SignalBox, refused: Setting, refusal: LeverRefusal) -> List<Move> {
  claim if rules.explains_lever(box, refused, refusal) { leave_spares_alone(box.frame, result) }

  :held(holding, on_points, over_points) = refusal else return []
  var moves = (on_points + over_points.map(held => held.train)).map(name => Move.advance(name))
  for lock in holding {
    if lock.rule is :train_holds(section, _, _) {
      name = occupant(box.trains, section) else panic("this lock only holds while a train is there")
      moves.push(:advance(name))
    }

    for other in lock.levers() {
      if other != refused.lever { moves.push(throw_over(box, other)) }
    }
  }

  moves
}

fn train_remedies(
  box: SignalBox,
  name: Str,
  refusal: TrainRefusal,
  strategy: Strategy,
) -> List<Move> {
  claim if rules.explains_advance(box, name, refusal)
      or rules.explains_turn_or_remove(box, name, refusal) {
    leave_spares_alone(box.frame, result)
  }

  onward: List<Move> = match refusal {
    // A spent signal's lever is replaced, and is then in the way again until it's pulled.
    :signals_at_danger(levers) => levers.map(lever => throw_over(box, lever))
    :points_against(lever) => [throw_over(box, lever)]
    :occupied(_, other) | :held_for(_, other) => [:advance(other)]
    :routed(_) => return [:advance(name)]
    :buffers => return [:turn(name)]
    :no_such_train | :name_in_use | :no_such_section(_) =>
      panic("a search only moves trains that are there")
  }

  // A signaller would rather send a train on than back, so that's only tried as a last resort.
  if strategy is :greedy { onward + [Move.turn(name)] } else { onward }
}

// The levers that are reversed, the trains, which of them are routed, and the signals that are
// spent. A route's sections follow from those, since its points can't move.
type StateKey = (List<Lever>, List<(Text, Train)>, List<Text>, List<Signal>)

// The trains are always in the order that they were placed in, but the rest need sorting.
fn state_key(box: SignalBox) -> StateKey {
  claim is_key_of(result, box)

  (
    box.levers.reversed.keys().sorted(),
    box.trains.map((name, train) => (name, train)),
    box.routes.keys().sorted(),
    box.spent.keys().sorted_by(signal => (signal.lever, signal.section[..], Int(signal.heading))),
  )
}

fn throw_over(box: SignalBox, lever: Lever) -> Move {
  :lever(Setting { lever, position: box.levers.position(lever).opposite() })
}

fn every_move(box: SignalBox) -> List<Move> {
  claim has_every_move(box, result) and leave_spares_alone(box.frame, result)

  box.working.map(lever => throw_over(box, lever))
    + box.trains.map((name, _) => Move.advance(name))
    + box.trains.map((name, _) => Move.turn(name))
}
