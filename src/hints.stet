// Searches briefly for moves that would free a lever.
import ./locks { Lever, Setting }
import ./signal_box { SignalBox }
import ./trains { Train }

// The moves that a search may make. Placing a train never frees a lever.
pub type Move = lever(Setting) | advance(name: Text) | turn(name: Text)

pub type Hint = moves(List<Move>) | impossible | not_found

// How many moves a search tries before it gives up.
const brief = 30_000

// `goal` is a move that the box has refused.
pub fn find(box: SignalBox, goal: Setting, max_tries: Int = brief) -> Hint {
  // A suggestion is legal at every step, and frees the lever.
  claim if result is :moves(moves) { frees(box, moves, goal) }

  hint = search(box, goal, max_tries)
  if hint is :moves(moves) and not frees(box, moves, goal) {
    panic("the search only makes moves that the box allows")
  }

  hint
}

// Says whether the box would allow each of the moves in turn, and then the goal.
fn frees(box: SignalBox, moves: [Move], goal: Setting) -> Bool {
  var trial = copy box
  for move in moves {
    make(edit trial, move) catch _ { return false }
  }

  trial.lever_refusal(goal) is none
}

fn make(edit box: SignalBox, move: Move) {
  match move {
    :lever(setting) => box.move_lever(setting)
    :advance(name) => box.advance(name)
    :turn(name) => box.turn(name)
  }
}

// A state that the search has reached, and how it got there.
data Node { box: SignalBox, path: List<Move> }

// Tries every move, breadth first, so that running out of states means that there's no way.
fn search(start: SignalBox, goal: Setting, max_tries: Int) -> Hint {
  var waiting = Deque<Node>(), seen = Set.of([state_key(start)]), tries = 0
  waiting.push_back(Node { box: start, path: [] })
  while waiting.pop_front() is some(node) {
    if tries >= max_tries { return :not_found }
    for move in every_move(node.box) {
      tries += 1
      var box = copy node.box
      make(edit box, move) catch _ { continue }
      if not seen.put(state_key(box)) { continue }
      path = node.path + [move]
      if box.lever_refusal(goal) is none { return :moves(path) }
      waiting.push_back(Node { box, path })
    }
  }

  :impossible
}

// The trains are always in the order that they were placed in, but the levers need sorting.
fn state_key(box: SignalBox) -> (List<Lever>, List<(Text, Train)>) {
  (box.levers.reversed.keys().sorted(), box.trains.map((name, train) => (name, train)))
}

fn throw_over(box: SignalBox, lever: Lever) -> Move {
  :lever(Setting { lever, position: box.levers.position(lever).opposite() })
}

fn every_move(box: SignalBox) -> List<Move> {
  box.frame.labels.map((lever, _) => throw_over(box, lever))
    + box.trains.map((name, _) => Move.advance(name))
    + box.trains.map((name, _) => Move.turn(name))
}
