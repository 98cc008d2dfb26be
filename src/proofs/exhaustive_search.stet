// Why the exhaustive search misses nothing. When it runs out of moves, it has seen every state that
// can be reached without moving a spare, and the lever is held in each.
part of hints

spec fn is_seen(seen: Set<StateKey>, box: SignalBox) -> Bool {
  any key in seen { is_key_of(key, box) }
}

// Each legal move from this state, but a spare's, leads to one that's been seen.
spec fn is_explored(seen: Set<StateKey>, box: SignalBox) -> Bool {
  every move: Move {
    every after: SignalBox {
      if is_legal_step(box, move, after) and moves_no_spare(box.frame, move) {
        is_seen(seen, after)
      }
    }
  }
}

// The lever is held in each state that's been seen, and each is explored or is still to be: it's
// waiting among the nodes, or it's the current one.
spec fn is_accounted_for(
  start: SignalBox,
  goal: Setting,
  seen: Set<StateKey>,
  nodes: [Node],
  current: SignalBox?,
) -> Bool {
  opaque
  every box: SignalBox {
    if identical(box.frame, start.frame) and is_seen(seen, box) {
      not rules.may_throw(box, goal)
        and (is_explored(seen, box)
          or (current is some(taken) and is_alike(taken, box))
          or any node in nodes { is_alike(node.box, box) })
    }
  }
}

// A new state in which the lever is held is accounted for once it's waiting.
proof fn adds_state(
  start: SignalBox,
  goal: Setting,
  current: SignalBox,
  added: SignalBox,
  seen_before: Set<StateKey>,
  seen: Set<StateKey>,
  nodes_before: [Node],
  nodes: [Node],
) {
  require identical(added.frame, start.frame) and not rules.may_throw(added, goal)
  require every key in seen_before { seen.has(key) }
  require every key in seen { seen_before.has(key) or is_key_of(key, added) }
  require every earlier in nodes_before {
    any node in nodes { identical(node.box, earlier.box) }
  }

  require any node in nodes { identical(node.box, added) }
  claim if is_accounted_for(start, goal, seen_before, nodes_before, current) {
    is_accounted_for(start, goal, seen, nodes, current)
  }

  alike_states(added, goal)
  prove every box: SignalBox {
    if is_seen(seen_before, box) { is_seen(seen, box) }
  }

  prove every box: SignalBox {
    if identical(box.frame, start.frame) and is_seen(seen, box) {
      is_seen(seen_before, box) or is_alike(added, box)
    }
  }
}

proof fn explores(seen: Set<StateKey>, from: SignalBox, reached: [(Move, SignalBox)]) {
  require every (move, box) in reached { is_legal_step(from, move, box) and is_seen(seen, box) }
  claim every twin: SignalBox {
    every move: Move {
      every after: SignalBox {
        if has_every_move(from, reached.map(step => step.0))
            and is_alike(from, twin)
            and moves_no_spare(from.frame, move)
            and is_legal_step(twin, move, after) {
          is_seen(seen, after)
        }
      }
    }
  } by {
    alike_allows(from, twin, move, after)
    if reached.first_where(step => step.0 == move) is some((_, box)) {
      alike_steps(from, twin, move, box, after)
      prove every key in seen {
        if is_key_of(key, box) { is_key_of(key, after) }
      } by {
        alike_keys(key, box, after)
      }
    }
  }
}

proof fn stays_among_seen(start: SignalBox, goal: Setting, seen: Set<StateKey>, moves: [Move]) {
  require is_seen(seen, start) and is_accounted_for(start, goal, seen, [], none)
  require leave_spares_alone(start.frame, moves)
  claim every end: SignalBox {
    if is_legal_path(start, moves, end) { is_seen(seen, end) }
  }

  if moves.size > 0 { stays_among_seen(start, goal, seen, moves[..moves.size - 1]) }
}

proof fn no_way_out(start: SignalBox, goal: Setting, seen: Set<StateKey>) {
  claim if is_seen(seen, start) and is_accounted_for(start, goal, seen, [], none) {
    has_no_way_without_spares(start, goal)
  }

  if is_seen(seen, start) and is_accounted_for(start, goal, seen, [], none) {
    prove every moves: List<Move> {
      if leave_spares_alone(start.frame, moves) { not is_way_to(start, moves, goal) }
    } by {
      stays_among_seen(start, goal, seen, moves)
    }
  }
}
