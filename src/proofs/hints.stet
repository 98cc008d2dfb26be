// Why the exhaustive search is right when it runs out of moves: it has then seen every state that
// can be reached, and the lever is held in each. And why playing moves once settles whether they
// free the lever.
part of hints

// The boxes differ at most in the order of their levers, trains and spent signals, and in what
// a route has left behind.
spec fn is_alike(a: SignalBox, b: SignalBox) -> Bool {
  identical(a.frame, b.frame)
    and (every lever: Lever { a.levers.reversed.has(lever) == b.levers.reversed.has(lever) })
    and (every name: Text { a.trains.get(name) == b.trains.get(name) })
    and (every name: Text { rules.held_for(a, name) == rules.held_for(b, name) })
    and every signal: Signal { a.spent.has(signal) == b.spent.has(signal) }
}

spec fn is_key_of(key: StateKey, box: SignalBox) -> Bool {
  (every lever: Lever { key.0.has(lever) == box.levers.reversed.has(lever) })
    and (every name: Text {
      every train: Train { key.1.has((name, train)) == (box.trains.get(name) == train) }
    })
    and (every name: Text { key.2.has(name) == box.routes.has(name) })
    and every signal: Signal { key.3.has(signal) == box.spent.has(signal) }
}

spec fn is_allowed(box: SignalBox, move: Move) -> Bool {
  match move {
    :lever(setting) => rules.may_throw(box, setting)
    :advance(name) => rules.may_advance(box, name)
    :turn(name) => rules.may_turn(box, name)
  }
}

// The rails, and which sections are clear, are the same in both.
proof fn alike_routes(a: SignalBox, b: SignalBox, name: Str, start: Train, route: [Text]) {
  require is_alike(a, b)
  claim rules.is_clear_route(a, name, start, route) == rules.is_clear_route(b, name, start, route)

  prove every section: Text {
    rules.is_clear(a, name, section) == rules.is_clear(b, name, section)
  }
}

// The key only says which trains are routed, since the points settle where to.
proof fn key_settles_routes(key: StateKey, a: SignalBox, b: SignalBox, name: Text) {
  require identical(a.frame, b.frame) and is_key_of(key, a) and is_key_of(key, b)
  claim rules.held_for(a, name) == rules.held_for(b, name)

  if a.routes.has(name) and a.trains.get(name) is some(train) {
    prove b.routes.has(name) and b.trains.get(name) == train
    prove rules.is_route(a.frame.track, a.levers, train, rules.held_for(b, name))
    routes_agree(a.frame.track, a.levers, train, rules.held_for(a, name), rules.held_for(b, name))
  }
}

proof fn alike_keys(key: StateKey, a: SignalBox, b: SignalBox) {
  require identical(a.frame, b.frame) and is_key_of(key, a)
  claim is_key_of(key, b) == is_alike(a, b)

  if is_key_of(key, b) {
    prove every name: Text { rules.held_for(a, name) == rules.held_for(b, name) } by {
      key_settles_routes(key, a, b, name)
    }
  }
}

proof fn alike_may_advance(a: SignalBox, b: SignalBox, name: Text, after: SignalBox) {
  require is_alike(a, b) and rules.has_advanced(b, after, name)
  claim rules.may_advance(a, name)

  if b.trains.get(name) is some(was) and after.trains.get(name) is some(now) {
    prove rules.may_enter(a, name, was, now.section)
    prove every route: List<Text> {
      if rules.is_clear_route(b, name, was, route) { rules.is_clear_route(a, name, was, route) }
    } by {
      alike_routes(a, b, name, was, route)
    }
  }
}

proof fn alike_advances(
  a: SignalBox,
  b: SignalBox,
  name: Text,
  after_a: SignalBox,
  after_b: SignalBox,
) {
  require is_alike(a, b)
    and rules.has_advanced(a, after_a, name)
    and rules.has_advanced(b, after_b, name)
  claim is_alike(after_a, after_b)

  prove after_a.trains.get(name) == after_b.trains.get(name)

  if a.trains.get(name) is some(was) and after_a.trains.has(name) and rules.takes_route(a, was) {
    prove every one: List<Text> {
      every other: List<Text> {
        if rules.is_clear_route(a, name, was, one) and rules.is_clear_route(b, name, was, other) {
          one == other
        }
      }
    } by {
      alike_routes(a, b, name, was, other)
      routes_agree(a.frame.track, a.levers, was, one, other)
    }
  }

  prove rules.held_for(after_a, name) == rules.held_for(after_b, name)
}

proof fn alike_throws(a: SignalBox, b: SignalBox, move: Setting) {
  require is_alike(a, b)
  claim rules.may_throw(a, move) == rules.may_throw(b, move)
}

proof fn alike_allows(a: SignalBox, b: SignalBox, move: Move, after: SignalBox) {
  require is_alike(a, b) and is_legal_step(b, move, after)
  claim is_allowed(a, move)

  if move is :lever(setting) { alike_throws(a, b, setting) }
  if move is :advance(name) { alike_may_advance(a, b, name, after) }
}

proof fn alike_steps(
  a: SignalBox,
  b: SignalBox,
  move: Move,
  after_a: SignalBox,
  after_b: SignalBox,
) {
  require is_alike(a, b) and is_legal_step(a, move, after_a) and is_legal_step(b, move, after_b)
  claim is_alike(after_a, after_b)

  if move is :advance(name) { alike_advances(a, b, name, after_a, after_b) }
}

// States with the same key are alike, and the lever is free in all of them or in none.
proof fn alike_states(box: SignalBox, goal: Setting) {
  claim every twin: SignalBox {
    if is_alike(box, twin) { rules.may_throw(box, goal) == rules.may_throw(twin, goal) }
  } by {
    alike_throws(box, twin, goal)
  }

  claim every key: StateKey {
    every twin: SignalBox {
      if identical(box.frame, twin.frame) and is_key_of(key, box) {
        is_key_of(key, twin) == is_alike(box, twin)
      }
    }
  } by {
    alike_keys(key, box, twin)
  }
}

// The same moves from the same start can only end in states that are alike.
proof fn paths_agree(start: SignalBox, moves: [Move], end: SignalBox) {
  require is_legal_path(start, moves, end)
  claim every other: SignalBox {
    if is_legal_path(start, moves, other) { is_alike(end, other) }
  }

  if moves.last() is some(last) {
    earlier = moves[..moves.size - 1]
    prove every before: SignalBox {
      every other_before: SignalBox {
        every other: SignalBox {
          if is_legal_path(start, earlier, before)
              and is_legal_step(before, last, end)
              and is_legal_path(start, earlier, other_before)
              and is_legal_step(other_before, last, other) {
            is_alike(end, other)
          }
        }
      }
    } by {
      paths_agree(start, earlier, before)
      alike_steps(before, other_before, last, end, other)
    }
  }
}

// Moves aren't legal if one of them is refused where those before it lead.
proof fn goes_on_only_if_allowed(start: SignalBox, moves: [Move], at: Int, reached: SignalBox) {
  require 0 <= at < moves.size and is_legal_path(start, moves[..at], reached)
  claim every end: SignalBox {
    if is_legal_path(start, moves, end) { is_allowed(reached, moves[at]) }
  }

  if at < moves.size - 1 {
    goes_on_only_if_allowed(start, moves[..moves.size - 1], at, reached)
  } else {
    paths_agree(start, moves[..at], reached)
    prove every before: SignalBox {
      every end: SignalBox {
        if is_alike(reached, before) and is_legal_step(before, moves[at], end) {
          is_allowed(reached, moves[at])
        }
      }
    } by {
      alike_allows(reached, before, moves[at], end)
    }
  }
}

spec fn is_seen(seen: Set<StateKey>, box: SignalBox) -> Bool {
  any key in seen { is_key_of(key, box) }
}

// Each legal move from this state, but a spare's, leads to one that's been seen.
spec fn is_explored(seen: Set<StateKey>, box: SignalBox) -> Bool {
  every move: Move {
    every after: SignalBox {
      if is_legal_step(box, move, after) and moves_no_spare(box.frame, move) {
        is_seen(seen, after)
      }
    }
  }
}

// The lever is held in each state that's been seen, and each is explored or is still to be: it's
// waiting among the nodes, or it's the current one.
spec fn is_accounted_for(
  start: SignalBox,
  goal: Setting,
  seen: Set<StateKey>,
  nodes: [Node],
  current: SignalBox?,
) -> Bool {
  opaque
  every box: SignalBox {
    if identical(box.frame, start.frame) and is_seen(seen, box) {
      not rules.may_throw(box, goal)
        and (is_explored(seen, box)
          or (current is some(taken) and is_alike(taken, box))
          or any node in nodes { is_alike(node.box, box) })
    }
  }
}

// A new state in which the lever is held is accounted for once it's waiting.
proof fn adds_state(
  start: SignalBox,
  goal: Setting,
  current: SignalBox,
  added: SignalBox,
  seen_before: Set<StateKey>,
  seen: Set<StateKey>,
  nodes_before: [Node],
  nodes: [Node],
) {
  require identical(added.frame, start.frame) and not rules.may_throw(added, goal)
  require every key in seen_before { seen.has(key) }
  require every key in seen { seen_before.has(key) or is_key_of(key, added) }
  require every earlier in nodes_before {
    any node in nodes { identical(node.box, earlier.box) }
  }

  require any node in nodes { identical(node.box, added) }
  claim if is_accounted_for(start, goal, seen_before, nodes_before, current) {
    is_accounted_for(start, goal, seen, nodes, current)
  }

  alike_states(added, goal)
  prove every box: SignalBox {
    if is_seen(seen_before, box) { is_seen(seen, box) }
  }

  prove every box: SignalBox {
    if identical(box.frame, start.frame) and is_seen(seen, box) {
      is_seen(seen_before, box) or is_alike(added, box)
    }
  }
}

// Each move that's allowed, but a spare's, is among those that were made.
spec fn has_every_move(from: SignalBox, reached: [(Move, SignalBox)]) -> Bool {
  every move: Move {
    if is_allowed(from, move) and moves_no_spare(from.frame, move) {
      any (made, _) in reached { made == move }
    }
  }
}

proof fn explores(seen: Set<StateKey>, from: SignalBox, reached: [(Move, SignalBox)]) {
  require every (move, box) in reached { is_legal_step(from, move, box) and is_seen(seen, box) }
  claim every twin: SignalBox {
    every move: Move {
      every after: SignalBox {
        if has_every_move(from, reached)
            and is_alike(from, twin)
            and moves_no_spare(from.frame, move)
            and is_legal_step(twin, move, after) {
          is_seen(seen, after)
        }
      }
    }
  } by {
    alike_allows(from, twin, move, after)
    if reached.first_where(step => step.0 == move) is some((_, box)) {
      alike_steps(from, twin, move, box, after)
      prove every key in seen {
        if is_key_of(key, box) { is_key_of(key, after) }
      } by {
        alike_keys(key, box, after)
      }
    }
  }
}

proof fn stays_among_seen(start: SignalBox, goal: Setting, seen: Set<StateKey>, moves: [Move]) {
  require is_seen(seen, start) and is_accounted_for(start, goal, seen, [], none)
  require moves.all(move => moves_no_spare(start.frame, move))
  claim every end: SignalBox {
    if is_legal_path(start, moves, end) { is_seen(seen, end) }
  }

  if moves.size > 0 { stays_among_seen(start, goal, seen, moves[..moves.size - 1]) }
}

proof fn no_way_out(start: SignalBox, goal: Setting, seen: Set<StateKey>) {
  claim if is_seen(seen, start) and is_accounted_for(start, goal, seen, [], none) {
    has_no_way_to(start, goal)
  }

  if is_seen(seen, start) and is_accounted_for(start, goal, seen, [], none) {
    prove every moves: List<Move> {
      if moves.all(move => moves_no_spare(start.frame, move)) { not is_way_to(start, moves, goal) }
    } by {
      stays_among_seen(start, goal, seen, moves)
    }
  }
}

// `bare` has the box's working levers, with each spare normal, and no trains or spent signals.
spec fn is_bare_twin(bare: SignalBox, box: SignalBox) -> Bool {
  identical(bare.frame, box.frame)
    and bare.trains.is_empty()
    and bare.spent.is_empty()
    and every lever: Lever {
      bare.levers.reversed.has(lever)
        == (box.levers.reversed.has(lever) and is_working(box.frame, lever))
    }
}

// Trains only ever get in a lever's way, and no lock looks at a spare.
proof fn throws_without_trains(box: SignalBox, bare: SignalBox, move: Setting) {
  require is_bare_twin(bare, box)
    and rules.may_throw(box, move)
    and is_working(box.frame, move.lever)
  claim rules.may_throw(bare, move)

  prove every lock in box.frame.locks { not rules.really_holds(bare, lock, move.lever) } by {
    prove every lever: Lever {
      if names(lock, lever) { is_working(box.frame, lever) }
    }

    prove not has_hold_of(lock, move.lever, bare.levers, bare.trains)
    prove every next: Levers {
      if rules.differ_only_in(box.levers, next, move.lever) and not is_broken(lock, next) {
        not rules.really_holds(bare, lock, move.lever)
      }
    } by {
      bare_next = next.only(box.working)
      prove rules.differ_only_in(bare.levers, bare_next, move.lever)
      prove not is_broken(lock, bare_next)
    }
  }
}

// At most `count` legal moves bring an empty box's working levers to stand as they do at the end.
spec fn can_copy_levers(bare: SignalBox, count: Int, end: SignalBox) -> Bool {
  any moves: List<Move> {
    any twin: SignalBox {
      moves.size <= count
        and moves.all(move => moves_no_spare(bare.frame, move))
        and is_legal_path(bare, moves, twin)
        and is_bare_twin(twin, end)
    }
  }
}

proof fn copies_move(
  bare: SignalBox,
  count: Int,
  moves: [Move],
  twin: SignalBox,
  before: SignalBox,
  end: SignalBox,
) {
  require is_legal_path(bare, moves, twin) and is_bare_twin(twin, before)
  require moves.all(move => moves_no_spare(bare.frame, move))
  require rules.is_any_move(before, end) and moves.size < count <= Size.max_items()
  claim can_copy_levers(bare, count, end)

  prove every move: Setting {
    if rules.may_throw(before, move)
        and rules.has_thrown(before, end, move)
        and is_working(bare.frame, move.lever) {
      can_copy_levers(bare, count, end)
    }
  } by {
    throws_without_trains(before, twin, move)
    next = signal_box.with_levers_of(twin, end.with_spares_normal())
    prove is_legal_step(twin, :lever(move), next)
    prove is_legal_path(bare, moves + [Move.lever(move)], next)
  }
}

proof fn copies_path(start: SignalBox, bare: SignalBox, passed: [SignalBox], end: SignalBox) {
  require is_bare_twin(bare, start) and is_any_path(start, passed, end)
  require passed.size <= Size.max_items()
  claim can_copy_levers(bare, passed.size, end)

  if passed.last() is some(before) {
    copies_path(start, bare, passed[..passed.size - 1], before)
    prove every moves: List<Move> {
      every twin: SignalBox {
        if moves.size < passed.size
            and moves.all(move => moves_no_spare(bare.frame, move))
            and is_legal_path(bare, moves, twin)
            and is_bare_twin(twin, before) {
          can_copy_levers(bare, passed.size, end)
        }
      }
    } by {
      copies_move(bare, passed.size, moves, twin, before, end)
    }
  } else {
    prove is_legal_path(bare, [], bare)
  }
}

// A lever that can't be freed in an empty box can't be freed whatever is done with trains and
// spares.
proof fn trains_are_no_help(start: SignalBox, bare: SignalBox, goal: Setting) {
  require is_working(start.frame, goal.lever)
  claim if is_bare_twin(bare, start) and has_no_way_to(bare, goal) { is_held_for_good(start, goal) }

  if is_bare_twin(bare, start) and has_no_way_to(bare, goal) {
    prove every passed: List<SignalBox> {
      every end: SignalBox {
        if is_any_path(start, passed, end) { not rules.may_throw(end, goal) }
      }
    } by {
      copies_path(start, bare, passed, end)
      prove every twin: SignalBox {
        if is_bare_twin(twin, end) and rules.may_throw(end, goal) { rules.may_throw(twin, goal) }
      } by {
        throws_without_trains(end, twin, goal)
      }
    }
  }
}
