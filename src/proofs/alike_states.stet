// Why states that are alike behave alike. So a search only has to take up one state for each key,
// and playing moves once settles whether they free the lever.
part of hints

// The boxes differ at most in the order of their levers, trains and spent signals, and in what
// a route has left behind.
spec fn is_alike(a: SignalBox, b: SignalBox) -> Bool {
  identical(a.frame, b.frame)
    and (every lever: Lever { a.levers.reversed.has(lever) == b.levers.reversed.has(lever) })
    and (every name: Text { a.trains.get(name) == b.trains.get(name) })
    and (every name: Text { rules.held_for(a, name) == rules.held_for(b, name) })
    and every signal: Signal { a.spent.has(signal) == b.spent.has(signal) }
}

spec fn is_key_of(key: StateKey, box: SignalBox) -> Bool {
  (every lever: Lever { key.0.has(lever) == box.levers.reversed.has(lever) })
    and (every name: Text {
      every train: Train { key.1.has((name, train)) == (box.trains.get(name) == train) }
    })
    and (every name: Text { key.2.has(name) == box.routes.has(name) })
    and every signal: Signal { key.3.has(signal) == box.spent.has(signal) }
}

// The rails, and which sections are clear, are the same in both.
proof fn alike_routes(a: SignalBox, b: SignalBox, name: Str, start: Train, route: [Text]) {
  require is_alike(a, b)
  claim rules.is_clear_route(a, name, start, route) == rules.is_clear_route(b, name, start, route)

  prove every section: Text {
    rules.is_clear(a, name, section) == rules.is_clear(b, name, section)
  }
}

// The key only says which trains are routed, since the points settle where to.
proof fn key_settles_routes(key: StateKey, a: SignalBox, b: SignalBox, name: Text) {
  require identical(a.frame, b.frame) and is_key_of(key, a) and is_key_of(key, b)
  claim rules.held_for(a, name) == rules.held_for(b, name)

  if a.routes.has(name) and a.trains.get(name) is some(train) {
    prove b.routes.has(name) and b.trains.get(name) == train
    prove rules.is_route(a.frame.track, a.levers, train, rules.held_for(b, name))
    routes_agree(a.frame.track, a.levers, train, rules.held_for(a, name), rules.held_for(b, name))
  }
}

proof fn alike_keys(key: StateKey, a: SignalBox, b: SignalBox) {
  require identical(a.frame, b.frame) and is_key_of(key, a)
  claim is_key_of(key, b) == is_alike(a, b)

  if is_key_of(key, b) {
    prove every name: Text { rules.held_for(a, name) == rules.held_for(b, name) } by {
      key_settles_routes(key, a, b, name)
    }
  }
}

proof fn alike_may_advance(a: SignalBox, b: SignalBox, name: Text, after: SignalBox) {
  require is_alike(a, b) and rules.has_advanced(b, after, name)
  claim rules.may_advance(a, name)

  if b.trains.get(name) is some(was) and after.trains.get(name) is some(now) {
    prove rules.may_enter(a, name, was, now.section)
    prove every route: List<Text> {
      if rules.is_clear_route(b, name, was, route) { rules.is_clear_route(a, name, was, route) }
    } by {
      alike_routes(a, b, name, was, route)
    }
  }
}

proof fn alike_advances(
  a: SignalBox,
  b: SignalBox,
  name: Text,
  after_a: SignalBox,
  after_b: SignalBox,
) {
  require is_alike(a, b)
    and rules.has_advanced(a, after_a, name)
    and rules.has_advanced(b, after_b, name)
  claim is_alike(after_a, after_b)

  prove after_a.trains.get(name) == after_b.trains.get(name)

  if a.trains.get(name) is some(was) and after_a.trains.has(name) and rules.takes_route(a, was) {
    prove every one: List<Text> {
      every other: List<Text> {
        if rules.is_clear_route(a, name, was, one) and rules.is_clear_route(b, name, was, other) {
          one == other
        }
      }
    } by {
      alike_routes(a, b, name, was, other)
      routes_agree(a.frame.track, a.levers, was, one, other)
    }
  }

  prove rules.held_for(after_a, name) == rules.held_for(after_b, name)
}

proof fn alike_throws(a: SignalBox, b: SignalBox, move: Setting) {
  require is_alike(a, b)
  claim rules.may_throw(a, move) == rules.may_throw(b, move)
}

proof fn alike_allows(a: SignalBox, b: SignalBox, move: Move, after: SignalBox) {
  require is_alike(a, b) and is_legal_step(b, move, after)
  claim is_allowed(a, move)

  if move is :lever(setting) { alike_throws(a, b, setting) }
  if move is :advance(name) { alike_may_advance(a, b, name, after) }
}

proof fn alike_steps(
  a: SignalBox,
  b: SignalBox,
  move: Move,
  after_a: SignalBox,
  after_b: SignalBox,
) {
  require is_alike(a, b) and is_legal_step(a, move, after_a) and is_legal_step(b, move, after_b)
  claim is_alike(after_a, after_b)

  if move is :advance(name) { alike_advances(a, b, name, after_a, after_b) }
}

// States with the same key are alike, and the lever is free in all of them or in none.
proof fn alike_states(box: SignalBox, goal: Setting) {
  claim every twin: SignalBox {
    if is_alike(box, twin) { rules.may_throw(box, goal) == rules.may_throw(twin, goal) }
  } by {
    alike_throws(box, twin, goal)
  }

  claim every key: StateKey {
    every twin: SignalBox {
      if identical(box.frame, twin.frame) and is_key_of(key, box) {
        is_key_of(key, twin) == is_alike(box, twin)
      }
    }
  } by {
    alike_keys(key, box, twin)
  }
}

// The same moves from the same start can only end in states that are alike.
proof fn paths_agree(start: SignalBox, moves: [Move], end: SignalBox) {
  require is_legal_path(start, moves, end)
  claim every other: SignalBox {
    if is_legal_path(start, moves, other) { is_alike(end, other) }
  }

  if moves.last() is some(last) {
    earlier = moves[..moves.size - 1]
    prove every before: SignalBox {
      every other_before: SignalBox {
        every other: SignalBox {
          if is_legal_path(start, earlier, before)
              and is_legal_step(before, last, end)
              and is_legal_path(start, earlier, other_before)
              and is_legal_step(other_before, last, other) {
            is_alike(end, other)
          }
        }
      }
    } by {
      paths_agree(start, earlier, before)
      alike_steps(before, other_before, last, end, other)
    }
  }
}

// Moves aren't legal if one of them is refused where those before it lead.
proof fn goes_on_only_if_allowed(start: SignalBox, moves: [Move], at: Int, reached: SignalBox) {
  require 0 <= at < moves.size and is_legal_path(start, moves[..at], reached)
  claim every end: SignalBox {
    if is_legal_path(start, moves, end) { is_allowed(reached, moves[at]) }
  }

  if at < moves.size - 1 {
    goes_on_only_if_allowed(start, moves[..moves.size - 1], at, reached)
  } else {
    paths_agree(start, moves[..at], reached)
    prove every before: SignalBox {
      every end: SignalBox {
        if is_alike(reached, before) and is_legal_step(before, moves[at], end) {
          is_allowed(reached, moves[at])
        }
      }
    } by {
      alike_allows(reached, before, moves[at], end)
    }
  }
}
