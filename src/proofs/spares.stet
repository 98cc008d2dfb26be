// Why a way that's found with the spares normal is good as they really stand. No lock, points or
// signal looks at a spare, so every other move does the same in both boxes.
part of hints

spec fn agree_but_for_spares(frame: Frame, a: Levers, b: Levers) -> Bool {
  every lever: Lever {
    if is_working(frame, lever) { a.reversed.has(lever) == b.reversed.has(lever) }
  }
}

spec fn is_same_but_for_spares(a: SignalBox, b: SignalBox) -> Bool {
  identical(a.frame, b.frame)
    and identical(a.trains, b.trains)
    and identical(a.routes, b.routes)
    and identical(a.spent, b.spent)
    and agree_but_for_spares(a.frame, a.levers, b.levers)
}

proof fn locks_ignore_spares(frame: Frame, a: Levers, b: Levers) {
  require agree_but_for_spares(frame, a, b)
  claim every lock in frame.locks { is_broken(lock, a) == is_broken(lock, b) }

  claim every lock in frame.locks {
    every lever: Lever {
      every trains: Trains {
        has_hold_of(lock, lever, a, trains) == has_hold_of(lock, lever, b, trains)
      }
    }
  }
}

proof fn rails_ignore_spares(frame: Frame, a: Levers, b: Levers) {
  require agree_but_for_spares(frame, a, b)
  claim every from: Text {
    every heading: Heading {
      every to: Text {
        rails_join(frame.track, from, heading, to, a)
          == rails_join(frame.track, from, heading, to, b)
      }
    }
  }
}

proof fn routes_ignore_spares(frame: Frame, a: Levers, b: Levers, start: Train, route: [Text]) {
  require agree_but_for_spares(frame, a, b)
  claim rules.is_route(frame.track, a, start, route) == rules.is_route(frame.track, b, start, route)

  rails_ignore_spares(frame, a, b)
}

proof fn signals_ignore_spares(frame: Frame, a: Levers, b: Levers, spent: Spent) {
  require agree_but_for_spares(frame, a, b)
  claim every signal in frame.track.signals {
    shows_off(signal, a, spent) == shows_off(signal, b, spent)
  }
}

// Returns the box with its spares as they stand among these levers.
spec fn with_spares_as(box: SignalBox, levers: Levers) -> SignalBox {
  require agree_but_for_spares(box.frame, box.levers, levers)
  require every lever in levers.reversed { box.frame.labels.has(lever) }
  claim is_same_but_for_spares(box, result) and identical(result.levers, levers)

  proof locks_ignore_spares(box.frame, box.levers, levers)
  prove every name, route in box.routes {
    rules.is_route(box.frame.track, levers, box.trains[name], ahead(route))
  } by {
    routes_ignore_spares(box.frame, box.levers, levers, box.trains[name], ahead(route))
  }

  signal_box.with_levers(box, levers)
}

// Returns how the levers would stand with this one moved. A set has a largest size, but there's
// room for the lever, since the frame lists it along with all that are reversed.
spec fn thrown_over(box: SignalBox, lever: Lever) -> Levers {
  opaque

  require box.frame.labels.has(lever)
  claim rules.differ_only_in(box.levers, result, lever)

  proof if not box.levers.reversed.has(lever) {
    pigeonhole(box.levers.reversed.keys() + [lever], each => each, box.frame.labels.keys())
    prove box.levers.reversed.size < box.frame.labels.size
  }

  box.levers.with_moved(lever)
}

proof fn throws_ignore_spares(a: SignalBox, b: SignalBox, move: Setting) {
  require is_same_but_for_spares(a, b) and is_working(a.frame, move.lever)
  require rules.may_throw(a, move)
  claim rules.may_throw(b, move)

  locks_ignore_spares(a.frame, a.levers, b.levers)
  next_b = thrown_over(b, move.lever)
  prove every next: Levers {
    if rules.differ_only_in(a.levers, next, move.lever) {
      every lock in a.frame.locks { is_broken(lock, next) == is_broken(lock, next_b) }
    }
  } by {
    locks_ignore_spares(a.frame, next, next_b)
  }
}

proof fn advances_ignore_spares(
  a: SignalBox,
  b: SignalBox,
  name: Text,
  after_a: SignalBox,
  after_b: SignalBox,
) {
  require is_same_but_for_spares(a, b) and is_same_but_for_spares(after_a, after_b)
  require rules.has_advanced(a, after_a, name) and identical(after_b.levers, b.levers)
  claim rules.has_advanced(b, after_b, name)

  rails_ignore_spares(a.frame, a.levers, b.levers)
  signals_ignore_spares(a.frame, a.levers, b.levers, a.spent)
  prove every signal: Signal {
    rules.spends(a, name, signal) == rules.spends(b, name, signal)
  }

  if a.trains.get(name) is some(was) {
    prove rules.signals_allow(b, was)
    prove every route: List<Text> {
      if rules.is_clear_route(a, name, was, route) { rules.is_clear_route(b, name, was, route) }
    }
  }
}

// A legal step in one box is legal in the other, and they still differ only in their spares.
proof fn steps_ignore_spares(a: SignalBox, b: SignalBox, move: Move, after_a: SignalBox) {
  require is_same_but_for_spares(a, b) and moves_no_spare(a.frame, move)
  require is_legal_step(a, move, after_a)
  claim any after_b: SignalBox {
    is_legal_step(b, move, after_b) and is_same_but_for_spares(after_a, after_b)
  }

  match move {
    :lever(setting) => {
      throws_ignore_spares(a, b, setting)
      after_b = with_spares_as(after_a, thrown_over(b, setting.lever))
      prove is_legal_step(b, move, after_b)
    }
    :advance(name) => {
      after_b = with_spares_as(after_a, b.levers)
      advances_ignore_spares(a, b, name, after_a, after_b)
      prove is_legal_step(b, move, after_b)
    }
    :turn(_) => prove is_legal_step(b, move, with_spares_as(after_a, b.levers))
  }
}

proof fn paths_ignore_spares(a: SignalBox, b: SignalBox, moves: [Move], end_a: SignalBox) {
  require is_same_but_for_spares(a, b) and leave_spares_alone(a.frame, moves)
  require is_legal_path(a, moves, end_a)
  claim any end_b: SignalBox {
    is_legal_path(b, moves, end_b) and is_same_but_for_spares(end_a, end_b)
  }

  if moves.last() is some(last) {
    earlier = moves[..moves.size - 1]
    prove every before_a: SignalBox {
      if is_legal_path(a, earlier, before_a) and is_legal_step(before_a, last, end_a) {
        any end_b: SignalBox {
          is_legal_path(b, moves, end_b) and is_same_but_for_spares(end_a, end_b)
        }
      }
    } by {
      paths_ignore_spares(a, b, earlier, before_a)
      prove every before_b: SignalBox {
        if is_same_but_for_spares(before_a, before_b) {
          any end_b: SignalBox {
            is_legal_step(before_b, last, end_b) and is_same_but_for_spares(end_a, end_b)
          }
        }
      } by {
        steps_ignore_spares(before_a, before_b, last, end_a)
      }
    }
  }
}

proof fn ways_ignore_spares(a: SignalBox, b: SignalBox, moves: [Move], goal: Setting) {
  require is_same_but_for_spares(a, b) and is_working(a.frame, goal.lever)
  claim if leave_spares_alone(a.frame, moves) and is_way_to(a, moves, goal) {
    is_way_to(b, moves, goal)
  } by {
    prove every end_a: SignalBox {
      if is_legal_path(a, moves, end_a) and rules.may_throw(end_a, goal) {
        is_way_to(b, moves, goal)
      }
    } by {
      paths_ignore_spares(a, b, moves, end_a)
      prove every end_b: SignalBox {
        if is_same_but_for_spares(end_a, end_b) { rules.may_throw(end_b, goal) }
      } by {
        throws_ignore_spares(end_a, end_b, goal)
      }
    }
  }
}
