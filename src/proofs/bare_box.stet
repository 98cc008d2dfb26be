// Why trains and spares are no help. Whatever a trainee does with the working levers can also be
// done in a bare box, which has no trains and has every spare normal. So a lever that can't be
// freed there can't be freed at all.
part of hints

// `bare` has the box's working levers, with each spare normal, and no trains or spent signals.
spec fn is_bare_twin(bare: SignalBox, box: SignalBox) -> Bool {
  identical(bare.frame, box.frame)
    and bare.trains.is_empty()
    and bare.spent.is_empty()
    and every lever: Lever {
      bare.levers.reversed.has(lever)
        == (box.levers.reversed.has(lever) and is_working(box.frame, lever))
    }
}

// Trains only ever get in a lever's way, and no lock looks at a spare.
proof fn throws_in_bare_box(box: SignalBox, bare: SignalBox, move: Setting) {
  require is_bare_twin(bare, box)
    and rules.may_throw(box, move)
    and is_working(box.frame, move.lever)
  claim rules.may_throw(bare, move)

  throws_ignore_spares(box, box.with_spares_normal(), move)
}

// At most `count` legal moves bring a bare box's working levers to stand as they do at the end.
spec fn can_copy_levers(bare: SignalBox, count: Int, end: SignalBox) -> Bool {
  any moves: List<Move> {
    any twin: SignalBox {
      moves.size <= count
        and leave_spares_alone(bare.frame, moves)
        and is_legal_path(bare, moves, twin)
        and is_bare_twin(twin, end)
    }
  }
}

proof fn copies_move(
  bare: SignalBox,
  count: Int,
  moves: [Move],
  twin: SignalBox,
  before: SignalBox,
  end: SignalBox,
) {
  require is_legal_path(bare, moves, twin) and is_bare_twin(twin, before)
  require leave_spares_alone(bare.frame, moves)
  require rules.is_any_move(before, end) and moves.size < count <= Size.max_items()
  claim can_copy_levers(bare, count, end)

  prove every move: Setting {
    if rules.may_throw(before, move)
        and rules.has_thrown(before, end, move)
        and is_working(bare.frame, move.lever) {
      can_copy_levers(bare, count, end)
    }
  } by {
    throws_in_bare_box(before, twin, move)
    next = signal_box.with_levers(twin, end.with_spares_normal().levers)
    prove is_legal_step(twin, :lever(move), next)
    prove is_legal_path(bare, moves + [Move.lever(move)], next)
  }
}

proof fn copies_path(start: SignalBox, bare: SignalBox, passed: [SignalBox], end: SignalBox) {
  require is_bare_twin(bare, start) and is_any_path(start, passed, end)
  require passed.size <= Size.max_items()
  claim can_copy_levers(bare, passed.size, end)

  if passed.last() is some(before) {
    copies_path(start, bare, passed[..passed.size - 1], before)
    prove every moves: List<Move> {
      every twin: SignalBox {
        if moves.size < passed.size
            and leave_spares_alone(bare.frame, moves)
            and is_legal_path(bare, moves, twin)
            and is_bare_twin(twin, before) {
          can_copy_levers(bare, passed.size, end)
        }
      }
    } by {
      copies_move(bare, passed.size, moves, twin, before, end)
    }
  } else {
    prove is_legal_path(bare, [], bare)
  }
}

// A lever that can't be freed in a bare box can't be freed whatever is done with trains and spares.
proof fn trains_and_spares_are_no_help(start: SignalBox, goal: Setting) {
  require is_working(start.frame, goal.lever)
  claim every bare: SignalBox {
    if is_bare_twin(bare, start) and has_no_way_without_spares(bare, goal) {
      is_held_for_good(start, goal)
    }
  } by {
    prove every passed: List<SignalBox> {
      every end: SignalBox {
        if is_any_path(start, passed, end) { not rules.may_throw(end, goal) }
      }
    } by {
      copies_path(start, bare, passed, end)
      prove every twin: SignalBox {
        if is_bare_twin(twin, end) and rules.may_throw(end, goal) { rules.may_throw(twin, goal) }
      } by {
        throws_in_bare_box(end, twin, goal)
      }
    }
  }
}
