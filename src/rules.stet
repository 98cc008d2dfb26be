// What each move means: when it's allowed, what it does, and when a reason for refusing it is true.
// Claims are written in these terms. They mustn't call the code that they judge, or one slip would
// change both.
import ./frame { Frame }
import ./locks { Lever, Levers, Lock, Setting, has_hold_of, is_broken, stands }
import ./routes { ahead }
import ./signal_box { Arrival, HeldSection, Journey, LeverRefusal, SignalBox, TrainRefusal }
import ./track {
  Signal, Track, are_against, are_at_danger, is_cleared, is_put_back, is_route_end, is_route_start,
  is_signalled, listed_end, rails_join, works_points,
}
import ./trains { Train }

// The box has the whole of this frame, with every lever normal, no trains and no signal spent.
pub spec fn is_at_start(box: SignalBox, frame: Frame) -> Bool {
  identical(box.frame, Frozen.of(frame))
    and (every lever: Lever { stands(box.levers, lever, :normal) })
    and box.trains.is_empty()
    and box.spent.is_empty()
}

// The sections that are held for the train, in the order that it comes to them.
pub spec fn held_for(box: SignalBox, name: Str) -> [Text] {
  if box.routes.get(name) is some(route) { ahead(route) } else { [] }
}

pub spec fn differ_only_in(a: Levers, b: Levers, moved: Lever) -> Bool {
  every lever: Lever {
    (a.reversed.has(lever) != b.reversed.has(lever)) == (lever == moved)
  }
}

// Moving the lever would break the lock, or the lock has hold of it.
pub spec fn really_holds(box: SignalBox, lock: Lock, lever: Lever) -> Bool {
  has_hold_of(lock, lever, box.levers, box.trains) or every next: Levers {
    if differ_only_in(box.levers, next, lever) { is_broken(lock, next) }
  }
}

pub spec fn stands_on_points(box: SignalBox, train: Train, lever: Lever) -> Bool {
  works_points(box.frame.track, train.section, lever)
}

pub spec fn holds_points(box: SignalBox, held: HeldSection, lever: Lever) -> Bool {
  held_for(box, held.train).has(held.section) and works_points(box.frame.track, held.section, lever)
}

// The lever has somewhere to go, and nothing holds it.
pub spec fn may_throw(box: SignalBox, move: Setting) -> Bool {
  box.frame.labels.has(move.lever)
    and not stands(box.levers, move.lever, move.position)
    and (every lock in box.frame.locks { not really_holds(box, lock, move.lever) })
    and (every _, train in box.trains { not stands_on_points(box, train, move.lever) })
    and every name, _ in box.trains {
      every section in held_for(box, name) {
        not works_points(box.frame.track, section, move.lever)
      }
    }
}

pub spec fn has_same_levers(a: SignalBox, b: SignalBox) -> Bool {
  identical(a.frame, b.frame)
    and every lever: Lever { a.levers.reversed.has(lever) == b.levers.reversed.has(lever) }
}

// What any move at all may do: one lever is thrown as the rules allow, or anything happens to the
// trains.
pub spec fn is_any_move(before: SignalBox, after: SignalBox) -> Bool {
  has_same_levers(before, after)
    or any move: Setting { may_throw(before, move) and has_thrown(before, after, move) }
}

// The lever stands as it was asked to, its signals are no longer spent, and nothing else is any
// different.
pub spec fn has_thrown(before: SignalBox, after: SignalBox, move: Setting) -> Bool {
  stands(after.levers, move.lever, move.position)
    and identical(after.frame, before.frame)
    and identical(after.trains, before.trains)
    and identical(after.routes, before.routes)
    and (every signal: Signal {
      after.spent.has(signal) == (before.spent.has(signal) and signal.lever != move.lever)
    })
    and every other: Lever {
      other == move.lever or after.levers.reversed.has(other) == before.levers.reversed.has(other)
    }
}

// A lever that's held is told of every lock, train and route that holds it, and of no other.
pub spec fn explains_lever(box: SignalBox, move: Setting, refusal: LeverRefusal) -> Bool {
  match refusal {
    :no_such_lever => not box.frame.labels.has(move.lever)
    :already_there => stands(box.levers, move.lever, move.position)
    :held(named, standing, routed) => named.size + standing.size + routed.size > 0
      and (every lock in named {
        box.frame.locks.has(lock) and really_holds(box, lock, move.lever)
      })
      and (every lock in box.frame.locks {
        if really_holds(box, lock, move.lever) { named.has(lock) }
      })
      and (every name in standing {
        box.trains.get(name) is some(train) and stands_on_points(box, train, move.lever)
      })
      and (every name, train in box.trains {
        if stands_on_points(box, train, move.lever) { standing.has(name) }
      })
      and every held: HeldSection { routed.has(held) == holds_points(box, held, move.lever) }
  }
}

// Only the named train and its route are any different, and any signals that it has spent.
pub spec fn only_changes(before: SignalBox, after: SignalBox, name: Str) -> Bool {
  identical(after.frame, before.frame)
    and identical(after.levers, before.levers)
    and (every signal in before.spent { after.spent.has(signal) })
    and (every other: Text {
      other == name or after.trains.get(other) == before.trains.get(other)
    })
    and every other: Text {
      other == name or held_for(after, other) == held_for(before, other)
    }
}

// The same, and no route or signal is any different.
spec fn only_moves(before: SignalBox, after: SignalBox, name: Str) -> Bool {
  only_changes(before, after, name)
    and identical(after.routes, before.routes)
    and identical(after.spent, before.spent)
}

pub spec fn is_at(box: SignalBox, name: Str, section: Str) -> Bool {
  box.trains.get(name) is some(train) and train.section == section
}

// No other train is in the section, or has it held.
pub spec fn is_clear(box: SignalBox, name: Str, section: Str) -> Bool {
  every other_name, other in box.trains {
    other_name == name or (other.section != section and not held_for(box, other_name).has(section))
  }
}

// The refusal names another train that's in the section, or has it held.
pub spec fn explains_blocking(
  box: SignalBox,
  name: Str,
  section: Str,
  refusal: TrainRefusal,
) -> Bool {
  match refusal {
    :occupied(named, other) => named == section and other != name and is_at(box, other, section)
    :held_for(named, other) =>
      named == section and other != name and held_for(box, other).has(section)
    else => false
  }
}

pub spec fn may_place(box: SignalBox, name: Str, train: Train) -> Bool {
  not box.trains.has(name)
    and box.frame.track.sections.has(train.section)
    and is_clear(box, name, train.section)
}

pub spec fn has_placed(before: SignalBox, after: SignalBox, name: Str, train: Train) -> Bool {
  only_moves(before, after, name) and after.trains.get(name) == train
}

pub spec fn explains_place(box: SignalBox, name: Str, train: Train, refusal: TrainRefusal) -> Bool {
  match refusal {
    :name_in_use => box.trains.has(name)
    :no_such_section(section) =>
      section == train.section and not box.frame.track.sections.has(section)
    else => explains_blocking(box, name, train.section, refusal)
  }
}

pub spec fn may_turn(box: SignalBox, name: Str) -> Bool {
  box.trains.has(name) and held_for(box, name).is_empty()
}

pub spec fn has_turned(before: SignalBox, after: SignalBox, name: Str) -> Bool {
  may_turn(before, name)
    and only_moves(before, after, name)
    and before.trains.get(name) is some(was)
    and after.trains.get(name) is some(now)
    and now.section == was.section
    and now.heading != was.heading
}

pub spec fn may_remove(box: SignalBox, name: Str) -> Bool {
  box.trains.has(name) and held_for(box, name).is_empty()
}

// The train is gone, and no lever, signal, route or other train is any different.
pub spec fn has_removed(before: SignalBox, after: SignalBox, name: Str) -> Bool {
  only_moves(before, after, name) and not after.trains.has(name)
}

pub spec fn explains_turn_or_remove(box: SignalBox, name: Str, refusal: TrainRefusal) -> Bool {
  match refusal {
    :no_such_train => not box.trains.has(name)
    :routed(last) => held_for(box, name).last() == last
    else => false
  }
}

// Where a train is once it has entered that many of the sections.
pub spec fn reached(start: Train, sections: [Text], count: Int) -> Text {
  sections.get(count - 1) else start.section
}

// As the points lie, the rails lead into each of the sections in turn, and none but the last has a
// signal for the train.
pub spec fn is_road(track: Track, levers: Levers, start: Train, sections: [Text]) -> Bool {
  every count, to in sections {
    from = reached(start, sections, count)
    rails_join(track, from, start.heading, to, levers)
      and (count == 0 or not is_signalled(track, from, start.heading))
  }
}

// The road goes as far as the next signal, or to the end of the line.
pub spec fn is_route(track: Track, levers: Levers, start: Train, sections: [Text]) -> Bool {
  is_road(track, levers, start, sections)
    and sections.last() is some(last)
    and is_route_end(track, last, start.heading)
}

pub spec fn is_clear_route(box: SignalBox, name: Str, start: Train, sections: [Text]) -> Bool {
  is_route(box.frame.track, box.levers, start, sections)
    and every section in sections { is_clear(box, name, section) }
}

pub spec fn takes_route(box: SignalBox, train: Train) -> Bool {
  is_route_start(box.frame.track, train.section, train.heading)
}

pub spec fn signals_allow(box: SignalBox, train: Train) -> Bool {
  is_cleared(box.frame.track, train.section, train.heading, box.levers, box.spent)
}

// The signals and the rails let the train into the section, and it's clear.
pub spec fn may_enter(box: SignalBox, name: Str, train: Train, section: Str) -> Bool {
  signals_allow(box, train)
    and rails_join(box.frame.track, train.section, train.heading, section, box.levers)
    and is_clear(box, name, section)
}

// The train is at the edge of the layout, and the signals let it go.
pub spec fn may_leave(box: SignalBox, train: Train) -> Bool {
  signals_allow(box, train)
    and listed_end(box.frame.track, train.section, train.heading) is some(:outside)
}

pub spec fn has_clear_route(box: SignalBox, name: Str, train: Train) -> Bool {
  any route: List<Text> { is_clear_route(box, name, train, route) }
}

// There's such a train, it has somewhere to go, and any route that it would take is clear.
pub spec fn may_advance(box: SignalBox, name: Str) -> Bool {
  train = box.trains.get(name) else return false
  may_leave(box, train)
    or ((any section: Text { may_enter(box, name, train, section) })
      and (not takes_route(box, train) or has_clear_route(box, name, train)))
}

// The train is in the first of the sections, and the rest are held for it.
pub spec fn has_started_along(box: SignalBox, name: Str, route: [Text]) -> Bool {
  route.size > 0 and is_at(box, name, route[0]) and held_for(box, name) == route[1..]
}

// The train would put the signal back to danger as it moved.
pub spec fn spends(box: SignalBox, name: Str, signal: Signal) -> Bool {
  box.trains.get(name) is some(train)
    and is_put_back(box.frame.track, train.section, train.heading, box.levers, box.spent, signal)
}

pub spec fn lists_spent(box: SignalBox, name: Str, named: [Signal]) -> Bool {
  every signal: Signal { named.has(signal) == spends(box, name, signal) }
}

// The train has gone where the points lead and the signals allow. What's held for it is the rest of
// the route that it has just taken, or of the one that it had.
pub spec fn has_advanced(before: SignalBox, after: SignalBox, name: Str) -> Bool {
  only_changes(before, after, name)
    and (every signal: Signal {
      after.spent.has(signal) == (before.spent.has(signal) or spends(before, name, signal))
    })
    and before.trains.get(name) is some(was)
    and match after.trains.get(name) {
      some(now) => now.heading == was.heading
        and may_enter(before, name, was, now.section)
        and if takes_route(before, was) {
          any route: List<Text> {
            is_clear_route(before, name, was, route) and has_started_along(after, name, route)
          }
        } else if held_for(before, name).is_empty() {
          held_for(after, name).is_empty()
        } else {
          has_started_along(after, name, held_for(before, name))
        }
      none => may_leave(before, was)
    }
}

// What the refusal names is really there, at the end of the train's section.
pub spec fn explains_obstacle(box: SignalBox, name: Str, at: Train, refusal: TrainRefusal) -> Bool {
  track = box.frame.track
  match refusal {
    :buffers => listed_end(track, at.section, at.heading) is none | some(:buffers)
    :points_against(lever) => are_against(track, at.section, at.heading, box.levers, lever)
    :occupied(section, _) | :held_for(section, _) => rails_join(
      track, at.section, at.heading, section, box.levers,
    ) and explains_blocking(box, name, section, refusal)
    :signals_at_danger(_) | :routed(_) | :no_such_train | :name_in_use | :no_such_section(_) =>
      false
  }
}

// A route begins with these sections, which are clear, and goes on beyond them.
pub spec fn is_clear_so_far(box: SignalBox, name: Str, start: Train, passed: [Text]) -> Bool {
  is_road(box.frame.track, box.levers, start, passed)
    and (every section in passed { is_clear(box, name, section) })
    and not (passed.last() is some(last) and is_route_end(box.frame.track, last, start.heading))
}

// What the refusal names is the first obstacle along the train's route.
pub spec fn explains_route(box: SignalBox, name: Str, start: Train, refusal: TrainRefusal) -> Bool {
  any passed: List<Text> {
    at = Train { ..start, section: reached(start, passed, passed.size) }
    is_clear_so_far(box, name, start, passed) and explains_obstacle(box, name, at, refusal)
  }
}

// What the refusal names is really what's in the train's way, and signals are named first.
pub spec fn explains_advance(box: SignalBox, name: Str, refusal: TrainRefusal) -> Bool {
  train = box.trains.get(name) else return refusal is :no_such_train
  if refusal is :signals_at_danger(levers) {
    return are_at_danger(
      box.frame.track, train.section, train.heading, box.levers, box.spent, levers,
    )
  }

  signals_allow(box, train)
    and (explains_obstacle(box, name, train, refusal)
      or (takes_route(box, train) and explains_route(box, name, train, refusal)))
}

// The signals and the rails let the train from each section into the next, and each is clear.
pub spec fn is_journey(box: SignalBox, name: Str, start: Train, sections: [Text]) -> Bool {
  every count, to in sections {
    may_enter(box, name, Train { ..start, section: reached(start, sections, count) }, to)
  }
}

pub spec fn is_one_lap_at_most(start: Train, sections: [Text]) -> Bool {
  every i in 0..sections.size {
    every j in 0..i { sections[i] != sections[j] and sections[j] != start.section }
  }
}

// The train has advanced, and the arrival is a true account of that.
pub spec fn has_arrived(before: SignalBox, after: SignalBox, name: Str, arrival: Arrival) -> Bool {
  opaque
  has_advanced(before, after, name)
    and is_at(after, name, arrival.section)
    and arrival.routed_to == held_for(after, name).last()
    and lists_spent(before, name, arrival.spent)
}

// One advance for each arrival takes the box from one state to the other.
pub spec fn has_made(before: SignalBox, after: SignalBox, name: Str, arrivals: [Arrival]) -> Bool {
  last = arrivals.last() else return identical(after, before)
  any prior: SignalBox {
    has_made(before, prior, name, arrivals[..arrivals.size - 1])
      and has_arrived(prior, after, name, last)
  }
}

// The train has made the journey, and the reason that it went no further is true.
pub spec fn has_run(before: SignalBox, after: SignalBox, name: Str, journey: Journey) -> Bool {
  start = before.trains.get(name) else return false
  sections = journey.arrivals.map(arrival => arrival.section)
  last = Train { ..start, section: reached(start, sections, sections.size) }
  only_changes(before, after, name)
    and journey.heading == start.heading
    and is_journey(before, name, start, sections)
    and is_one_lap_at_most(start, sections)
    and match journey.end {
      :left(spent) => not after.trains.has(name)
        and may_leave(before, last)
        and any prior: SignalBox {
          has_made(before, prior, name, journey.arrivals)
            and has_advanced(prior, after, name)
            and lists_spent(prior, name, spent)
        }
      :stopped(reason) => has_made(before, after, name, journey.arrivals)
        and after.trains.get(name) == last
        and not may_advance(after, name)
        and explains_advance(after, name, reason)
      :full_circle => has_made(before, after, name, journey.arrivals)
        and after.trains.get(name) == last
        and sections.last() == start.section
    }
}
