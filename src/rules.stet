// What each move means: when it's allowed, what it does, and when a reason for refusing it is true.
// Claims are written in these terms. They mustn't call the code that they judge, or one slip would
// change both.
import ./frame { Frame }
import ./locks { Lever, Levers, Lock, Setting, has_hold_of, is_broken, stands }
import ./signal_box { Journey, LeverRefusal, SignalBox, TrainRefusal }
import ./track { are_against, are_at_danger, is_cleared, listed_end, rails_join }
import ./trains { Train }

// The box has the whole of this frame, with every lever normal and no trains.
pub spec fn is_at_start(box: SignalBox, frame: Frame) -> Bool {
  identical(box.frame, Frozen.of(frame))
    and (every lever: Lever { stands(box.levers, lever, :normal) })
    and box.trains.is_empty()
}

spec fn differ_only_in(a: Levers, b: Levers, moved: Lever) -> Bool {
  every lever: Lever {
    (a.reversed.has(lever) != b.reversed.has(lever)) == (lever == moved)
  }
}

// Moving the lever would break the lock, or the lock has hold of it.
pub spec fn really_holds(box: SignalBox, lock: Lock, lever: Lever) -> Bool {
  has_hold_of(lock, lever, box.levers, box.trains) or every next: Levers {
    if differ_only_in(box.levers, next, lever) { is_broken(lock, next) }
  }
}

pub spec fn stands_on_points(box: SignalBox, train: Train, lever: Lever) -> Bool {
  (box.frame.track.up_ends.get(train.section) is some(:points(up)) and up.lever == lever)
    or (box.frame.track.down_ends.get(train.section) is some(:points(down)) and down.lever == lever)
}

// The lever has somewhere to go, and nothing holds it.
pub spec fn may_throw(box: SignalBox, move: Setting) -> Bool {
  box.frame.labels.has(move.lever)
    and not stands(box.levers, move.lever, move.position)
    and (every lock in box.frame.locks { not really_holds(box, lock, move.lever) })
    and (every _, train in box.trains { not stands_on_points(box, train, move.lever) })
}

// The lever stands as it was asked to, and nothing else is any different.
pub spec fn has_thrown(before: SignalBox, after: SignalBox, move: Setting) -> Bool {
  stands(after.levers, move.lever, move.position)
    and identical(after.frame, before.frame)
    and identical(after.trains, before.trains)
    and every other: Lever {
      other == move.lever or after.levers.reversed.has(other) == before.levers.reversed.has(other)
    }
}

// A lever that's held is told of every lock and every train that holds it, and of no other.
pub spec fn explains_lever(box: SignalBox, move: Setting, refusal: LeverRefusal) -> Bool {
  match refusal {
    :no_such_lever => not box.frame.labels.has(move.lever)
    :already_there => stands(box.levers, move.lever, move.position)
    :held(named, standing, _) => named.size + standing.size > 0
      and (every lock in named {
        box.frame.locks.has(lock) and really_holds(box, lock, move.lever)
      })
      and (every lock in box.frame.locks {
        if really_holds(box, lock, move.lever) { named.has(lock) }
      })
      and (every name in standing {
        box.trains.get(name) is some(train) and stands_on_points(box, train, move.lever)
      })
      and (every name, train in box.trains {
        if stands_on_points(box, train, move.lever) { standing.has(name) }
      })
  }
}

// Only the named train is any different.
pub spec fn only_changes(before: SignalBox, after: SignalBox, name: Str) -> Bool {
  identical(after.frame, before.frame)
    and identical(after.levers, before.levers)
    and every other: Text {
      other == name or after.trains.get(other) == before.trains.get(other)
    }
}

pub spec fn is_at(box: SignalBox, name: Str, section: Str) -> Bool {
  box.trains.get(name) is some(train) and train.section == section
}

pub spec fn may_place(box: SignalBox, name: Str, train: Train) -> Bool {
  not box.trains.has(name)
    and box.frame.track.sections.has(train.section)
    and every _, other in box.trains { other.section != train.section }
}

pub spec fn has_placed(before: SignalBox, after: SignalBox, name: Str, train: Train) -> Bool {
  only_changes(before, after, name) and after.trains.get(name) == train
}

pub spec fn explains_place(box: SignalBox, name: Str, train: Train, refusal: TrainRefusal) -> Bool {
  match refusal {
    :name_in_use => box.trains.has(name)
    :no_such_section(section) =>
      section == train.section and not box.frame.track.sections.has(section)
    :occupied(section, other) => section == train.section and is_at(box, other, section)
    else => false
  }
}

pub spec fn has_turned(before: SignalBox, after: SignalBox, name: Str) -> Bool {
  only_changes(before, after, name)
    and before.trains.get(name) is some(was)
    and after.trains.get(name) is some(now)
    and now.section == was.section
    and now.heading != was.heading
}

// The signals and the rails let the train into the section, and no train is there.
pub spec fn may_enter(box: SignalBox, train: Train, section: Str) -> Bool {
  is_cleared(box.frame.track, train.section, train.heading, box.levers)
    and rails_join(box.frame.track, train.section, train.heading, section, box.levers)
    and every _, other in box.trains { other.section != section }
}

// The train is at the edge of the layout, and the signals let it go.
pub spec fn may_leave(box: SignalBox, train: Train) -> Bool {
  is_cleared(box.frame.track, train.section, train.heading, box.levers)
    and listed_end(box.frame.track, train.section, train.heading) is some(:outside)
}

// There's such a train, and it has somewhere to go.
pub spec fn may_advance(box: SignalBox, name: Str) -> Bool {
  box.trains.get(name) is some(train)
    and (may_leave(box, train) or any section: Text { may_enter(box, train, section) })
}

// The train has gone where the points lead and the signals allow.
pub spec fn has_advanced(before: SignalBox, after: SignalBox, name: Str) -> Bool {
  only_changes(before, after, name)
    and before.trains.get(name) is some(was)
    and match after.trains.get(name) {
      some(now) => now.heading == was.heading and may_enter(before, was, now.section)
      none => may_leave(before, was)
    }
}

// What the refusal names is really what's in the train's way.
pub spec fn explains_advance(box: SignalBox, name: Str, refusal: TrainRefusal) -> Bool {
  Train { section: at, heading } = box.trains.get(name) else return refusal is :no_such_train
  track = box.frame.track
  match refusal {
    :signals_at_danger(levers) => are_at_danger(track, at, heading, box.levers, levers)
    :buffers => listed_end(track, at, heading) is none | some(:buffers)
    :points_against(lever) => are_against(track, at, heading, box.levers, lever)
    :occupied(section, other) =>
      rails_join(track, at, heading, section, box.levers) and is_at(box, other, section)
    :held_for(_, _) | :routed(_) | :no_such_train | :name_in_use | :no_such_section(_) => false
  }
}

// Where a train is once it has entered that many of the sections.
pub spec fn reached(start: Train, sections: [Text], count: Int) -> Text {
  sections.get(count - 1) else start.section
}

// The signals and the rails let the train from each section into the next, and no other train is in
// any of them.
pub spec fn is_route(box: SignalBox, name: Str, start: Train, sections: [Text]) -> Bool {
  every count, to in sections {
    from = reached(start, sections, count)
    is_cleared(box.frame.track, from, start.heading, box.levers)
      and rails_join(box.frame.track, from, start.heading, to, box.levers)
      and every other_name, other in box.trains { other_name == name or other.section != to }
  }
}

pub spec fn is_one_lap_at_most(start: Train, sections: [Text]) -> Bool {
  every i in 0..sections.size {
    every j in 0..i { sections[i] != sections[j] and sections[j] != start.section }
  }
}

// The train has made the journey, and the reason that it went no further is true.
pub spec fn has_run(before: SignalBox, after: SignalBox, name: Str, journey: Journey) -> Bool {
  start = before.trains.get(name) else return false
  sections = journey.arrivals.map(arrival => arrival.section)
  last = Train { ..start, section: reached(start, sections, sections.size) }
  only_changes(before, after, name)
    and journey.heading == start.heading
    and is_route(before, name, start, sections)
    and is_one_lap_at_most(start, sections)
    and match journey.end {
      :left(_) => not after.trains.has(name) and may_leave(before, last)
      :stopped(reason) => after.trains.get(name) == last
        and not may_advance(after, name)
        and explains_advance(after, name, reason)
      :full_circle => after.trains.get(name) == last and sections.last() == start.section
    }
}
