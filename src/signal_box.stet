// A signal box in use: how its levers stand, where its trains are, and which moves it allows.
import ./frame { Frame }
import ./locks { Lever, Levers, Lock, Setting, has_hold_of, is_broken, meets_conditions, stands }
import ./track { is_cleared, rails_join }
import ./trains { Heading, Train, Trains, occupant }

pub type SignalBox {
  pub readonly frame: Frozen<Frame>,
  pub readonly levers: Levers,
  pub readonly trains: Trains,
}
  // No order of moves ends with a lock broken.
  claim every lock in @frame.locks { not is_broken(lock, @levers) }
  // No two trains are ever in one section.
  claim every name, train in @trains {
    every other_name, other in @trains { name == other_name or train.section != other.section }
  }

pub type LeverRefusal =
  | no_such_lever
  | already_there
  | held(locks: List<Lock>, trains_on_points: List<Text>)

pub type TrainRefusal =
  | no_such_train
  | name_in_use
  | no_such_section(Text)
  | occupied(section: Text, by: Text)
  | buffers
  | signals_at_danger(List<Lever>)
  | points_against(Lever)

pub fn SignalBox.new(take frame: Frame) -> SignalBox {
  SignalBox { frame: Frozen.of(frame), levers: Levers {}, trains: Map() }
}

// Moving the lever would break the lock, or the lock has hold of it.
spec fn really_holds(box: SignalBox, lock: Lock, lever: Lever) -> Bool {
  is_broken(lock, box.levers.with_moved(lever)) or has_hold_of(lock, lever, box.levers, box.trains)
}

spec fn stands_on_points(box: SignalBox, train: Train, lever: Lever) -> Bool {
  (box.frame.track.up_ends.get(train.section) is some(:points(up)) and up.lever == lever)
    or (box.frame.track.down_ends.get(train.section) is some(:points(down)) and down.lever == lever)
}

// Returns why the lever can't be moved to that position, or none if it can.
pub fn SignalBox.lever_refusal(self, move: Setting) -> LeverRefusal? {
  // A lever moves if, and only if, nothing holds it.
  claim (result is none)
    == (@frame.labels.has(move.lever)
      and not stands(@levers, move.lever, move.position)
      and (every lock in @frame.locks { not really_holds(self, lock, move.lever) })
      and (every _, train in @trains { not stands_on_points(self, train, move.lever) }))

  // A refusal's reason is true.
  claim match result {
    none => true
    some(:no_such_lever) => not @frame.labels.has(move.lever)
    some(:already_there) => stands(@levers, move.lever, move.position)
    some(:held(named, standing)) => named.size + standing.size > 0
      and (every lock in named {
        @frame.locks.has(lock) and really_holds(self, lock, move.lever)
      })
      and (every lock in @frame.locks {
        if really_holds(self, lock, move.lever) { named.has(lock) }
      })
      and (every name in standing {
        @trains.get(name) is some(train) and stands_on_points(self, train, move.lever)
      })
  }

  if not @frame.labels.has(move.lever) { return :no_such_lever }
  if @levers.position(move.lever) == move.position { return :already_there }
  next = @levers.with_moved(move.lever)
  holding = @frame.locks.filter(lock => lock.stops(move.lever, @levers, next, @trains))
  var on_points = List<Text>()
  for name, train in @trains {
    if @frame.track.has_points(train.section, move.lever) { on_points.push(name) }
  }

  if holding.is_empty() and on_points.is_empty() { none } else { :held(holding, on_points) }
}

pub fn SignalBox.move_lever(edit self, move: Setting) {
  claim match (old self).lever_refusal(move) {
    some(refusal) => fails refusal and identical(self, old self)
    none => succeeds and stands(@levers, move.lever, move.position)
  }

  claim every other: Lever {
    if other != move.lever { @levers.position(other) == (old @levers).position(other) }
  }

  claim identical(self, SignalBox { ..old self, levers: @levers })

  // Points never move under a train.
  claim every _, train in @trains {
    every heading: Heading {
      if @frame.track.end(train.section, heading) is :points(points) {
        points.lie(@levers) == points.lie(old @levers)
      }
    }
  }

  if @lever_refusal(move) is some(refusal) { fail refusal }
  @levers = @levers.with_moved(move.lever)
}

// Whichever lever of a mutual lock was pulled first, the other one is refused.
pub proof fn mutual_lock_works_both_ways(box: SignalBox, lock: Lock, pulled: Lever, other: Lever) {
  require box.frame.locks.has(lock)
  require lock.rule == :locks(pulled, other) or lock.rule == :locks(other, pulled)
  require meets_conditions(lock, box.levers)
  require every condition in lock.conditions { condition.lever != other }
  require stands(box.levers, pulled, :reversed)
  claim if box.levers.with_moved(other) returns _ {
    box.lever_refusal(Setting { lever: other, position: :reversed }) is not none
  }
}

// Only the named train is any different.
spec fn only_changes(before: SignalBox, after: SignalBox, name: Str) -> Bool {
  identical(after.frame, before.frame)
    and identical(after.levers, before.levers)
    and every other: Text {
      other == name or after.trains.get(other) == before.trains.get(other)
    }
}

pub fn SignalBox.place(edit self, name: Str, train: Train) {
  claim if fails { identical(self, old self) } else { @trains.get(name) == train }
  claim only_changes(old self, self, name)

  if @trains.has(name) { fail TrainRefusal.name_in_use }
  if not @frame.track.sections.has(train.section) {
    fail TrainRefusal.no_such_section(train.section)
  }

  @check_clear(train.section)
  @trains[name] = train
}

pub fn SignalBox.turn(edit self, name: Str) {
  claim match (old @trains).get(name) {
    some(was) => succeeds
      and @trains.get(name) is some(now)
      and now.section == was.section
      and now.heading != was.heading
    none => fails and identical(self, old self)
  }

  claim only_changes(old self, self, name)

  edit train = @trains.get(name) else fail TrainRefusal.no_such_train
  train.heading = train.heading.opposite()
}

// The signals and the rails let the train into the section, and no train is there.
spec fn may_enter(box: SignalBox, train: Train, section: Str) -> Bool {
  is_cleared(box.frame.track, train.section, train.heading, box.levers)
    and rails_join(box.frame.track, train.section, train.heading, section, box.levers)
    and every _, other in box.trains { other.section != section }
}

// The train is at the edge of the layout, and the signals let it go.
spec fn may_leave(box: SignalBox, train: Train) -> Bool {
  is_cleared(box.frame.track, train.section, train.heading, box.levers)
    and box.frame.track.end(train.section, train.heading) is :outside
}

// Moves the train into the next section, or out of the layout.
pub fn SignalBox.advance(edit self, name: Str) {
  claim if fails { identical(self, old self) }
  claim only_changes(old self, self, name)

  // A train only goes where the points lead and the signals allow.
  claim if succeeds {
    (old @trains).get(name) is some(was) and match @trains.get(name) {
      some(now) => now.heading == was.heading and may_enter(old self, was, now.section)
      none => may_leave(old self, was)
    }
  }

  // A train with somewhere to go isn't refused.
  claim if fails and (old @trains).get(name) is some(was) {
    not may_leave(old self, was) and every section: Text { not may_enter(old self, was, section) }
  }

  train = @trains.get(name) else fail TrainRefusal.no_such_train
  match @next_section(train) {
    some(section) => @trains[name] = Train { section, heading: train.heading }
    none => @trains.retain((other, _) => other != name)
  }
}

// Returns none if the train would leave the layout, and fails if it can't move.
fn SignalBox.next_section(self, train: Train) -> Text? {
  track = @frame.track
  signals = track.stopping_signals(train.section, train.heading, @levers)
  if not signals.is_empty() { fail TrainRefusal.signals_at_danger(signals) }
  next: Text = match track.end(train.section, train.heading) {
    :buffers => fail TrainRefusal.buffers
    :outside => return none
    :plain(section) => section
    :points(facing) => facing.lie(@levers)
  }

  if track.end(next, train.heading.opposite()) is :points(trailing)
      and trailing.lie(@levers) != train.section {
    fail TrainRefusal.points_against(trailing.lever)
  }

  @check_clear(next)
  next
}

fn SignalBox.check_clear(self, section: Str) {
  if occupant(@trains, section) is some(other) { fail TrainRefusal.occupied(section, other) }
}
