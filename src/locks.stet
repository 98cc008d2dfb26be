// Levers, and the locks between them.
import ./trains { Trains, occupant }

// A lever goes by the number on its plate.
pub type Lever = Int where it >= 1

// A lever stands normal until it's pulled, and is then reversed.
pub type Position = normal | reversed

pub data Setting { lever: Lever, position: Position }

pub type Rule =
  // The two levers are never reversed together.
  | locks(Lever, Lever)
  // The lever is only ever reversed while at least one of its releases is.
  | released_by(Lever, List<Lever>)
  // While the first lever is reversed, the second can't leave the position, or either position if
  // none is given. Unlike the other rules, this doesn't work backward.
  | holds(Lever, Lever, Position?)
  // The same, while a train is in the section.
  | train_holds(section: Text, Lever, Position?)

// A rule, which is in force while all of its conditions are met. `line` is its line in the frame's
// file.
pub data Lock { line: Int, rule: Rule, conditions: List<Setting> = [] }

// How all the levers stand. It starts with each of them normal.
pub data Levers { reversed: Set<Lever> = Set() }

pub fn Position.opposite(self) -> Position {
  match self {
    :normal => :reversed
    :reversed => :normal
  }
}

pub fn Levers.position(self, lever: Lever) -> Position {
  claim stands(self, lever, result)

  if @reversed.has(lever) { :reversed } else { :normal }
}

// Returns how the levers would stand if this one were thrown over, whatever holds it.
pub fn Levers.with_moved(self, lever: Lever) -> Levers {
  claim result.reversed.has(lever) != @reversed.has(lever)
  claim every other: Lever {
    if other != lever { result.reversed.has(other) == @reversed.has(other) }
  }

  var reversed = copy @reversed
  if reversed.has(lever) { _ = reversed.swap_remove(lever) } else { reversed.add(lever) }
  Levers { reversed }
}

// Returns how the levers would stand if all but these were put back.
pub fn Levers.only(self, kept: Set<Lever>) -> Levers {
  claim every lever: Lever {
    result.reversed.has(lever) == (@reversed.has(lever) and kept.has(lever))
  }

  var reversed = copy @reversed
  reversed.retain(lever => kept.has(lever))
  Levers { reversed }
}

// Returns each lever that the lock names, in the order that it's written.
pub fn Lock.levers(self) -> List<Lever> {
  claim every lever: Lever { result.has(lever) == names(self, lever) }

  in_rule: List<Lever> = match @rule {
    :locks(first, second) | :holds(first, second, _) => [first, second]
    :released_by(released, releases) => [released] + releases
    :train_holds(_, held, _) => [held]
  }

  in_rule + @conditions.map(condition => condition.lever)
}

fn Lock.is_in_force(self, levers: Levers) -> Bool {
  @conditions.all(condition => levers.position(condition.lever) == condition.position)
}

// Says whether this lock stops `lever` from moving, which would take the frame from `now` to
// `next`. A rule about how levers may stand is judged on `next`, whichever lever moves. That's what
// makes it work in both directions, and on the levers in its conditions.
pub fn Lock.stops(self, lever: Lever, now: Levers, next: Levers, trains: Trains) -> Bool {
  claim result == (is_broken(self, next) or has_hold_of(self, lever, now, trains))

  match @rule {
    :locks(first, second) =>
      next.reversed.has(first) and next.reversed.has(second) and @is_in_force(next)
    :released_by(released, releases) => next.reversed.has(released)
      and not releases.any(release => next.reversed.has(release))
      and @is_in_force(next)
    :holds(holder, held, position) => held == lever
      and now.reversed.has(holder)
      and position != now.position(lever).opposite()
      and @is_in_force(now)
    :train_holds(section, held, position) => held == lever
      and occupant(trains, section) is not none
      and position != now.position(lever).opposite()
      and @is_in_force(now)
  }
}

// What each kind of lock means, for claims.

pub spec fn stands(levers: Levers, lever: Lever, position: Position) -> Bool {
  levers.reversed.has(lever) == (position is :reversed)
}

pub spec fn names(lock: Lock, lever: Lever) -> Bool {
  (any condition in lock.conditions { condition.lever == lever }) or match lock.rule {
    :locks(first, second) | :holds(first, second, _) => lever == first or lever == second
    :released_by(released, releases) => lever == released or releases.has(lever)
    :train_holds(_, held, _) => lever == held
  }
}

pub spec fn meets_conditions(lock: Lock, levers: Levers) -> Bool {
  every condition in lock.conditions { stands(levers, condition.lever, condition.position) }
}

// The levers stand in a way that the lock forbids.
pub spec fn is_broken(lock: Lock, levers: Levers) -> Bool {
  meets_conditions(lock, levers) and match lock.rule {
    :locks(first, second) => stands(levers, first, :reversed) and stands(levers, second, :reversed)
    :released_by(released, releases) => stands(levers, released, :reversed)
      and every release in releases { stands(levers, release, :normal) }
    :holds(_, _, _) | :train_holds(_, _, _) => false
  }
}

// The lock keeps the lever where it is.
pub spec fn has_hold_of(lock: Lock, lever: Lever, levers: Levers, trains: Trains) -> Bool {
  (is_holding, held, position) = match lock.rule {
    :locks(_, _) | :released_by(_, _) => return false
    :holds(holder, held, position) => (stands(levers, holder, :reversed), held, position)
    :train_holds(section, held, position) =>
      (any _, train in trains { train.section == section }, held, position)
  }

  held == lever
    and meets_conditions(lock, levers)
    and is_holding
    and (if position is some(only) { stands(levers, lever, only) } else { true })
}
