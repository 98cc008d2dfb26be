// A signal box in use: how its levers stand, and which moves it allows.
import ./frame { Frame }
import ./locks { Lever, Levers, Lock, Setting, has_hold_of, is_broken, meets_conditions, stands }

pub type SignalBox { pub readonly frame: Frozen<Frame>, pub readonly levers: Levers }
  // No order of moves ends with a lock broken.
  claim every lock in @frame.locks { not is_broken(lock, @levers) }

pub type LeverRefusal = no_such_lever | already_there | held(List<Lock>)

pub fn SignalBox.new(take frame: Frame) -> SignalBox {
  SignalBox { frame: Frozen.of(frame), levers: Levers {} }
}

// Moving the lever would break the lock, or the lock has hold of it.
spec fn really_holds(box: SignalBox, lock: Lock, lever: Lever) -> Bool {
  is_broken(lock, box.levers.with_moved(lever)) or has_hold_of(lock, lever, box.levers)
}

// Returns why the lever can't be moved to that position, or none if it can.
pub fn SignalBox.lever_refusal(self, move: Setting) -> LeverRefusal? {
  // A lever moves if, and only if, nothing holds it.
  claim (result is none)
    == (@frame.labels.has(move.lever)
      and not stands(@levers, move.lever, move.position)
      and every lock in @frame.locks { not really_holds(self, lock, move.lever) })

  // A refusal's reason is true.
  claim match result {
    none => true
    some(:no_such_lever) => not @frame.labels.has(move.lever)
    some(:already_there) => stands(@levers, move.lever, move.position)
    some(:held(named)) => not named.is_empty()
      and (every lock in named {
        @frame.locks.has(lock) and really_holds(self, lock, move.lever)
      })
      and (every lock in @frame.locks {
        if really_holds(self, lock, move.lever) { named.has(lock) }
      })
  }

  if not @frame.labels.has(move.lever) { return :no_such_lever }
  if @levers.position(move.lever) == move.position { return :already_there }
  next = @levers.with_moved(move.lever)
  holding = @frame.locks.filter(lock => lock.stops(move.lever, @levers, next))
  if holding.is_empty() { none } else { :held(holding) }
}

pub fn SignalBox.move_lever(edit self, move: Setting) {
  claim match (old self).lever_refusal(move) {
    some(refusal) => fails refusal and identical(self, old self)
    none => succeeds and stands(@levers, move.lever, move.position)
  }

  claim every other: Lever {
    if other != move.lever { @levers.position(other) == (old @levers).position(other) }
  }

  claim identical(@frame, old @frame)

  if @lever_refusal(move) is some(refusal) { fail refusal }
  @levers = @levers.with_moved(move.lever)
}

// Whichever lever of a mutual lock was pulled first, the other one is refused.
pub proof fn mutual_lock_works_both_ways(box: SignalBox, lock: Lock, pulled: Lever, other: Lever) {
  require box.frame.locks.has(lock)
  require lock.rule == :locks(pulled, other) or lock.rule == :locks(other, pulled)
  require meets_conditions(lock, box.levers)
  require every condition in lock.conditions { condition.lever != other }
  require stands(box.levers, pulled, :reversed)
  claim box.lever_refusal(Setting { lever: other, position: :reversed }) is not none
}
