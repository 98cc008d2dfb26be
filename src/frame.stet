// All that an instructor says about a signal box. None of it changes during practice.
import ./locks { Lever, Lock, names }
import ./track { Track, is_worked_by }

pub data Frame {
  // What's written on each lever's plate, which may be nothing.
  labels: Map<Lever, Text> = Map(),
  locks: List<Lock> = [],
  track: Track = Track {},
}

// Returns the levers that aren't spares, in the order that they were introduced.
pub fn Frame.working_levers(self) -> Set<Lever> {
  claim every lever: Lever { result.has(lever) == is_working(self, lever) }

  named = Set.of(@locks.flat_map(lock => lock.levers()) + @track.levers())
  Set.of(named.keys().sorted_by(lever => {
    @labels.position(lever) else panic("a lever is introduced before it's named")
  }))
}

// A lock, a condition, points or a signal names the lever. Otherwise it's a spare.
pub spec fn is_working(frame: Frame, lever: Lever) -> Bool {
  opaque
  (any lock in frame.locks { names(lock, lever) }) or is_worked_by(frame.track, lever)
}
