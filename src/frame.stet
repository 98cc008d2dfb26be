// All that an instructor says about a signal box. None of it changes during practice.
import ./locks { Lever, Lock }
import ./track { Track }

pub data Frame {
  // What's written on each lever's plate, which may be nothing.
  labels: Map<Lever, Text> = Map(),
  locks: List<Lock> = [],
  track: Track = Track {},
}
