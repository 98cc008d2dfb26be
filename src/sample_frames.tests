// Frames, and parts of frames, that several files of tests use.

// Introduces the levers from 1 to `count`, with a line for each and no labels.
pub fn lever_lines(count: Int) -> Text { List.filled_by(count, i => "lever {i + 1}\n").join("") }

// Has that many levers, and whatever the lines add. None of the levers is a spare, since each also
// works a signal on a track that no train uses.
pub fn busy_frame(count: Int, lines: Str) -> Text {
  signals = List.filled_by(count, i => "signal {i + 1} stops up trains at far\n").join("")
  "{lever_lines(count)}{lines}\ntrack outside to far to outside\n{signals}"
}

// Two lines meet at trailing points, and only the main line's signal has route locking.
pub const merging = """
  lever 1 Main starter
  lever 2 Branch starter
  lever 3 Junction
  track outside to main to cutting
  track outside to branch
  points 3 cutting or branch to junction
  track junction to bridge to platform to buffers
  signal 1 stops down trains at main
  signal 2 stops down trains at branch
  route down from main
  """

pub const small_frame = """
  lever 1 Home
  lever 2 Points
  lever 3
  1 locks 2 when 3 normal
  """

pub const yard = """
  lever 1 Home
  lever 2 Yard points
  lever 3 Point lock
  lever 4 Starter
  track outside to approach to junction
  points 2 junction to main or yard
  track main to outside
  track yard to buffers
  signal 1 stops down trains at approach
  signal 4 stops down trains at main
  3 holds 2
  train at junction holds 3
  """

pub const ashcombe: [u8] = embed "../examples/ashcombe.frame"
pub const crossing: [u8] = embed "../examples/crossing.moves"
pub const crossing_output: [u8] = embed "../examples/crossing.out"
