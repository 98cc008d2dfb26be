// Sessions about capitals, tabs, line breaks and control characters, in a frame or among moves.
import server/scenarios { CommandResult }
import ../main { run_session, some_refused }
import ../sample_frames { ashcombe, crossing, crossing_output, small_frame }

// Whatever an editor may show as the end of a line.
table LineBreak       | chars: Str {
  lf                  | "\n"
  cr_lf               | "\r\n"
  cr                  | "\r"
  vertical_tab        | "\u{b}"
  form_feed           | "\u{c}"
  next_line           | "\u{85}"
  line_separator      | "\u{2028}"
  paragraph_separator | "\u{2029}"
}

type LineBreaks = List<LineBreak> where it.size > 0

// Uses the breaks in turn. A blank line gets a space, so that a CR and an LF can't run together.
fn with_breaks(file: [u8], breaks: LineBreaks) -> List<u8> {
  var text = ""
  for index, line in file.utf8_lossy().lines() {
    text.add(line.pad_end(1) + breaks[index % breaks.size].chars)
  }

  text.into_bytes()
}

test "every line is read and counted, however it ends" (breaks: LineBreaks) with scenarios {
  frame = with_breaks(ashcombe, breaks)
  moves = with_breaks(concat([crossing, "pull\n"]), breaks)
  expect run_session(frame, moves, from_file: true) == CommandResult {
    exit_code: 2,
    stdout: crossing_output.utf8_lossy(),
    stderr: "day.moves, line 26: expected a lever's number, but the line ends\n",
  }
}

test "a line that ends in a bare CR doesn't swallow the lines after it" with scenarios {
  (frame, moves) = ("lever 1 Home\rlever 2\r1 locks 2\r", "# Practice\rpull 2\rpull 1\r")
  expect run_session(frame, moves, from_file: true) == some_refused("""
    Pulled 2.
    Can't pull 1 (Home):
      "1 locks 2" (line 3): 2 is reversed.
      To free it: replace 2
    """)
}

test "a tab does for a space anywhere in a frame or a move" with scenarios {
  expect run_session(ashcombe.replace(" ", "\t"), crossing.replace(" ", "\t"), from_file: true)
    == CommandResult { exit_code: 1, stdout: crossing_output.utf8_lossy() }
}

test "a mistake that's quoted can't hide what's printed after it" with scenarios {
  expect run_session(small_frame, "pull \u{1b}[8m").stderr
    == "standard input, line 1: expected a lever's number, but found \"\\x1b[8m\"\n"
}

test "keywords may be in capitals and lines may end in any way, but names have to match"
    with scenarios {
  frame = "LEVER\t1\tDown\thome\r\nTrack outside TO a to Outside # one section\r\n"
  moves = "Pull\t1\r\npull 2, pull 1\r\n"
    + "place goods at A heading up\rplace goods at a heading UP\r\n"
    + "place goods at a heading up, place van at a heading up\r\n"
  expect run_session(frame, moves) == some_refused("""
    Pulled 1 (Down home).
    Can't pull 2: there's no such lever.
    Can't pull 1 (Down home): it's already reversed.
    Can't place goods: there's no section named A.
    goods is at a, heading up.
    Can't place goods: there's already a train with that name.
    Can't place van: goods is at a.
    """)
}
