// Sessions on a frame that has mistakes.
import server/scenarios { CommandResult }
import ../main { bad_frame, run_session }
import ../sample_frames { yard }

test "no move is made on a frame that has mistakes" with scenarios {
  frame = "lever 1\n1 locks 2\nlever one\n"
  expect run_session(frame, "pull 1\nreplace 1\n", from_file: true) == CommandResult {
    exit_code: 2,
    stderr: "box.frame, line 2: there's no \"lever 2\" line above this one\n"
      + "box.frame, line 3: expected a lever's number, but found \"one\"\n",
  }
}

test "the message for an unknown statement lists route, in a frame that has none" with scenarios {
  expect run_session("{yard}\npath down from approach\n", "pull 1\n") == bad_frame(
    13,
    "expected lever, track, points, signal, route, train or a lever's number, but found \"path\"",
  )
}

test "no move is made if a route has no signal" with scenarios {
  frame = """
    lever 1
    track outside to a to b to outside
    signal 1 stops down trains at a
    route up from a
    """
  expect run_session(frame, "pull 1\n")
    == bad_frame(4, "no signal above this line stops up trains at a")
}

test "a good line isn't blamed for a mistake in the points below it" with scenarios {
  frame = """
    lever 1
    track outside to a to b to outside
    track a to c to buffers
    points 1 a to b or c please
    """
  expect run_session(frame, "pull 1\n")
    == bad_frame(4, "expected nothing more, but found \"please\"")
}

test "points that clash where they stand are reported at once, with the other mistakes"
    with scenarios {
  frame = """
    lever 1
    track outside to a to b to outside
    points 1 a to c or d
    lever two
    """
  expect run_session(frame, "pull 1\n") == CommandResult {
    exit_code: 2,
    stderr: "box.frame, line 3: the down end of a already leads somewhere else\n"
      + "box.frame, line 4: expected a lever's number, but found \"two\"\n",
  }
}

test "an end that leads nowhere is reported at the line that first names its section"
    with scenarios {
  frame = "lever 1\ntrack outside to main\n\ntrack mian to buffers\n"
  advice = "needs track, points, \"buffers\" or \"outside\""
  expect run_session(frame, "pull 1\n") == CommandResult {
    exit_code: 2,
    stderr: "box.frame, line 2: the down end of main {advice}\n"
      + "box.frame, line 4: the up end of mian {advice}\n",
  }
}

test "a section that's named again keeps its first line" with scenarios {
  frame = "track a to b\ntrack outside to a\ntrack a to b\n"
  expect run_session(frame, "show\n")
    == bad_frame(1, "the down end of b needs track, points, \"buffers\" or \"outside\"")
}
