// These tests run the real main on a simulated machine. Here are those of the command itself: where
// its moves come from, and how it exits. The rest are in sessions/, with a file for each subject.
import server/scenarios { CommandResult, becomes_true, run_command, start_command }
import ./sample_frames { ashcombe, crossing, crossing_output, small_frame, yard }

// Runs the scene on a machine whose only files are box.frame and day.moves.
fn with_files(frame: [u8], moves: [u8], scene: fn()) {
  scenarios.run(main, autostart: false, files: [("box.frame", frame), ("day.moves", moves)], scene)
}

// Runs the program on the frame and the moves, and returns how it ended. The moves come from
// standard input, or else from the file day.moves.
pub fn run_session(frame: [u8], moves: [u8], from_file: Bool = false) -> CommandResult {
  var ended = CommandResult {}
  with_files(frame, moves, () => {
    ended = if from_file {
      run_command("box.frame day.moves")
    } else {
      run_command("box.frame", input: moves)
    }
  })

  ended
}

// These are the usual ways for a session to end.

pub fn all_made(answers: Str) -> CommandResult { CommandResult { stdout: "{answers}\n" } }

pub fn some_refused(answers: Str) -> CommandResult {
  CommandResult { exit_code: 1, stdout: "{answers}\n" }
}

pub fn bad_frame(line: Int, message: Str) -> CommandResult {
  CommandResult { exit_code: 2, stderr: "box.frame, line {line}: {message}\n" }
}

test "moves come from a file or from standard input" with scenarios {
  done = all_made("Pulled 1 (Home).\nReplaced 1 (Home).")
  expect run_session(small_frame, "pull 1\nreplace 1\n", from_file: true) == done
  expect run_session(small_frame, "# Practice\n\npull 1, replace 1") == done
  expect run_session(small_frame, "") == CommandResult {}
}

test "at a terminal, each move is answered as it's typed" with scenarios {
  with_files(small_frame, "", () => {
    process = start_command("box.frame", has_terminal: true)
    expect becomes_true(1s, () => process.terminal_output().ends_with("> "))
    process.type_text("pull 1\n")
    expect becomes_true(1s, () => process.terminal_output().contains("Pulled 1 (Home)."))
  })
}

test "help lists remove after turn" with scenarios {
  expect run_session(yard, "help") == all_made("""
    pull 3                                 pull lever 3
    replace 3                              put it back to normal
    place goods at approach heading down   put a train named goods in an empty section
    advance goods                          move it into the next section
    run goods                              move it as far as it can go
    turn goods                             have it head the other way
    remove goods                           take it off the layout
    show                                   say how everything stands
    Put each move on a line of its own, or put commas between them.
    """)
}

test "two trains cross at Ashcombe" with scenarios {
  expect run_session(ashcombe, crossing, from_file: true)
    == CommandResult { exit_code: 1, stdout: crossing_output.utf8_lossy() }
}

test "README.md's first example runs as it's shown" with scenarios {
  expect run_session(ashcombe, "pull 9, pull 12\n") == some_refused("""
    Pulled 9 (East point lock).
    Can't pull 12 (Up home):
      "12 released by 8" (line 40): 8 (East points) is normal.
      To free it: replace 9, pull 8, pull 9
    """)
}

test "practice goes on after a refusal, and ends with 1" with scenarios {
  expect run_session(small_frame, "pull 9\npull 3\n")
    == some_refused("Can't pull 9: there's no such lever.\nPulled 3.")
}

test "a mistyped line is skipped whole, and practice ends with 2" with scenarios {
  expect run_session(small_frame, "pull 1, yank 2\npull 2\n") == CommandResult {
    exit_code: 2,
    stdout: "Pulled 2 (Points).\n",
    stderr: "standard input, line 1: expected a move (\"help\" lists them), but found \"yank\"\n",
  }
}

test "a mistake outweighs a refusal, and the moves after a refusal on its line are made"
    with scenarios {
  ended = run_session(small_frame, "pull 9, pull 3\nyank 2\n")
  expect ended.exit_code == 2
    and ended.stdout == "Can't pull 9: there's no such lever.\nPulled 3.\n"
}

test "no move is made on a frame that's missing" with scenarios {
  with_files(small_frame, "pull 1\n", () => {
    expect run_command("x day.moves")
      == CommandResult { exit_code: 2, stderr: "lever-frame: \"x\": no such file or folder\n" }
  })
}

test "a reader that goes away ends the tool with 141" with scenarios {
  with_files(small_frame, "pull 1\nreplace 1\n", () => {
    process = start_command("box.frame day.moves")
    process.close_output()
    expect process.wait_for_exit(1m) == 141
  })
}
