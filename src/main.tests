// These tests run the real main on a simulated machine.
import server/scenarios { CommandResult, becomes_true, run_command, start_command }
import ./sample_frames { lever_lines, merging }

const small_frame = """
  lever 1 Home
  lever 2 Points
  lever 3
  1 locks 2 when 3 normal
  """

const one_section = "lever 1\ntrack outside to a to outside\ntrain at a holds 1"

// Runs the scene on a machine whose only files are box.frame and day.moves.
fn with_files(frame: [u8], moves: [u8], scene: fn()) {
  scenarios.run(main, autostart: false, files: [("box.frame", frame), ("day.moves", moves)], scene)
}

// Runs the program on the frame and the moves, and returns how it ended. The moves come from
// standard input, or else from the file day.moves.
fn run_session(frame: [u8], moves: [u8], from_file: Bool = false) -> CommandResult {
  var ended = CommandResult {}
  with_files(frame, moves, () => {
    ended = if from_file {
      run_command("box.frame day.moves")
    } else {
      run_command("box.frame", input: moves)
    }
  })

  ended
}

// These are the usual ways for a session to end.

fn all_made(answers: Str) -> CommandResult { CommandResult { stdout: "{answers}\n" } }

fn some_refused(answers: Str) -> CommandResult {
  CommandResult { exit_code: 1, stdout: "{answers}\n" }
}

fn bad_frame(line: Int, message: Str) -> CommandResult {
  CommandResult { exit_code: 2, stderr: "box.frame, line {line}: {message}\n" }
}

test "moves come from a file or from standard input" with scenarios {
  done = all_made("Pulled 1 (Home).\nReplaced 1 (Home).")
  expect run_session(small_frame, "pull 1\nreplace 1\n", from_file: true) == done
  expect run_session(small_frame, "# Practice\n\npull 1, replace 1") == done
  expect run_session(small_frame, "") == CommandResult {}
}

test "practice goes on after a refusal, and ends with 1" with scenarios {
  expect run_session(small_frame, "pull 9\npull 3\n")
    == some_refused("Can't pull 9: there's no such lever.\nPulled 3.")
}

test "a mistyped line is skipped whole, and practice ends with 2" with scenarios {
  expect run_session(small_frame, "pull 1, yank 2\npull 2\n") == CommandResult {
    exit_code: 2,
    stdout: "Pulled 2 (Points).\n",
    stderr: "standard input, line 1: expected a move (\"help\" lists them), but found \"yank\"\n",
  }
}

test "a mistake outweighs a refusal, and the moves after a refusal on its line are made"
    with scenarios {
  ended = run_session(small_frame, "pull 9, pull 3\nyank 2\n")
  expect ended.exit_code == 2
    and ended.stdout == "Can't pull 9: there's no such lever.\nPulled 3.\n"
}

test "no move is made on a frame that's missing" with scenarios {
  with_files(small_frame, "pull 1\n", () => {
    expect run_command("x day.moves")
      == CommandResult { exit_code: 2, stderr: "lever-frame: \"x\": no such file or folder\n" }
  })
}

test "no move is made on a frame that has mistakes" with scenarios {
  frame = "lever 1\n1 locks 2\nlever one\n"
  expect run_session(frame, "pull 1\nreplace 1\n", from_file: true) == CommandResult {
    exit_code: 2,
    stderr: "box.frame, line 2: there's no \"lever 2\" line above this one\n"
      + "box.frame, line 3: expected a lever's number, but found \"one\"\n",
  }
}

test "no move is made if only some of a list of held levers have a position" with scenarios {
  (lines, moves, line_number) = each(
    ("1 holds 2 and 3 normal\n", "pull 2, pull 3, pull 1\nreplace 3\nreplace 2\n", 4),
    ("1 holds 2 normal and 3\n", "pull 1\n", 4),
    ("lever 4\n1 holds 2 normal, 3 and 4 reversed\n", "pull 1\n", 5),
    (
      "lever 4\ntrack outside to a to outside\ntrain at a holds 1, 2, 3 reversed when 4 normal\n",
      "show\n",
      6,
    ),
  )
  expect run_session(lever_lines(3) + lines, moves)
    == bad_frame(line_number, "give every lever in the list a position, or use separate lines")
}

test "a list can hold each of its levers normal" with scenarios {
  frame = lever_lines(3) + "1 holds 2 normal and 3 normal\n"
  moves = "pull 2, pull 3, pull 1\nreplace 3\nreplace 2\npull 2\n"
  expect run_session(frame, moves) == some_refused("""
    Pulled 2.
    Pulled 3.
    Pulled 1.
    Replaced 3.
    Replaced 2.
    Can't pull 2:
      "1 holds 2 normal" (line 4): 1 is reversed.
      To free it: replace 1
    """)
}

test "a position after \"when\" belongs to the condition, and not to the list" with scenarios {
  frame = lever_lines(3) + "lever 4\n1 holds 2 and 3 when 4 normal\n"
  moves = "pull 3, pull 1\nreplace 3\npull 4\npull 2, replace 3\n"
  expect run_session(frame, moves) == some_refused("""
    Pulled 3.
    Pulled 1.
    Can't replace 3:
      "1 holds 3 when 4 normal" (line 5): 1 is reversed, and 4 is normal.
      To free it: replace 1
    Pulled 4.
    Pulled 2.
    Replaced 3.
    """)
}

test "the positions in a list may differ, and another line may give none" with scenarios {
  frame = lever_lines(3)
    + "track outside to a to outside\ntrain at a holds 1 normal, 2 reversed\ntrain at a holds 3\n"
  moves = "place goods at a heading down\npull 2\nreplace 2\npull 1\npull 3\n"
  expect run_session(frame, moves) == some_refused("""
    goods is at a, heading down.
    Pulled 2.
    Can't replace 2:
      "train at a holds 2 reversed" (line 5): goods is at a.
      To free it: advance goods
    Can't pull 1:
      "train at a holds 1 normal" (line 5): goods is at a.
      To free it: advance goods
    Can't pull 3:
      "train at a holds 3" (line 6): goods is at a.
      To free it: advance goods
    """)
}

test "a label can't control the terminal" with scenarios {
  expect run_session("lever 1 \u{1b}[2JHome", "pull 1").stdout == "Pulled 1 (\u{fffd}[2JHome).\n"
}

test "a tab in a label is shown as a space" with scenarios {
  expect run_session("lever\t1\tDown\thome", "pull 1").stdout == "Pulled 1 (Down home).\n"
}

test "a mistake that's quoted can't hide what's printed after it" with scenarios {
  expect run_session(small_frame, "pull \u{1b}[8m").stderr
    == "standard input, line 1: expected a lever's number, but found \"\\x1b[8m\"\n"
}

test "a train can't be given a name that can't be shown" with scenarios {
  left_arrow = "\u{1b}[D"
  expect run_session(one_section, "place god{left_arrow}s at a heading up") == CommandResult {
    exit_code: 2,
    stderr: "standard input, line 1: expected a train's name, but found \"god\\x1b[Ds\"\n",
  }
}

test "whatever a train is named, a suggestion can be pasted back in" (drawn: Char) with scenarios {
  odd = each(drawn, '\u{1b}', '\u{7f}', '\u{200f}')
  placing = "place g{odd}s at a heading up\n"
  refused = run_session(one_section, "{placing}pull 1")
  suggestion = refused.stdout.cut_text("To free it: ").1 else {
    expect odd.is_unsafe_to_print() or odd is ' ' | ',' | '#'
    expect refused.exit_code == 2
    return
  }

  expect run_session(one_section, "{placing}{suggestion}pull 1").exit_code == 0
}

test "at a terminal, each move is answered as it's typed" with scenarios {
  with_files(small_frame, "", () => {
    process = start_command("box.frame", has_terminal: true)
    expect becomes_true(1s, () => process.terminal_output().ends_with("> "))
    process.type_text("pull 1\n")
    expect becomes_true(1s, () => process.terminal_output().contains("Pulled 1 (Home)."))
  })
}

test "a reader that goes away ends the tool with 141" with scenarios {
  with_files(small_frame, "pull 1\nreplace 1\n", () => {
    process = start_command("box.frame day.moves")
    process.close_output()
    expect process.wait_for_exit(1m) == 141
  })
}

const ashcombe: [u8] = embed "../examples/ashcombe.frame"
const crossing: [u8] = embed "../examples/crossing.moves"
const crossing_output: [u8] = embed "../examples/crossing.out"

test "two trains cross at Ashcombe" with scenarios {
  expect run_session(ashcombe, crossing, from_file: true)
    == CommandResult { exit_code: 1, stdout: crossing_output.utf8_lossy() }
}

test "a tab does for a space anywhere in a frame or a move" with scenarios {
  expect run_session(ashcombe.replace(" ", "\t"), crossing.replace(" ", "\t"), from_file: true)
    == CommandResult { exit_code: 1, stdout: crossing_output.utf8_lossy() }
}

test "a line that ends in a bare CR doesn't swallow the lines after it" with scenarios {
  (frame, moves) = ("lever 1 Home\rlever 2\r1 locks 2\r", "# Practice\rpull 2\rpull 1\r")
  expect run_session(frame, moves, from_file: true) == some_refused("""
    Pulled 2.
    Can't pull 1 (Home):
      "1 locks 2" (line 3): 2 is reversed.
      To free it: replace 2
    """)
}

// Whatever an editor may show as the end of a line.
table LineBreak       | chars: Str {
  lf                  | "\n"
  cr_lf               | "\r\n"
  cr                  | "\r"
  vertical_tab        | "\u{b}"
  form_feed           | "\u{c}"
  next_line           | "\u{85}"
  line_separator      | "\u{2028}"
  paragraph_separator | "\u{2029}"
}

type LineBreaks = List<LineBreak> where it.size > 0

// Uses the breaks in turn. A blank line gets a space, so that a CR and an LF can't run together.
fn with_breaks(file: [u8], breaks: LineBreaks) -> List<u8> {
  var text = ""
  for index, line in file.utf8_lossy().lines() {
    text.add(line.pad_end(1) + breaks[index % breaks.size].chars)
  }

  text.into_bytes()
}

test "every line is read and counted, however it ends" (breaks: LineBreaks) with scenarios {
  frame = with_breaks(ashcombe, breaks)
  moves = with_breaks(concat([crossing, "pull\n"]), breaks)
  expect run_session(frame, moves, from_file: true) == CommandResult {
    exit_code: 2,
    stdout: crossing_output.utf8_lossy(),
    stderr: "day.moves, line 26: expected a lever's number, but the line ends\n",
  }
}

const loop_and_yard = """
  lever 1 Home
  lever 2 Junction
  lever 3 Yard points
  lever 4 Starter
  track outside to approach to bridge
  points 2 bridge to main or neck
  points 3 neck to loop or yard
  track main to outside
  track loop to far to outside
  track yard to buffers
  signal 1 stops down trains at approach
  signal 4 stops down trains at loop
  route down from approach
  """

test "points come free behind a routed train, one section at a time" with scenarios {
  moves = """
    place goods at approach heading down
    pull 2, pull 1
    advance goods
    replace 1
    pull 3
    turn goods
    show
    advance goods
    replace 2
    advance goods
    pull 3
    turn goods
    """
  expect run_session(loop_and_yard, moves) == some_refused("""
    goods is at approach, heading down.
    Pulled 2 (Junction).
    Pulled 1 (Home).
    goods is at bridge, heading down, routed to loop.
    Signal 1 (Home) at approach is back at danger.
    Replaced 1 (Home).
    Can't pull 3 (Yard points):
      goods is routed over the points at neck.
      To free it: advance goods, advance goods
    Can't turn goods: it's routed to loop.
       1  normal    free    Home
       2  reversed  locked  Junction
       3  normal    locked  Yard points
       4  normal    free    Starter
    goods is at bridge, heading down, routed to loop.
    goods is at neck, heading down, routed to loop.
    Replaced 2 (Junction).
    goods is at loop, heading down.
    Pulled 3 (Yard points).
    goods is at loop, heading up.
    """)
}

test "a second train needs a fresh pull" with scenarios {
  moves = """
    place goods at approach heading down
    pull 2, pull 1, pull 4
    run goods
    place mail at approach heading down
    advance mail
    pull 1
    show
    replace 1, pull 1
    run mail
    """
  expect run_session("{loop_and_yard}\nroute down from loop", moves) == some_refused("""
    goods is at approach, heading down.
    Pulled 2 (Junction).
    Pulled 1 (Home).
    Pulled 4 (Starter).
    goods is at bridge, heading down, routed to loop.
    Signal 1 (Home) at approach is back at danger.
    goods is at neck, heading down, routed to loop.
    goods is at loop, heading down.
    goods is at far, heading down.
    Signal 4 (Starter) at loop is back at danger.
    goods has left.
    mail is at approach, heading down.
    Can't advance mail: signal 1 (Home) is at danger.
    Can't pull 1 (Home): it's already reversed.
       1  reversed  free    Home
       2  reversed  free    Junction
       3  normal    free    Yard points
       4  reversed  free    Starter
    mail is at approach, heading down.
    Signal 1 (Home) at approach is back at danger.
    Signal 4 (Starter) at loop is back at danger.
    Replaced 1 (Home).
    Pulled 1 (Home).
    mail is at bridge, heading down, routed to loop.
    Signal 1 (Home) at approach is back at danger.
    mail is at neck, heading down, routed to loop.
    mail is at loop, heading down.
    mail stops: signal 4 (Starter) is at danger.
    """)
}

test "a train only passes if its whole route is clear" with scenarios {
  moves = """
    place mail at main heading down
    place coach at platform heading up
    pull 3
    advance mail
    pull 1
    advance mail
    replace 3
    run mail
    advance coach, advance coach
    pull 3
    run mail
    """
  expect run_session(merging, moves) == some_refused("""
    mail is at main, heading down.
    coach is at platform, heading up.
    Pulled 3 (Junction).
    Can't advance mail: signal 1 (Main starter) is at danger.
    Pulled 1 (Main starter).
    Can't advance mail: points 3 (Junction) are set against it.
    Replaced 3 (Junction).
    Can't run mail: coach is at platform.
    coach is at bridge, heading up.
    coach is at junction, heading up.
    Can't pull 3 (Junction):
      coach is standing on the points at junction.
      To free it: advance coach
    Can't run mail: coach is at junction.
    """)
}

test "a held section takes no other train, and doesn't count for a track circuit" with scenarios {
  moves = """
    place mail at main heading down
    place goods at branch heading down
    pull 1, advance mail
    place coach at bridge heading up
    pull 2
    pull 3
    run mail
    """
  expect run_session("{merging}\ntrain at platform holds 2", moves) == some_refused("""
    mail is at main, heading down.
    goods is at branch, heading down.
    Pulled 1 (Main starter).
    mail is at cutting, heading down, routed to platform.
    Signal 1 (Main starter) at main is back at danger.
    Can't place coach: bridge is held for mail.
    Pulled 2 (Branch starter).
    Can't pull 3 (Junction):
      mail is routed over the points at junction.
      To free it: advance mail, advance mail
    mail is at junction, heading down, routed to platform.
    mail is at bridge, heading down, routed to platform.
    mail is at platform, heading down.
    mail stops: it's at the buffers.
    """)
}

test "two trains aren't routed toward each other" with scenarios {
  frame = """
    lever 1 Down starter
    lever 2 Up starter
    track outside to a to b to c to d to e to outside
    signal 1 stops down trains at a
    signal 1 stops down trains at d
    signal 2 stops up trains at e
    route down from a
    route up from e
    """
  moves = """
    place goods at a heading down
    place mail at e heading up
    pull 1, pull 2
    advance goods
    advance mail
    advance goods, advance goods
    advance mail
    turn mail, advance mail
    run goods
    """
  expect run_session(frame, moves) == some_refused("""
    goods is at a, heading down.
    mail is at e, heading up.
    Pulled 1 (Down starter).
    Pulled 2 (Up starter).
    goods is at b, heading down, routed to d.
    Signal 1 (Down starter) at a is back at danger.
    Can't advance mail: d is held for goods.
    goods is at c, heading down, routed to d.
    goods is at d, heading down.
    Can't advance mail: goods is at d.
    mail is at e, heading down.
    mail has left.
    goods is at e, heading down.
    goods has left.
    """)
}

test "a route may go round a circle, or be empty" with scenarios {
  frame = """
    lever 1 Main arm
    lever 2 Calling-on arm
    lever 3 Crossover
    track a to b
    points 3 b to c or y
    points 3 x or b to y
    track outside to x
    track y to outside
    track c to a
    signal 2 stops down trains at a
    signal 1 stops down trains at a
    signal 1 stops up trains at x
    route down from a
    route up from x
    route down from a
    """
  moves = """
    place goods at a heading down
    pull 1, pull 2
    run goods
    advance goods
    place engine at x heading up
    advance engine
    replace 2, pull 2
    show
    """
  expect run_session(frame, moves) == some_refused("""
    goods is at a, heading down.
    Pulled 1 (Main arm).
    Pulled 2 (Calling-on arm).
    goods is at b, heading down, routed to a.
    Signal 2 (Calling-on arm) at a is back at danger.
    Signal 1 (Main arm) at a is back at danger.
    goods is at c, heading down, routed to a.
    goods is at a, heading down.
    goods stops: it has come full circle.
    Can't advance goods: signals 2 (Calling-on arm) and 1 (Main arm) are at danger.
    engine is at x, heading up.
    engine has left.
    Signal 1 (Main arm) at x is back at danger.
    Replaced 2 (Calling-on arm).
    Pulled 2 (Calling-on arm).
       1  reversed  free    Main arm
       2  reversed  free    Calling-on arm
       3  normal    free    Crossover
    goods is at a, heading down.
    Signal 1 (Main arm) at a is back at danger.
    Signal 1 (Main arm) at x is back at danger.
    """)
}

test "a route holds both halves of a crossover" with scenarios {
  frame = """
    lever 1
    lever 2 Crossover
    track outside to a to b to c
    points 2 c to d or y
    points 2 x or c to y
    track outside to w to x
    track d to buffers
    track y to outside
    signal 1 stops down trains at a
    route down from a
    """
  moves = """
    place goods at a heading down
    pull 2, pull 1, advance goods
    replace 2
    place engine at w heading down
    advance engine
    replace 1
    run goods
    replace 2
    """
  expect run_session(frame, moves) == some_refused("""
    goods is at a, heading down.
    Pulled 2 (Crossover).
    Pulled 1.
    goods is at b, heading down, routed to y.
    Signal 1 at a is back at danger.
    Can't replace 2 (Crossover):
      goods is routed over the points at c.
      goods is routed over the points at y.
      To free it: advance goods, advance goods, advance goods
    engine is at w, heading down.
    engine is at x, heading down.
    Replaced 1.
    goods is at c, heading down, routed to y.
    goods is at y, heading down.
    goods has left.
    Replaced 2 (Crossover).
    """)
}

test "no move is made if a route has no signal" with scenarios {
  frame = """
    lever 1
    track outside to a to b to outside
    signal 1 stops down trains at a
    route up from a
    """
  expect run_session(frame, "pull 1\n")
    == bad_frame(4, "no signal above this line stops up trains at a")
}

const yard = """
  lever 1 Home
  lever 2 Yard points
  lever 3 Point lock
  lever 4 Starter
  track outside to approach to junction
  points 2 junction to main or yard
  track main to outside
  track yard to buffers
  signal 1 stops down trains at approach
  signal 4 stops down trains at main
  3 holds 2
  train at junction holds 3
  """

test "the message for an unknown statement lists route, in a frame that has none" with scenarios {
  expect run_session("{yard}\npath down from approach\n", "pull 1\n") == bad_frame(
    13,
    "expected lever, track, points, signal, route, train or a lever's number, but found \"path\"",
  )
}

test "a removed train's name can be used again, and is then listed last" with scenarios {
  moves = """
    place goods at approach heading down
    place mail at main heading down
    place engine at yard heading up
    remove goods
    place goods at approach heading up
    show
    """
  expect run_session(yard, moves) == all_made("""
    goods is at approach, heading down.
    mail is at main, heading down.
    engine is at yard, heading up.
    Removed goods.
    goods is at approach, heading up.
       1  normal    free    Home
       2  normal    free    Yard points
       3  normal    free    Point lock
       4  normal    free    Starter
    mail is at main, heading down.
    engine is at yard, heading up.
    goods is at approach, heading up.
    """)
}

test "a removed train frees the levers that nothing else holds" with scenarios {
  moves = """
    place goods at junction heading down
    pull 2
    pull 3
    remove goods
    pull 2, pull 3
    place mail at junction heading down
    remove mail
    replace 2
    """
  expect run_session(yard, moves) == some_refused("""
    goods is at junction, heading down.
    Can't pull 2 (Yard points):
      goods is standing on the points at junction.
      To free it: advance goods
    Can't pull 3 (Point lock):
      "train at junction holds 3" (line 12): goods is at junction.
      To free it: advance goods
    Removed goods.
    Pulled 2 (Yard points).
    Pulled 3 (Point lock).
    mail is at junction, heading down.
    Removed mail.
    Can't replace 2 (Yard points):
      "3 holds 2" (line 11): 3 (Point lock) is reversed.
      To free it: replace 3
    """)
}

test "a removed train's section is empty at once" with scenarios {
  moves = """
    place goods at main heading down
    place mail at approach heading down
    pull 1
    run mail
    REMOVE goods, advance mail
    """
  expect run_session(yard, moves) == all_made("""
    goods is at main, heading down.
    mail is at approach, heading down.
    Pulled 1 (Home).
    mail is at junction, heading down.
    mail stops: goods is at main.
    Removed goods.
    mail is at main, heading down.
    """)
}

test "only a train that's there can be removed" with scenarios {
  moves = """
    remove goods
    place goods at yard heading down
    remove Goods
    remove goods
    remove goods
    advance goods
    place mail at approach heading up
    advance mail
    remove mail
    """
  expect run_session(yard, moves) == some_refused("""
    Can't remove goods: there's no such train.
    goods is at yard, heading down.
    Can't remove Goods: there's no such train.
    Removed goods.
    Can't remove goods: there's no such train.
    Can't advance goods: there's no such train.
    mail is at approach, heading up.
    mail has left.
    Can't remove mail: there's no such train.
    """)
}

test "a signal that's back at danger stays so when its train is removed" with scenarios {
  moves = """
    place goods at approach heading down
    pull 2, pull 1
    run goods
    remove goods
    place mail at approach heading down
    advance mail
    show
    replace 1, pull 1
    run mail
    """
  expect run_session("{yard}\nroute down from approach", moves) == some_refused("""
    goods is at approach, heading down.
    Pulled 2 (Yard points).
    Pulled 1 (Home).
    goods is at junction, heading down, routed to yard.
    Signal 1 (Home) at approach is back at danger.
    goods is at yard, heading down.
    goods stops: it's at the buffers.
    Removed goods.
    mail is at approach, heading down.
    Can't advance mail: signal 1 (Home) is at danger.
       1  reversed  free    Home
       2  reversed  free    Yard points
       3  normal    free    Point lock
       4  normal    free    Starter
    mail is at approach, heading down.
    Signal 1 (Home) at approach is back at danger.
    Replaced 1 (Home).
    Pulled 1 (Home).
    mail is at junction, heading down, routed to yard.
    Signal 1 (Home) at approach is back at danger.
    mail is at yard, heading down.
    mail stops: it's at the buffers.
    """)
}

test "remove with no name is a mistake, and its line is skipped whole" with scenarios {
  moves = "place goods at yard heading down\nremove goods, remove\nturn goods\n"
  expect run_session(yard, moves) == CommandResult {
    exit_code: 2,
    stdout: "goods is at yard, heading down.\ngoods is at yard, heading up.\n",
    stderr: "standard input, line 2: expected a train's name, but the line ends\n",
  }
}

test "help lists remove after turn" with scenarios {
  expect run_session(yard, "help") == all_made("""
    pull 3                                 pull lever 3
    replace 3                              put it back to normal
    place goods at approach heading down   put a train named goods in an empty section
    advance goods                          move it into the next section
    run goods                              move it as far as it can go
    turn goods                             have it head the other way
    remove goods                           take it off the layout
    show                                   say how everything stands
    Put each move on a line of its own, or put commas between them.
    """)
}

test "no move is made if a label reads like a lock" with scenarios {
  (frame, moves) = each(
    ("lever 2 Points\nlever 1 locks 2\n", "pull 1, pull 2\n"),
    ("lever 1 Point lock\nlever 2 Down home, Released By lever 1\n", "pull 2\n"),
  )
  expect run_session(frame, moves) == bad_frame(
    2,
    "this label reads like a lock: give the lock a line of its own, such as \"1 locks 2\"",
  )
}

test "a label may have a lock's word or a number, and a comment may have both" with scenarios {
  frame = "lever 1 No 2 point locks  # holds 2\nlever 2 Point lock 3\n"
  answers = "Pulled 1 (No 2 point locks).\nPulled 2 (Point lock 3)."
  expect run_session(frame, "pull 1, pull 2") == all_made(answers)
}

test "a suggestion doesn't clear a signal for nothing" with scenarios {
  frame = """
    lever 1
    lever 2
    track outside to a to b to c to buffers
    signal 2 stops down trains at b
    train at b holds 1
    train at c holds 1
    """
  moves = "place goods at b heading down\npull 1"
  expect run_session(frame, moves) == some_refused("""
    goods is at b, heading down.
    Can't pull 1:
      "train at b holds 1" (line 5): goods is at b.
      To free it: turn goods, advance goods
    """)
}

test "spare levers don't hide a way to free a lever" with scenarios {
  size = each(2, 40, 180)
  frame = lever_lines(size) + """
    track outside to approach to platform to siding to buffers
    signal 2 stops up trains at siding
    2 released by 1
    train at approach holds 1
    train at platform holds 1
    train at siding holds 1
    """
  (pulling, pulled) = if size == 180 { ("pull 77\n", "Pulled 77.\n") } else { ("", "") }
  moves = "{pulling}place goods at platform heading down\npull 1"
  expect run_session(frame, moves) == some_refused("""
    {pulled}goods is at platform, heading down.
    Can't pull 1:
      "train at platform holds 1" (line {size + 5}): goods is at platform.
      To free it: turn goods, advance goods, advance goods
    """)
}

test "spare levers don't hide that nothing can free a lever" with scenarios {
  frame = lever_lines(40) + """
    1 locks 2
    1 released by 2
    track buffers to a to buffers
    train at a holds 11, 12 and 13
    """
  moves = "place goods at a heading up\npull 1"
  expect run_session(frame, moves) == some_refused("""
    goods is at a, heading up.
    Can't pull 1:
      "1 released by 2" (line 42): 2 is normal.
      No sequence of moves can free it.
    """)
}

test "a missing name doesn't swallow the next move" with scenarios {
  frame = "lever 1 Home\ntrack outside to a to outside\n"
  moves = "place show at a heading up\npull 1, remove, show\nrun , show\nshow\n"
  mistake = "expected a train's name, but found \",\""
  expect run_session(frame, moves) == CommandResult {
    exit_code: 2,
    stdout: "show is at a, heading up.\n   1  normal    free    Home\nshow is at a, heading up.\n",
    stderr: "standard input, line 2: {mistake}\nstandard input, line 3: {mistake}\n",
  }
}

test "a train may be named after a move, and have a comma after its name" with scenarios {
  moves = "place show at a, heading up, turn show, remove show,\n"
  answers = "show is at a, heading up.\nshow is at a, heading down.\nRemoved show."
  expect run_session("track outside to a to outside", moves) == all_made(answers)
}

test "a good line isn't blamed for a mistake in the points below it" with scenarios {
  frame = """
    lever 1
    track outside to a to b to outside
    track a to c to buffers
    points 1 a to b or c please
    """
  expect run_session(frame, "pull 1\n")
    == bad_frame(4, "expected nothing more, but found \"please\"")
}
