// These tests run the real main on a simulated machine.
import server/scenarios { CommandResult, becomes_true, run_command, start_command, write_file }

const small_frame = """
  lever 1 Home
  lever 2 Points
  lever 3
  1 locks 2 when 3 normal
  """

fn with_tool(scene: fn()) {
  files = [
    ("box", small_frame),
    ("moves", "pull 1\nreplace 1\n"),
    ("bad", "lever 1\n1 locks 2\nlever one\n"),
    ("odd", "lever 1 \u{1b}[2JHome"),
    ("columns", "lever\t1\tDown\thome"),
    ("line", "lever 1\ntrack outside to a to outside\ntrain at a holds 1"),
  ]
  scenarios.run(main, autostart: false, files: files.map(x => (x.0, x.1.bytes)), scene)
}

test "moves come from a file or from standard input" with scenarios {
  with_tool(() => {
    done = CommandResult { stdout: "Pulled 1 (Home).\nReplaced 1 (Home).\n" }
    expect run_command("box moves") == done
    expect run_command("box", input: "# Practice\n\npull 1, replace 1") == done
    expect run_command("box", input: "") == CommandResult {}
  })
}

test "practice goes on after a refusal, and ends with 1" with scenarios {
  with_tool(() => {
    expect run_command("box", input: "pull 9\npull 3\n")
      == CommandResult { exit_code: 1, stdout: "Can't pull 9: there's no such lever.\nPulled 3.\n" }
  })
}

test "a mistyped line is skipped whole, and practice ends with 2" with scenarios {
  with_tool(() => {
    expect run_command("box", input: "pull 1, yank 2\npull 2\n") == CommandResult {
      exit_code: 2,
      stdout: "Pulled 2 (Points).\n",
      stderr: "standard input, line 1: expected a move (\"help\" lists them), but found \"yank\"\n",
    }
  })
}

test "a mistake outweighs a refusal, and the moves after a refusal on its line are made"
    with scenarios {
  with_tool(() => {
    ended = run_command("box", input: "pull 9, pull 3\nyank 2\n")
    expect ended.exit_code == 2
      and ended.stdout == "Can't pull 9: there's no such lever.\nPulled 3.\n"
  })
}

test "no move is made on a frame that's missing or has mistakes" with scenarios {
  with_tool(() => {
    expect run_command("x moves")
      == CommandResult { exit_code: 2, stderr: "lever-frame: \"x\": no such file or folder\n" }
    expect run_command("bad moves") == CommandResult {
      exit_code: 2,
      stderr: "bad, line 2: there's no \"lever 2\" line above this one\n"
        + "bad, line 3: expected a lever's number, but found \"one\"\n",
    }
  })
}

fn run_frame(frame: Str, moves: Str) -> CommandResult {
  write_file("box.frame", frame)
  run_command("box.frame", input: moves)
}

const three_levers = "lever 1\nlever 2\nlever 3\n"

test "no move is made if only some of a list of held levers have a position" with scenarios {
  (lines, moves, line_number) = each(
    ("1 holds 2 and 3 normal\n", "pull 2, pull 3, pull 1\nreplace 3\nreplace 2\n", 4),
    ("1 holds 2 normal and 3\n", "pull 1\n", 4),
    ("lever 4\n1 holds 2 normal, 3 and 4 reversed\n", "pull 1\n", 5),
    (
      "lever 4\ntrack outside to a to outside\ntrain at a holds 1, 2, 3 reversed when 4 normal\n",
      "show\n",
      6,
    ),
  )
  with_tool(() => {
    expect run_frame(three_levers + lines, moves) == CommandResult {
      exit_code: 2,
      stderr: "box.frame, line {line_number}: "
        + "give every lever in the list a position, or use separate lines\n",
    }
  })
}

test "a list can hold each of its levers normal" with scenarios {
  frame = three_levers + "1 holds 2 normal and 3 normal\n"
  moves = "pull 2, pull 3, pull 1\nreplace 3\nreplace 2\npull 2\n"
  with_tool(() => {
    expect run_frame(frame, moves) == CommandResult {
      exit_code: 1,
      stdout: "Pulled 2.\nPulled 3.\nPulled 1.\nReplaced 3.\nReplaced 2.\nCan't pull 2:\n"
        + "  \"1 holds 2 normal\" (line 4): 1 is reversed.\n  To free it: replace 1\n",
    }
  })
}

test "a position after \"when\" belongs to the condition, and not to the list" with scenarios {
  frame = three_levers + "lever 4\n1 holds 2 and 3 when 4 normal\n"
  moves = "pull 3, pull 1\nreplace 3\npull 4\npull 2, replace 3\n"
  with_tool(() => {
    expect run_frame(frame, moves) == CommandResult {
      exit_code: 1,
      stdout: "Pulled 3.\nPulled 1.\nCan't replace 3:\n"
        + "  \"1 holds 3 when 4 normal\" (line 5): 1 is reversed, and 4 is normal.\n"
        + "  To free it: replace 1\nPulled 4.\nPulled 2.\nReplaced 3.\n",
    }
  })
}

test "the positions in a list may differ, and another line may give none" with scenarios {
  frame = three_levers
    + "track outside to a to outside\ntrain at a holds 1 normal, 2 reversed\ntrain at a holds 3\n"
  moves = "place goods at a heading down\npull 2\nreplace 2\npull 1\npull 3\n"
  ending = "goods is at a.\n  To free it: advance goods\n"
  with_tool(() => {
    expect run_frame(frame, moves) == CommandResult {
      exit_code: 1,
      stdout: "goods is at a, heading down.\nPulled 2.\n"
        + "Can't replace 2:\n  \"train at a holds 2 reversed\" (line 5): {ending}"
        + "Can't pull 1:\n  \"train at a holds 1 normal\" (line 5): {ending}"
        + "Can't pull 3:\n  \"train at a holds 3\" (line 6): {ending}",
    }
  })
}

test "a label can't control the terminal" with scenarios {
  with_tool(() => {
    expect run_command("odd", input: "pull 1").stdout == "Pulled 1 (\u{fffd}[2JHome).\n"
  })
}

test "a tab in a label is shown as a space" with scenarios {
  with_tool(() => {
    expect run_command("columns", input: "pull 1").stdout == "Pulled 1 (Down home).\n"
  })
}

test "a mistake that's quoted can't hide what's printed after it" with scenarios {
  with_tool(() => {
    expect run_command("box", input: "pull \u{1b}[8m").stderr
      == "standard input, line 1: expected a lever's number, but found \"\\x1b[8m\"\n"
  })
}

test "a train can't be given a name that can't be shown" with scenarios {
  with_tool(() => {
    left_arrow = "\u{1b}[D"
    expect run_command("line", input: "place god{left_arrow}s at a heading up") == CommandResult {
      exit_code: 2,
      stderr: "standard input, line 1: expected a train's name, but found \"god\\x1b[Ds\"\n",
    }
  })
}

test "whatever a train is named, a suggestion can be pasted back in" (drawn: Char) with scenarios {
  odd = each(drawn, '\u{1b}', '\u{7f}', '\u{200f}')
  with_tool(() => {
    placing = "place g{odd}s at a heading up\n"
    refused = run_command("line", input: "{placing}pull 1")
    suggestion = refused.stdout.cut_text("To free it: ").1 else {
      expect odd.is_unsafe_to_print() or odd is ' ' | ',' | '#'
      expect refused.exit_code == 2
      return
    }

    expect run_command("line", input: "{placing}{suggestion}pull 1").exit_code == 0
  })
}

test "at a terminal, each move is answered as it's typed" with scenarios {
  with_tool(() => {
    process = start_command("box", has_terminal: true)
    expect becomes_true(1s, () => process.terminal_output().ends_with("> "))
    process.type_text("pull 1\n")
    expect becomes_true(1s, () => process.terminal_output().contains("Pulled 1 (Home)."))
  })
}

test "a reader that goes away ends the tool with 141" with scenarios {
  with_tool(() => {
    process = start_command("box moves")
    process.close_output()
    expect process.wait_for_exit(1m) == 141
  })
}

const ashcombe: [u8] = embed "../examples/ashcombe.frame"
const crossing: [u8] = embed "../examples/crossing.moves"
const crossing_output: [u8] = embed "../examples/crossing.out"

test "two trains cross at Ashcombe" with scenarios {
  scenarios.run(main, autostart: false, files: [("box", ashcombe), ("moves", crossing)], () => {
    expect run_command("box moves")
      == CommandResult { exit_code: 1, stdout: crossing_output.utf8_lossy() }
  })
}

test "a tab does for a space anywhere in a frame or a move" with scenarios {
  (box, moves) = (ashcombe.replace(" ", "\t"), crossing.replace(" ", "\t"))
  scenarios.run(main, autostart: false, files: [("box", box[..]), ("moves", moves[..])], () => {
    expect run_command("box moves")
      == CommandResult { exit_code: 1, stdout: crossing_output.utf8_lossy() }
  })
}

test "a line that ends in a bare CR doesn't swallow the lines after it" with scenarios {
  files = [("box", "lever 1 Home\rlever 2\r1 locks 2\r"), ("moves", "# Practice\rpull 2\rpull 1\r")]
  scenarios.run(main, autostart: false, files: files.map(x => (x.0, x.1.bytes)), () => {
    expect run_command("box moves") == CommandResult {
      exit_code: 1,
      stdout: "Pulled 2.\nCan't pull 1 (Home):\n  \"1 locks 2\" (line 3): 2 is reversed.\n"
        + "  To free it: replace 2\n",
    }
  })
}

// Whatever an editor may show as the end of a line.
table LineBreak       | chars: Str {
  lf                  | "\n"
  cr_lf               | "\r\n"
  cr                  | "\r"
  vertical_tab        | "\u{b}"
  form_feed           | "\u{c}"
  next_line           | "\u{85}"
  line_separator      | "\u{2028}"
  paragraph_separator | "\u{2029}"
}

type LineBreaks = List<LineBreak> where it.size > 0

// Uses the breaks in turn. A blank line gets a space, so that a CR and an LF can't run together.
fn with_breaks(file: [u8], breaks: LineBreaks) -> List<u8> {
  var text = ""
  for index, line in file.utf8_lossy().lines() {
    text.add(line.pad_end(1) + breaks[index % breaks.size].chars)
  }

  text.into_bytes()
}

test "every line is read and counted, however it ends" (breaks: LineBreaks) with scenarios {
  files = [
    ("box", with_breaks(ashcombe, breaks)),
    ("moves", with_breaks(concat([crossing, "pull\n"]), breaks)),
  ]
  scenarios.run(main, autostart: false, files: files.map(x => (x.0, x.1[..])), () => {
    expect run_command("box moves") == CommandResult {
      exit_code: 2,
      stdout: crossing_output.utf8_lossy(),
      stderr: "moves, line 24: expected a lever's number, but the line ends\n",
    }
  })
}
