// Sessions about what a train may be named, and moves that leave out its name.
import server/scenarios { CommandResult }
import ../main { all_made, run_session }
import ../sample_frames { yard }

const one_section = "lever 1\ntrack outside to a to outside\ntrain at a holds 1"

test "a train can't be given a name that can't be shown" with scenarios {
  left_arrow = "\u{1b}[D"
  expect run_session(one_section, "place god{left_arrow}s at a heading up") == CommandResult {
    exit_code: 2,
    stderr: "standard input, line 1: expected a train's name, but found \"god\\x1b[Ds\"\n",
  }
}

test "whatever a train is named, a suggestion can be pasted back in" (drawn: Char) with scenarios {
  odd = each(drawn, '\u{1b}', '\u{7f}', '\u{200f}')
  placing = "place g{odd}s at a heading up\n"
  refused = run_session(one_section, "{placing}pull 1")
  suggestion = refused.stdout.cut_text("To free it: ").1 else {
    expect odd.is_unsafe_to_print() or odd is ' ' | ',' | '#'
    expect refused.exit_code == 2
    return
  }

  expect run_session(one_section, "{placing}{suggestion}pull 1").exit_code == 0
}

test "a train may be named after a move, and have a comma after its name" with scenarios {
  moves = "place show at a, heading up, turn show, remove show,\n"
  answers = "show is at a, heading up.\nshow is at a, heading down.\nRemoved show."
  expect run_session("track outside to a to outside", moves) == all_made(answers)
}

test "remove with no name is a mistake, and its line is skipped whole" with scenarios {
  moves = "place goods at yard heading down\nremove goods, remove\nturn goods\n"
  expect run_session(yard, moves) == CommandResult {
    exit_code: 2,
    stdout: "goods is at yard, heading down.\ngoods is at yard, heading up.\n",
    stderr: "standard input, line 2: expected a train's name, but the line ends\n",
  }
}

test "a missing name doesn't swallow the next move" with scenarios {
  frame = "lever 1 Home\ntrack outside to a to outside\n"
  moves = "place show at a heading up\npull 1, remove, show\nrun , show\nshow\n"
  mistake = "expected a train's name, but found \",\""
  expect run_session(frame, moves) == CommandResult {
    exit_code: 2,
    stdout: "show is at a, heading up.\n   1  normal    free    Home\nshow is at a, heading up.\n",
    stderr: "standard input, line 2: {mistake}\nstandard input, line 3: {mistake}\n",
  }
}
