// Sessions about what a lever's label may say, and how it's shown.
import server/scenarios
import ../main { all_made, bad_frame, run_session }

test "no move is made if a label reads like a lock" with scenarios {
  (frame, moves) = each(
    ("lever 2 Points\nlever 1 locks 2\n", "pull 1, pull 2\n"),
    ("lever 1 Point lock\nlever 2 Down home, Released By lever 1\n", "pull 2\n"),
  )
  expect run_session(frame, moves) == bad_frame(
    2,
    "this label reads like a lock: give the lock a line of its own, such as \"1 locks 2\"",
  )
}

test "a label may have a lock's word or a number, and a comment may have both" with scenarios {
  frame = "lever 1 No 2 point locks  # holds 2\nlever 2 Point lock 3\n"
  answers = "Pulled 1 (No 2 point locks).\nPulled 2 (Point lock 3)."
  expect run_session(frame, "pull 1, pull 2") == all_made(answers)
}

test "a label can't control the terminal" with scenarios {
  expect run_session("lever 1 \u{1b}[2JHome", "pull 1").stdout == "Pulled 1 (\u{fffd}[2JHome).\n"
}

test "a tab in a label is shown as a space" with scenarios {
  expect run_session("lever\t1\tDown\thome", "pull 1").stdout == "Pulled 1 (Down home).\n"
}
