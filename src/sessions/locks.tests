// Sessions about what each kind of lock means.
import server/scenarios
import ../main { bad_frame, run_session, some_refused }
import ../sample_frames { lever_lines }

test "a conditional lock refuses whichever of its three levers is pulled last" with scenarios {
  frame = """
    lever 1 Home
    lever 2 Points
    lever 3 Gate
    1 locks 2 when 3 reversed
    """
  moves = """
    # Whichever is pulled last is refused.
    pull 1, pull 2, pull 3
    replace 1, pull 3, pull 1
    replace 2, pull 1, pull 2
    """
  expect run_session(frame, moves, from_file: true) == some_refused("""
    Pulled 1 (Home).
    Pulled 2 (Points).
    Can't pull 3 (Gate):
      "1 locks 2 when 3 reversed" (line 4): 1 (Home) is reversed, and 2 (Points) is reversed.
      To free it: replace 1
    Replaced 1 (Home).
    Pulled 3 (Gate).
    Can't pull 1 (Home):
      "1 locks 2 when 3 reversed" (line 4): 2 (Points) is reversed, and 3 (Gate) is reversed.
      To free it: replace 2
    Replaced 2 (Points).
    Pulled 1 (Home).
    Can't pull 2 (Points):
      "1 locks 2 when 3 reversed" (line 4): 1 (Home) is reversed, and 3 (Gate) is reversed.
      To free it: replace 1
    """)
}

test "a lever needs each of its releases, or any one of a choice" with scenarios {
  frame = """
    lever 1 Home
    lever 2 Points
    lever 3 Bolt
    lever 4 Key
    lever 5 Distant
    lever 6 Spare
    1 released by 2 and 3
    3 holds 2
    5 released by 1 or 4
    """
  moves = """
    pull 6, pull 3, pull 1
    replace 3, pull 2, pull 3
    pull 1, pull 5, replace 1
    pull 4, replace 1
    """
  expect run_session(frame, moves) == some_refused("""
    Pulled 6 (Spare).
    Pulled 3 (Bolt).
    Can't pull 1 (Home):
      "1 released by 2" (line 7): 2 (Points) is normal.
      To free it: replace 3, pull 2, pull 3
    Replaced 3 (Bolt).
    Pulled 2 (Points).
    Pulled 3 (Bolt).
    Pulled 1 (Home).
    Pulled 5 (Distant).
    Can't replace 1 (Home):
      "5 released by 1 or 4" (line 9): 5 (Distant) is reversed, and 4 (Key) is normal.
      To free it: replace 5
    Pulled 4 (Key).
    Replaced 1 (Home).
    """)
}

test "no move is made if only some of a list of held levers have a position" with scenarios {
  (lines, moves, line_number) = each(
    ("1 holds 2 and 3 normal\n", "pull 2, pull 3, pull 1\nreplace 3\nreplace 2\n", 4),
    ("1 holds 2 normal and 3\n", "pull 1\n", 4),
    ("lever 4\n1 holds 2 normal, 3 and 4 reversed\n", "pull 1\n", 5),
    (
      "lever 4\ntrack outside to a to outside\ntrain at a holds 1, 2, 3 reversed when 4 normal\n",
      "show\n",
      6,
    ),
  )
  expect run_session(lever_lines(3) + lines, moves)
    == bad_frame(line_number, "give every lever in the list a position, or use separate lines")
}

test "a list can hold each of its levers normal" with scenarios {
  frame = lever_lines(3) + "1 holds 2 normal and 3 normal\n"
  moves = "pull 2, pull 3, pull 1\nreplace 3\nreplace 2\npull 2\n"
  expect run_session(frame, moves) == some_refused("""
    Pulled 2.
    Pulled 3.
    Pulled 1.
    Replaced 3.
    Replaced 2.
    Can't pull 2:
      "1 holds 2 normal" (line 4): 1 is reversed.
      To free it: replace 1
    """)
}

test "a position after \"when\" belongs to the condition, and not to the list" with scenarios {
  frame = lever_lines(3) + "lever 4\n1 holds 2 and 3 when 4 normal\n"
  moves = "pull 3, pull 1\nreplace 3\npull 4\npull 2, replace 3\n"
  expect run_session(frame, moves) == some_refused("""
    Pulled 3.
    Pulled 1.
    Can't replace 3:
      "1 holds 3 when 4 normal" (line 5): 1 is reversed, and 4 is normal.
      To free it: replace 1
    Pulled 4.
    Pulled 2.
    Replaced 3.
    """)
}

test "the positions in a list may differ, and another line may give none" with scenarios {
  frame = lever_lines(3)
    + "track outside to a to outside\ntrain at a holds 1 normal, 2 reversed\ntrain at a holds 3\n"
  moves = "place goods at a heading down\npull 2\nreplace 2\npull 1\npull 3\n"
  expect run_session(frame, moves) == some_refused("""
    goods is at a, heading down.
    Pulled 2.
    Can't replace 2:
      "train at a holds 2 reversed" (line 5): goods is at a.
      To free it: advance goods
    Can't pull 1:
      "train at a holds 1 normal" (line 5): goods is at a.
      To free it: advance goods
    Can't pull 3:
      "train at a holds 3" (line 6): goods is at a.
      To free it: advance goods
    """)
}
