// Sessions about what's suggested when a lever is held.
import server/scenarios
import ../main { run_session, some_refused }
import ../sample_frames { lever_lines }

test "a suggestion doesn't clear a signal for nothing" with scenarios {
  frame = """
    lever 1
    lever 2
    track outside to a to b to c to buffers
    signal 2 stops down trains at b
    train at b holds 1
    train at c holds 1
    """
  moves = "place goods at b heading down\npull 1"
  expect run_session(frame, moves) == some_refused("""
    goods is at b, heading down.
    Can't pull 1:
      "train at b holds 1" (line 5): goods is at b.
      To free it: turn goods, advance goods
    """)
}

test "spare levers don't hide a way to free a lever" with scenarios {
  size = each(2, 40, 180)
  frame = lever_lines(size) + """
    track outside to approach to platform to siding to buffers
    signal 2 stops up trains at siding
    2 released by 1
    train at approach holds 1
    train at platform holds 1
    train at siding holds 1
    """
  (pulling, pulled) = if size == 180 { ("pull 77\n", "Pulled 77.\n") } else { ("", "") }
  moves = "{pulling}place goods at platform heading down\npull 1"
  expect run_session(frame, moves) == some_refused("""
    {pulled}goods is at platform, heading down.
    Can't pull 1:
      "train at platform holds 1" (line {size + 5}): goods is at platform.
      To free it: turn goods, advance goods, advance goods
    """)
}

test "spare levers don't hide that nothing can free a lever" with scenarios {
  frame = lever_lines(40) + """
    1 locks 2
    1 released by 2
    track buffers to a to buffers
    train at a holds 11, 12 and 13
    """
  moves = "place goods at a heading up\npull 1"
  expect run_session(frame, moves) == some_refused("""
    goods is at a, heading up.
    Can't pull 1:
      "1 released by 2" (line 42): 2 is normal.
      No sequence of moves can free it.
    """)
}

test "a lever that only remove can free gets no suggestion" with scenarios {
  frame = """
    lever 1
    track buffers to a to buffers
    train at a holds 1
    """
  moves = """
    place goods at a heading up
    pull 1
    run goods
    remove goods, pull 1
    """
  expect run_session(frame, moves) == some_refused("""
    goods is at a, heading up.
    Can't pull 1:
      "train at a holds 1" (line 3): goods is at a.
      A brief search found no way to free it.
    Can't run goods: it's at the buffers.
    Removed goods.
    Pulled 1.
    """)
}
