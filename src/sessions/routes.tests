// Sessions about route locking.
import server/scenarios
import ../main { all_made, run_session, some_refused }
import ../sample_frames { ashcombe, merging }

const loop_and_yard = """
  lever 1 Home
  lever 2 Junction
  lever 3 Yard points
  lever 4 Starter
  track outside to approach to bridge
  points 2 bridge to main or neck
  points 3 neck to loop or yard
  track main to outside
  track loop to far to outside
  track yard to buffers
  signal 1 stops down trains at approach
  signal 4 stops down trains at loop
  route down from approach
  """

test "points come free behind a routed train, one section at a time" with scenarios {
  moves = """
    place goods at approach heading down
    pull 2, pull 1
    advance goods
    replace 1
    pull 3
    turn goods
    show
    advance goods
    replace 2
    advance goods
    pull 3
    turn goods
    """
  expect run_session(loop_and_yard, moves) == some_refused("""
    goods is at approach, heading down.
    Pulled 2 (Junction).
    Pulled 1 (Home).
    goods is at bridge, heading down, routed to loop.
    Signal 1 (Home) at approach is back at danger.
    Replaced 1 (Home).
    Can't pull 3 (Yard points):
      goods is routed over the points at neck.
      To free it: advance goods, advance goods
    Can't turn goods: it's routed to loop.
       1  normal    free    Home
       2  reversed  locked  Junction
       3  normal    locked  Yard points
       4  normal    free    Starter
    goods is at bridge, heading down, routed to loop.
    goods is at neck, heading down, routed to loop.
    Replaced 2 (Junction).
    goods is at loop, heading down.
    Pulled 3 (Yard points).
    goods is at loop, heading up.
    """)
}

test "a second train needs a fresh pull" with scenarios {
  moves = """
    place goods at approach heading down
    pull 2, pull 1, pull 4
    run goods
    place mail at approach heading down
    advance mail
    pull 1
    show
    replace 1, pull 1
    run mail
    """
  expect run_session("{loop_and_yard}\nroute down from loop", moves) == some_refused("""
    goods is at approach, heading down.
    Pulled 2 (Junction).
    Pulled 1 (Home).
    Pulled 4 (Starter).
    goods is at bridge, heading down, routed to loop.
    Signal 1 (Home) at approach is back at danger.
    goods is at neck, heading down, routed to loop.
    goods is at loop, heading down.
    goods is at far, heading down.
    Signal 4 (Starter) at loop is back at danger.
    goods has left.
    mail is at approach, heading down.
    Can't advance mail: signal 1 (Home) is at danger.
    Can't pull 1 (Home): it's already reversed.
       1  reversed  free    Home
       2  reversed  free    Junction
       3  normal    free    Yard points
       4  reversed  free    Starter
    mail is at approach, heading down.
    Signal 1 (Home) at approach is back at danger.
    Signal 4 (Starter) at loop is back at danger.
    Replaced 1 (Home).
    Pulled 1 (Home).
    mail is at bridge, heading down, routed to loop.
    Signal 1 (Home) at approach is back at danger.
    mail is at neck, heading down, routed to loop.
    mail is at loop, heading down.
    mail stops: signal 4 (Starter) is at danger.
    """)
}

test "a train only passes if its whole route is clear" with scenarios {
  moves = """
    place mail at main heading down
    place coach at platform heading up
    pull 3
    advance mail
    pull 1
    advance mail
    replace 3
    run mail
    advance coach, advance coach
    pull 3
    run mail
    """
  expect run_session(merging, moves) == some_refused("""
    mail is at main, heading down.
    coach is at platform, heading up.
    Pulled 3 (Junction).
    Can't advance mail: signal 1 (Main starter) is at danger.
    Pulled 1 (Main starter).
    Can't advance mail: points 3 (Junction) are set against it.
    Replaced 3 (Junction).
    Can't run mail: coach is at platform.
    coach is at bridge, heading up.
    coach is at junction, heading up.
    Can't pull 3 (Junction):
      coach is standing on the points at junction.
      To free it: advance coach
    Can't run mail: coach is at junction.
    """)
}

test "a held section takes no other train, and doesn't count for a track circuit" with scenarios {
  moves = """
    place mail at main heading down
    place goods at branch heading down
    pull 1, advance mail
    place coach at bridge heading up
    pull 2
    pull 3
    run mail
    """
  expect run_session("{merging}\ntrain at platform holds 2", moves) == some_refused("""
    mail is at main, heading down.
    goods is at branch, heading down.
    Pulled 1 (Main starter).
    mail is at cutting, heading down, routed to platform.
    Signal 1 (Main starter) at main is back at danger.
    Can't place coach: bridge is held for mail.
    Pulled 2 (Branch starter).
    Can't pull 3 (Junction):
      mail is routed over the points at junction.
      To free it: advance mail, advance mail
    mail is at junction, heading down, routed to platform.
    mail is at bridge, heading down, routed to platform.
    mail is at platform, heading down.
    mail stops: it's at the buffers.
    """)
}

test "two trains aren't routed toward each other" with scenarios {
  frame = """
    lever 1 Down starter
    lever 2 Up starter
    track outside to a to b to c to d to e to outside
    signal 1 stops down trains at a
    signal 1 stops down trains at d
    signal 2 stops up trains at e
    route down from a
    route up from e
    """
  moves = """
    place goods at a heading down
    place mail at e heading up
    pull 1, pull 2
    advance goods
    advance mail
    advance goods, advance goods
    advance mail
    turn mail, advance mail
    run goods
    """
  expect run_session(frame, moves) == some_refused("""
    goods is at a, heading down.
    mail is at e, heading up.
    Pulled 1 (Down starter).
    Pulled 2 (Up starter).
    goods is at b, heading down, routed to d.
    Signal 1 (Down starter) at a is back at danger.
    Can't advance mail: d is held for goods.
    goods is at c, heading down, routed to d.
    goods is at d, heading down.
    Can't advance mail: goods is at d.
    mail is at e, heading down.
    mail has left.
    goods is at e, heading down.
    goods has left.
    """)
}

test "a route may go round a circle, or be empty" with scenarios {
  frame = """
    lever 1 Main arm
    lever 2 Calling-on arm
    lever 3 Crossover
    track a to b
    points 3 b to c or y
    points 3 x or b to y
    track outside to x
    track y to outside
    track c to a
    signal 2 stops down trains at a
    signal 1 stops down trains at a
    signal 1 stops up trains at x
    route down from a
    route up from x
    route down from a
    """
  moves = """
    place goods at a heading down
    pull 1, pull 2
    run goods
    advance goods
    place engine at x heading up
    advance engine
    replace 2, pull 2
    show
    """
  expect run_session(frame, moves) == some_refused("""
    goods is at a, heading down.
    Pulled 1 (Main arm).
    Pulled 2 (Calling-on arm).
    goods is at b, heading down, routed to a.
    Signal 2 (Calling-on arm) at a is back at danger.
    Signal 1 (Main arm) at a is back at danger.
    goods is at c, heading down, routed to a.
    goods is at a, heading down.
    goods stops: it has come full circle.
    Can't advance goods: signals 2 (Calling-on arm) and 1 (Main arm) are at danger.
    engine is at x, heading up.
    engine has left.
    Signal 1 (Main arm) at x is back at danger.
    Replaced 2 (Calling-on arm).
    Pulled 2 (Calling-on arm).
       1  reversed  free    Main arm
       2  reversed  free    Calling-on arm
       3  normal    free    Crossover
    goods is at a, heading down.
    Signal 1 (Main arm) at a is back at danger.
    Signal 1 (Main arm) at x is back at danger.
    """)
}

test "a route holds both halves of a crossover" with scenarios {
  frame = """
    lever 1
    lever 2 Crossover
    track outside to a to b to c
    points 2 c to d or y
    points 2 x or c to y
    track outside to w to x
    track d to buffers
    track y to outside
    signal 1 stops down trains at a
    route down from a
    """
  moves = """
    place goods at a heading down
    pull 2, pull 1, advance goods
    replace 2
    place engine at w heading down
    advance engine
    replace 1
    run goods
    replace 2
    """
  expect run_session(frame, moves) == some_refused("""
    goods is at a, heading down.
    Pulled 2 (Crossover).
    Pulled 1.
    goods is at b, heading down, routed to y.
    Signal 1 at a is back at danger.
    Can't replace 2 (Crossover):
      goods is routed over the points at c.
      goods is routed over the points at y.
      To free it: advance goods, advance goods, advance goods
    engine is at w, heading down.
    engine is at x, heading down.
    Replaced 1.
    goods is at c, heading down, routed to y.
    goods is at y, heading down.
    goods has left.
    Replaced 2 (Crossover).
    """)
}

test "a route line covers a signal that's written below it" with scenarios {
  frame = """
    lever 1 Home
    lever 2 Calling-on arm
    track outside to a to b to c to buffers
    signal 1 stops down trains at a
    route down from a
    signal 2 stops down trains at a
    """
  moves = """
    place goods at a heading down
    pull 2, advance goods
    remove goods
    advance goods, remove goods
    """
  expect run_session(frame, moves) == some_refused("""
    goods is at a, heading down.
    Pulled 2 (Calling-on arm).
    goods is at b, heading down, routed to c.
    Signal 2 (Calling-on arm) at a is back at danger.
    Can't remove goods: it's routed to c.
    goods is at c, heading down.
    Removed goods.
    """)
}

test "a signal without route locking stays off for a second train" with scenarios {
  frame = """
    lever 1 Starter
    track outside to a to b to outside
    signal 1 stops down trains at a
    """
  moves = """
    pull 1
    place goods at a heading down, run goods
    place mail at a heading down, run mail
    """
  expect run_session(frame, moves) == all_made("""
    Pulled 1 (Starter).
    goods is at a, heading down.
    goods is at b, heading down.
    goods has left.
    mail is at a, heading down.
    mail is at b, heading down.
    mail has left.
    """)
}

test "README.md's example of a route runs as it's shown" with scenarios {
  moves = """
    place passenger at cutting heading up
    pull 8, pull 9, pull 12
    advance passenger
    replace 12, pull 6
    """
  expect run_session(ashcombe, moves) == some_refused("""
    passenger is at cutting, heading up.
    Pulled 8 (East points).
    Pulled 9 (East point lock).
    Pulled 12 (Up home).
    passenger is at east, heading up, routed to loop.
    Signal 12 (Up home) at cutting is back at danger.
    Replaced 12 (Up home).
    Can't pull 6 (Yard points):
      passenger is routed over the points at neck.
      To free it: advance passenger, advance passenger
    """)
}
