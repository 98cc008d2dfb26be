// Sessions in which trains are taken off the layout.
import server/scenarios
import ../main { all_made, run_session, some_refused }
import ../sample_frames { yard }

test "only a train that's there can be removed" with scenarios {
  moves = """
    remove goods
    place goods at yard heading down
    remove Goods
    remove goods
    remove goods
    advance goods
    place mail at approach heading up
    advance mail
    remove mail
    """
  expect run_session(yard, moves) == some_refused("""
    Can't remove goods: there's no such train.
    goods is at yard, heading down.
    Can't remove Goods: there's no such train.
    Removed goods.
    Can't remove goods: there's no such train.
    Can't advance goods: there's no such train.
    mail is at approach, heading up.
    mail has left.
    Can't remove mail: there's no such train.
    """)
}

test "a removed train's name can be used again, and is then listed last" with scenarios {
  moves = """
    place goods at approach heading down
    place mail at main heading down
    place engine at yard heading up
    remove goods
    place goods at approach heading up
    show
    """
  expect run_session(yard, moves) == all_made("""
    goods is at approach, heading down.
    mail is at main, heading down.
    engine is at yard, heading up.
    Removed goods.
    goods is at approach, heading up.
       1  normal    free    Home
       2  normal    free    Yard points
       3  normal    free    Point lock
       4  normal    free    Starter
    mail is at main, heading down.
    engine is at yard, heading up.
    goods is at approach, heading up.
    """)
}

test "a removed train frees the levers that nothing else holds" with scenarios {
  moves = """
    place goods at junction heading down
    pull 2
    pull 3
    remove goods
    pull 2, pull 3
    place mail at junction heading down
    remove mail
    replace 2
    """
  expect run_session(yard, moves) == some_refused("""
    goods is at junction, heading down.
    Can't pull 2 (Yard points):
      goods is standing on the points at junction.
      To free it: advance goods
    Can't pull 3 (Point lock):
      "train at junction holds 3" (line 12): goods is at junction.
      To free it: advance goods
    Removed goods.
    Pulled 2 (Yard points).
    Pulled 3 (Point lock).
    mail is at junction, heading down.
    Removed mail.
    Can't replace 2 (Yard points):
      "3 holds 2" (line 11): 3 (Point lock) is reversed.
      To free it: replace 3
    """)
}

test "a removed train's section is empty at once" with scenarios {
  moves = """
    place goods at main heading down
    place mail at approach heading down
    pull 1
    run mail
    REMOVE goods, advance mail
    """
  expect run_session(yard, moves) == all_made("""
    goods is at main, heading down.
    mail is at approach, heading down.
    Pulled 1 (Home).
    mail is at junction, heading down.
    mail stops: goods is at main.
    Removed goods.
    mail is at main, heading down.
    """)
}

test "a signal that's back at danger stays so when its train is removed" with scenarios {
  moves = """
    place goods at approach heading down
    pull 2, pull 1
    run goods
    remove goods
    place mail at approach heading down
    advance mail
    show
    replace 1, pull 1
    run mail
    """
  expect run_session("{yard}\nroute down from approach", moves) == some_refused("""
    goods is at approach, heading down.
    Pulled 2 (Yard points).
    Pulled 1 (Home).
    goods is at junction, heading down, routed to yard.
    Signal 1 (Home) at approach is back at danger.
    goods is at yard, heading down.
    goods stops: it's at the buffers.
    Removed goods.
    mail is at approach, heading down.
    Can't advance mail: signal 1 (Home) is at danger.
       1  reversed  free    Home
       2  reversed  free    Yard points
       3  normal    free    Point lock
       4  normal    free    Starter
    mail is at approach, heading down.
    Signal 1 (Home) at approach is back at danger.
    Replaced 1 (Home).
    Pulled 1 (Home).
    mail is at junction, heading down, routed to yard.
    Signal 1 (Home) at approach is back at danger.
    mail is at yard, heading down.
    mail stops: it's at the buffers.
    """)
}
