import ./frame_file
import ./sample_frames { busy_frame, merging }

// Makes the moves, and returns the answer to the last one.
fn last_answer(frame: Str, moves: Str) -> List<Text> {
  var practice = Practice(frame_file.parse(frame)), answer = List<Text>()
  for command in commands.parse_line(moves) { answer = practice.answer(command) }
  answer
}

const bolted_points = """
  lever 1 Home
  lever 2 Points
  lever 3 Bolt
  lever 4
  1 locks 2 when 4 normal
  1 released by 3 or 4
  3 holds 2 normal
  """

test "a refusal quotes every lock that holds the lever, and says how its other levers stand" {
  expect last_answer(bolted_points, "pull 2, pull 1") == [
    "Can't pull 1 (Home):",
    "  \"1 locks 2 when 4 normal\" (line 5): 2 (Points) is reversed, and 4 is normal.",
    "  \"1 released by 3 or 4\" (line 6): 3 (Bolt) is normal, and 4 is normal.",
    "  To free it: pull 4",
  ]
  expect last_answer(bolted_points, "pull 3, pull 2") == [
    "Can't pull 2 (Points):",
    "  \"3 holds 2 normal\" (line 7): 3 (Bolt) is reversed.",
    "  To free it: replace 3",
  ]
  expect last_answer(bolted_points, "replace 4") == ["Can't replace 4: it's already normal."]
}

test "show says how each lever stands, and whether it's free" {
  expect last_answer(bolted_points, "pull 3, show") == [
    "   1  normal    free    Home",
    "   2  normal    locked  Points",
    "   3  reversed  free    Bolt",
    "   4  normal    free",
  ]
}

const branch = """
  lever 1 Home
  lever 2 Yard points
  track outside to approach to stem
  points 2 stem to main or yard
  track main to outside
  track yard to buffers
  signal 1 stops down trains at approach
  """

const goods_arrives = "place goods at approach heading down"

test "a train runs until it leaves or something stops it" {
  expect last_answer(branch, "{goods_arrives}, pull 1, run goods")
    == ["goods is at stem, heading down.", "goods is at main, heading down.", "goods has left."]
  expect last_answer(branch, "{goods_arrives}, pull 1, pull 2, run goods") == [
    "goods is at stem, heading down.",
    "goods is at yard, heading down.",
    "goods stops: it's at the buffers.",
  ]
}

test "a train on a circle of track runs one lap" {
  expect last_answer("track a to b to a", "place toy at a heading up, run toy") == [
    "toy is at b, heading up.",
    "toy is at a, heading up.",
    "toy stops: it has come full circle.",
  ]
}

test "a train's refusal is explained" {
  expect last_answer(branch, "{goods_arrives}, run goods")
    == ["Can't run goods: signal 1 (Home) is at danger."]
  expect last_answer(branch, "place pilot at yard heading up, advance pilot")
    == ["Can't advance pilot: points 2 (Yard points) are set against it."]
  expect last_answer(branch, "{goods_arrives}, place pilot at approach heading up")
    == ["Can't place pilot: goods is at approach."]
  expect last_answer(branch, "{goods_arrives}, {goods_arrives}")
    == ["Can't place goods: there's already a train with that name."]
  expect last_answer(branch, "place pilot at shed heading up")
    == ["Can't place pilot: there's no section named shed."]
  verb = each("advance", "run", "turn", "remove")
  expect last_answer(branch, "{verb} ghost") == ["Can't {verb} ghost: there's no such train."]
}

test "show says where the trains are" {
  expect last_answer(branch, "{goods_arrives}, turn goods, show")[2..]
    == ["goods is at approach, heading up."]
}

test "a refusal names the train that holds the lever" {
  frame = branch + "\ntrain at main holds 1 normal when 2 normal\ntrain at stem holds 2"
  expect last_answer(frame, "place goods at main heading down, pull 1") == [
    "Can't pull 1 (Home):",
    "  \"train at main holds 1 normal when 2 normal\" (line 8): "
      + "goods is at main, and 2 (Yard points) is normal.",
    "  To free it: advance goods",
  ]
  expect last_answer(frame, "place goods at stem heading down, pull 2") == [
    "Can't pull 2 (Yard points):",
    "  \"train at stem holds 2\" (line 9): goods is at stem.",
    "  goods is standing on the points at stem.",
    "  To free it: advance goods",
  ]
  expect last_answer(
    frame,
    "place goods at main heading down, pull 2, pull 1, replace 2, replace 1",
  ) == ["Replaced 1 (Home)."]
}

test "a search that gives up doesn't say that there's no way" {
  frame = busy_frame(30, "1 released by 2\n1 locks 2")
  expect last_answer(frame, "pull 1").last() == "  A brief search found no way to free it."
}

test "help lists the moves" {
  expect last_answer(bolted_points, "help").join("\n") == commands.help
}

const mail_arrives = "place mail at main heading down"

test "a train is told of its signal, and then of the first obstacle along its route" {
  coach_waits = "place coach at platform heading up"
  (moves, reason) = each(
    ("pull 3, {coach_waits}", "signal 1 (Main starter) is at danger"),
    ("pull 3, {coach_waits}, pull 1", "points 3 (Junction) are set against it"),
    (
      "pull 3, place coach at junction heading up, pull 1",
      "points 3 (Junction) are set against it",
    ),
    ("pull 3, place coach at cutting heading up, pull 1", "coach is at cutting"),
    ("{coach_waits}, pull 1", "coach is at platform"),
    ("{coach_waits}, place van at bridge heading up, pull 1", "van is at bridge"),
  )
  expect last_answer(merging, "{mail_arrives}, {moves}, advance mail")
    == ["Can't advance mail: {reason}."]
}

test "a run stops where a route isn't clear" {
  frame = """
    lever 1
    track outside to a to b to c to d to outside
    signal 1 stops down trains at b
    route down from b
    """
  expect last_answer(
    frame,
    "place mail at a heading down, place van at d heading up, pull 1, run mail",
  ) == ["mail is at b, heading down.", "mail stops: van is at d."]
}

const mail_is_routed = "{mail_arrives}, pull 1, advance mail"

test "no other train may enter a held section, or be placed in it" {
  expect last_answer(merging, "{mail_is_routed}, place van at platform heading up")
    == ["Can't place van: platform is held for mail."]
  frame = """
    lever 1
    track outside to a to b to c to d to outside
    signal 1 stops down trains at a
    signal 1 stops down trains at c
    route down from a
    """
  moves = "place mail at a heading down, place van at d heading up, pull 1, advance mail"
  expect last_answer(frame, "{moves}, advance van") == ["Can't advance van: c is held for mail."]
}

test "a train can't turn until it has come to the end of its route" {
  expect last_answer(merging, "{mail_is_routed}, advance mail, advance mail, turn mail")
    == ["Can't turn mail: it's routed to platform."]
  expect last_answer(merging, "{mail_is_routed}, run mail, turn mail")
    == ["mail is at platform, heading up."]
}

test "a train can't be removed until it has come to the end of its route" {
  expect last_answer(merging, "{mail_is_routed}, remove mail")
    == ["Can't remove mail: it's routed to platform."]
  expect last_answer(merging, "{mail_is_routed}, remove mail, advance mail")
    == ["mail is at junction, heading down, routed to platform."]
  expect last_answer(merging, "{mail_is_routed}, run mail, remove mail") == ["Removed mail."]
}

test "removing a train leaves another's route held" {
  moves = "place van at branch heading down, {mail_is_routed}, remove van"
  expect last_answer(merging, "{moves}, place van at bridge heading up")
    == ["Can't place van: bridge is held for mail."]
}

test "a refusal gives locks, standing trains, and then routes by the order of placing" {
  frame = """
    lever 1
    lever 2
    track outside to a to b to c
    points 2 c to d or y
    points 2 x or c to y
    track outside to v to w to x
    track d to buffers
    track y to buffers
    signal 1 stops down trains at a
    signal 1 stops down trains at v
    route down from a
    route down from v
    1 holds 2
    """
  placing = "place van at v heading down, place mail at a heading down"
  expect last_answer(frame, "{placing}, pull 1, advance mail, advance van, pull 2")[..4] == [
    "Can't pull 2:",
    "  \"1 holds 2\" (line 13): 1 is reversed.",
    "  van is routed over the points at y.",
    "  mail is routed over the points at c.",
  ]
  expect last_answer(
    frame,
    "{placing}, pull 1, advance van, advance mail, advance mail, pull 2",
  )[2..4] == ["  mail is standing on the points at c.", "  van is routed over the points at y."]
}

test "a lever's other signals stay off, and it keeps its locking, when one goes back to danger" {
  frame = """
    lever 1
    lever 2
    track outside to a to outside
    track outside to b to outside
    signal 1 stops down trains at a
    signal 1 stops up trains at a
    signal 1 stops down trains at b
    route down from a
    route up from a
    route down from b
    1 locks 2
    """
  passed = "pull 1, place mail at a heading down, advance mail"
  expect last_answer(frame, "{passed}, place van at a heading down, advance van")
    == ["Can't advance van: signal 1 is at danger."]
  expect last_answer(frame, "{passed}, pull 2")[0] == "Can't pull 2:"
  (section, heading) = each(("a", "up"), ("b", "down"))
  expect last_answer(frame, "{passed}, place van at {section} heading {heading}, advance van")
    == ["van has left.", "Signal 1 at {section} is back at danger."]
}

test "a train at the buffers takes no route, so its signal stays off" {
  frame =
    "lever 1\ntrack outside to a to buffers\nsignal 1 stops down trains at a\nroute down from a"
  moves = "pull 1, place van at a heading down, advance van"
  expect last_answer(frame, moves) == ["Can't advance van: it's at the buffers."]
  expect last_answer(frame, "{moves}, show").last() == "van is at a, heading down."
}

test "a run round a circle stops after one lap, though it has taken a new route" {
  frame = "lever 1\ntrack a to b to c to a\nsignal 1 stops down trains at a\nroute down from a"
  moves = "place toy at a heading down, pull 1, advance toy, replace 1, pull 1, run toy"
  expect last_answer(frame, moves) == [
    "toy is at c, heading down, routed to a.",
    "toy is at a, heading down.",
    "toy is at b, heading down, routed to a.",
    "Signal 1 at a is back at danger.",
    "toy stops: it has come full circle.",
  ]
}
