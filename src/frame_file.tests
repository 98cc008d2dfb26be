import random
import ./model_track
import ./sample_frames { lever_lines }

// Most of these tests' lines follow those of levers 1 to 4, and so begin at line 5.
fn frame_with(lines: Str) -> Frame { parse(lever_lines(4) + lines) }

fn rules_of(line: Str) -> List<Rule> { frame_with(line).locks.map(lock => lock.rule) }

fn mistake_in(lines: Str) -> Text {
  _ = frame_with(lines) catch bad { return bad.mistakes[0].message }
  "no mistake"
}

test "a lever's label is the rest of its line" {
  frame = parse("\u{feff}# Ashcombe\r\n\r\nlever 7 Down home, main  # tall post\r\nLever 2")
  expect frame.labels == Map.of_pairs<Lever, Text>([(7, "Down home, main"), (2, "")])
}

test "a list makes a lock for each lever, unless it's a choice" {
  expect rules_of("1 locks 2, 3 and 4") == [:locks(1, 2), :locks(1, 3), :locks(1, 4)]
  expect rules_of("1 released by 2, 3") == [:released_by(1, [2]), :released_by(1, [3])]
  expect rules_of("1 released by 2, 3 or 4") == [:released_by(1, [2, 3, 4])]
  expect rules_of("1 holds 2, 3 and 4")
    == [:holds(1, 2, none), :holds(1, 3, none), :holds(1, 4, none)]
  expect rules_of("1 holds 3 normal and 4 reversed")
    == [:holds(1, 3, Position.normal), :holds(1, 4, Position.reversed)]
}

test "a choice and a list aren't run together into one choice" {
  expect mistake_in("1 released by 2 or 3, 4") == "put \"and\" and \"or\" on separate lines"
}

// "2, 3 or 4" is a choice of three, but a comma that comes after an "or" starts another
// requirement.
test "a list of releases means all of them or any of them, and is a mistake if it has both" {
  var line = "1 released by 2", releases: List<Lever> = [2], needs_both = false, is_choice = false
  for lever in 3..=each(3..=5) {
    joint = each(" ", ", ", " and ", ", and ", " or ", ", or ")
    line.add("{joint}{lever}")
    releases.push(lever)
    if joint.contains("or") {
      is_choice = true
    } else if joint.contains("and") or is_choice {
      needs_both = true
    }
  }

  text = "lever 5\n{line}"
  if is_choice and needs_both {
    expect mistake_in(text) == "put \"and\" and \"or\" on separate lines"
  } else if is_choice {
    expect rules_of(text) == [:released_by(1, releases)]
  } else {
    expect rules_of(text) == releases.map(release => Rule.released_by(1, [release]))
  }
}

// Leaves out the line numbers.
fn locking_of(lines: Str) -> List<(Rule, List<Setting>)> {
  frame_with(lines).locks.map(lock => (lock.rule, lock.conditions))
}

test "a list of held levers means a line for each, and is a mistake if only some have a position" {
  holder = each("1", "train at a")
  conditions = each("", " when 6 normal")
  positions = List.filled_by(each(1..=4), _ => each("", " normal", " reversed"))
  preamble: Text = "lever 5\nlever 6\ntrack outside to a to outside\n"
  var as_list = "{preamble}{holder} holds ", as_lines = preamble
  for index, position in positions {
    held = "{index + 2}{position}"
    if index > 0 { as_list.add(each(" ", ", ", " and ", ", and ")) }
    as_list.add(held)
    as_lines.add("{holder} holds {held}{conditions}\n")
  }

  as_list.add(conditions)
  if positions.has("") and positions.any(position => position != "") {
    expect mistake_in(as_list) == "give every lever in the list a position, or use separate lines"
  } else {
    expect locking_of(as_list) == locking_of(as_lines)
  }
}

test "conditions go on every lock of their line" {
  conditions: List<Setting> = [
    Setting { lever: 3, position: :reversed },
    Setting { lever: 4, position: :normal },
  ]
  expect frame_with("lever 5\n1 locks 2, 5 when 3 reversed and 4 normal").locks == [
    Lock { line: 6, rule: :locks(1, 2), conditions },
    Lock { line: 6, rule: :locks(1, 5), conditions },
  ]
}

test "conditions may be a list with commas" {
  expect frame_with("1 locks 2 when 3 reversed, 4 normal").locks
    == frame_with("1 locks 2 when 3 reversed and 4 normal").locks
}

test "a mistake in a lever or a lock is explained" {
  expect mistake_in("lever 1 Again") == "there's already a lever 1"
  expect mistake_in("1 locks 9") == "there's no \"lever 9\" line above this one"
  expect mistake_in("1 locks 2 and") == "expected a lever's number, but the line ends"
  expect mistake_in("1 locks 2 if 3") == "expected nothing more, but found \"if\""
  expect mistake_in("1 locks 2 or 3") == "\"or\" only goes with \"released by\""
  expect mistake_in("1 released 2") == "expected \"by\", but found \"2\""
  expect mistake_in("1 released by 2 and 3 or 4") == "put \"and\" and \"or\" on separate lines"
  expect mistake_in("1 locks 2 when 3") == "expected \"normal\" or \"reversed\", but the line ends"
  expect mistake_in("1 holds 2, 3 normal and 4 reversed")
    == "give every lever in the list a position, or use separate lines"
  expect mistake_in("1 locks 1") == "this lock names 1 twice"
  expect mistake_in("1 holds 2 when 3 normal and 3 reversed") == "this lock names 3 twice"
}

test "every line with a mistake is reported" {
  expect parse("lever 1\nleaver 2\n\n1 jams 1") fails BadFrame {
    mistakes: [LineMistake { line: 2, .. }, LineMistake { line: 4, .. }],
  }
}

test "track and points are written in the down direction" {
  track = frame_with("""
    track outside to approach to west
    points 2 west to main or loop
    points 3 main or loop to east
    track east to buffers
    signal 1 stops down trains at approach
    """).track
  expect track.up_ends == Map.of_pairs<Text, End>([
    ("approach", :outside),
    ("west", :plain("approach")),
    ("main", :plain("west")),
    ("loop", :plain("west")),
    ("east", :points(Points { lever: 3, normal: "main", reversed: "loop" })),
  ])
  expect track.down_ends == Map.of_pairs<Text, End>([
    ("approach", :plain("west")),
    ("west", :points(Points { lever: 2, normal: "main", reversed: "loop" })),
    ("main", :plain("east")),
    ("loop", :plain("east")),
    ("east", :buffers),
  ])
  expect track.signals == [Signal { lever: 1, section: "approach", heading: :down }]
}

test "a crossover is two sets of points on one lever, in either order" {
  (first, second) = ("points 1 a to b or y\n", "points 1 x or a to y\n")
  edges = "track outside to a\ntrack outside to x\ntrack b to outside\ntrack y to outside\n"
  track = frame_with(each(first + second, second + first) + edges).track
  expect track.end("a", :down) == :points(Points { lever: 1, normal: "b", reversed: "y" })
  expect track.end("y", :up) == :points(Points { lever: 1, normal: "x", reversed: "a" })
}

test "a scissors crossover is four sets of points, in any order" {
  var unused: List<Text> = [
    "points 1 a to b or y",
    "points 1 x or a to y",
    "points 2 x to y or b",
    "points 2 a or x to b",
  ]
  var text = "track outside to a\ntrack outside to x\ntrack b to outside\ntrack y to outside\n"
  while not unused.is_empty() { text.add(unused.remove(each(0..unused.size)) + "\n") }
  track = frame_with(text).track
  expect track.end("a", :down) == :points(Points { lever: 1, normal: "b", reversed: "y" })
  expect track.end("y", :up) == :points(Points { lever: 1, normal: "x", reversed: "a" })
  expect track.end("x", :down) == :points(Points { lever: 2, normal: "y", reversed: "b" })
  expect track.end("b", :up) == :points(Points { lever: 2, normal: "a", reversed: "x" })
}

test "two tracks that meet without points are reported once no line has another mistake" {
  expect parse("track a to c\nlever\ntrack b to c to\nlever") fails BadFrame {
    mistakes: [
      LineMistake { line: 2, .. },
      LineMistake { line: 3, message: "expected a section's name, but the line ends" },
      LineMistake { line: 4, .. },
    ],
  }

  // Each line has one report, however many of its joins clash, and loose ends have none yet.
  expect parse("track a to c to d\ntrack b to c to e\ntrack x to d") fails BadFrame {
    mistakes: [
      LineMistake { line: 2, message: "the up end of c already leads somewhere else" },
      LineMistake { line: 3, message: "the up end of d already leads somewhere else" },
    ],
  }

  expect mistake_in("track a to c\ntrack b to c\npoints 1 a or d to c")
    == "the up end of c already leads somewhere else"
}

test "a mistake in the track is explained" {
  expect mistake_in("track a") == "expected \"to\", but the line ends"
  expect mistake_in("track a to a") == "a can't lead to itself"
  expect mistake_in("points 1 a to a or b") == "a can't lead to itself"
  expect mistake_in("track outside to buffers")
    == "expected a section's name, but found \"buffers\""
  expect mistake_in("track a to b\u{200f}") == "expected a section's name, but found \"b\u{200f}\""
  expect mistake_in("track a to outside to b") == "expected nothing more, but found \"to\""
  expect mistake_in("track a to b\ntrack a to c")
    == "the down end of a already leads somewhere else"
  expect mistake_in("points 1 a to b or c\npoints 2 a to b or c")
    == "the down end of a already leads somewhere else"
  expect mistake_in("points 1 a to b")
    == "points have one section on one side, and two on the other"
  expect mistake_in("points 1 a to b or b") == "these points lead to b both ways"
  expect mistake_in("signal 1 stops down trains at a")
    == "no \"track\" or \"points\" line above this one has a"
}

const signalled = "track outside to a to b to outside\nsignal 1 stops down trains at a\n"

test "a route line names a section and a heading, and may be repeated" {
  lines = signalled
    + "signal 2 stops up trains at b\n"
    + "route down from a\nRoute UP From b\nroute down from a"
  expect frame_with(lines).track.route_starts.keys() == [("a", :down), ("b", :up)]
}

test "a route needs a signal above it, for its own section and heading" {
  (heading, section) = each(("up", "a"), ("down", "b"), ("down", "nowhere"))
  below = "signal 2 stops up trains at a\nsignal 2 stops down trains at b"
  expect mistake_in("{signalled}route {heading} from {section}\n{below}")
    == "no signal above this line stops {heading} trains at {section}"
}

test "a mistake in a route line is explained" {
  (line, message) = each(
    ("route from a", "expected \"up\" or \"down\", but found \"from\""),
    ("route down a", "expected \"from\", but found \"a\""),
    ("route down from", "expected a section's name, but the line ends"),
    ("route down from a to b", "expected nothing more, but found \"to\""),
  )
  expect mistake_in(signalled + line) == message
}

test "whatever names a lever or a section comes after it" {
  with_lever_9 = each(
    "points 9 b to c or d",
    "signal 9 stops up trains at a",
    "train at a holds 9",
    "9 locks 1",
    "1 released by 2 or 9",
    "1 holds 2 when 9 normal",
  )
  expect mistake_in("track a to b\n{with_lever_9}\nlever 9")
    == "there's no \"lever 9\" line above this one"
  expect mistake_in("train at a holds 1\ntrack a to b")
    == "no \"track\" or \"points\" line above this one has a"
}

test "words that are left over aren't ignored" {
  line = each("points 1 b to c or d", "signal 1 stops up trains at a", "train at a holds 1")
  expect mistake_in("track a to b\n{line} now") == "expected nothing more, but found \"now\""
}

test "an end is only one thing, whichever is given first" {
  ends: List<Text> = [
    "track a to outside",
    "track a to buffers",
    "track a to b",
    "points 1 a to c or d",
  ]
  (first, second) = (each(ends), each(ends))
  if first == second { return }
  expect mistake_in("{first}\n{second}") == "the down end of a already leads somewhere else"
}

test "a misspelled section shows up as loose ends" {
  advice = "needs track, points, \"buffers\" or \"outside\""
  _ = parse("track outside to main\n\ntrack mian to buffers") catch bad {
    expect bad.mistakes == [
      LineMistake { line: 1, message: "the down end of main {advice}" },
      LineMistake { line: 3, message: "the up end of mian {advice}" },
    ]
    return
  }

  expect false
}

const like_a_lock: Text =
  "this label reads like a lock: give the lock a line of its own, such as \"1 locks 2\""

test "no lock is taken for a label, and its lever can still be named below" {
  lock = each(
    "5 locks 2",
    "5 LOCKS 2,3",
    "5 locks\t2 when 3 reversed",
    "5 released by 2 or 3",
    "5 Released,  By 2",
    "5 holds 2 normal and 3 reversed",
  )
  expect not rules_of("lever 5\n{lock}").is_empty()
  expect frame_with("lever {lock}\n1 locks 5") fails BadFrame {
    mistakes: [LineMistake { line: 5, message: like_a_lock }],
  }
}

test "a label is a mistake just if a lock's words have a number somewhere after them" {
  label = List.filled_by(
    each(0..=4),
    _ => each("locks", "Holds", "released", "BY", "unlocks", "0", "99999999999999999999", "2a"),
  )
  reads_like_lock = List.filled_by(label.size, i => i).any(at => {
    before = " {label[..at].join(" ")} ".lower_ascii()
    label[at] is "0" | "99999999999999999999"
      and [" locks ", " holds ", " released by "].any(verb => before.contains(verb))
  })

  text = label.join(each(" ", ","))
  line = "lever 5 {text} # holds 1"
  if reads_like_lock {
    expect mistake_in(line) == like_a_lock
  } else {
    expect parse(line).labels[5] == text
  }
}

fn first_line_blamed(lines: [Text]) -> Int? {
  _ = parse(lines.join("\n")) catch bad { return bad.mistakes.map(mistake => mistake.line).min() }
  none
}

test "a line that can't be read never gets a line above it blamed" {
  var rng = random.new(each(0..100))
  good = model_track.random_layout(edit rng).railway().lines + ["1 locks 2", "train at a holds 3"]
  expect first_line_blamed(good) is none
  for index, line in good {
    parts = line.split(' ').list()

    // Any word may be garbled, but for the rest of a lever's line, which is its label.
    for at in 0..=(if parts[0] == "lever" { 1 } else { parts.size }) {
      var lines = copy good
      lines[index] = "{parts[..at].join(" ")} \u{1b}{parts[at..].join(" ")}"
      expect first_line_blamed(lines) == index + 1
    }
  }
}
