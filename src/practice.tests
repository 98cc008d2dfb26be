import ./frame_file

// Makes the moves, and returns the answer to the last one.
fn last_answer(frame: Str, moves: Str) -> List<Text> {
  var practice = Practice(frame_file.parse(frame)), answer = List<Text>()
  for command in commands.parse_line(moves) { answer = practice.answer(command) }
  answer
}

const junction = """
  lever 1 Home
  lever 2 Points
  lever 3 Bolt
  lever 4
  1 locks 2 when 4 normal
  1 released by 3 or 4
  3 holds 2 normal
  """

test "a refusal quotes every lock that holds the lever, and says how its other levers stand" {
  expect last_answer(junction, "pull 2, pull 1") == [
    "Can't pull 1 (Home):",
    "  \"1 locks 2 when 4 normal\" (line 5): 2 (Points) is reversed, and 4 is normal.",
    "  \"1 released by 3 or 4\" (line 6): 3 (Bolt) is normal, and 4 is normal.",
  ]
  expect last_answer(junction, "pull 3, pull 2")
    == ["Can't pull 2 (Points):", "  \"3 holds 2 normal\" (line 7): 3 (Bolt) is reversed."]
  expect last_answer(junction, "replace 4") == ["Can't replace 4: it's already normal."]
}

test "show says how each lever stands, and whether it's free" {
  expect last_answer(junction, "pull 3, show") == [
    "   1  normal    free    Home",
    "   2  normal    locked  Points",
    "   3  reversed  free    Bolt",
    "   4  normal    free",
  ]
}
