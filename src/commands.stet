// What a trainee types.
import ./hints { Move }
import ./locks { Setting }
import ./trains { Train }
import ./words { Mistake, Words, without_comment }

pub type Command =
  | lever(Setting)
  | place(name: Text, Train)
  | advance(name: Text)
  | run(name: Text)
  | turn(name: Text)
  | remove(name: Text)
  | show
  | help

pub const help = """
  pull 3                                 pull lever 3
  replace 3                              put it back to normal
  place goods at approach heading down   put a train named goods in an empty section
  advance goods                          move it into the next section
  run goods                              move it as far as it can go
  turn goods                             have it head the other way
  remove goods                           take it off the layout
  show                                   say how everything stands
  Put each move on a line of its own, or put commas between them.
  """

// Reads a whole line, so that none of it is carried out if any of it is mistyped.
pub fn parse_line(line: Str) -> List<Command> {
  var words = Words(without_comment(line)), commands = List<Command>()
  while not words.is_empty() { commands.push(read_command(edit words)) }
  commands
}

fn read_command(edit words: Words) -> Command {
  if words.eat("pull") {
    return :lever(Setting { lever: words.lever(), position: :reversed })
  }

  if words.eat("replace") {
    return :lever(Setting { lever: words.lever(), position: :normal })
  }

  if words.eat("place") { return read_placing(edit words) }
  if words.eat("advance") { return :advance(read_train_name(edit words)) }
  if words.eat("run") { return :run(read_train_name(edit words)) }
  if words.eat("turn") { return :turn(read_train_name(edit words)) }
  if words.eat("remove") { return :remove(read_train_name(edit words)) }
  if words.eat("show") { return :show }
  if words.eat("help") { return :help }
  fail words.unexpected("a move (\"help\" lists them)")
}

fn read_placing(edit words: Words) -> Command {
  name = read_train_name(edit words)
  words.keyword("at")
  section = words.name("a section's name")
  words.keyword("heading")
  :place(name, Train { section, heading: words.heading() })
}

// A train may be named after a move, so only a comma tells "remove, show" from "remove show".
fn read_train_name(edit words: Words) -> Text {
  if words.is_after_comma {
    fail Mistake { message: "expected a train's name, but found \",\"" }
  }

  words.name("a train's name")
}

// Writes the move as the trainee would type it.
pub fn move_text(move: Move) -> Text {
  match move {
    :lever(Setting { lever, position: :reversed }) => "pull {lever}"
    :lever(Setting { lever, position: :normal }) => "replace {lever}"
    :advance(name) => "advance {name}"
    :turn(name) => "turn {name}"
  }
}

test "a lever's move reads back as it's written" (move: Setting) {
  expect parse_line("{move_text(:lever(move))}, show  # a comment") == [:lever(move), :show]
}

test "a train's move reads back as it's written, even if the train is named after a move" {
  name: Text = each("goods", "pull", "Run", "7")
  expect parse_line("{move_text(:turn(name))}, {move_text(:advance(name))}, help")
    == [:turn(name), :advance(name), :help]
}

test "a move that's cut short or has no heading is a mistake" {
  (line, message) = each(
    ("advance", "expected a train's name, but the line ends"),
    ("remove", "expected a train's name, but the line ends"),
    ("remove, # a comment", "expected a train's name, but the line ends"),
    ("place goods at", "expected a section's name, but the line ends"),
    ("place goods at a heading", "expected \"up\" or \"down\", but the line ends"),
    ("place goods at a heading west", "expected \"up\" or \"down\", but found \"west\""),
  )
  expect parse_line(line) fails Mistake { message }
}

test "a comma is a mistake just before a train's name, and does for a space anywhere else" {
  name = each("goods", "show", "run")
  move = each(
    "place {name} at a heading up",
    "advance {name}",
    "run {name}",
    "Turn {name}",
    "remove {name}",
    "pull 2",
    "replace 2",
  )
  parts = "pull 1 {move} help".split(' ').list()
  at = each(0..=parts.size)
  line = "{parts[..at].join(" ")}{each(",", ", ", " ,", "\t, ,")}{parts[at..].join(" ")}"
  if at == 3 and parts[at] == name {
    expect parse_line(line) fails Mistake { message: "expected a train's name, but found \",\"" }
  } else {
    expect parse_line(line) == parse_line(parts.join(" "))
  }
}
