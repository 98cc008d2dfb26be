// lever-frame FRAME [MOVES]
import cli
import io
import printf
import system
import ./commands
import ./frame { Frame }
import ./frame_file { BadFrame }
import ./practice { Practice }
import ./track { joins_both_ways }
import ./words { Mistake, with_plain_breaks }

const some_move_refused: u8 = 1
const bad_input: u8 = 2

// Runs a trainee's moves on a signal box's lever frame, and explains each one that's refused.
data Options {
  frame: cli.File,   // the levers, the locks and the track
  moves: cli.File?,  // the moves to make, if they aren't typed in
}

Options is cli.Cli { frame as "FRAME", moves as "MOVES" }

fn report_mistake(file: Str, line: Int, message: Str) {
  // The message may quote anything, and print_error would let color codes through.
  escaped = system.unquoted_line("{file}, line {line}: {message}")
  io.print_error("{escaped}")
}

// Answers each line as it arrives, and returns the exit code.
fn run_moves(take frame: Frame, moves: cli.File?) -> u8 {
  proved require joins_both_ways(frame.track)

  var practice = Practice(frame), input = io.reader_or_stdin(moves?.path())
  var line_number = 0, has_mistake = false
  is_typed = moves is none and Terminal.is_terminal(:input) and Terminal.is_terminal(:output)
  if is_typed {
    Console.print("Type \"help\" to see the moves, and Ctrl-D to leave.")
  }

  loop {
    if is_typed { io.write_stdout("> ") }
    lines = with_plain_breaks(input.read_line() else break)
    for line in lines.split('\n') {
      line_number += 1
      answer_line(edit practice, line) catch mistake {
        report_mistake(input.name, line_number, mistake.message)
        has_mistake = true
      }
    }
  }

  if is_typed { Console.print("") }
  if has_mistake { bad_input } else if practice.has_refused { some_move_refused } else { 0 }
}

fn answer_line(edit practice: Practice, line: [u8]) {
  // A line with a mistake is skipped whole.
  claim if fails { identical(practice, old practice) }

  text = line.utf8() else fail Mistake { message: "the line isn't UTF-8 text" }
  for command in commands.parse_line(text) {
    for answer in practice.answer(command) { Console.print(printf.replace_control_chars(answer)) }
  }
}

fn run(options: Options) -> u8 {
  frame = frame_file.parse(io.read_text(options.frame.path())) catch BadFrame(bad) {
    for mistake in bad.mistakes {
      report_mistake("{options.frame.path()}", mistake.line, mistake.message)
    }

    return bad_input
  }

  run_moves(frame, options.moves)
}

fn main() -> u8 {
  options = cli.read<Options>("lever-frame") catch e { return cli.report(e) }
  run(options) catch e { io.report(bad_input, "lever-frame: {e}") }
}
