// A trainee's turn in the box: it carries out commands, and answers each in words.
import ./commands { Command }
import ./frame { Frame }
import ./locks { Setting }
import ./signal_box { SignalBox }
import ./wording

pub type Practice { box: SignalBox, pub readonly has_refused: Bool = false }

pub fn Practice.new(take frame: Frame) -> Practice { Practice { box: SignalBox(frame) } }

// Returns the lines of the answer.
pub fn Practice.answer(edit self, command: Command) -> List<Text> {
  match command {
    :lever(move) => @move_lever(move)
    :show => wording.overview(@box)
    :help => commands.help.lines().map(line => "{line}")
  }
}

fn Practice.move_lever(edit self, move: Setting) -> List<Text> {
  @box.move_lever(move) catch refusal {
    @has_refused = true
    return wording.lever_refused(@box, move, refusal)
  }

  [wording.lever_moved(@box.frame, move)]
}
