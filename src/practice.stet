// A trainee's turn in the box: it carries out commands, and answers each in words.
import ./commands { Command }
import ./frame { Frame }
import ./hints
import ./locks { Setting }
import ./signal_box { SignalBox, TrainRefusal }
import ./track { joins_both_ways }
import ./wording

pub type Practice { box: SignalBox, pub readonly has_refused: Bool = false }

pub fn Practice.new(take frame: Frame) -> Practice {
  proved require joins_both_ways(frame.track)

  Practice { box: SignalBox(frame) }
}

// Returns the lines of the answer.
pub fn Practice.answer(edit self, command: Command) -> List<Text> {
  match command {
    :lever(move) => @move_lever(move)
    :place(name, train) => @move_train("place", name, (edit box) => box.place(name, train))
    :advance(name) => @move_train("advance", name, (edit box) => box.advance(name))
    :run(name) => @run_train(name)
    :turn(name) => @move_train("turn", name, (edit box) => box.turn(name))
    :show => wording.overview(@box)
    :help => commands.help.lines().map(line => "{line}")
  }
}

fn Practice.move_lever(edit self, move: Setting) -> List<Text> {
  @box.move_lever(move) catch refusal {
    @has_refused = true
    var lines = wording.lever_refused(@box, move, refusal)
    if refusal is :held(_, _) { lines.push(wording.hint_text(hints.find(@box, move))) }
    return lines
  }

  [wording.lever_moved(@box.frame, move)]
}

fn Practice.move_train(
  edit self,
  verb: Str,
  name: Str,
  move: fn(edit SignalBox) fails TrainRefusal,
) -> List<Text> {
  move(edit @box) catch refusal { return @refuse_train(verb, name, refusal) }
  [wording.train_state(@box, name)]
}

fn Practice.refuse_train(edit self, verb: Str, name: Str, refusal: TrainRefusal) -> List<Text> {
  @has_refused = true
  ["Can't {verb} {name}: {wording.train_reason(@box, refusal)}."]
}

fn Practice.run_train(edit self, name: Str) -> List<Text> {
  journey = @box.run(name) catch refusal { return @refuse_train("run", name, refusal) }
  wording.journey_lines(@box, name, journey)
}
