// A trainee's turn in the box: it carries out commands, and answers each in words.
import ./commands { Command }
import ./frame { Frame }
import ./hints
import ./locks { Setting, stands }
import ./rules
import ./signal_box { Journey, SignalBox, TrainRefusal }
import ./track { Signal, joins_both_ways, shows_off }
import ./wording

pub type Practice { box: SignalBox, pub readonly has_refused: Bool = false }

pub fn Practice.new(take frame: Frame) -> Practice {
  proved require joins_both_ways(frame.track)
  claim rules.is_at_start(result.box, old frame) and not result.has_refused

  Practice { box: SignalBox(frame) }
}

spec fn is_allowed(box: SignalBox, command: Command) -> Bool {
  match command {
    :lever(move) => rules.may_throw(box, move)
    :place(name, train) => rules.may_place(box, name, train)
    :advance(name) | :run(name) => rules.may_advance(box, name)
    :turn(name) => rules.may_turn(box, name)
    :remove(name) => rules.may_remove(box, name)
    :show | :help => true
  }
}

spec fn is_carried_out(before: SignalBox, after: SignalBox, command: Command) -> Bool {
  match command {
    :lever(move) => rules.has_thrown(before, after, move)
    :place(name, train) => rules.has_placed(before, after, name, train)
    :advance(name) => rules.has_advanced(before, after, name)
    :run(name) => any journey: Journey { rules.has_run(before, after, name, journey) }
    :turn(name) => rules.has_turned(before, after, name)
    :remove(name) => rules.has_removed(before, after, name)
    :show | :help => identical(after, before)
  }
}

// Returns the lines of the answer.
pub fn Practice.answer(edit self, command: Command) -> List<Text> {
  claim if is_allowed(old @box, command) {
    is_carried_out(old @box, @box, command) and @has_refused == old @has_refused
  } else {
    identical(@box, old @box) and @has_refused
  }

  // So "No sequence of moves can free it" speaks for every command.
  claim rules.is_any_move(old @box, @box)

  // A routed train stays where it is and keeps its route, whatever else is done.
  claim every name: Text {
    if not rules.held_for(old @box, name).is_empty()
        and command != :advance(name)
        and command != :run(name) {
      @box.trains.get(name) == (old @box).trains.get(name)
        and rules.held_for(@box, name) == rules.held_for(old @box, name)
    }
  }

  // A signal only comes off as its lever is pulled.
  claim every signal: Signal {
    if shows_off(signal, @box.levers, @box.spent)
        and not shows_off(signal, (old @box).levers, (old @box).spent) {
      command == :lever(Setting { lever: signal.lever, position: :reversed })
        and stands((old @box).levers, signal.lever, :normal)
    }
  }

  // However it's worded, an answer can't pass off a refusal as a move that was made.
  claim is_allowed(old @box, command)
    or (result.first() is some(line) and line.starts_with("Can't "))

  match command {
    :lever(move) => @move_lever(move)
    :place(name, train) => @move_train("place", name, (edit box) => {
      box.place(name, train)
      [wording.train_state(box, name)]
    })
    :advance(name) => @move_train("advance", name, (edit box) => {
      spent = box.advance(name)
      wording.advance_lines(box, name, spent)
    })
    :run(name) => @move_train("run", name, (edit box) => {
      journey = box.run(name)
      wording.journey_lines(box, name, journey)
    })
    :turn(name) => @move_train("turn", name, (edit box) => {
      box.turn(name)
      [wording.train_state(box, name)]
    })
    :remove(name) => @move_train("remove", name, (edit box) => {
      box.remove(name)
      [wording.train_removed(name)]
    })
    :show => wording.overview(@box)
    :help => commands.help.lines().map(line => "{line}")
  }
}

fn Practice.move_lever(edit self, move: Setting) -> List<Text> {
  @box.move_lever(move) catch refusal {
    @has_refused = true
    var lines = wording.lever_refused(@box, move, refusal)
    if refusal is :held(_, _, _) { lines.push(wording.hint_text(hints.find(@box, move))) }
    return lines
  }

  [wording.lever_moved(@box.frame, move)]
}

// `move` makes the move and returns its answer, unless the box refuses it.
fn Practice.move_train(
  edit self,
  verb: Str,
  name: Str,
  move: fn(edit SignalBox) -> List<Text> fails TrainRefusal,
) -> List<Text> {
  move(edit @box) catch refusal {
    @has_refused = true
    [wording.train_refused(@box, verb, name, refusal)]
  }
}
