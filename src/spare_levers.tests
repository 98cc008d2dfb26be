// Compares the program with itself: it plays the same moves on a generated frame, with spare levers
// and without. The frames are the model's, but the model isn't asked for any answer.
import random { Rng }
import ./commands
import ./frame_file
import ./model_locks { random_locks }
import ./model_track { heading_word, random_number, random_place }
import ./practice { Practice }

fn answer_to(edit practice: Practice, move: Str) -> List<Text> {
  practice.answer(commands.parse_line(move)[0])
}

// Any move but `show`, or that of a lever above 5.
fn random_move(edit rng: Rng) -> Text {
  name = ["goods", "pilot"][rng.below(2)]
  match rng.below(10) {
    0..=3 => "pull {random_number(edit rng)}"
    4..=6 => "replace {random_number(edit rng)}"
    7 => "place {name} at {random_place(edit rng).name} heading {heading_word(rng.chance(0.5))}"
    else => "{["advance", "advance", "run", "turn", "remove"][rng.below(5)]} {name}"
  }
}

test "spare levers change no other move's answer, however many there are and however they stand" {
  var rng = random.new(each(0..200))
  layout = if rng.chance(0.5) {
    model_track.random_layout(edit rng)
  } else {
    model_track.random_layout_with_routes(edit rng)
  }

  // Each spare takes the place of a blank line, so that the locks keep their line numbers.
  var plain = layout.railway().lines + random_locks(rng.below(9), edit rng).map(lock => lock.text())
  var padded = copy plain
  spares = List.filled_by(1 + rng.below(200), i => 6 + i)
  for spare in spares {
    at = rng.below(plain.size + 1)
    plain.insert(at, "")
    padded.insert(at, "lever {spare}")
  }

  var without = Practice(frame_file.parse(plain.join("\n")))
  var with_spares = Practice(frame_file.parse(padded.join("\n")))
  for _ in 0..80 {
    verb = if rng.chance(0.7) { "pull" } else { "replace" }
    _ = answer_to(edit with_spares, "{verb} {spares[rng.below(spares.size)]}")
    move = random_move(edit rng)
    expect answer_to(edit with_spares, move) == answer_to(edit without, move)
  }
}
