import ./frame_file
import ./sample_frames { busy_frame, lever_lines }

fn pull(lever: Lever) -> Setting { Setting { lever, position: :reversed } }

fn put_back(lever: Lever) -> Setting { Setting { lever, position: :normal } }

// Returns a box with the levers from 1 to `size`, and whatever the lines add.
fn box_of(size: Int, lines: Str) -> SignalBox {
  SignalBox(frame_file.parse(lever_lines(size) + lines))
}

// The same, with none of the levers a spare.
fn busy_box_of(size: Int, lines: Str) -> SignalBox {
  SignalBox(frame_file.parse(busy_frame(size, lines)))
}

const shut_in = "track buffers to a to buffers\ntrain at a holds 2\n"

// Which way is found, in a small frame.

test "a bolt is drawn to move the points, and then put in again" {
  var box = box_of(3, "1 released by 2 and 3\n3 holds 2")
  box.move_lever(pull(3))
  expect find(box, pull(1)) == :moves([:lever(put_back(3)), :lever(pull(2)), :lever(pull(3))])
}

test "the nearer of two releases is suggested" {
  box = box_of(4, "1 released by 2 or 4\n2 released by 3")
  expect find(box, pull(1)) == :moves([:lever(pull(4))])
}

test "a train at the buffers is turned to get it off the points" {
  var box = box_of(1, """
    track outside to a
    track outside to b
    points 1 a or b to spur
    track spur to buffers
    """)
  box.place("pilot", Train { section: "spur", heading: :down })
  expect find(box, pull(1)) == :moves([:turn("pilot"), :advance("pilot")])
}

test "a train is signalled on its way, though turning it back would be quicker" {
  var box = box_of(3, """
    track outside to a to b to outside
    signal 2 stops down trains at a
    2 released by 3
    train at a holds 1
    """)
  box.place("goods", Train { section: "a", heading: :down })
  expect find(box, pull(1)) == :moves([:lever(pull(3)), :lever(pull(2)), :advance("goods")])
}

test "a detour is found, through a lever that isn't in the way at first" {
  // 3 is only in the way once 2 is reversed, and then 2 holds it.
  var box = box_of(4, """
    1 released by 2
    1 locks 3 when 2 reversed
    2 holds 3
    """)
  box.move_lever(pull(3))
  expect search(box, pull(1), :direct, brief) == :out_of_moves
  expect find(box, pull(1)) == :moves([:lever(put_back(3)), :lever(pull(2))])
}

test "a train is sent away early, if it would be shut in by the time that it's in the way" {
  var box = box_of(3, """
    track buffers to a to outside
    signal 3 stops down trains at a
    1 released by 2
    2 locks 3
    train at a holds 1 when 2 reversed
    """)
  box.place("goods", Train { section: "a", heading: :down })
  expect find(box, pull(1))
    == :moves([:lever(pull(3)), :advance("goods"), :lever(put_back(3)), :lever(pull(2))])
}

// A large frame is too much for the exhaustive search, so these rely on the direct and greedy ones.

test "a train's way off the points is cleared, in a large frame" {
  var box = busy_box_of(180, """
    points 1 a to b or spur
    points 2 x or b to c
    track outside to a
    track outside to x
    track spur to buffers
    track c to outside
    2 released by 3
    """)
  box.place("goods", Train { section: "a", heading: :down })
  box.place("pilot", Train { section: "b", heading: :down })
  expect find(box, pull(1))
    == :moves([:lever(pull(3)), :lever(pull(2)), :advance("pilot"), :advance("goods")])
}

test "a train that can't be sent on is turned back, in a large frame" {
  var box = busy_box_of(180, """
    track outside to a to b to c to outside
    signal 1 stops down trains at b
    signal 2 stops up trains at b
    2 released by 3
    3 released by 4
    train at b holds 1
    """)
  box.place("goods", Train { section: "b", heading: :down })
  expect find(box, pull(1)) == :moves([
    :turn("goods"),
    :lever(pull(4)),
    :lever(pull(3)),
    :lever(pull(2)),
    :advance("goods"),
  ])
}

test "a long chain of releases is followed through a large frame" {
  chain = List.filled_by(40, i => "{i + 1} released by {i + 2}\n").join("")
  expect find(busy_box_of(180, chain), pull(1))
    == :moves(List.filled_by(40, i => Move.lever(pull(41 - i))))
}

test "a long route is set, though its moves could be made in a great many orders" {
  // Each of 15 sets of points has to be unbolted, moved and bolted again.
  route = List.filled_by(15, i => "1 released by {10 + i} and {30 + i}\n{30 + i} holds {10 + i}\n")
  var box = busy_box_of(60, route.join(""))
  for bolt in 30..45 { box.move_lever(pull(bolt)) }
  expect find(box, pull(1)) is :moves(moves) and moves.size == 45
}

test "a routed train is sent on past the points, in a large frame" {
  var box = busy_box_of(180, """
    track outside to a to b to c
    points 2 c to spur or d
    track spur to buffers
    track d to buffers
    signal 3 stops down trains at a
    route down from a
    """)
  box.place("goods", Train { section: "a", heading: :down })
  box.move_lever(pull(3))
  box.advance("goods")
  expect find(box, pull(2)) == :moves([:advance("goods"), :advance("goods")])
}

test "a signal is pulled afresh, once the train ahead is off its route, in a large frame" {
  var box = busy_box_of(180, """
    track outside to a to b to c to outside
    signal 2 stops down trains at a
    route down from a
    train at a holds 1
    """)
  box.place("goods", Train { section: "a", heading: :down })
  box.move_lever(pull(2))
  box.advance("goods")
  box.place("mail", Train { section: "a", heading: :down })
  expect find(box, pull(1)) == :moves([
    :lever(put_back(2)),
    :lever(pull(2)),
    :advance("goods"),
    :advance("goods"),
    :advance("mail"),
  ])
}

// What's said when no way is found.

test "a lever is only called impossible when the search has tried everything" {
  box = busy_box_of(6, "1 released by 2\n1 locks 2")
  expect find(box, pull(1)) == :impossible
  expect find(box, pull(1), max_tries: 20) == :not_found
}

test "no way is found if a lever's train needs a fresh pull that can't be had" {
  var box = box_of(2, """
    track buffers to a to outside
    signal 1 stops down trains at a
    route down from a
    train at a holds 1 reversed
    """)
  box.move_lever(pull(1))
  box.place("goods", Train { section: "a", heading: :down })
  expect find(box, put_back(1)) == :moves([:advance("goods")])
  box.advance("goods")
  box.place("mail", Train { section: "a", heading: :down })
  expect search(box, put_back(1), :exhaustive, brief) == :out_of_moves
  expect find(box, put_back(1)) == :not_found
}

test "a lever that removing a train would free isn't called impossible, and gets no suggestion" {
  var box = box_of(3, "{shut_in}1 released by 2\n1 released by 3")
  box.place("goods", Train { section: "a", heading: :down })
  expect find(box, pull(each(1, 2))) == :not_found
}

test "a lever is still impossible if it would be with the trains gone" {
  var box = box_of(6, "{shut_in}train at a holds 3, 4, 5, 6\n1 released by 2\n1 locks 2")
  box.place("goods", Train { section: "a", heading: :down })
  expect find(box, pull(1)) == :impossible

  // That's enough tries while the train holds the other levers, but not once it's gone.
  expect search(box, pull(1), :exhaustive, 20) == :out_of_moves
  expect find(box, pull(1), max_tries: 20) == :not_found
}

// Leaving out needless moves, which `frees` judges.

test "moves only free a lever if each is legal in its turn, and the lever can then move" {
  box = box_of(3, "1 released by 2\n2 released by 3")
  expect frees(box, [:lever(pull(3)), :lever(pull(2))], pull(1))
  expect not frees(box, [:lever(pull(2)), :lever(pull(3)), :lever(pull(2))], pull(1))
  expect not frees(box, [:lever(pull(3))], pull(1))
  expect not frees(box, [:advance("ghost"), :lever(pull(3)), :lever(pull(2))], pull(1))
}

test "a suggestion of 100 moves is trimmed, though it loses only a few each time round" {
  // The search clears the signal and runs 48 sections to the buffers, before it turns back.
  sections = List.filled_by(49, i => "s{i}")
  circuits = sections.map(section => "train at {section} holds 1\n").join("")
  var box = box_of(3, """
    track outside to a to {sections.join(" to ")} to buffers
    signal 2 stops down trains at s0
    2 released by 3
    {circuits}
    """)
  box.place("goods", Train { section: "s0", heading: :down })
  expect search(box, pull(1), :direct, brief) is :found(moves) and moves.size == 100
  expect find(box, pull(1)) == :moves([:turn("goods"), :advance("goods")])
}
