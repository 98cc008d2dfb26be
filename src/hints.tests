import ./frame_file

fn pull(lever: Lever) -> Setting { Setting { lever, position: :reversed } }

fn put_back(lever: Lever) -> Setting { Setting { lever, position: :normal } }

// Returns a box with the levers from 1 to `size`, and whatever the lines add.
fn box_of(size: Int, lines: Str) -> SignalBox {
  SignalBox(frame_file.parse(List.filled_by(size, i => "lever {i + 1}\n").join("") + lines))
}

test "a bolt is drawn to move the points, and then put in again" {
  var box = box_of(3, "1 released by 2 and 3\n3 holds 2")
  box.move_lever(pull(3))
  expect find(box, pull(1)) == :moves([:lever(put_back(3)), :lever(pull(2)), :lever(pull(3))])
}

test "the nearer of two releases is suggested" {
  box = box_of(4, "1 released by 2 or 4\n2 released by 3")
  expect find(box, pull(1)) == :moves([:lever(pull(4))])
}

test "a train at the buffers is turned to get it off the points" {
  var box = box_of(1, """
    track outside to a
    track outside to b
    points 1 a or b to spur
    track spur to buffers
    """)
  box.place("pilot", Train { section: "spur", heading: :down })
  expect find(box, pull(1)) == :moves([:turn("pilot"), :advance("pilot")])
}

test "a lever is only called impossible when the search has tried everything" {
  box = box_of(6, "1 released by 2\n1 locks 2")
  expect find(box, pull(1)) == :impossible
  expect find(box, pull(1), max_tries: 20) == :not_found
}

test "the final check rejects an illegal step, and moves that don't free the lever" {
  box = box_of(3, "1 released by 2\n2 released by 3")
  expect frees(box, [:lever(pull(3)), :lever(pull(2))], pull(1))
  expect not frees(box, [:lever(pull(2)), :lever(pull(3)), :lever(pull(2))], pull(1))
  expect not frees(box, [:lever(pull(3))], pull(1))
  expect not frees(box, [:advance("ghost"), :lever(pull(3)), :lever(pull(2))], pull(1))
}
