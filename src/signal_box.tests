import ./locks { Position, Rule }
import ./track { End, Points, Signal, Track }

// Returns a box with levers 1 to 4 and one lock, which is on line 7.
fn box_with(take rule: Rule, take conditions: List<Setting> = []) -> SignalBox {
  labels = Map.of_pairs<Lever, Text>([(1, ""), (2, ""), (3, ""), (4, "")])
  SignalBox(Frame { labels, locks: [Lock { line: 7, rule, conditions }] })
}

fn SignalBox.pull(edit self, lever: Lever) { @move_lever(Setting { lever, position: :reversed }) }

fn SignalBox.put_back(edit self, lever: Lever) { @move_lever(Setting { lever, position: :normal }) }

test "a mutual lock holds whichever lever is pulled second" {
  (first, second) = each((1, 2), (2, 1))
  var box = box_with(:locks(1, 2))
  box.pull(first)
  expect box.pull(second) fails :held([Lock { line: 7, .. }], [], [])
  expect box.levers.reversed.keys() == [first]
  box.put_back(first)
  box.pull(second)
}

test "a conditional lock holds whichever of its three levers is pulled last" {
  last = each(1..=3)
  var box = box_with(:locks(1, 2), [Setting { lever: 3, position: :reversed }])
  for lever in 1..=3 {
    if lever != last { box.pull(lever) }
  }

  expect box.pull(last) fails :held([_], [], [])
}

test "a released lever holds its last release" {
  var box = box_with(:released_by(1, [2, 3]))
  expect box.pull(1) fails :held([_], [], [])
  box.pull(2)
  box.pull(1)
  expect box.put_back(2) fails :held([_], [], [])
  box.pull(3)
  box.put_back(2)
  expect box.put_back(3) fails :held([_], [], [])
}

test "a lever holds another either way, only while a third is pulled" {
  var box = box_with(:holds(1, 2, none), [Setting { lever: 3, position: :reversed }])
  box.pull(1)
  box.pull(2)
  box.pull(3)
  expect box.put_back(2) fails :held([_], [], [])
  box.put_back(3)
  box.put_back(2)
  box.pull(3)
  expect box.pull(2) fails :held([_], [], [])
}

test "a hold on one position lets the lever move into it" {
  var box = box_with(:holds(1, 2, Position.normal))
  box.pull(2)
  box.pull(1)
  box.put_back(2)
  expect box.pull(2) fails :held([_], [], [])
}

test "a lever has to exist, and have somewhere to go" {
  var box = box_with(:locks(1, 2))
  expect box.pull(5) fails :no_such_lever
  expect box.put_back(1) fails :already_there
}

// Down trains go from "stem" to "main" or "siding", by points 2. Signals 1 and 3 stand at the
// points.
fn facing_points() -> SignalBox {
  points = Points { lever: 2, normal: "main", reversed: "siding" }
  track = Track {
    sections: Map.of_pairs<Text, Int>([("stem", 4), ("main", 4), ("siding", 4)]),
    up_ends: Map.of_pairs<Text, End>([("main", :plain("stem")), ("siding", :plain("stem"))]),
    down_ends: Map.of_pairs<Text, End>([("stem", :points(points)), ("main", :outside)]),
    signals: [
      Signal { lever: 1, section: "stem", heading: :down },
      Signal { lever: 3, section: "stem", heading: :down },
    ],
  }

  SignalBox(Frame { labels: Map.of_pairs<Lever, Text>([(1, ""), (2, ""), (3, "")]), track })
}

fn SignalBox.put(edit self, name: Str, section: Str, heading: Heading) {
  @place(name, Train { section, heading })
}

test "a train follows the points as they lie, whichever signal is off" {
  var box = facing_points()
  is_reversed = each(false, true)
  if is_reversed { box.pull(2) }
  box.put("goods", "stem", :down)
  expect box.advance("goods") fails :signals_at_danger([1, 3])
  box.pull(each(1, 3))
  box.advance("goods")
  expect box.trains["goods"].section == if is_reversed { "siding" } else { "main" }
}

test "a train can't run through points that are set against it" {
  var box = facing_points()
  box.put("goods", "siding", :up)
  expect box.advance("goods") fails :points_against(2)
  box.pull(2)
  box.advance("goods")
  expect box.advance("goods") fails :buffers
}

test "a section takes one train, until it has left" {
  var box = facing_points()
  box.put("goods", "stem", :down)
  box.put("express", "main", :up)
  box.pull(1)
  expect box.advance("goods") fails :occupied("main", "express")
  expect box.put("pilot", "main", :up) fails :occupied("main", "express")
  box.turn("express")
  box.advance("express")
  expect box.advance("express") fails :no_such_train
  box.advance("goods")
}

test "a new train needs a section that exists, and a name of its own" {
  var box = facing_points()
  box.put("goods", "stem", :down)
  expect box.put("goods", "main", :up) fails :name_in_use
  expect box.put("pilot", "yard", :up) fails :no_such_section("yard")
  expect box.turn("pilot") fails :no_such_train
}

test "points are held while a train stands on them, and not by one beyond them" {
  var box = facing_points()
  box.put("goods", "stem", :down)
  expect box.pull(2) fails :held([], ["goods"], [])
  box.pull(1)
  box.advance("goods")
  box.pull(2)
}
