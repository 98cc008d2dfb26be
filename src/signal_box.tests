import ./locks { Position, Rule }

// Returns a box with levers 1 to 4 and one lock, which is on line 7.
fn box_with(take rule: Rule, take conditions: List<Setting> = []) -> SignalBox {
  labels = Map.of_pairs<Lever, Text>([(1, ""), (2, ""), (3, ""), (4, "")])
  SignalBox(Frame { labels, locks: [Lock { line: 7, rule, conditions }] })
}

fn SignalBox.pull(edit self, lever: Lever) { @move_lever(Setting { lever, position: :reversed }) }

fn SignalBox.put_back(edit self, lever: Lever) { @move_lever(Setting { lever, position: :normal }) }

test "a mutual lock holds whichever lever is pulled second" {
  (first, second) = each((1, 2), (2, 1))
  var box = box_with(:locks(1, 2))
  box.pull(first)
  expect box.pull(second) fails :held([Lock { line: 7, .. }])
  expect box.levers.reversed.keys() == [first]
  box.put_back(first)
  box.pull(second)
}

test "a conditional lock holds whichever of its three levers is pulled last" {
  last = each(1..=3)
  var box = box_with(:locks(1, 2), [Setting { lever: 3, position: :reversed }])
  for lever in 1..=3 {
    if lever != last { box.pull(lever) }
  }

  expect box.pull(last) fails :held(_)
}

test "a released lever holds its last release" {
  var box = box_with(:released_by(1, [2, 3]))
  expect box.pull(1) fails :held(_)
  box.pull(2)
  box.pull(1)
  expect box.put_back(2) fails :held(_)
  box.pull(3)
  box.put_back(2)
  expect box.put_back(3) fails :held(_)
}

test "a lever holds another either way, only while a third is pulled" {
  var box = box_with(:holds(1, 2, none), [Setting { lever: 3, position: :reversed }])
  box.pull(1)
  box.pull(2)
  box.pull(3)
  expect box.put_back(2) fails :held(_)
  box.put_back(3)
  box.put_back(2)
  box.pull(3)
  expect box.pull(2) fails :held(_)
}

test "a hold on one position lets the lever move into it" {
  var box = box_with(:holds(1, 2, Position.normal))
  box.pull(2)
  box.pull(1)
  box.put_back(2)
  expect box.pull(2) fails :held(_)
}

test "a lever has to exist, and have somewhere to go" {
  var box = box_with(:locks(1, 2))
  expect box.pull(5) fails :no_such_lever
  expect box.put_back(1) fails :already_there
}
