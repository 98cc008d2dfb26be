// The locking of the model in model.tests: any lock on five levers, with up to three conditions.
import random { Rng }
import ./model_track { Number, Place, random_number, random_place }

// `only_if_reversed` is none if the lever is held either way.
pub type Rule =
  | locks(first: Number, second: Number)
  | released_by(released: Number, releases: List<Number>)
  | holds(holder: Number, held: Number, only_if_reversed: Bool?)
  | train_holds(Place, held: Number, only_if_reversed: Bool?)

pub data Condition { lever: Number, is_reversed: Bool }

// One line of locking.
pub data Lock { rule: Rule, conditions: List<Condition> = [] }

pub fn position_word(is_reversed: Bool) -> Str {
  if is_reversed { "reversed" } else { "normal" }
}

fn held_text(held: Number, only_if_reversed: Bool?) -> Text {
  if only_if_reversed is some(only) { "{held} {position_word(only)}" } else { "{held}" }
}

pub fn Lock.text(self) -> Text {
  rule = match @rule {
    :locks(first, second) => "{first} locks {second}"
    :released_by(released, releases) =>
      "{released} released by {releases.map(release => "{release}").join(" or ")}"
    :holds(holder, held, only) => "{holder} holds {held_text(held, only)}"
    :train_holds(place, held, only) => "train at {place.name} holds {held_text(held, only)}"
  }

  conditions = @conditions.map(wanted => "{wanted.lever} {position_word(wanted.is_reversed)}")
  if conditions.is_empty() { rule } else { "{rule} when {conditions.join(" and ")}" }
}

// Returns the levers in the order that the line names them.
pub fn Lock.levers(self) -> List<Number> {
  in_rule: List<Number> = match @rule {
    :locks(first, second) => [first, second]
    :released_by(released, releases) => [released] + releases
    :holds(holder, held, _) => [holder, held]
    :train_holds(_, held, _) => [held]
  }

  in_rule + @conditions.map(condition => condition.lever)
}

// A lock can't name a lever twice, and most generated ones would. So tests generate a sketch, which
// deals the levers out from a shuffled pack. It uses the fields that its kind needs.
pub data Sketch {
  kind: Kind,
  top_lever: Number,
  shuffle: u8,
  place: Place,
  only_if_reversed: Bool?,
  conditions: Positions,
}

type Kind = locks | released_by | released_by_either | holds | train_holds

// Whether each lever in a condition has to be reversed.
type Positions = List<Bool> where it.size <= 3

// Returns all five levers: the top one, and then the others in the order that `shuffle` picks.
fn Sketch.pack(self) -> List<Number> {
  var others: List<Number> = [1, 2, 3, 4, 5], pack: List<Number> = [@top_lever]
  var choice = Int(@shuffle)
  others.retain(lever => lever != @top_lever)
  for _ in 0..4 {
    size = others.size
    pack.push(others.remove(choice % size))
    choice /= size
  }

  pack
}

// The rule takes its levers from the top of the pack, and the conditions from the bottom.
pub fn Sketch.lock(self) -> Lock {
  pack = @pack()
  (first, second, third) = (pack[0], pack[1], pack[2])
  rule: Rule = match @kind {
    :locks => :locks(first, second)
    :released_by => :released_by(first, [second])
    :released_by_either => :released_by(first, [second, third])
    :holds => :holds(first, second, @only_if_reversed)
    :train_holds => :train_holds(@place, second, @only_if_reversed)
  }

  // A choice of releases only leaves levers for two conditions.
  count = min(@conditions.size, if @kind is :released_by_either { 2 } else { 3 })
  conditions =
    List.filled_by(count, i => Condition { lever: pack[4 - i], is_reversed: @conditions[i] })
  Lock { rule, conditions }
}

pub fn random_locks(count: Size, edit rng: Rng) -> List<Lock> {
  positions: List<Bool?> = [none, false, true]
  sketches = List.filled_by(count, _ => Sketch {
    kind: Kind.all[rng.below(5)],
    top_lever: random_number(edit rng),
    shuffle: u8(rng.below(24)),
    place: random_place(edit rng),
    only_if_reversed: positions[rng.below(3)],
    conditions: List.filled_by(rng.below(4), _ => rng.chance(0.5)),
  })

  sketches.map(sketch => sketch.lock())
}
