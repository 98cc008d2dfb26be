// Rules that a user relies on, and that no one move's claims state. Nothing calls these proofs:
// they're public so that they're always checked.
part of signal_box

// Whichever lever of a mutual lock was pulled first, the other one is refused.
pub proof fn mutual_lock_works_both_ways(box: SignalBox, lock: Lock, pulled: Lever, other: Lever) {
  require box.frame.locks.has(lock)
  require lock.rule == :locks(pulled, other) or lock.rule == :locks(other, pulled)
  require meets_conditions(lock, box.levers)
  require every condition in lock.conditions { condition.lever != other }
  require stands(box.levers, pulled, :reversed)
  claim box.lever_refusal(Setting { lever: other, position: :reversed }) is not none
}

// A train that has advanced and is then turned can only go back the way it came, and nothing but a
// signal, or the route from that signal, can stop it.
pub proof fn turned_train_goes_back(
  name: Str,
  start: SignalBox,
  advanced: SignalBox,
  turned: SignalBox,
) {
  require rules.has_advanced(start, advanced, name) and rules.has_turned(advanced, turned, name)
  claim turned.trains.get(name) is some(train)
    and rules.may_advance(turned, name)
      == (rules.signals_allow(turned, train)
        and (not rules.takes_route(turned, train) or rules.has_clear_route(turned, name, train)))

  claim every back: SignalBox {
    if rules.has_advanced(turned, back, name) {
      rules.is_at(back, name, start.trains[name].section)
    }
  }
}

// A routed train can always advance, into the next section of its route, and keeps the rest.
pub proof fn routed_train_goes_on(box: SignalBox, name: Str) {
  require not rules.held_for(box, name).is_empty()
  claim rules.may_advance(box, name)
  claim every after: SignalBox {
    if rules.has_advanced(box, after, name) {
      rules.has_started_along(after, name, rules.held_for(box, name))
    }
  }

  if box.trains.get(name) is some(train) and box.routes.get(name) is some(route) {
    next = ahead(route)[0]
    prove rules.may_enter(box, name, train, next)
  }
}

// A train only takes a route while a signal is off, and leaves none of them off for the next train.
pub proof fn one_pull_one_train(before: SignalBox, after: SignalBox, name: Str, train: Train) {
  require before.trains.get(name) == train and rules.takes_route(before, train)
  require rules.has_advanced(before, after, name)
  claim rules.signals_allow(before, train) and not rules.signals_allow(after, train)
}
