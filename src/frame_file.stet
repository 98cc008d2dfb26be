// Reads an instructor's description of a frame. README.md gives the language.
part track_lines

import ./frame { Frame }
import ./locks { Lever, Lock, Position, Rule, Setting }
import ./track { End, Points, Signal, Track, has_leg, joins_both_ways, leads_to }
import ./trains { Heading }
import ./words { Mistake, Words, with_plain_breaks, without_comment }

pub data LineMistake { line: Int, message: Text }
pub data BadFrame { mistakes: List<LineMistake> }

// Fails with the first mistake on each line that has one. Joins that clash are only reported if
// there are none of those, and loose ends last of all.
pub fn parse(text: Str) -> Frame {
  claim if succeeds { joins_both_ways(result.track) }

  var frame = Frame {}, disputed = List<Join>(), mistakes = List<LineMistake>()
  plain = with_plain_breaks(text).into_text() else panic("a line break is a whole character")
  for index, line in plain.lines() {
    invariant if mistakes.is_empty() { accounts_agree(frame.track, disputed) }

    var words = Words(without_comment(line))
    if words.is_empty() { continue }
    read_statement(edit frame, edit disputed, edit words, index + 1) catch mistake {
      mistakes.push(LineMistake { line: index + 1, message: mistake.message })
    }
  }

  // A line with a mistake may have been meant to settle a disputed join.
  if mistakes.is_empty() {
    mistakes = unsettled_joins(frame.track, disputed)
    mistakes.dedup_by(mistake => mistake.line)
  }

  // A line with a mistake leaves loose ends, which would only distract from it.
  if mistakes.is_empty() { mistakes = loose_ends(frame.track) }
  if not mistakes.is_empty() { fail BadFrame { mistakes } }
  frame
}

fn read_statement(edit frame: Frame, edit disputed: List<Join>, edit words: Words, line: Int) {
  claim if succeeds and accounts_agree(old frame.track, old disputed) {
    accounts_agree(frame.track, disputed)
  }

  if words.eat("lever") { return read_lever(edit frame, edit words) }
  if words.eat("track") {
    return read_track(edit frame.track, edit disputed, edit words, line)
  }

  if words.eat("points") {
    return read_points(edit frame, edit disputed, edit words, line)
  }

  if words.eat("signal") { return read_signal(edit frame, edit words) }
  if words.eat("route") { return read_route(edit frame.track, edit words) }
  rules = if words.eat("train") {
    read_train_rules(frame, edit words)
  } else if words.next_starts_with_digit() {
    read_rules(frame, edit words)
  } else {
    fail words.unexpected("lever, track, points, signal, route, train or a lever's number")
  }

  add_locks(edit frame, edit words, rules, line)
}

// lever 1 Down home
fn read_lever(edit frame: Frame, edit words: Words) {
  lever = words.lever()
  if frame.labels.has(lever) { fail Mistake { message: "there's already a lever {lever}" } }

  // The lever is introduced even if its label is a mistake, so that the lines below aren't blamed.
  frame.labels[lever] = words.remainder()
  if reads_like_lock(words) {
    advice = "give the lock a line of its own, such as \"1 locks 2\""
    fail Mistake { message: "this label reads like a lock: {advice}" }
  }
}

// Says whether "locks", "holds" or "released by" has a number anywhere after it.
fn reads_like_lock(take label: Words) -> Bool {
  var has_verb = false
  while not label.is_empty() {
    if has_verb and label.next_is_all_digits() { return true }
    if label.eat("released") {
      if label.eat("by") { has_verb = true }
    } else if label.eat("locks") or label.eat("holds") {
      has_verb = true
    } else {
      label.skip()
    }
  }

  false
}

fn read_known_lever(frame: Frame, edit words: Words) -> Lever {
  lever = words.lever()
  if not frame.labels.has(lever) {
    fail Mistake { message: "there's no \"lever {lever}\" line above this one" }
  }

  lever
}

// 1 locks 2 and 3
// 1 released by 2 or 3
// 1 holds 2 normal and 3 reversed
fn read_rules(frame: Frame, edit words: Words) -> List<Rule> {
  lever = read_known_lever(frame, edit words)
  if words.eat("locks") {
    others = read_levers(frame, edit words)
    if others.is_choice {
      fail Mistake { message: "\"or\" only goes with \"released by\"" }
    }

    others.levers.map(other => Rule.locks(lever, other))
  } else if words.eat("released") {
    words.keyword("by")
    releases = read_levers(frame, edit words)
    if releases.is_choice { return [:released_by(lever, releases.levers)] }
    releases.levers.map(release => Rule.released_by(lever, [release]))
  } else if words.eat("holds") {
    read_held(frame, edit words).map(((held, position)) => Rule.holds(lever, held, position))
  } else {
    fail words.unexpected("\"locks\", \"released by\" or \"holds\"")
  }
}

// train at platform holds 2 and 3
fn read_train_rules(frame: Frame, edit words: Words) -> List<Rule> {
  words.keyword("at")
  section = read_known_section(frame.track, edit words)
  words.keyword("holds")
  read_held(frame, edit words).map(((held, position)) => Rule.train_holds(section, held, position))
}

// Levers that were joined by "or" are a choice.
data LeverList { levers: List<Lever>, is_choice: Bool }

fn read_levers(frame: Frame, edit words: Words) -> LeverList {
  var levers = List<Lever>(), has_and = false, has_or = false
  loop {
    levers.push(read_known_lever(frame, edit words))
    if words.eat("and") {
      has_and = true
    } else if words.eat("or") {
      has_or = true
    } else if not words.next_starts_with_digit() {
      break
    } else if has_or {
      has_and = true  // "2, 3 or 4" is one choice, but "2 or 3, 4" is a choice and then 4.
    }
  }

  if has_and and has_or {
    fail Mistake { message: "put \"and\" and \"or\" on separate lines" }
  }

  LeverList { levers, is_choice: has_or }
}

// 2 and 3
// 2 normal and 3 reversed
fn read_held(frame: Frame, edit words: Words) -> List<(Lever, Position?)> {
  // In "2 and 3 normal", the position could be meant for 3 or for both.
  claim if succeeds {
    (every item in result { item.1 is none }) or (every item in result { item.1 is not none })
  }

  var held = List<(Lever, Position?)>()
  loop {
    lever = read_known_lever(frame, edit words)
    position = read_position(edit words)
    if held.first() is some((_, first_position))
        and (position is none) != (first_position is none) {
      fail Mistake { message: "give every lever in the list a position, or use separate lines" }
    }

    held.push((lever, position))
    if not (words.eat("and") or words.next_starts_with_digit()) { return held }
  }
}

fn read_position(edit words: Words) -> Position? {
  if words.eat("normal") { :normal } else if words.eat("reversed") { :reversed } else { none }
}

// when 2 reversed and 3 normal
fn read_conditions(frame: Frame, edit words: Words) -> List<Setting> {
  var conditions = List<Setting>()
  if not words.eat("when") { return conditions }
  loop {
    lever = read_known_lever(frame, edit words)
    position = read_position(edit words) else fail words.unexpected("\"normal\" or \"reversed\"")
    conditions.push(Setting { lever, position })
    if not (words.eat("and") or words.next_starts_with_digit()) { return conditions }
  }
}

// Reads the conditions that end the line, and adds a lock for each of its rules.
fn add_locks(edit frame: Frame, edit words: Words, rules: [Rule], line: Int) {
  conditions = read_conditions(frame, edit words)
  words.end()
  for rule in rules {
    lock = Lock { line, rule, conditions }

    // Such a lock would jam its own lever, or never be in force.
    var named = Set<Lever>()
    for lever in lock.levers() {
      if not named.add(lever) { fail Mistake { message: "this lock names {lever} twice" } }
    }

    frame.locks.push(lock)
  }
}
