// The lines of a frame's file that describe its track. Each is written in the down direction.
part of frame_file

const reserved_words: List<Text> = ["to", "or", "outside", "buffers"]

// A line's word that one end of `section` leads to `next`. It's disputed if that end already leads
// somewhere else, and settled if a later line puts points there that lead to both.
data Join { section: Text, heading: Heading, next: Text, line: Int }

// Some line has said that this end of one section leads to the other.
spec fn is_said(track: Track, disputed: [Join], from: Str, heading: Heading, to: Str) -> Bool {
  leads_to(track, from, heading, to) or any join in disputed {
    join.section == from and join.heading == heading and join.next == to
  }
}

// The track would join up both ways if each disputed join were settled.
spec fn accounts_agree(track: Track, disputed: [Join]) -> Bool {
  every upper: Text {
    every lower: Text {
      is_said(track, disputed, upper, :down, lower) == is_said(track, disputed, lower, :up, upper)
    }
  }
}

// track outside to approach to platform to buffers
fn read_track(edit track: Track, edit disputed: List<Join>, edit words: Words, line: Int) {
  claim if succeeds and accounts_agree(old track, old disputed) { accounts_agree(track, disputed) }

  up_edge = read_edge(edit words)
  if up_edge is not none { words.keyword("to") }
  var section = read_section(edit words)
  if up_edge is some(edge) {
    set_end(edit track, section, :up, edge, line)
    if words.is_empty() { return }
  }

  loop {
    invariant if accounts_agree(old track, old disputed) { accounts_agree(track, disputed) }

    words.keyword("to")
    if read_edge(edit words) is some(edge) {
      words.end()
      return set_end(edit track, section, :down, edge, line)
    }

    next = read_section(edit words)
    add_join(edit track, edit disputed, Join { section, heading: :down, next, line })
    add_join(edit track, edit disputed, Join { section: next, heading: :up, next: section, line })
    if words.is_empty() { return }
    section = next
  }
}

fn read_edge(edit words: Words) -> End? {
  if words.eat("outside") { :outside } else if words.eat("buffers") { :buffers } else { none }
}

// points 2 west to main or loop
// points 5 main or loop to east
fn read_points(edit frame: Frame, edit disputed: List<Join>, edit words: Words, line: Int) {
  claim if succeeds and accounts_agree(old frame.track, old disputed) {
    accounts_agree(frame.track, disputed)
  }

  lever = read_known_lever(frame, edit words)
  up_side = read_sections(edit words)
  words.keyword("to")
  down_side = read_sections(edit words)
  words.end()
  (toe, normal, reversed, facing) = match (up_side, down_side) {
    ([toe], [normal, reversed]) => (toe, normal, reversed, Heading.down)
    ([normal, reversed], [toe]) => (toe, normal, reversed, Heading.up)
    else => fail Mistake { message: "points have one section on one side, and two on the other" }
  }

  if normal == reversed {
    fail Mistake { message: "these points lead to {normal} both ways" }
  }

  set_end(edit frame.track, toe, facing, :points(Points { lever, normal, reversed }), line)
  heading = facing.opposite()
  add_join(edit frame.track, edit disputed, Join { section: normal, heading, next: toe, line })
  add_join(edit frame.track, edit disputed, Join { section: reversed, heading, next: toe, line })
}

// signal 1 stops down trains at approach
fn read_signal(edit frame: Frame, edit words: Words) {
  lever = read_known_lever(frame, edit words)
  words.keyword("stops")
  heading = words.heading()
  for keyword in ["trains", "at"] { words.keyword(keyword) }
  section = read_known_section(frame.track, edit words)
  words.end()
  frame.track.signals.push_unique(Signal { lever, section, heading })
}

// route up from cutting
fn read_route(edit track: Track, edit words: Words) {
  heading = words.heading()
  words.keyword("from")
  section = read_section(edit words)
  if not track.has_signal(section, heading) {
    fail Mistake { message: "no signal above this line stops {heading.name} trains at {section}" }
  }

  words.end()
  track.route_starts.add((section, heading))
}

fn read_section(edit words: Words) -> Text {
  if reserved_words.any(word => words.is_at(word)) { fail words.unexpected("a section's name") }
  words.name("a section's name")
}

fn read_sections(edit words: Words) -> List<Text> {
  var sections: List<Text> = [read_section(edit words)]
  while words.eat("or") { sections.push(read_section(edit words)) }
  sections
}

fn read_known_section(track: Track, edit words: Words) -> Text {
  section = read_section(edit words)
  if not track.sections.has(section) {
    fail Mistake { message: "no \"track\" or \"points\" line above this one has {section}" }
  }

  section
}

fn end_in_use(section: Str, heading: Heading) -> Text {
  "the {heading.name} end of {section} already leads somewhere else"
}

fn set_end(edit track: Track, section: Str, heading: Heading, take end: End, line: Int) {
  track.set_end(section, heading, end, line) catch _ {
    fail Mistake { message: end_in_use(section, heading) }
  }
}

fn add_join(edit track: Track, edit disputed: List<Join>, join: Join) {
  claim if succeeds {
    every from: Text {
      every heading: Heading {
        every to: Text {
          is_said(track, disputed, from, heading, to)
            == (is_said(old track, old disputed, from, heading, to)
              or (from == join.section and heading == join.heading and to == join.next))
        }
      }
    }
  }

  if join.next == join.section {
    fail Mistake { message: "{join.section} can't lead to itself" }
  }

  track.set_end(join.section, join.heading, :plain(join.next), join.line) catch _ {
    disputed.push(join)
  }
}

fn unsettled_joins(track: Track, disputed: [Join]) -> List<LineMistake> {
  claim result.is_empty()
    == every join in disputed { leads_to(track, join.section, join.heading, join.next) }

  var mistakes = List<LineMistake>()
  for join in disputed {
    if track.end(join.section, join.heading).includes(:plain(join.next)) { continue }
    message = end_in_use(join.section, join.heading)
    mistakes.push(LineMistake { line: join.line, message })
  }

  mistakes
}

// Every end has to be accounted for, so that a misspelled section isn't taken for a new siding.
fn loose_ends(track: Track) -> List<LineMistake> {
  var mistakes = List<LineMistake>()
  for section, line in track.sections {
    for heading in Heading.all {
      if track.has_end(section, heading) { continue }
      message =
        "the {heading.name} end of {section} needs track, points, \"buffers\" or \"outside\""
      mistakes.push(LineMistake { line, message })
    }
  }

  mistakes
}
