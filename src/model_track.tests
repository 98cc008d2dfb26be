// The track of the model in model.tests: any layout of five sections that README.md allows.
import random { Rng }

pub type Number = Int where 1 <= it <= 5
pub type Place = a | b | c | x | y

// Two sections that are joined, in the down direction.
data Rail { up: Place, down: Place }

// An end of a section has points if two rails meet it, and is an edge of the layout if none does.
data Fitting { points_lever: Number = 1, is_exit: Bool = false }

// A signal, which may have a route line just below it.
data Post { lever: Number, at: Place, is_down: Bool, has_route: Bool = false }

type Rails = List<Rail> where it.size <= 12
type Posts = List<Post> where it.size <= 8

pub data Layout {
  // A rail that doesn't fit beside the earlier ones is left out.
  sketch: Rails,
  up_ends: [Fitting; 5],
  down_ends: [Fitting; 5],
  posts: Posts,
  // Decides the order of the lines, and which rails are written twice.
  shuffle: u8,
}

// Two lines side by side, with a crossover from b to y.
pub fn crossover() -> Layout {
  (closed, exit) = (Fitting {}, Fitting { is_exit: true })
  pairs: List<(Place, Place)> = [(:a, :b), (:b, :c), (:x, :y), (:b, :y)]
  Layout {
    sketch: pairs.map(((up, down)) => Rail { up, down }),
    up_ends: [exit, closed, closed, closed, closed],
    down_ends: [closed, closed, exit, closed, closed],
    posts: [Post { lever: 2, at: :a, is_down: true }],
    shuffle: 0,
  }
}

pub fn random_number(edit rng: Rng) -> Number { 1 + rng.below(5) }

pub fn random_place(edit rng: Rng) -> Place { Place.all[rng.below(5)] }

fn random_ends(edit rng: Rng) -> [Fitting; 5] {
  var ends = [Fitting {}; 5]
  for edit end in ends {
    end = Fitting { points_lever: random_number(edit rng), is_exit: rng.chance(0.5) }
  }

  ends
}

pub fn random_layout(edit rng: Rng) -> Layout {
  Layout {
    sketch: List.filled_by(rng.between(3, 12), _ => Rail {
      up: random_place(edit rng),
      down: random_place(edit rng),
    }),
    up_ends: random_ends(edit rng),
    down_ends: random_ends(edit rng),
    posts: List.filled_by(rng.below(9), _ => Post {
      lever: random_number(edit rng),
      at: random_place(edit rng),
      is_down: rng.chance(0.5),
    }),
    shuffle: u8(rng.below(256)),
  }
}

// Few trains get far along a layout that's wholly random. So this has a line through all five
// sections, with a route from each end, and only a few other rails and signals.
pub fn random_layout_with_routes(edit rng: Rng) -> Layout {
  layout = random_layout(edit rng)
  line = List.filled_by(4, i => Rail { up: Place.all[i], down: Place.all[i + 1] })
  homes: List<Post> = [
    Post { lever: random_number(edit rng), at: :a, is_down: true, has_route: true },
    Post { lever: random_number(edit rng), at: :y, is_down: false, has_route: true },
  ]
  others = layout.posts.first_items(rng.below(5))
  Layout {
    ..layout,
    sketch: line + layout.sketch.first_items(rng.below(5)),
    posts: homes + others.map(post => Post { ..post, has_route: rng.chance(0.5) }),
  }
}

// What's at one end of a section. Points lead to the first way when they're normal.
pub data Fork {
  ways: List<Place>,
  points_lever: Number,
  is_exit: Bool,
  signals: List<Number>,
  has_route: Bool,
}

pub data Signal { lever: Number, at: Place, is_down: Bool }

// A layout that's been laid out: the up and the down end of each section, each signal in the order
// that it's first written, and the frame's lines.
pub data Railway { forks: List<[Fork; 2]>, signals: List<Signal>, lines: List<Text> }

pub fn Railway.fork(self, at: Place, is_down: Bool) -> read Fork { @forks[Int(at)][Int(is_down)] }

pub fn heading_word(is_down: Bool) -> Str {
  if is_down { "down" } else { "up" }
}

fn Post.signal(self) -> Signal { Signal { lever: @lever, at: @at, is_down: @is_down } }

fn Layout.rails(self) -> List<Rail> {
  var rails = List<Rail>()
  for rail in @sketch {
    fits = rail.up != rail.down
      and rails.count(other => other.up == rail.up) < 2
      and rails.count(other => other.down == rail.down) < 2
    if fits { rails.push_unique(rail) }
  }

  rails
}

fn Layout.fork(self, at: Place, is_down: Bool) -> Fork {
  var ways = List<Place>(), signals = List<Number>()
  for rail in @rails() {
    (from, to) = if is_down { (rail.up, rail.down) } else { (rail.down, rail.up) }
    if from == at { ways.push(to) }
  }

  for post in @posts {
    if post.at == at and post.is_down == is_down { signals.push_unique(post.lever) }
  }

  fitting = if is_down { @down_ends[Int(at)] } else { @up_ends[Int(at)] }
  has_route = @posts.any(post => post.at == at and post.is_down == is_down and post.has_route)
  Fork { ways, points_lever: fitting.points_lever, is_exit: fitting.is_exit, signals, has_route }
}

// Returns the line for an edge or for points. Plain track is written from the rails.
fn Fork.line(self, at: Place, is_down: Bool) -> Text? {
  (keyword, beyond) = match @ways {
    [] => ("track", if @is_exit { "outside" } else { "buffers" })
    [normal, reversed] => ("points {@points_lever}", "{normal.name} or {reversed.name}")
    else => return none
  }

  if is_down { "{keyword} {at.name} to {beyond}" } else { "{keyword} {beyond} to {at.name}" }
}

pub fn Layout.railway(self) -> Railway {
  var rng = random.new(@shuffle), track = List<Text>()
  for at in Place.all {
    track.append([false, true].filter_map(is_down => @fork(at, is_down).line(at, is_down)))
  }

  for rail in @rails() {
    is_plain = @fork(rail.up, true).ways.size == 1 and @fork(rail.down, false).ways.size == 1
    if is_plain or rng.chance(0.2) { track.push("track {rail.up.name} to {rail.down.name}") }
  }

  rng.shuffle(edit track)
  var signals = List<Text>()
  for post in @posts {
    heading = heading_word(post.is_down)
    signals.push("signal {post.lever} stops {heading} trains at {post.at.name}")
    if post.has_route { signals.push("route {heading} from {post.at.name}") }
  }

  Railway {
    forks: Place.all.map(at => [@fork(at, false), @fork(at, true)]),
    signals: Set.of(@posts.map(post => post.signal())).keys(),
    lines: List.filled_by(5, i => "lever {i + 1}") + track + signals,
  }
}
