# The Practice Lever Frame

`lever-frame` lets volunteers at a steam railway practice before they touch the real signal box. The
levers in a box work its points and signals, and they lock one another so that they can't be set
unsafely. An instructor describes the levers, the locks and the track in a file, which is called a
*frame*. A trainee then pulls levers and runs trains. The program refuses whatever the real box would
prevent, says why, and suggests a way to free a lever that won't move.

## Running it
Build the program, and give it a frame and some moves. This example uses Ashcombe, a small station
whose frame comes with the program.

    $ stet build -o lever-frame
    $ echo "pull 9, pull 12" | ./lever-frame examples/ashcombe.frame
    Pulled 9 (East point lock).
    Can't pull 12 (Up home):
      "12 released by 8" (line 40): 8 (East points) is normal.
      To free it: replace 9, pull 8, pull 9

To type moves at a prompt, run `./lever-frame examples/ashcombe.frame`, and press Ctrl-D to leave. To
play a file of moves, run `./lever-frame examples/ashcombe.frame examples/crossing.moves`.

| Exit code | What it means |
|-|-|
| 0 | Every move was made. |
| 1 | A move was refused. |
| 2 | A file couldn't be read, or a line had a mistake. |
| 101 | Every move was made, but the output couldn't be written, as on a full disk. After a refusal or a mistake, the code is still 1 or 2. |
| 141 | Whatever was reading the output went away, as `head` does. |

## Moves
Practice starts with every lever *normal*, and no trains. A lever that's pulled is *reversed*. The two
directions along the line are called *up* and *down*. A signal is at *danger*, which means stop, until
its lever is pulled, and then it's *off*.

Put each move on a line of its own, or put commas between them, so a suggestion can be pasted back in.
A comma between a move and its train's name is a mistake, as in `remove, show`. Anywhere else, a
comma counts as a space. A line with a mistake is skipped whole.

| Move | What it does |
|-|-|
| `pull 3`, `replace 3` | Pulls lever 3, or puts it back to normal. |
| `place goods at approach heading down` | Puts a train named goods in an empty section. |
| `advance goods` | Moves it into the next section, or out of the layout. |
| `run goods` | Moves it as far as it can go. |
| `turn goods` | Has it head the other way. |
| `remove goods` | Takes it off the layout, whatever the signals show. Every lever and signal stays as it was. |
| `show` | Says how each lever stands and whether it's free, where the trains are, and which signals are back at danger. |
| `help` | Lists the moves. |

A train is stopped by a signal at danger, trailing points that are set against it, another train, or
buffers. Points can't be moved while a train stands on them. A frame with [routes](#routes) refuses
more.

### Suggestions
When a lever is held, the program searches briefly for moves that would free it. It may pull and
replace levers, and advance and turn trains.

A suggestion teaches real working, so it never uses `remove`. If that's the only way to free a lever,
the answer is "A brief search found no way to free it." A suggestion of up to 100 moves has no
needless one, though there may be a shorter way. Spare levers, which no lock, condition, points or
signal names, make no difference to the search.

The search also says that it found no way when it gives up, so there may still be one. With 40 levers
that aren't spares, it can miss a way of just three moves. "No sequence of moves can free it" means
that there's really none.

A search among hundreds of trains can take a lot of memory: about 180 MB with 100 trains, and 1.2 GB
with 400.

## Describing a frame
[examples/ashcombe.frame](examples/ashcombe.frame) is a whole box. Write one statement on each line,
and introduce a lever or a section before a lock or a signal names it. `#` begins a comment, here and
among moves.

    lever 1 Down home
    lever 2 Yard points
    lever 3 Point lock

    track outside to approach to junction
    points 2 junction to main or yard
    track main to outside
    track yard to buffers
    signal 1 stops down trains at approach

    3 holds 2
    1 released by 3
    train at yard holds 1 normal when 2 reversed

The rest of a `lever` line is its label. So that a lock isn't lost, as in `lever 1 locks 2`, a label is
a mistake if it has the words `locks`, `holds` or `released by`, in capitals or not, with a number
anywhere after them. A number is a word of digits, and only spaces, tabs and commas separate words.
Any other label is just a label, so `lever 1 lock 2`, `lever 1 locks two` and `lever 1 (locks 2)` are
accepted, and lock nothing.

### Track
Track is made of sections with one-word names, and is always written in the down direction. Both ends
of every section have to lead somewhere, if only to `buffers` or `outside`.

| Statement | What it means |
|-|-|
| `track a to b to c` | Plain track joins these sections. It may begin or end with `outside` or `buffers`. |
| `points 2 a to b or c` | Points in section a lead to b when 2 is normal, and to c when it's reversed. |
| `points 2 a or b to c` | These points face the other way, and are in section c. |
| `signal 1 stops down trains at a` | A down train can only leave a while 1 is reversed. Where several signals stand together, any one will do. |

A crossover is two sets of points on one lever: `points 2 a to b or y` and `points 2 x or a to y`.
Lines of track and points may come in any order, but two tracks can only meet at points.

### Locks

| Statement | What it means |
|-|-|
| `1 locks 2` | They can't both be reversed, so 2 locks 1 as well. |
| `1 released by 2` | 1 can only be pulled while 2 is reversed, and then 2 can't be replaced. |
| `1 released by 2 or 3` | Either will do, and the last one left can't be replaced. |
| `1 holds 2` | While 1 is reversed, 2 can't move either way. 2 has no effect on 1. |
| `1 holds 2 normal` | While 1 is reversed, 2 can be replaced but not pulled. `reversed` is the opposite. |
| `train at a holds 2` | This works as `holds` does, while a train is in section a. |

A list, as in `1 locks 2, 3 and 4`, makes a lock for each. `1 released by 2, 3 or 4` is one choice of
three, and anything else that 1 needs goes on a line of its own.

In a list after `holds`, either every lever has its own position or none has. So `1 holds 2 and 3`
and `1 holds 2 normal and 3 reversed` are good, but `1 holds 2 and 3 normal` is a mistake. To hold
both normal, write `1 holds 2 normal and 3 normal`. To hold 2 either way, give it a line of its own.
A position after `when` belongs to the condition, so `1 holds 2 and 3 when 4 normal` is good too.

Any lock may end with conditions, as in `1 holds 2 when 3 reversed and 4 normal`, and is only in force
while all of them are met. A lever in a condition is itself refused if moving it would leave a `locks`
or a `released by` broken. So with `1 locks 2 when 3 reversed`, 1 and 2 may both be pulled while 3 is
normal, and then 3 can't be.

### Routes
`route up from cutting` (or `down`) puts route locking on all the signals that stop up trains at
cutting. A line above it has to have such a signal. Repeating it is harmless.

A train that passes those signals takes a *route*. It begins with the next section and follows the
points as they lie, up to and including the first section that has a signal for that heading or ends
at buffers or outside. A train that goes straight outside has an empty route. The signal's lever can
be pulled whatever is ahead, but the train only passes if the whole route is clear. `run` takes each
route as it comes to it, and stops where one isn't clear.

Each section is *held* for the train until it arrives there, so points come free behind it one
section at a time. Meanwhile:
- Points at either end of a held section can't move, and `show` calls their lever locked.
- No other train may enter a held section or be placed in it. It doesn't count for `train at`.
- The train can't turn or be removed, and its line names the route's last section.

As a train takes a route, even an empty one, each of those signals that was off goes back to danger,
until its lever is replaced and pulled again. The lever stays reversed, with all its locking, and its
signals at other places or for the other heading are unaffected. Here a train takes the route from
signal 12 at Ashcombe:

    $ ./lever-frame examples/ashcombe.frame <<END
    place passenger at cutting heading up
    pull 8, pull 9, pull 12
    advance passenger
    replace 12, pull 6
    END
    passenger is at cutting, heading up.
    Pulled 8 (East points).
    Pulled 9 (East point lock).
    Pulled 12 (Up home).
    passenger is at east, heading up, routed to loop.
    Signal 12 (Up home) at cutting is back at danger.
    Replaced 12 (Up home).
    Can't pull 6 (Yard points):
      passenger is routed over the points at neck.
      To free it: advance passenger, advance passenger

## What's proved, and what's tested
The proofs cover what the box does with a move, for every frame, however its levers and trains stand.
Except where it's said below, they don't cover reading your text or putting the answer into words.
Nor do they rule out a crash, or running out of memory. [src/rules.stet](src/rules.stet) says what
each move means for the proofs, without calling the code that makes the move. To check the proofs,
run `stet prove`, and to run the tests, run `stet test --scripts`.

### Proved
These rules are proved of every move:
- Practice starts on the frame that was read, with every lever normal and no trains.
- A refused move changes nothing, and its answer begins with "Can't". A line with a mistake changes
  nothing either.
- A lever's move changes only that lever and its signals. A train's move, even a `run`, changes only
  that train, its route and the route signals that it passes.

These are proved of levers:
- A lever moves exactly when it exists, isn't already in that position, and nothing holds it.
- The reason for a held lever lists every lock that holds it, every train on its points and every
  held section with its points, and nothing else.
- No order of moves leaves a `locks` or a `released by` broken, and a mutual lock refuses whichever
  of its levers is pulled second.
- A list after `holds` is read with a position for every lever, or for none.

These are proved of trains:
- No two trains are ever in one section, and points never move under a train.
- A train is placed exactly when its name isn't in use and the section exists, is empty and isn't
  held.
- A train can be turned or removed exactly when it's there and no section is held for it. Removing it
  leaves every lever, signal, route and other train as it was.
- A train advances exactly when the signals allow it, and the way ahead and any route that it would
  take are clear. Clear means no buffers to run into, no points set against it, and no section that
  another train is in or has held. It goes where the points lead, as they lie.
- A `run` is refused exactly when an `advance` would be. Each of its steps is an advance, and it
  always ends: outside, where the train can go no further, or back at its start after one lap.
- The reason that a train is refused or stops is true. If signals stop it, the reason names all of
  them. Otherwise, on a blocked route, it names the first place that's blocked.
- The track of any frame that's accepted joins up both ways. So a train that advances and is turned
  at once can only go back the way it came, and only a signal, or the route from it, can stop it.

These are proved of routes:
- When a train takes a route, the rest of that route is held for it.
- It can then always advance to the route's end, by exactly those sections. No other move shifts the
  train or changes what's held for it.
- A signal with route locking never lets two trains by on one pull. A train only passes while one of
  the signals is off, it leaves them all at danger, and only pulling a signal's lever brings it off.
- In a frame with no routes, no section is ever held and no train puts a signal back to danger.

These are proved of suggestions:
- A suggestion is legal at every step, and frees the lever, however the spare levers stand.
- A suggestion's steps only pull, replace, advance and turn, so none is a `remove`.
- No suggestion of up to 100 moves has a needless one: with any one move left out, the rest aren't
  legal or don't free the lever.
- When the search says that no sequence can free a lever, no sequence of moves can, even one that
  places or removes trains, or moves spare levers.

The proofs about suggestions take Stet's own maps and sets on trust.

### Only tested
The rest is tested on examples and on generated input, but isn't proved:
- A good frame or move is accepted and means what this page says, and mistakes are reported. After
  `holds`, lists of up to four levers are tried with every mix of positions. Each has to be a mistake
  or mean one line for each lever, as its positions call for.
- A label which reads like a lock is a mistake, and so is a comma before a train's name.
- A frame's line which can't be read never gets a line above it blamed.
- Each move that's typed is tried once, in its turn.
- What's printed matches the reason, the journey or the suggestion that was worked out. That includes
  each lock that's quoted, and its line number.
- `show` prints how things stand, and the exit codes are as this page says.
- Locks and trains are listed in order, and points are named first if one section has both points and
  a train in the way.
- Route locking changes no move's answer in a frame with no `route` line.
- Spare levers change no answer, except to `show` and their own moves. Generated frames are played
  with and without up to 200 of them.
- On the frames that are tried, the search finds a way in good time, and prefers a direct one.

Most of that is compared with a plain model, which works out the answers to generated moves. Its
frames have five levers, two trains, any layout of five sections, with or without routes, and locks
with up to three conditions. test/large.sh runs a frame of 180 levers in use, one with 100,000
spares, and a line and a route of 100,000 sections, and removes about 10,000 trains.
