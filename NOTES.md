# Notes

## Open questions
- Do points count as "a join between two sections" at the end where they stand? With `track a to b`
  and then `points 1 a to c or d`, no later line could mend the clash at a. So for now it's reported at
  once, with any other mistakes, as a clash of `buffers` or `outside` is. A clash at c or d waits.

## Rules that must always hold
1. A refused move changes nothing.
2. A refusal names a lock that really holds the lever, and a lever that nothing holds moves.
3. A mutual lock works in both directions. No order of moves ends with a lock broken.
4. Trains follow the points as they actually lie, and points never move under a train.
5. A train never passes a signal at danger, or runs into another train.
6. A suggested sequence is legal at every step, and frees the lever.
7. The reason that's given for a train is true, and so is "No sequence of moves can free it".
8. Track joins up both ways, so a train that's turned goes back the way it came.
9. A list after `holds` is accepted only if every lever has a position or none has, and then it means
   the same as one line for each lever.
10. A train that has taken a route can always advance to its end, by exactly those sections, whatever
    other moves are made meanwhile.
11. A signal with route locking never lets two trains by on one pull.
12. Route locking does nothing in a frame with no `route` line.
13. Removing a train moves no lever and no other train, and changes no signal.
14. No suggestion ever has `remove` in it.
15. No suggestion of up to 100 moves has a needless one. A move is needless if, with it alone left out,
    the rest are still legal and free the lever.
16. Spare levers change no answer, except to `show` and their own moves. A spare is a lever that no
    lock, condition, points or signal names.
17. A frame's line that can't be read never gets a line above it blamed.

## Other rules
- Keywords may be in capitals, but the names of trains and sections have to match exactly.
  A name can't have a control character or a direction mark in it, since it couldn't be shown.
- A line may end in LF, CR LF, CR, or any other of Unicode's line breaks, in a frame or among moves.
  A tab counts as a space, even in a label.
- A frame with mistakes runs no moves, and the first mistake on each of its lines is reported. But a
  join between two sections that clashes with an earlier line is only reported once no line has another
  mistake, and ends that lead nowhere come last of all.
- A lever whose label reads like a lock still counts as introduced for the lines below.
- The message for an unknown statement lists every kind, including `route`, in every frame.
- A lock can't name the same lever twice, even in its conditions.
- A lever in a condition is refused if moving it would leave a lock broken. With `1 locks 2 when 3
  reversed`, 1 and 2 may both be pulled while 3 is normal, and then 3 can't be.
- Since track has one down direction, it can form a circle, but not a triangle or a reversing loop.
- A line of moves with a mistake is skipped whole, and practice goes on. A refusal doesn't stop the
  moves after it, even on the same line.
- Among moves, a comma counts as a space, except between `place`, `advance`, `run`, `turn` or `remove`
  and the next word. A train may be named after a move.
- Moving a lever that doesn't exist, or to where it already is, is a refusal that names no lock.
- If several things stop a train, one is named: signals first, then buffers or points, then a train or
  a section that's held for one. Along a route, that goes for each section in its turn.
- A train fills one section, and may be placed in any empty one that isn't held, whatever the signals
  show. Placing a train gives it no route.
- A routed train can't be removed, since rule 10 has it go on: `Can't remove goods: it's routed to
  loop.`
- A train that's placed under the name of one that was removed is a new one, and is listed last.
- A signal without route locking stays off after a train has passed it, until its lever is replaced.
- A `route` line also covers signals for its section and heading that are written below it.
- A train that faces buffers never passes its signals, so it takes no route and they stay off.
- Points at either end of a held section can't move, even at the far end of the route's last one.
- `run` only counts as refused if the train can't move at all. On a circle it stops after one lap,
  even if that's partway along a route.
- Only a lever's refusal comes with a suggestion. It's short, but not always the shortest: it prefers
  moves that bear on what's in the way, and sending a train on to turning it back. Needless moves
  are then left out, the last first, unless the way that was found has more than 100 moves.
- A suggestion may advance and turn trains, since that's how real working frees a lever that they hold.
- A lever that only `remove` can free gets "A brief search found no way to free it."
- The search gives up after about 90,000 trial moves, which is about a second on a frame of 180 working
  levers. So among that many it may miss a way of just a few moves, and it then has to say that it gave
  up. Each try at passing a signal looks along its route, so a blocked route of 10,000 sections makes it
  take about four seconds, and one of 100,000 takes over a minute.
  It only says that nothing can free a lever if, spares aside, it has tried every state that can be
  reached, and every way that the levers could be worked with the trains gone.
