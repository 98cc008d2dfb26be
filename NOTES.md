# Notes

## Open questions
There are none.

## Rules that must always hold
1. A refused move changes nothing, and the reason that's given for it is true. So a held lever's
   refusal names a lock that really holds it, and a lever that nothing holds moves.
2. A mutual lock works in both directions. No order of moves ends with a lock broken.
3. Trains follow the points as they actually lie, and points never move under a train. Track joins up
   both ways, so a train that's turned goes back the way it came.
4. A train never passes a signal at danger, or runs into another train. The reason that it stops is
   true.
5. A train that has taken a route can always advance to its end, by exactly those sections, whatever
   other moves are made meanwhile.
6. A signal with route locking never lets two trains by on one pull.
7. Removing a train moves no lever and no other train, and changes no signal.
8. A suggestion is legal at every step, frees the lever, and never has `remove` in it. If it has up to
   100 moves, none is needless: with any one left out, the rest aren't legal or don't free the lever.
9. "No sequence of moves can free it" is only said if it's true.
10. Spare levers, which no lock, condition, points or signal names, change no answer, except to `show`
    and their own moves.
11. A list after `holds` is accepted only if every lever has a position or none has, and then it means
    the same as one line for each lever.
12. A frame's line that can't be read never gets a line above it blamed.

## Other rules

### Words and lines
- Keywords may be in capitals, but the names of trains and sections have to match exactly. A train may
  be named after a move. A name can't have a control character or a direction mark in it, since it
  couldn't be shown.
- A line may end in LF, CR LF, CR, or any other of Unicode's line breaks, in a frame or among moves.
  A tab counts as a space, even in a label.
- Practice goes on after a line of moves with a mistake, and after a refusal, even on the same line.

### Frames
- A frame with mistakes runs no moves, and the first mistake on each of its lines is reported. But a
  join between two sections that clashes with an earlier line is only reported once no line has another
  mistake, and ends that lead nowhere come last of all.
- Points that clash at the end where they stand are reported at once, with any other mistakes, since no
  later line could mend that. So is a clash of `buffers` or `outside`. With `track a to b` and then
  `points 1 a to c or d`, the clash at a is reported at once, but one at c or d waits.
- A lever whose label reads like a lock still counts as introduced for the lines below.
- The message for an unknown statement lists every kind, whichever of them the frame uses.
- A lock can't name the same lever twice, even in its conditions.
- Since track has one down direction, it can form a circle, but not a triangle or a reversing loop.
- A `route` line also covers signals for its section and heading that are written below it.

### Moves
- Moving a lever that doesn't exist, or to where it already is, is a refusal that names no lock.
- A train fills one section, and placing it gives it no route. One that's placed under the name of a
  train that was removed is a new one, and is listed last.
- If several things stop a train, one is named: signals first, then buffers or points, then a train or
  a section that's held for one. Along a route, that goes for each section in its turn.
- A signal without route locking gives a train no route, and stays off until its lever is replaced.
- A train that faces buffers never passes its signals, so it takes no route and they stay off.
- A `run` round a circle stops after one lap even if that's partway along a route.

### Suggestions
- Only a held lever's refusal comes with a suggestion. The search prefers moves that bear on what's in
  the way, and sending a train on to turning it back. Needless moves are then left out, the last first,
  unless the way that was found has more than 100 moves.
- The search gives up after about 90,000 trial moves, which is about a second on a frame of 180 working
  levers. Each try at passing a signal looks along its route, so a blocked route of 10,000 sections
  makes it take about four seconds, and one of 100,000 takes over a minute.
- It only says that nothing can free a lever if, spares aside, it has tried every state that can be
  reached, and every way that the levers could be worked with the trains gone.
