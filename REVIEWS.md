# Reviews

## 2027-01-09, at ea1da4a
No bug was found.

### What was tried
- About 4,500 random frames (up to 7 levers, 7 sections and 4 trains, with circles, routes, lists,
  conditions and shuffled track lines) and 12,000 sessions at Ashcombe, against a model written for
  this review. Every answer and exit code agreed. All 550,000 suggestions played legally and freed
  their lever, and a search that also removes trains disproved no "No sequence of moves can free it".
- Odd text: byte-order marks, mixed line breaks, Latin-1, color codes, emoji, trains named after moves,
  the largest lever number, repeated lines, and lists that mix `and`, `or` and commas.
- Files that are empty, missing, cut short, doubled, linked, or emptied while in use. The prompt at a
  terminal, and the program piped into itself.
- Size: 5,000 levers, 16,000 locks, 10,000 trains, and a route of 100,000 sections.

### For the owner to decide
README.md or NOTES.md already allows for the first three and the fifth.

1. **The search can miss a way of two or three moves, on a frame of ordinary size.** Take levers 1 to
   40 and these lines:

       track outside to approach to platform to siding to buffers
       signal 2 stops up trains at siding
       2 released by 1
       train at approach holds 1
       train at platform holds 1
       train at siding holds 1

   `place goods at platform heading down, pull 1` ends with "A brief search found no way to free it."
   But `turn goods, advance goods, advance goods` frees it, and is suggested if there are only 30
   levers, though levers 3 and up do nothing. Without the lock at approach, two moves will do, and
   they're missed with 180 levers. It never gave up at Ashcombe, even with 168 spare levers.
2. **A routed train can't be removed**, though the ticket says "from wherever it stands". At Ashcombe,
   `place goods at cutting heading up, pull 8, pull 9, pull 12, advance goods, remove goods` ends with
   "Can't remove goods: it's routed to loop." The trainee has to run it there first.
3. **Nothing tells the trainee that `remove` would free a lever.** With `lever 1`, `track buffers to a
   to buffers` and `train at a holds 1`, `place goods at a heading up, pull 1` says that a brief search
   found no way. After `remove goods`, the lever moves.
4. **A missing name takes the next move as the name, even across a comma.** At Ashcombe, `pull 9,
   remove, show` pulls 9, says "Can't remove show: there's no such train." and exits with 1. With
   `remove` at the end of the line, it's a mistake, and the whole line is skipped.
5. **The search isn't brief at sizes that no real box has.** A refusal whose search meets a blocked
   route took 4 s with 10,000 sections, and was stopped after 100 s with 100,000.
6. **Nor is its memory bounded.** With `1 locks 2`, `1 released by 2` and a train in each section of a
   plain line, `pull 1` took 180 MB with 100 trains and 2.9 GB with 1,000. With 3,000, and with the
   10,000 that test/large.sh places, it was stopped at about 6 GB.

## 2027-01-09, a second look, at 48f53f8
No bug was found. The six points above are still for the owner, since the code hasn't changed.

### What was tried
- Earlier versions: 6,000 sessions against the build before `remove`, and the 3,000 of them with no
  routes against the build before routes too. All 30,788 suggestions stayed the same. The only
  difference was "No sequence of moves can free it" becoming "A brief search found no way" (see 2).
- The frame's grammar: 100,000 frames, each with a word or a line added, dropped, changed or moved,
  against a reader written for this review. The two accepted the same 18,690.
- Every Unicode character but spaces, tabs, commas, `#` and line breaks, in a train's name and in a
  label. Each name was either a mistake, or came back unchanged in a suggestion.
- Crowded boxes: Ashcombe with up to 8 trains, and rows of up to 15 Ashcombes (180 levers) with up to
  50. All 34,480 held levers got a suggestion, and the slowest took 0.3 s. In about 12,000 other
  suggestions, no single move could be left out.
- Chains and choices of 179 releases, 20,000 route signals, 200,000 mistakes, 6 million moves on one
  line, and line numbers after 2 million bare CRs.
- UTF-16, folders and pipes as files, swapped arguments, closed or full streams, and Ctrl-C, Ctrl-D,
  an arrow key and pasted lines at the prompt.

### For the owner to decide
NOTES.md already allows for the first two.

1. **A suggestion can clear a signal that the train doesn't need**, which may teach a bad habit.

       lever 1
       lever 2
       track outside to a to b to c to buffers
       signal 2 stops down trains at b
       train at b holds 1
       train at c holds 1

   `place goods at b heading down, pull 1` suggests `pull 2, advance goods, turn goods, advance goods,
   advance goods`. It's legal, but `turn goods, advance goods` is enough. With no section c, and the
   buffers at b, it suggests `pull 2, turn goods, advance goods`, and the train never passes signal 2.
2. **Since `remove` was added, some hopeless levers are no longer called hopeless.** Take levers 1 to
   13, `1 locks 2`, `1 released by 2`, `track buffers to a to buffers` and `train at a holds 11, 12
   and 13`. `place goods at a heading up, pull 1` used to say "No sequence of moves can free it", which
   is still true. Now it says that a brief search found no way.
3. **A lock that's written with the word `lever` can be taken for a label.** A frame of just `lever 2
   Points` and `lever 1 locks 2` is accepted with no lock, so `pull 1, pull 2` makes both moves. The
   only sign is "Pulled 1 (locks 2)." If lever 1 has a line of its own as well, it's a mistake.
4. **A mistake in a `points` line can get a good line blamed too.** With `lever 1`, `track outside to
   a to b to outside`, `track a to c to buffers` and `points 1 a to b or c please`, line 3 is reported
   first: "the down end of a already leads somewhere else". Mending line 4 clears both.
5. **README.md doesn't list exit code 101.** That's what comes, with a message, if the answers can't be
   written, as with `> /dev/full`.
