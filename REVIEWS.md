# Reviews

## 2027-01-09, at ea1da4a
No bug was found.

### What was tried
- About 4,500 random frames (up to 7 levers, 7 sections and 4 trains, with circles, routes, lists,
  conditions and shuffled track lines) and 12,000 sessions at Ashcombe, against a model written for
  this review. Every answer and exit code agreed. All 550,000 suggestions played legally and freed
  their lever, and a search that also removes trains disproved no "No sequence of moves can free it".
- Odd text: byte-order marks, mixed line breaks, Latin-1, color codes, emoji, trains named after moves,
  the largest lever number, repeated lines, and lists that mix `and`, `or` and commas.
- Files that are empty, missing, cut short, doubled, linked, or emptied while in use. The prompt at a
  terminal, and the program piped into itself.
- Size: 5,000 levers, 16,000 locks, 10,000 trains, and a route of 100,000 sections.

### For the owner to decide
README.md or NOTES.md already allows for the first three and the fifth.

1. **The search can miss a way of two or three moves, on a frame of ordinary size.** Take levers 1 to
   40 and these lines:

       track outside to approach to platform to siding to buffers
       signal 2 stops up trains at siding
       2 released by 1
       train at approach holds 1
       train at platform holds 1
       train at siding holds 1

   `place goods at platform heading down, pull 1` ends with "A brief search found no way to free it."
   But `turn goods, advance goods, advance goods` frees it, and is suggested if there are only 30
   levers, though levers 3 and up do nothing. Without the lock at approach, two moves will do, and
   they're missed with 180 levers. It never gave up at Ashcombe, even with 168 spare levers.
2. **A routed train can't be removed**, though the ticket says "from wherever it stands". At Ashcombe,
   `place goods at cutting heading up, pull 8, pull 9, pull 12, advance goods, remove goods` ends with
   "Can't remove goods: it's routed to loop." The trainee has to run it there first.
3. **Nothing tells the trainee that `remove` would free a lever.** With `lever 1`, `track buffers to a
   to buffers` and `train at a holds 1`, `place goods at a heading up, pull 1` says that a brief search
   found no way. After `remove goods`, the lever moves.
4. **A missing name takes the next move as the name, even across a comma.** At Ashcombe, `pull 9,
   remove, show` pulls 9, says "Can't remove show: there's no such train." and exits with 1. With
   `remove` at the end of the line, it's a mistake, and the whole line is skipped.
5. **The search isn't brief at sizes that no real box has.** A refusal whose search meets a blocked
   route took 4 s with 10,000 sections, and was stopped after 100 s with 100,000.
6. **Nor is its memory bounded.** With `1 locks 2`, `1 released by 2` and a train in each section of a
   plain line, `pull 1` took 180 MB with 100 trains and 2.9 GB with 1,000. With 3,000, and with the
   10,000 that test/large.sh places, it was stopped at about 6 GB.
