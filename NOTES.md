# Notes

## Open questions
- **Can the third lever of a conditional lock be held too?** With `1 locks 2 when 3 reversed`, 1 and 2
  may both be pulled while 3 is normal. The spec doesn't say what pulling 3 does then. It's refused, as
  the bars of a real frame would jam, and as the lock would otherwise be broken.
- **May a suggestion move trains?** The spec says only "moves". It may, since nothing else frees a lever
  that a train holds.

## Rules that must always hold
1. A refused move changes nothing.
2. A refusal names a lock that really holds the lever, and a lever that nothing holds moves.
3. A mutual lock works in both directions. No order of moves ends with a lock broken.
4. Trains follow the points as they actually lie, and points never move under a train.
5. A train never passes a signal at danger, or runs into another train.
6. A suggested sequence is legal at every step, and frees the lever.
