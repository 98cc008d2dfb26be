#!/bin/sh
# Runs the built program on a frame as large as any real one, and on a long line of track.
set -eu

# Levers 1 to 60 are points, 61 to 90 bolt them, and 91 to 179 are signals. Nothing can free 180.
awk 'BEGIN {
  for (lever = 1; lever <= 180; lever++) print "lever", lever
  for (bolt = 61; bolt <= 90; bolt++) print bolt, "holds", bolt - 60, "and", bolt - 30
  for (signal = 91; signal <= 179; signal++) {
    for (i = 0; i < 8; i++) {
      points = (signal * 7 + i * 11) % 60 + 1
      print signal, ((signal + i) % 3 ? "locks" : "released by"), points
      print signal, "released by", 61 + (points - 1) % 30
      print signal, "locks", 91 + (signal - 90 + i * 9) % 89, "when", points, "reversed"
    }
  }
  print "180 locks 1"
  print "180 released by 1"
}' > box

# Each suggestion is typed back in, and has to be allowed, along with the move that it frees.
: > moves
for signal in 91 104 117 130 143 156 169; do
  (cat moves; echo "pull $signal") | "$PROGRAM" box > out || [ $? = 1 ]
  sed -n 's/^  To free it: //p' out >> moves
  echo "pull $signal" >> moves
  "$PROGRAM" box moves > out
done

echo "pull 180" | "$PROGRAM" box > out || [ $? = 1 ]
[ "$(tail -n 1 out)" = "  A brief search found no way to free it." ]

# Only levers 1 to 12 work, and 5,000 of the spares are pulled. Nothing can free 1.
awk 'BEGIN {
  for (lever = 1; lever <= 100012; lever++) print "lever", lever
  print "track outside to a to outside"
  for (lever = 3; lever <= 12; lever++) print "signal", lever, "stops up trains at a"
  print "1 locks 2"
  print "1 released by 2"
}' > spares
awk 'BEGIN { for (lever = 5012; lever > 12; lever--) print "pull", lever; print "pull 1" }' \
  | "$PROGRAM" spares > out || [ $? = 1 ]
[ "$(tail -n 1 out)" = "  No sequence of moves can free it." ]

awk 'BEGIN {
  print "track outside to s0"
  for (i = 0; i < 100000; i++) print "track s" i, "to s" i + 1
  print "track s100000 to outside"
}' > line
echo "place mail at s0 heading down, run mail" | "$PROGRAM" line > out
[ "$(wc -l < out)" -eq 100002 ]
[ "$(tail -n 1 out)" = "mail has left." ]

# Ten thousand trains are placed on it, and all but the last are removed.
awk 'BEGIN {
  for (i = 1; i <= 10000; i++) print "place t" i, "at s" i, "heading down"
  for (i = 1; i < 10000; i++) print "remove t" i
  print "show"
}' | "$PROGRAM" line > out
[ "$(tail -n 2 out)" = "Removed t9999.
t10000 is at s10000, heading down." ]

# The whole of that line is one route, with points at its far end.
sed '$d' line > route
cat >> route <<'END'
lever 1
lever 2
points 2 s100000 to main or yard
track main to outside
track yard to buffers
signal 1 stops down trains at s0
route down from s0
END
code=0
echo "place mail at s0 heading down, pull 1, advance mail, pull 2, run mail" \
  | "$PROGRAM" route > out || code=$?
[ "$code" = 1 ]
[ "$(sed -n 6p out)" = "  mail is routed over the points at s100000." ]
[ "$(grep -c 'routed to main\.$' out)" -eq 100000 ]
[ "$(tail -n 1 out)" = "mail has left." ]
