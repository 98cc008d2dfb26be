goods is at approach, heading down.
Can't pull 2 (Down home):
  "2 released by 4" (line 39): 4 (West point lock) is normal.
  To free it: pull 4
Pulled 4 (West point lock).
Pulled 2 (Down home).
goods is at west, heading down, routed to main.
Signal 2 (Down home) at approach is back at danger.
goods is at main, heading down.
goods stops: signal 3 (Down main starter) is at danger.
Replaced 2 (Down home).
passenger is at cutting, heading up.
Pulled 9 (East point lock).
Can't pull 12 (Up home):
  "12 released by 8" (line 40): 8 (East points) is normal.
  To free it: replace 9, pull 8, pull 9
Replaced 9 (East point lock).
Pulled 8 (East points).
Pulled 9 (East point lock).
Pulled 12 (Up home).
passenger is at east, heading up, routed to loop.
Signal 12 (Up home) at cutting is back at danger.
Replaced 12 (Up home).
Can't pull 6 (Yard points):
  passenger is routed over the points at neck.
  To free it: advance passenger, advance passenger
passenger is at neck, heading up, routed to loop.
passenger is at loop, heading up.
passenger stops: signal 11 (Up loop starter) is at danger.
Replaced 4 (West point lock).
Pulled 5 (West points).
Pulled 11 (Up loop starter).
passenger is at west, heading up.
Replaced 11 (Up loop starter).
Can't replace 5 (West points):
  passenger is standing on the points at west.
  To free it: advance passenger
passenger is at approach, heading up.
passenger has left.
Can't pull 3 (Down main starter):
  "3 locks 8" (line 47): 8 (East points) is reversed.
  To free it: replace 9, replace 8
Replaced 9 (East point lock).
Replaced 8 (East points).
Pulled 3 (Down main starter).
goods is at east, heading down.
goods is at cutting, heading down.
goods has left.
   1  normal    locked  Down distant
   2  normal    locked  Down home
   3  reversed  free    Down main starter
   4  normal    free    West point lock
   5  reversed  free    West points
   6  normal    free    Yard points
   7  normal    locked  Yard exit disc
   8  normal    locked  East points
   9  normal    free    East point lock
  10  normal    locked  Down loop starter
  11  normal    free    Up loop starter
  12  normal    locked  Up home
