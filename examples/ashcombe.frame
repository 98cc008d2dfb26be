# Ashcombe: a passing loop on a single line, with a yard. Down trains run from left to right.
#
#   approach --- west --+-- main --+-- east --- cutting
#                        \        /
#                         loop -- neck
#                                 /
#                    |--- yard --'

lever 1  Down distant
lever 2  Down home
lever 3  Down main starter
lever 4  West point lock
lever 5  West points
lever 6  Yard points
lever 7  Yard exit disc
lever 8  East points
lever 9  East point lock
lever 10 Down loop starter
lever 11 Up loop starter
lever 12 Up home

track outside to approach to west
points 5 west to main or loop
track buffers to yard
points 6 loop or yard to neck
points 8 main or neck to east
track east to cutting to outside

signal 2  stops down trains at approach
signal 3  stops down trains at main
signal 7  stops down trains at yard
signal 10 stops down trains at loop
signal 11 stops up trains at loop
signal 12 stops up trains at cutting

# Facing points are bolted before a train is signalled over them.
4 holds 5
9 holds 8
2 released by 4
12 released by 9 and 8

# The distant is only cleared for a run straight through.
1 released by 2 and 3
1 locks 5

# A starter needs its points set for it.
3 locks 8
10 released by 8
11 released by 5
7 released by 6 and 8
6 locks 10

# Two trains are never signalled onto the same track.
2 locks 11
2 locks 12 when 5 reversed
12 locks 7 and 10
12 holds 6
2 holds 6 when 5 reversed

# Track circuits.
train at main holds 2 normal when 5 normal
train at loop holds 2 normal when 5 reversed
train at west holds 4
train at east holds 9

# A train that passes a home signal keeps the road that it was given.
route down from approach
route up from cutting
