# A down goods waits in the main platform while an up passenger train passes through the loop.
place goods at approach heading down
pull 2                      # Refused: the points aren't bolted.
pull 4, pull 2
run goods
replace 2

place passenger at cutting heading up
pull 9
pull 12                     # Refused: the points were bolted the wrong way.
replace 9, pull 8, pull 9, pull 12
advance passenger
replace 12
pull 6                      # Refused: the train is routed over the yard points.
run passenger
replace 4, pull 5, pull 11
advance passenger
replace 11
replace 5                   # Refused: the train is on the points.
run passenger

pull 3                      # Refused: the east points still lie for the loop.
replace 9, replace 8, pull 3
run goods
show
