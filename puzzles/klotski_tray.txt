// Klotski's blocks, with no goal, for --find-goal.
tray:
ABBC
ABBC
DEEF
DGHF
I..J
