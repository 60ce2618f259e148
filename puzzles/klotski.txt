// Klotski. Bring the large square to the bottom of the tray.
tray:
ABBC
ABBC
DEEF
DGHF
I..J

goal:
....
....
....
.BB.
.BB.
