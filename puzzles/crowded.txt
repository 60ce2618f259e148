// Thirteen blocks, with about 12 million arrangements that can be solved.
tray:
AABCC
AADEE
FGGHI
FJKHL
MM...

goal:
.....
.....
.....
...AA
...AA
