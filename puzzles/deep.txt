// Eleven blocks, with a deep family of a million arrangements among 20,000 small ones.
tray:
AABBCD
AABECD
FFGEEH
FIGJJH
KK....

goal:
......
......
......
....AA
....AA
