// Thirteen blocks, with a family that's over the limit among 472,000 small ones.
tray:
AABBCC
AABDDC
EEFFGH
EIJFGH
KKJLL.
MM....

goal:
......
......
......
......
....AA
....AA
