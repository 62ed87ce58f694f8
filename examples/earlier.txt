# The same storm, as it was drawn at minute 0.
outline: -6,-4 6,-2 10,8 6,18 -8,10
at 0: 0,6
at 45: 40,8
at 90: 80,10
