# A squall line with a notch in its north end, drawn where it is at minute 15.
outline: 8,0 20,2 24,12 22,24 18,14 12,22 6,12
at 15: 15,10
at 45: 45,16
at 90: 85,20
