# The storm in earlier.txt, in local time. It was drawn 15 minutes before the latest.
outline: -6,-4 6,-2 10,8 6,18 -8,10
at 2027-06-14 23:15 UTC-05:00: 0,6
at 00:00: 40,8
at 00:45: 80,10
