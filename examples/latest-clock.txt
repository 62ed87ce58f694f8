# The storm in latest.txt, by the clock. It's drawn where it is at 04:30 UTC.
outline: 8,0 20,2 24,12 22,24 18,14 12,22 6,12
at 2027-06-15 04:30 UTC: 15,10
at 05:00: 45,16
at 05:45: 85,20
