# Kilometres east and north of the radar.
town Ashby: 14,10
town Brook End: 42,24
town Carlow: 60,14
town Dunmore: 95,30
town Eastwick: 50,-20
road Route 9: 70,-10 72,15 66,50
