HoleID,Depth,Azimuth,Dip
KGD042,0,62.0,-62.0
KGD042,30,64.1,-59.4
KGD042,60,67.8,-55.6
KGD042,90,72.5,-51.2
KGD042,120,76.9,-47.5
