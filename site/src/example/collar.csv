HoleID,Easting,Northing,RL
KGD042,356420.50,6594180.25,372.80
