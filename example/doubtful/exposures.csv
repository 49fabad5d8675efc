id,time,ra,dec,width,height,limit_mag
e1,2027-01-08T03:00:00Z,150.0,20.0,0.3,0.3,20.9
e2,2027-01-08T03:15:00Z,150.0,20.0,0.3,0.3,20.8
e3,2027-01-08T03:30:00Z,150.0,20.0,0.3,0.3,20.9
e4,2027-01-08T03:45:00Z,150.0,20.0,0.3,0.3,20.7
