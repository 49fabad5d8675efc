id,time,ra,dec,width,height,band,limit_mag
e1,2027-01-08T03:00:00Z,150.0,20.0,0.3,0.3,u,21.0
e2,2027-01-08T03:15:00Z,150.0,20.0,0.3,0.3,r,20.9
e3,2027-01-08T03:30:00Z,150.0,20.0,0.3,0.3,u,21.0
e4,2027-01-08T03:45:00Z,150.0,20.0,0.3,0.3,r,20.8
e5,2027-01-08T04:00:00Z,150.0,20.0,0.3,0.3,g,20.9
e6,2027-01-08T04:15:00Z,150.0,20.0,0.3,0.3,u,20.4
