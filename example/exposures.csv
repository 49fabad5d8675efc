id,time,ra,dec,width,height,limit_mag
e1,2027-01-08T03:00:00Z,150.0,20.0,0.3,0.3,20.8
e2,2027-01-08T03:20:00Z,150.0,20.0,0.3,0.3,20.9
e3,2027-01-08T03:40:00Z,150.0,20.0,0.3,0.3,18.0
e4,2027-01-08T04:00:00Z,150.0,20.0,0.3,0.3,20.7
e5,2027-01-08T04:20:00Z,150.0,20.0,0.3,0.3,20.8
e6,2027-01-08T04:40:00Z,150.2,20.0,0.3,0.3,20.8
e7,2027-01-08T05:00:00Z,150.0,20.0,0.3,0.3,20.6
