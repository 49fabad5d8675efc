id,exposure,ra,dec,mag,pos_err
a1,e1,150.050012,20.030008,20.14,0.2
a2,e2,150.052655,20.030985,18.02,0.2
a3,e3,150.055331,20.032017,20.06,0.2
a4,e3,149.940921,19.958317,17.8,0.2
a5,e4,150.057978,20.032994,17.98,0.2
a6,e5,149.940893,19.958342,19.1,0.2
a7,e5,150.060651,20.034011,18.61,0.2
a8,e6,149.940937,19.958296,19.3,0.2
a9,e6,149.902210,20.071140,20.2,0.2
