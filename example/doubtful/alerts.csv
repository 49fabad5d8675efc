id,exposure,ra,dec,mag,reliability
a1,e1,150.050012,20.030008,18.02,0.93
a2,e1,149.970021,19.980013,19.05,0.12
a3,e2,150.052655,20.030985,17.97,0.96
a4,e2,149.969984,19.979978,19.31,0.04
a5,e3,150.055331,20.032017,18.06,0.41
a6,e4,150.057978,20.032994,17.98,0.88
a7,e4,149.970009,19.980024,18.84,0.25
