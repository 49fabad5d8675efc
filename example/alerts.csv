id,exposure,ra,dec,mag,pos_err
a1,e1,149.855100,20.083350,19.01,0.15
a2,e1,150.082876,20.017172,19.45,0.15
a3,e1,150.098763,20.024677,18.61,0.15
a4,e2,149.863986,20.083343,18.97,0.15
a5,e2,150.095404,20.025739,18.58,0.15
a6,e2,150.084822,20.020738,19.42,0.15
a7,e4,149.881679,20.083304,19.02,0.15
a8,e4,150.088816,20.027833,19.45,0.15
a9,e4,150.088722,20.027752,18.57,0.15
a10,e4,149.940956,19.958282,18.06,0.15
a11,e5,150.090725,20.031316,19.38,0.15
a12,e5,150.085354,20.028779,18.67,0.15
a13,e5,149.940903,19.958336,17.38,0.15
a14,e6,150.081980,20.029810,18.58,0.15
a15,e6,150.092727,20.034806,19.45,0.15
a16,e7,150.078625,20.030845,18.64,0.15
a17,e7,149.940859,19.958312,19.21,0.15
a18,e7,150.094730,20.038357,19.35,0.15
