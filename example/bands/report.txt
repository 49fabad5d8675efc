1 track, 1 flare and 1 single detection

Track T1, score 46.6
  from         RA 150.050005, Dec 20.030000 at 2027-01-08T03:00:00.000Z
  moving       38.77 arcsec/h toward 68.2 deg
  magnitude    20.10 in u, 18.00 in r, 18.61 in g
  alerts       a1 a2 a3 a5 a7

Flare F1, score 21.7
  at           RA 149.940917, Dec 19.958318
  onset after  2027-01-08T03:00:00.000Z, when e1 saw nothing down to magnitude 21 in u
  onset by     2027-01-08T03:30:00.000Z
  peak         magnitude 17.8 in u, 19.1 in g
  last seen    2027-01-08T04:15:00.000Z
  faded by     unknown, since no later exposure rules it out
  alerts       a4 a6 a8

Single  exposure  time                              RA        Dec  band  magnitude
a9      e6        2027-01-08T04:15:00.000Z  149.902210  20.071140  u        20.200
