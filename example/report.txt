2 tracks, 1 flare and 3 single detections

Track T1, score 55.6
  from         RA 150.082864, Dec 20.017202 at 2027-01-08T03:00:00.000Z
  moving       43.04 arcsec/h toward 27.7 deg
  magnitude    19.42
  alerts       a2 a6 a8 a11 a15 a18

Track T2, score 57.3
  from         RA 150.098768, Dec 20.024689 at 2027-01-08T03:00:00.000Z
  moving       35.80 arcsec/h toward 288.0 deg
  magnitude    18.61
  alerts       a3 a5 a9 a12 a14 a16

Flare F1, score 18.9
  at           RA 149.940906, Dec 19.958310
  onset after  2027-01-08T03:20:00.000Z, when e2 saw nothing down to magnitude 20.9
  onset by     2027-01-08T04:00:00.000Z
  peak         magnitude 17.38
  last seen    2027-01-08T05:00:00.000Z
  faded by     unknown, since no later exposure rules it out
  alerts       a10 a13 a17

Single  exposure  time                              RA        Dec  magnitude
a1      e1        2027-01-08T03:00:00.000Z  149.855100  20.083350     19.010
a4      e2        2027-01-08T03:20:00.000Z  149.863986  20.083343     18.970
a7      e4        2027-01-08T04:00:00.000Z  149.881679  20.083304     19.020
