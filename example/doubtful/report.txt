1 track, 0 flares and 4 single detections

Track T1, score 16.1
  from         RA 150.050007, Dec 20.030000 at 2027-01-08T03:00:00.000Z
  moving       38.70 arcsec/h toward 68.2 deg
  magnitude    17.99
  alerts       a1 a3 a6
  hidden in    e3

Single  exposure  time                              RA        Dec  magnitude
a2      e1        2027-01-08T03:00:00.000Z  149.970021  19.980013     19.050
a4      e2        2027-01-08T03:15:00.000Z  149.969984  19.979978     19.310
a5      e3        2027-01-08T03:30:00.000Z  150.055331  20.032017     18.060
a7      e4        2027-01-08T03:45:00.000Z  149.970009  19.980024     18.840
