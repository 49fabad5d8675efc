// What's called a track, and what becomes of a mover that's over the top speed.
import server/scenarios
import /src/main { printed, run_night, with_tool }
import ./tables { alert_table, evenly, exposures_at, light_curve }

test "a track just under the top speed is found, though each of its steps is over" with scenarios {
  with_tool(() => {
    exposures = """
      id,time,ra,dec,width,height,limit_mag
      e1,2027-01-08T03:00:00Z,150.0,0.0,0.3,0.3,21
      e2,2027-01-08T03:01:00Z,150.0,0.0,0.3,0.3,21
      e3,2027-01-08T03:02:00Z,150.0,0.0,0.3,0.3,21
      e4,2027-01-08T03:03:00Z,150.0,0.0,0.3,0.3,21
      """
    alerts = """
      id,exposure,ra,dec,mag,pos_err
      a1,e1,150.0,0.01,18.0,0.3
      a2,e2,150.00138,0.01025,18.0,0.3
      a3,e3,150.00278,0.01025,18.0,0.3
      a4,e4,150.00415,0.01,18.0,0.3
      """
    outcome = run_night(exposures, alerts)
    expected = """
      1 track, 0 flares and 0 single detections

      Track T1, score 29.8
        from         RA 150.000000, Dec 0.010125 at 2027-01-08T03:00:00.000Z
        moving       299.16 arcsec/h toward 90.0 deg
        magnitude    18.00
        alerts       a1 a2 a3 a4
      """
    expect outcome == printed(expected)
  })
}

test "two flares in pairs of snaps aren't joined into a track" with scenarios {
  expected = """
    0 tracks, 2 flares and 0 single detections

    Flare F1, score 14.2
      at           RA 150.000000, Dec 0.010000
      onset after  unknown, since no earlier exposure rules it out
      onset by     2027-01-08T03:00:00.000Z
      peak         magnitude 18
      last seen    2027-01-08T03:00:17.000Z
      faded by     2027-01-08T03:30:00.000Z, when e3 saw nothing down to magnitude 21
      alerts       a1 a2

    Flare F2, score 14.2
      at           RA 150.000000, Dec 0.040000
      onset after  2027-01-08T03:00:17.000Z, when e2 saw nothing down to magnitude 21
      onset by     2027-01-08T03:30:00.000Z
      peak         magnitude 18
      last seen    2027-01-08T03:30:17.000Z
      faded by     2027-01-08T04:00:00.000Z, when e5 saw nothing down to magnitude 21
      alerts       b3 b4
    """
  exposures = exposures_at([0s, 17s, 30m, 30m + 17s, 1h, 1h + 17s])
  lights = light_curve([(1, 18), (2, 18)]) + light_curve([(3, 18), (4, 18)], "b", "150,0.04")
  with_tool(() => {
    expect run_night(exposures, alert_table(lights)) == printed(expected)
  })
}

test "a track in two visits has to be the margin above the limit, or show its motion within them"
    with scenarios {
  exposures = """
    id,time,ra,dec,width,height,limit_mag
    e1,2027-01-08T03:00:00Z,150,0,1,1,21
    e2,2027-01-08T03:01:00Z,150,0,1,1,21
    e3,2027-01-08T03:30:00Z,150,0,1,1,21
    e4,2027-01-08T03:31:00Z,150,0,1,1,21
    """
  alerts = """
    id,exposure,ra,dec,mag
    a1,e1,150,0.0,20.5
    a2,e2,150,0.0001,20.5
    a3,e3,150,0.003,20.5
    a4,e4,150,0.0031,20.5
    b1,e1,150.3,0.3,20.501
    b2,e2,150.3,0.3001,20.501
    b3,e3,150.3,0.303,20.501
    b4,e4,150.3,0.3031,20.501
    c1,e1,149.7,-0.3,20.8
    c2,e2,149.7,-0.299,20.8
    c3,e3,149.7,-0.27,20.8
    c4,e4,149.7,-0.269,20.8
    """
  expected = """
    2 tracks, 0 flares and 4 single detections

    Track T1, score 37.2
      from         RA 150.000000, Dec 0.000000 at 2027-01-08T03:00:00.000Z
      moving       21.60 arcsec/h toward 0.0 deg
      magnitude    20.50
      alerts       a1 a2 a3 a4

    Track T2, score 32.6
      from         RA 149.700000, Dec -0.300000 at 2027-01-08T03:00:00.000Z
      moving       216.00 arcsec/h toward 0.0 deg
      magnitude    20.80
      alerts       c1 c2 c3 c4

    Single  exposure  time                              RA       Dec  magnitude
    b1      e1        2027-01-08T03:00:00.000Z  150.300000  0.300000     20.501
    b2      e2        2027-01-08T03:01:00.000Z  150.300000  0.300100     20.501
    b3      e3        2027-01-08T03:30:00.000Z  150.300000  0.303000     20.501
    b4      e4        2027-01-08T03:31:00.000Z  150.300000  0.303100     20.501
    """
  with_tool(() => { expect run_night(exposures, alerts) == printed(expected) })
}

test "a blend at a crossing goes to one track, and the other is hidden there" with scenarios {
  exposures = """
    id,time,ra,dec,width,height,limit_mag
    e1,2027-01-08T03:00:00Z,150,0,1,1,21
    e2,2027-01-08T03:15:00Z,150,0,1,1,21
    e3,2027-01-08T03:30:00Z,150,0,1,1,21
    e4,2027-01-08T03:45:00Z,150,0,1,1,21
    e5,2027-01-08T04:00:00Z,150,0,1,1,21
    """
  alerts = """
    id,exposure,ra,dec,mag
    a1,e1,149.995,0.01,18
    a2,e2,149.9975,0.01,18
    a3,e3,150.0,0.01,18
    a4,e4,150.0025,0.01,18
    a5,e5,150.005,0.01,18
    b1,e1,150,0.005,18.8
    b2,e2,150,0.0075,18.8
    b4,e4,150,0.0125,18.8
    b5,e5,150,0.015,18.8
    """
  expected = """
    2 tracks, 0 flares and 0 single detections

    Track T1, score 53.5
      from         RA 149.995000, Dec 0.010000 at 2027-01-08T03:00:00.000Z
      moving       36.00 arcsec/h toward 90.0 deg
      magnitude    18.00
      alerts       a1 a2 a3 a4 a5

    Track T2, score 33.4
      from         RA 150.000000, Dec 0.005000 at 2027-01-08T03:00:00.000Z
      moving       36.00 arcsec/h toward 0.0 deg
      magnitude    18.80
      alerts       b1 b2 b4 b5
      hidden in    e3
    """
  with_tool(() => { expect run_night(exposures, alerts) == printed(expected) })
}

// A lone mover goes north by this many arcseconds in each exposure.
fn check_only_singles(count: Size, step: Duration, arcseconds: F64, options: Str) {
  lights = List.filled_by(count, at => {
    "a{at + 1},e{at + 1},150,{(arcseconds * F64(at + 1) / 3600.0).to_fixed(6)},18,"
  })

  outcome = run_night(evenly(count, step), alert_table(lights), options)
  expect outcome.exit_code == 0
  expect outcome.stdout.lines()[0] == "0 tracks, 0 flares and {count} single detections"
}

test "a mover that's over the top speed is singles, and not a string of flares" with scenarios {
  with_tool(() => { check_only_singles(60, 10s, 1.0, "") })
}

test "an ordinary asteroid is singles if the top speed is set below its own" with scenarios {
  with_tool(() => { check_only_singles(30, 1m, 0.6, "--max-speed 30") })
}

test "a mover that's too fast is singles, and the flare that it crosses is whole" with scenarios {
  exposures = """
    id,time,ra,dec,width,height,limit_mag
    e1,2027-01-08T03:00:00Z,150,0,1,1,21
    e2,2027-01-08T03:00:10Z,150,0,1,1,21
    e3,2027-01-08T03:00:20Z,150,0,1,1,21
    e4,2027-01-08T03:00:30Z,150,0,1,1,21
    e5,2027-01-08T03:00:40Z,150,0,1,1,21
    e6,2027-01-08T03:00:50Z,150,0,1,1,21
    e7,2027-01-08T03:01:00Z,150,0,1,1,21
    e8,2027-01-08T03:01:10Z,150,0,1,1,21
    e9,2027-01-08T03:01:20Z,150,0,1,1,21
    e10,2027-01-08T03:01:30Z,150,0,1,1,21
    e11,2027-01-08T03:01:40Z,150,0,1,1,21
    e12,2027-01-08T03:01:50Z,150,0,1,1,21
    """
  alerts = """
    id,exposure,ra,dec,mag
    m1,e1,150,0.0082,19
    m2,e2,150,0.0085,19
    m3,e3,150,0.0088,19
    m4,e4,150,0.0091,19
    m5,e5,150,0.0094,19
    m6,e6,150,0.0097,19
    m7,e7,150,0.01,19
    m8,e8,150,0.0103,19
    m9,e9,150,0.0106,19
    m10,e10,150,0.0109,19
    m11,e11,150,0.0112,19
    m12,e12,150,0.0115,19
    f4,e4,150,0.01,16
    f5,e5,150,0.01,16
    f6,e6,150,0.01,16
    f7,e7,150,0.01,16
    f8,e8,150,0.01,16
    f9,e9,150,0.01,16
    f10,e10,150,0.01,16
    """
  expected = """
    0 tracks, 1 flare and 12 single detections

    Flare F1, score 88.5
      at           RA 150.000000, Dec 0.010000
      onset after  2027-01-08T03:00:20.000Z, when e3 saw nothing down to magnitude 21
      onset by     2027-01-08T03:00:30.000Z
      peak         magnitude 16
      last seen    2027-01-08T03:01:30.000Z
      faded by     2027-01-08T03:01:40.000Z, when e11 saw nothing down to magnitude 21
      alerts       f4 f5 f6 f7 f8 f9 f10

    Single  exposure  time                              RA       Dec  magnitude
    m1      e1        2027-01-08T03:00:00.000Z  150.000000  0.008200     19.000
    m2      e2        2027-01-08T03:00:10.000Z  150.000000  0.008500     19.000
    m3      e3        2027-01-08T03:00:20.000Z  150.000000  0.008800     19.000
    m4      e4        2027-01-08T03:00:30.000Z  150.000000  0.009100     19.000
    m5      e5        2027-01-08T03:00:40.000Z  150.000000  0.009400     19.000
    m6      e6        2027-01-08T03:00:50.000Z  150.000000  0.009700     19.000
    m7      e7        2027-01-08T03:01:00.000Z  150.000000  0.010000     19.000
    m8      e8        2027-01-08T03:01:10.000Z  150.000000  0.010300     19.000
    m9      e9        2027-01-08T03:01:20.000Z  150.000000  0.010600     19.000
    m10     e10       2027-01-08T03:01:30.000Z  150.000000  0.010900     19.000
    m11     e11       2027-01-08T03:01:40.000Z  150.000000  0.011200     19.000
    m12     e12       2027-01-08T03:01:50.000Z  150.000000  0.011500     19.000
    """
  with_tool(() => { expect run_night(exposures, alerts) == printed(expected) })
}
