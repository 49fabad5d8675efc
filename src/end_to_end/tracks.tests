// What's called a track, and what becomes of a mover that's over the top speed.
import server/scenarios
import /src/main { printed, run_night, with_tool }
import ./tables { alert_table, evenly, exposures_at, light_curve }

test "a track just under the top speed is found, though each of its steps is over" with scenarios {
  with_tool(() => {
    exposures = """
      id,time,ra,dec,width,height,limit_mag
      e1,2027-01-08T03:00:00Z,150.0,0.0,0.3,0.3,21
      e2,2027-01-08T03:01:00Z,150.0,0.0,0.3,0.3,21
      e3,2027-01-08T03:02:00Z,150.0,0.0,0.3,0.3,21
      e4,2027-01-08T03:03:00Z,150.0,0.0,0.3,0.3,21
      """
    alerts = """
      id,exposure,ra,dec,mag,pos_err
      a1,e1,150.0,0.01,18.0,0.3
      a2,e2,150.00138,0.01025,18.0,0.3
      a3,e3,150.00278,0.01025,18.0,0.3
      a4,e4,150.00415,0.01,18.0,0.3
      """
    outcome = run_night(exposures, alerts)
    expected = """
      1 track, 0 flares and 0 single detections

      Track T1, score 29.8
        from         RA 150.000000, Dec 0.010125 at 2027-01-08T03:00:00.000Z
        moving       299.16 arcsec/h toward 90.0 deg
        magnitude    18.00
        alerts       a1 a2 a3 a4
      """
    expect outcome == printed(expected)
  })
}

test "two flares in pairs of snaps aren't joined into a track" with scenarios {
  expected = """
    0 tracks, 2 flares and 0 single detections

    Flare F1, score 14.2
      at           RA 150.000000, Dec 0.010000
      onset after  unknown, since no earlier exposure rules it out
      onset by     2027-01-08T03:00:00.000Z
      peak         magnitude 18
      last seen    2027-01-08T03:00:17.000Z
      faded by     2027-01-08T03:30:00.000Z, when e3 saw nothing down to magnitude 21
      alerts       a1 a2

    Flare F2, score 14.2
      at           RA 150.000000, Dec 0.040000
      onset after  2027-01-08T03:00:17.000Z, when e2 saw nothing down to magnitude 21
      onset by     2027-01-08T03:30:00.000Z
      peak         magnitude 18
      last seen    2027-01-08T03:30:17.000Z
      faded by     2027-01-08T04:00:00.000Z, when e5 saw nothing down to magnitude 21
      alerts       b3 b4
    """
  exposures = exposures_at([0s, 17s, 30m, 30m + 17s, 1h, 1h + 17s])
  lights = light_curve([(1, 18), (2, 18)]) + light_curve([(3, 18), (4, 18)], "b", "150,0.04")
  with_tool(() => {
    expect run_night(exposures, alert_table(lights)) == printed(expected)
  })
}

// A lone mover goes north by this many arcseconds in each exposure.
fn check_only_singles(count: Size, step: Duration, arcseconds: F64, options: Str) {
  lights = List.filled_by(count, at => {
    "a{at + 1},e{at + 1},150,{(arcseconds * F64(at + 1) / 3600.0).to_fixed(6)},18,"
  })

  outcome = run_night(evenly(count, step), alert_table(lights), options)
  expect outcome.exit_code == 0
  expect outcome.stdout.lines()[0] == "0 tracks, 0 flares and {count} single detections"
}

test "a mover that's over the top speed is singles, and not a string of flares" with scenarios {
  with_tool(() => { check_only_singles(60, 10s, 1.0, "") })
}

test "an ordinary asteroid is singles if the top speed is set below its own" with scenarios {
  with_tool(() => { check_only_singles(30, 1m, 0.6, "--max-speed 30") })
}
