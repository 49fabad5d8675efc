// Alerts that the survey has rated, with and without --min-reliability.
import server/scenarios { run_command }
import /src/main { printed, refusal, run_night, with_tool }

const four_exposures = """
  id,time,ra,dec,width,height,limit_mag
  e1,2027-01-08T03:00:00Z,150.0,0.0,0.3,0.3,21
  e2,2027-01-08T03:15:00Z,150.0,0.0,0.3,0.3,21
  e3,2027-01-08T03:30:00Z,150.0,0.0,0.3,0.3,21
  e4,2027-01-08T03:45:00Z,150.0,0.0,0.3,0.3,21
  """

test "doubtful alerts are listed among the singles, in their usual places" with scenarios {
  with_tool(() => {
    alerts = """
      id,exposure,ra,dec,mag,reliability
      a1,e1,150.000000,0.010000,18.0,0.9
      a2,e2,150.002500,0.010000,18.0,0.95
      a3,e3,150.005000,0.010000,18.0,0.8
      a4,e4,150.007500,0.010000,18.0,1
      b1,e1,149.970000,-0.020000,19.0,0.1
      b2,e2,149.970000,-0.020000,19.3,0
      b4,e4,149.970000,-0.020000,18.8,0.25
      c3,e3,150.040000,0.050000,20.0,0.7
      """
    outcome = run_night(four_exposures, alerts, "--min-reliability 0.5")
    expected = """
      1 track, 0 flares and 4 single detections

      Track T1, score 32.2
        from         RA 150.000000, Dec 0.010000 at 2027-01-08T03:00:00.000Z
        moving       36.00 arcsec/h toward 90.0 deg
        magnitude    18.00
        alerts       a1 a2 a3 a4

      Single  exposure  time                              RA        Dec  magnitude
      b1      e1        2027-01-08T03:00:00.000Z  149.970000  -0.020000     19.000
      b2      e2        2027-01-08T03:15:00.000Z  149.970000  -0.020000     19.300
      c3      e3        2027-01-08T03:30:00.000Z  150.040000   0.050000     20.000
      b4      e4        2027-01-08T03:45:00.000Z  149.970000  -0.020000     18.800
      """
    expect outcome == printed(expected)
  })
}

test "without --min-reliability, the column is ignored, whatever it holds" with scenarios {
  with_tool(() => {
    alerts = """
      id,exposure,ra,dec,mag,reliability
      a1,e1,150.000000,0.010000,18.0,0.9
      a2,e2,150.002500,0.010000,18.0,0.95
      a3,e3,150.005000,0.010000,18.0,0.8
      a4,e4,150.007500,0.010000,18.0,1
      b1,e1,149.970000,-0.020000,19.0,0.1
      b2,e2,149.970000,-0.020000,19.3,n/a
      b4,e4,149.970000,-0.020000,18.8,0.25
      """
    outcome = run_night(four_exposures, alerts)
    expected = """
      1 track, 1 flare and 0 single detections

      Track T1, score 31.2
        from         RA 150.000000, Dec 0.010000 at 2027-01-08T03:00:00.000Z
        moving       36.00 arcsec/h toward 90.0 deg
        magnitude    18.00
        alerts       a1 a2 a3 a4

      Flare F1, score 18.9
        at           RA 149.970000, Dec -0.020000
        episode 1 of 2
        onset after  unknown, since no earlier exposure rules it out
        onset by     2027-01-08T03:00:00.000Z
        peak         magnitude 19
        last seen    2027-01-08T03:15:00.000Z
        faded by     2027-01-08T03:30:00.000Z, when e3 saw nothing down to magnitude 21
        alerts       b1 b2
        episode 2 of 2
        onset after  2027-01-08T03:30:00.000Z, when e3 saw nothing down to magnitude 21
        onset by     2027-01-08T03:45:00.000Z
        peak         magnitude 18.8
        last seen    2027-01-08T03:45:00.000Z
        faded by     unknown, since no later exposure rules it out
        alerts       b4
      """
    expect outcome == printed(expected)
  })
}

test "a track of three can't spare an alert, and one at the minimum or blank is linked"
    with scenarios {
  with_tool(() => {
    exposures = """
      id,time,ra,dec,width,height,limit_mag
      e1,2027-01-08T03:00:00Z,150.0,0.0,0.3,0.3,21
      e2,2027-01-08T03:15:00Z,150.0,0.0,0.3,0.3,21
      e3,2027-01-08T03:30:00Z,150.0,0.0,0.3,0.3,21
      """
    alerts = """
      id,exposure,ra,dec,mag,reliability
      a1,e1,150.000000,0.010000,18.0,0.9
      a2,e2,150.002500,0.010000,18.0,0.2999
      a3,e3,150.005000,0.010000,18.0,0.9
      f2,e2,149.970000,-0.020000,17.0,0.30
      f3,e3,149.970000,-0.020000,17.5,
      """
    outcome = run_night(exposures, alerts, "--min-reliability 0.3")
    expected = """
      0 tracks, 1 flare and 3 single detections

      Flare F1, score 10.4
        at           RA 149.970000, Dec -0.020000
        onset after  2027-01-08T03:00:00.000Z, when e1 saw nothing down to magnitude 21
        onset by     2027-01-08T03:15:00.000Z
        peak         magnitude 17
        last seen    2027-01-08T03:30:00.000Z
        faded by     unknown, since no later exposure rules it out
        alerts       f2 f3

      Single  exposure  time                              RA       Dec  magnitude
      a1      e1        2027-01-08T03:00:00.000Z  150.000000  0.010000     18.000
      a2      e2        2027-01-08T03:15:00.000Z  150.002500  0.010000     18.000
      a3      e3        2027-01-08T03:30:00.000Z  150.005000  0.010000     18.000
      """
    expect outcome == printed(expected)
  })
}

test "a doubtful alert keeps its band, and its track is scored without it" with scenarios {
  with_tool(() => {
    exposures = """
      id,time,ra,dec,width,height,band,limit_mag
      e1,2027-01-08T03:00:00Z,150.0,0.0,0.3,0.3,g,21
      e2,2027-01-08T03:15:00Z,150.0,0.0,0.3,0.3,r,21
      e3,2027-01-08T03:30:00Z,150.0,0.0,0.3,0.3,g,21
      e4,2027-01-08T03:45:00Z,150.0,0.0,0.3,0.3,r,21
      e5,2027-01-08T04:00:00Z,150.0,0.0,0.3,0.3,g,18.8
      """
    alerts = """
      id,exposure,ra,dec,mag,reliability
      a1,e1,150.000000,0.010000,18.6,0.9
      a2,e2,150.002500,0.010000,18.0,0.9
      a3,e3,150.005000,0.010000,18.6,0.9
      a4,e4,150.007500,0.010000,18.0,0.9
      a5,e5,150.010000,0.010000,18.7,0.2
      """
    outcome = run_night(exposures, alerts, "--min-reliability 0.5 --colors g=0.6,r=0")
    expected = """
      1 track, 0 flares and 1 single detection

      Track T1, score 33.1
        from         RA 150.000000, Dec 0.010000 at 2027-01-08T03:00:00.000Z
        moving       36.00 arcsec/h toward 90.0 deg
        magnitude    18.60 in g, 18.00 in r
        alerts       a1 a2 a3 a4

      Single  exposure  time                              RA       Dec  band  magnitude
      a5      e5        2027-01-08T04:00:00.000Z  150.010000  0.010000  g        18.700
      """
    expect outcome == printed(expected)
  })
}

test "a doubtful alert at an object's own spot hides a track, and doesn't bound or split a flare"
    with scenarios {
  exposures = """
    id,time,ra,dec,width,height,limit_mag
    e1,2027-01-08T03:00:00Z,150,0,1,1,21
    e2,2027-01-08T03:15:00Z,150,0,1,1,21
    e3,2027-01-08T03:30:00Z,150,0,1,1,21
    e4,2027-01-08T03:45:00Z,150,0,1,1,21
    e5,2027-01-08T04:00:00Z,150,0,1,1,21
    e6,2027-01-08T04:15:00Z,150,0,1,1,21
    e7,2027-01-08T04:30:00Z,150,0,1,1,21
    """
  alerts = """
    id,exposure,ra,dec,mag,reliability
    t1,e1,150,0.0025,18,0.9
    t2,e2,150,0.005,18,0.9
    t3,e3,150,0.0075,18,0.1
    t4,e4,150,0.01,18,0.9
    t5,e5,150,0.0125,18,0.9
    t6,e6,150,0.015,18,0.9
    t7,e7,150,0.0175,18,0.9
    f2,e2,150.05,-0.05,17,0.1
    f3,e3,150.05,-0.05,17,0.9
    f4,e4,150.05,-0.05,17,0.1
    f5,e5,150.05,-0.05,17,0.9
    f6,e6,150.05,-0.05,17,0.1
    """
  expected = """
    1 track, 1 flare and 4 single detections

    Track T1, score 67.0
      from         RA 150.000000, Dec 0.002500 at 2027-01-08T03:00:00.000Z
      moving       36.00 arcsec/h toward 0.0 deg
      magnitude    18.00
      alerts       t1 t2 t4 t5 t6 t7
      hidden in    e3

    Flare F1, score 12.4
      at           RA 150.050000, Dec -0.050000
      onset after  2027-01-08T03:00:00.000Z, when e1 saw nothing down to magnitude 21
      onset by     2027-01-08T03:30:00.000Z
      peak         magnitude 17
      last seen    2027-01-08T04:00:00.000Z
      faded by     2027-01-08T04:30:00.000Z, when e7 saw nothing down to magnitude 21
      alerts       f3 f5

    Single  exposure  time                              RA        Dec  magnitude
    f2      e2        2027-01-08T03:15:00.000Z  150.050000  -0.050000     17.000
    t3      e3        2027-01-08T03:30:00.000Z  150.000000   0.007500     18.000
    f4      e4        2027-01-08T03:45:00.000Z  150.050000  -0.050000     17.000
    f6      e6        2027-01-08T04:15:00.000Z  150.050000  -0.050000     17.000
    """
  with_tool(() => {
    expect run_night(exposures, alerts, "--min-reliability 0.5") == printed(expected)
  })
}

const rated_track = """
  id,exposure,ra,dec,mag,reliability
  a1,e1,150.000000,0.010000,18.0,0.9
  a2,e2,150.002500,0.010000,18.0,0.95
  a3,e3,150.005000,0.010000,18.0,0.8
  a4,e4,150.007500,0.010000,18.0,1
  """

test "--min-reliability runs from 0 to 1, and any other is refused by name" with scenarios {
  with_tool(() => {
    for least in ["0", "0.8"] {
      expect run_night(four_exposures, rated_track, "--min-reliability {least}")
        == run_night(four_exposures, rated_track)
    }

    expect run_night(four_exposures, rated_track, "--min-reliability 1").stdout
      .starts_with("0 tracks, 0 flares and 4 single detections")
    for least in ["50", "1.001", "-0.001", "high", "nan", ""] {
      outcome = run_night(four_exposures, rated_track, "--min-reliability {least}")
      expect outcome.exit_code == 2 and outcome.stdout == ""
      expect outcome.stderr.lines()[0].contains("--min-reliability")
    }

    expect run_command("--help").stdout.contains("  --min-reliability N")
  })
}

test "a missing reliability column is refused by name, and a bad cell by its line" with scenarios {
  with_tool(() => {
    expect run_night(four_exposures, rated_track.replace("0.95", "1.2"), "--min-reliability 0.5")
      == refusal("a.csv: line 3: reliability must be a number from 0 to 1")

    unrated = rated_track.lines().map(row => Text(row.cut_last(',').0)).join("\n")
    expect run_night(four_exposures, unrated, "--min-reliability 0.5")
      == refusal("a.csv: line 1: the column reliability is missing")
  })
}

test "a doubtful alert is checked like any other" with scenarios {
  (row, message) = each(
    ("b9,e9,149.970000,-0.020000,19.0,0.1", "alert b9 is from the unknown exposure e9"),
    ("a1,e2,149.97,-0.02,19.0,0.1", "two alerts have the id a1"),
    ("b1,e1,149.5,-0.02,19.0,0.1", "alert b1 lies outside its exposure e1"),
    ("b1,e1,149.97,-0.02,99,0.1", "a.csv: line 6: mag must be a number from -30 to 40"),
  )

  with_tool(() => {
    expect run_night(four_exposures, "{rated_track}\n{row}", "--min-reliability 0.5")
      == refusal(message)
  })
}

test "doubtful alerts count toward the middle of the patch" with scenarios {
  with_tool(() => {
    exposures = "{four_exposures}\nfar,61413.5,165,0,1,1,21"
    balanced = "id,exposure,ra,dec,mag,reliability\na,e1,150,0,18,1\nb,far,165,0,18,0"
    lopsided = "{balanced}\nc,far,165,0,18,0\nd,far,165,0,18,0"
    expect run_night(exposures, balanced, "--min-reliability 0.5").exit_code == 0
    expect run_night(exposures, lopsided, "--min-reliability 0.5")
      == refusal("alert a is over 10 degrees from the middle of the alerts")
  })
}
