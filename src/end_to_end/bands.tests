// Nights that are taken through several filters, with and without --colors.
import server/scenarios { run_command }
import /src/main { printed, refusal, run_night, with_tool }

test "a flare in two bands is split and bounded by each band's own absences" with scenarios {
  with_tool(() => {
    exposures = """
      id,time,ra,dec,width,height,band,limit_mag
      e1,2027-01-08T03:00:00Z,150.0,0.0,0.3,0.3,g,21
      e2,2027-01-08T03:10:00Z,150.0,0.0,0.3,0.3,r,19
      e3,2027-01-08T03:20:00Z,150.0,0.0,0.3,0.3,g,21
      e4,2027-01-08T03:30:00Z,150.0,0.0,0.3,0.3,r,21
      e5,2027-01-08T03:40:00Z,150.0,0.0,0.3,0.3,g,21
      e6,2027-01-08T03:50:00Z,150.0,0.0,0.3,0.3,r,21
      e7,2027-01-08T04:00:00Z,150.0,0.0,0.3,0.3,g,21
      e8,2027-01-08T04:10:00Z,150.0,0.0,0.3,0.3,r,21
      e9,2027-01-08T04:20:00Z,150.0,0.0,0.3,0.3,g,21
      e10,2027-01-08T04:30:00Z,150.0,0.0,0.3,0.3,r,21
      e11,2027-01-08T04:40:00Z,150.0,0.0,0.3,0.3,g,21
      e12,2027-01-08T04:50:00Z,150.0,0.0,0.3,0.3,r,21
      e13,2027-01-08T05:00:00Z,150.0,0.0,0.3,0.3,g,21
      """
    alerts = """
      id,exposure,ra,dec,mag,pos_err
      a1,e3,150.0,0.01,19.0,0.2
      a2,e4,150.0,0.01,18.4,0.2
      a3,e6,150.0,0.01,19.4,0.2
      a4,e9,150.0,0.01,17.5,0.2
      a5,e11,150.0,0.01,18.5,0.2
      """
    outcome = run_night(exposures, alerts)
    expected = """
      0 tracks, 1 flare and 0 single detections

      Flare F1, score 45.6
        at           RA 150.000000, Dec 0.010000
        episode 1 of 2
        onset after  2027-01-08T03:10:00.000Z, when e2 saw nothing down to magnitude 19 in r
        onset by     2027-01-08T03:20:00.000Z
        peak         magnitude 19 in g, 18.4 in r
        last seen    2027-01-08T03:50:00.000Z
        faded by     2027-01-08T04:10:00.000Z, when e8 saw nothing down to magnitude 21 in r
        alerts       a1 a2 a3
        episode 2 of 2
        onset after  2027-01-08T04:00:00.000Z, when e7 saw nothing down to magnitude 21 in g
        onset by     2027-01-08T04:20:00.000Z
        peak         magnitude 17.5 in g
        last seen    2027-01-08T04:40:00.000Z
        faded by     2027-01-08T05:00:00.000Z, when e13 saw nothing down to magnitude 21 in g
        alerts       a4 a5
      """
    expect outcome == printed(expected)
  })
}

test "an asteroid's brightness may differ from band to band" with scenarios {
  with_tool(() => {
    exposures = """
      id,time,ra,dec,width,height,band,limit_mag
      e1,2027-01-08T03:00:00Z,150.0,0.0,0.3,0.3,u,21
      e2,2027-01-08T03:15:00Z,150.0,0.0,0.3,0.3,r,21
      e3,2027-01-08T03:30:00Z,150.0,0.0,0.3,0.3,u,21
      e4,2027-01-08T03:45:00Z,150.0,0.0,0.3,0.3,z,22
      e5,2027-01-08T04:00:00Z,150.0,0.0,0.3,0.3,r,21
      e6,2027-01-08T04:15:00Z,150.0,0.0,0.3,0.3,u,20.6
      """
    alerts = """
      id,exposure,ra,dec,mag,pos_err
      a1,e1,150.0,0.01,20.0,0.2
      a2,e2,150.0025,0.01,18.0,0.2
      a3,e3,150.005,0.01,20.2,0.2
      a4,e5,150.01,0.01,18.0,0.2
      """
    outcome = run_night(exposures, alerts)
    expected = """
      1 track, 0 flares and 0 single detections

      Track T1, score 34.0
        from         RA 150.000000, Dec 0.010000 at 2027-01-08T03:00:00.000Z
        moving       36.00 arcsec/h toward 90.0 deg
        magnitude    20.10 in u, 18.00 in r
        alerts       a1 a2 a3 a4
      """
    expect outcome == printed(expected)
  })
}

test "colors convert a track's faintest detection to an empty exposure's band" with scenarios {
  with_tool(() => {
    exposures = """
      id,time,ra,dec,width,height,band,limit_mag
      e1,2027-01-08T03:00:00Z,150.0,0.0,0.3,0.3,r,21
      e2,2027-01-08T03:10:00Z,150.0,0.0,0.3,0.3,u,21.5
      e3,2027-01-08T03:20:00Z,150.0,0.0,0.3,0.3,g,21
      e4,2027-01-08T03:30:00Z,150.0,0.0,0.3,0.3,g,20.1
      e5,2027-01-08T03:40:00Z,150.0,0.0,0.3,0.3,r,21
      e6,2027-01-08T03:50:00Z,150.0,0.0,0.3,0.3,i,19.299
      e7,2027-01-08T04:00:00Z,150.0,0.0,0.3,0.3,z,22
      """
    alerts = """
      id,exposure,ra,dec,mag,pos_err
      a1,e1,150.0,0.01,19.0,0.2
      a2,e3,150.004,0.01,19.3,0.2
      a3,e5,150.008,0.01,19.0,0.2
      """
    outcome = run_night(exposures, alerts, "--colors u=2.1,g=0.6,r=0,i=-0.2")
    expected = """
      1 track, 0 flares and 0 single detections

      Track T1, score 16.5
        from         RA 150.000000, Dec 0.010000 at 2027-01-08T03:00:00.000Z
        moving       43.20 arcsec/h toward 90.0 deg
        magnitude    19.00 in r, 19.30 in g
        alerts       a1 a2 a3
        absent in    e4
      """
    expect outcome == printed(expected)
  })
}

test "colors refuse a line that's the wrong color, and the singles give their bands"
    with scenarios {
  with_tool(() => {
    exposures = """
      id,time,ra,dec,width,height,band,limit_mag
      e1,2027-01-08T03:00:00Z,150.0,0.0,0.3,0.3,g,21
      e2,2027-01-08T03:15:00Z,150.0,0.0,0.3,0.3,r,21
      e3,2027-01-08T03:30:00Z,150.0,0.0,0.3,0.3,g,21
      e4,2027-01-08T03:45:00Z,150.0,0.0,0.3,0.3,i,21
      e5,2027-01-08T03:45:30Z,150.0,0.0,0.3,0.3,i,21
      """
    alerts = """
      id,exposure,ra,dec,mag,pos_err
      a1,e1,150.0,0.01,18.0,0.2
      a2,e2,150.0025,0.01,20.0,0.2
      a3,e3,150.005,0.01,18.0,0.2
      a4,e4,149.95,-0.05,17.0,0.2
      a5,e5,149.95,-0.05,17.0,0.2
      """
    outcome = run_night(exposures, alerts, "--colors u=2.1,g=0.6,r=0,i=-0.2")
    expected = """
      0 tracks, 0 flares and 5 single detections

      Single  exposure  time                              RA        Dec  band  magnitude
      a1      e1        2027-01-08T03:00:00.000Z  150.000000   0.010000  g        18.000
      a2      e2        2027-01-08T03:15:00.000Z  150.002500   0.010000  r        20.000
      a3      e3        2027-01-08T03:30:00.000Z  150.005000   0.010000  g        18.000
      a4      e4        2027-01-08T03:45:00.000Z  149.950000  -0.050000  i        17.000
      a5      e5        2027-01-08T03:45:30.000Z  149.950000  -0.050000  i        17.000
      """
    expect outcome == printed(expected)
  })
}

test "colors never apply to a flare, and r isn't R" with scenarios {
  with_tool(() => {
    exposures = """
      id,time,ra,dec,width,height,band,limit_mag
      e1,2027-01-08T03:00:00Z,150.0,0.0,0.3,0.3,g,21
      e2,2027-01-08T03:15:00Z,150.0,0.0,0.3,0.3,r,21
      e3,2027-01-08T03:30:00Z,150.0,0.0,0.3,0.3,g,21
      e4,2027-01-08T03:45:00Z,150.0,0.0,0.3,0.3,r,21
      e5,2027-01-08T04:00:00Z,150.0,0.0,0.3,0.3,g,21
      e6,2027-01-08T04:15:00Z,150.0,0.0,0.3,0.3,R,21
      e7,2027-01-08T04:30:00Z,150.0,0.0,0.3,0.3,G,21
      """
    alerts = """
      id,exposure,ra,dec,mag,pos_err
      a1,e3,150.0,0.01,19.5,0.2
      a2,e5,150.0,0.01,19.8,0.2
      """
    outcome = run_night(exposures, alerts, "--colors u=2.1,g=0.6,r=0,i=-0.2")
    expected = """
      0 tracks, 1 flare and 0 single detections

      Flare F1, score 13.0
        at           RA 150.000000, Dec 0.010000
        onset after  2027-01-08T03:00:00.000Z, when e1 saw nothing down to magnitude 21 in g
        onset by     2027-01-08T03:30:00.000Z
        peak         magnitude 19.5 in g
        last seen    2027-01-08T04:00:00.000Z
        faded by     unknown, since no later exposure rules it out
        alerts       a1 a2
      """
    expect outcome == printed(expected)
  })
}

test "a blank band is refused" with scenarios {
  with_tool(() => {
    exposures = """
      id,time,ra,dec,width,height,band,limit_mag
      e1,2027-01-08T03:00:00Z,150.0,0.0,0.3,0.3,g,21
      e2,2027-01-08T03:15:00Z,150.0,0.0,0.3,0.3,,21
      """
    alerts = """
      id,exposure,ra,dec,mag,pos_err
      a1,e1,150.0,0.01,18.0,0.2
      """
    outcome = run_night(exposures, alerts)
    expect outcome == refusal("e.csv: line 3: band is blank")
  })
}

test "bad colors are refused by name, and so are colors with no band column" with scenarios {
  with_tool(() => {
    expect run_command("e.csv a.csv --colors r=0")
      == refusal("e.csv: line 1: the column band is missing, and --colors needs it")
    (list, problem) = each(
      ("g=0.6,r=0,g=0.5", "gives the band g twice"),
      ("g=0.6,r", "must be like u=2.1,g=0.6,r=0"),
      ("g=0.6;r=0", "must be like u=2.1,g=0.6,r=0"),
      ("g=0.6,z=11", "must give z a number from -10 to 10"),
    )
    exposures = """
      id,time,ra,dec,width,height,band,limit_mag
      e1,2027-01-08T03:00:00Z,150.0,0.0,0.3,0.3,g,21
      e2,2027-01-08T03:15:00Z,150.0,0.0,0.3,0.3,r,21
      """
    alerts = """
      id,exposure,ra,dec,mag,pos_err
      a1,e1,150.0,0.01,18.0,0.2
      """
    outcome = run_night(exposures, alerts, "--colors {list}")
    expect outcome == refusal("--colors {problem}")
  })
}
