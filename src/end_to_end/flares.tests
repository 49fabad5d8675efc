// What's called a flare, and how it's split and bounded.
import server/scenarios { CommandResult }
import /src/main { printed, run_night, with_tool }
import ./tables { alert_table, evenly, light_curve }

test "an asteroid that two exposures catch at one instant isn't a flare" with scenarios {
  with_tool(() => {
    exposures = """
      id,time,ra,dec,width,height,limit_mag
      e1,2027-01-08T03:00:00Z,149.9,0.0,0.3,0.3,21
      e2,2027-01-08T03:00:00Z,150.1,0.0,0.3,0.3,21
      e3,2027-01-08T03:15:00Z,149.9,0.0,0.3,0.3,21
      """
    alerts = """
      id,exposure,ra,dec,mag,pos_err
      a1,e1,150.0,0.01,18.0,0.2
      a2,e2,150.0,0.01,18.0,0.2
      a3,e3,150.0025,0.01,18.0,0.2
      """
    outcome = run_night(exposures, alerts)
    expected = """
      0 tracks, 0 flares and 3 single detections

      Single  exposure  time                              RA       Dec  magnitude
      a1      e1        2027-01-08T03:00:00.000Z  150.000000  0.010000     18.000
      a2      e2        2027-01-08T03:00:00.000Z  150.000000  0.010000     18.000
      a3      e3        2027-01-08T03:15:00.000Z  150.002500  0.010000     18.000
      """
    expect outcome == printed(expected)
  })
}

// Two snaps of one place, 30 seconds apart, and a later exposure that points to this RA.
fn run_snaps(later_ra: F64) -> CommandResult {
  exposures = """
    id,time,ra,dec,width,height,limit_mag
    e1,2027-01-08T03:00:00Z,150.0,0.0,0.3,0.3,21
    e2,2027-01-08T03:00:30Z,150.0,0.0,0.3,0.3,21
    e3,2027-01-08T03:20:00Z,{later_ra},0.0,0.3,0.3,21
    """
  alerts = """
    id,exposure,ra,dec,mag,pos_err
    a1,e1,150.0,0.01,18.0,0.2
    a2,e2,150.00008,0.01,18.0,0.2
    """
  run_night(exposures, alerts)
}

test "two snaps are singles if no other exposure covers their place" with scenarios {
  expected = """
    0 tracks, 0 flares and 2 single detections

    Single  exposure  time                              RA       Dec  magnitude
    a1      e1        2027-01-08T03:00:00.000Z  150.000000  0.010000     18.000
    a2      e2        2027-01-08T03:00:30.000Z  150.000080  0.010000     18.000
    """
  with_tool(() => { expect run_snaps(150.5) == printed(expected) })
}

test "two snaps are a flare if an absence backs them" with scenarios {
  expected = """
    0 tracks, 1 flare and 0 single detections

    Flare F1, score 12.8
      at           RA 150.000040, Dec 0.010000
      onset after  unknown, since no earlier exposure rules it out
      onset by     2027-01-08T03:00:00.000Z
      peak         magnitude 18
      last seen    2027-01-08T03:00:30.000Z
      faded by     2027-01-08T03:20:00.000Z, when e3 saw nothing down to magnitude 21
      alerts       a1 a2
    """
  with_tool(() => { expect run_snaps(150.0) == printed(expected) })
}

// One place is seen at 03:00 and at this time. The last exposure is too shallow to be an absence.
fn run_pair(second_time: Str) -> CommandResult {
  exposures = """
    id,time,ra,dec,width,height,limit_mag
    e1,2027-01-08T03:00:00Z,150.0,0.0,0.3,0.3,21
    e2,2027-01-08T{second_time}Z,150.0,0.0,0.3,0.3,21
    e3,2027-01-08T03:20:00Z,150.0,0.0,0.3,0.3,18.4
    """
  alerts = """
    id,exposure,ra,dec,mag,pos_err
    a1,e1,150.0,0.01,18.0,0.2
    a2,e2,150.0,0.01,18.0,0.2
    """
  run_night(exposures, alerts)
}

test "with no absence, a pair that's 299 seconds apart is singles" with scenarios {
  expected = """
    0 tracks, 0 flares and 2 single detections

    Single  exposure  time                              RA       Dec  magnitude
    a1      e1        2027-01-08T03:00:00.000Z  150.000000  0.010000     18.000
    a2      e2        2027-01-08T03:04:59.000Z  150.000000  0.010000     18.000
    """
  with_tool(() => { expect run_pair("03:04:59") == printed(expected) })
}

test "a pair that's 300 seconds apart is a flare, and needs no absence" with scenarios {
  expected = """
    0 tracks, 1 flare and 0 single detections

    Flare F1, score 13.3
      at           RA 150.000000, Dec 0.010000
      onset after  unknown, since no earlier exposure rules it out
      onset by     2027-01-08T03:00:00.000Z
      peak         magnitude 18
      last seen    2027-01-08T03:05:00.000Z
      faded by     unknown, since no later exposure rules it out
      alerts       a1 a2
    """
  with_tool(() => { expect run_pair("03:05:00") == printed(expected) })
}

test "a bright, brief flare is found though it's also caught faint at both ends" with scenarios {
  expected = """
    0 tracks, 1 flare and 0 single detections

    Flare F1, score 48.2
      at           RA 150.000000, Dec 0.010000
      onset after  unknown, since no earlier exposure rules it out
      onset by     2027-01-08T03:02:00.000Z
      peak         magnitude 15
      last seen    2027-01-08T03:06:00.000Z
      faded by     unknown, since no later exposure rules it out
      alerts       a3 a4 a5 a6 a7
    """
  lights = light_curve([(3, 20.6), (4, 17), (5, 15), (6, 17), (7, 20.6)])
  with_tool(() => {
    expect run_night(evenly(9, 1m), alert_table(lights)) == printed(expected)
  })
}

test "a brief flare's peak has to be the whole margin above an empty exposure's limit"
    with scenarios {
  expected = """
    0 tracks, 1 flare and 3 single detections

    Flare F1, score 27.6
      at           RA 150.000000, Dec 0.010000
      onset after  unknown, since no earlier exposure rules it out
      onset by     2027-01-08T03:01:00.000Z
      peak         magnitude 20.5
      last seen    2027-01-08T03:03:00.000Z
      faded by     unknown, since no later exposure rules it out
      alerts       a2 a3 a4

    Single  exposure  time                              RA       Dec  magnitude
    b2      e2        2027-01-08T03:01:00.000Z  150.300000  0.300000     20.800
    b3      e3        2027-01-08T03:02:00.000Z  150.300000  0.300000     20.501
    b4      e4        2027-01-08T03:03:00.000Z  150.300000  0.300000     20.800
    """
  lights = light_curve([(2, 20.8), (3, 20.5), (4, 20.8)])
    + light_curve([(2, 20.8), (3, 20.501), (4, 20.8)], "b", "150.3,0.3")
  with_tool(() => {
    expect run_night(evenly(5, 1m), alert_table(lights)) == printed(expected)
  })
}

test "a flare that fades to the limit and comes back has two episodes" with scenarios {
  expected = """
    0 tracks, 1 flare and 0 single detections

    Flare F1, score 58.9
      at           RA 150.000000, Dec 0.010000
      episode 1 of 2
      onset after  2027-01-08T03:00:00.000Z, when e1 saw nothing down to magnitude 21
      onset by     2027-01-08T03:10:00.000Z
      peak         magnitude 17
      last seen    2027-01-08T03:30:00.000Z
      faded by     unknown, since no later exposure rules it out
      alerts       a2 a3 a4
      episode 2 of 2
      onset after  2027-01-08T05:30:00.000Z, when e16 saw nothing down to magnitude 21
      onset by     2027-01-08T05:40:00.000Z
      peak         magnitude 15
      last seen    2027-01-08T06:00:00.000Z
      faded by     2027-01-08T06:10:00.000Z, when e20 saw nothing down to magnitude 22
      alerts       a17 a18 a19
    """
  exposures = evenly(19, 10m) + "e20,2027-01-08T06:10:00Z,150,0,1,1,22\n"
  lights = light_curve([(2, 17), (3, 19), (4, 20.6), (17, 15), (18, 17), (19, 19)])
  with_tool(() => {
    expect run_night(exposures, alert_table(lights)) == printed(expected)
  })
}

test "a flare that's missed once as it fades through the limit has one episode" with scenarios {
  expected = """
    0 tracks, 1 flare and 0 single detections

    Flare F1, score 40.7
      at           RA 150.000000, Dec 0.010000
      onset after  2027-01-08T03:00:00.000Z, when e1 saw nothing down to magnitude 21
      onset by     2027-01-08T03:10:00.000Z
      peak         magnitude 17
      last seen    2027-01-08T03:50:00.000Z
      faded by     unknown, since no later exposure rules it out
      alerts       a2 a3 a4 a6
    """
  lights = light_curve([(2, 17), (3, 19), (4, 20.4), (6, 20.7)])
  with_tool(() => {
    expect run_night(evenly(8, 10m), alert_table(lights)) == printed(expected)
  })
}

test "a flare at RA 0 is bounded by just the fields that cover it and reach --margin, turned or not"
    with scenarios {
  exposures = """
    id,time,ra,dec,width,height,angle,limit_mag
    e1,61413.125000,0,0,1,1,0,21
    e2,61413.137500,0,0,1,1,0,18.2
    e3,61413.150000,0,0,0.1,1,0,21
    e4,61413.162500,0,0,1,1,0,21
    e5,61413.175000,0,0,1,1,0,21
    e6,61413.187500,0,0,0.1,1,90,21
    """
  alerts = """
    id,exposure,ra,dec,mag
    f4,e4,359.8,0,18
    f5,e5,359.8,0,18
    t1,e1,359.994,0,17.5
    t2,e2,359.997,0,17.5
    t3,e3,0.0,0,17.5
    t4,e4,0.003,0,17.5
    t5,e5,0.006,0,17.5
    t6,e6,0.009,0,17.5
    """
  expected = """
    1 track, 1 flare and 0 single detections

    Track T1, score 65.5
      from         RA 359.994000, Dec 0.000000 at 2027-01-08T03:00:00.000Z
      moving       36.00 arcsec/h toward 90.0 deg
      magnitude    17.50
      alerts       t1 t2 t3 t4 t5 t6

    Flare F1, score 12.8
      at           RA 359.800000, Dec 0.000000
      onset after  2027-01-08T03:18:00.000Z, when e2 saw nothing down to magnitude 18.2
      onset by     2027-01-08T03:54:00.000Z
      peak         magnitude 18
      last seen    2027-01-08T04:12:00.000Z
      faded by     2027-01-08T04:30:00.000Z, when e6 saw nothing down to magnitude 21
      alerts       f4 f5
    """
  with_tool(() => {
    expect run_night(exposures, alerts, "--margin 0.2") == printed(expected)
  })
}
