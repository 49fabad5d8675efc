// Input that's refused, and alerts whose errors are too large to trust.
import math { tau }
import random
import server/scenarios { CommandResult, run_command }
import /src/input
import /src/main { printed, refusal, run_night, sample_alerts, sample_exposures, with_tool }
import /src/scenes { Scene }

test "bad input is refused, with where and why" with scenarios {
  with_tool(() => {
    expect run_command("e.csv x") == refusal("x: no such file or folder")
    expect run_command("a.csv e.csv") == refusal("a.csv: line 1: the column time is missing")
    expect run_night(sample_exposures, "{sample_alerts}\nx,e0,150,0,bright")
      == refusal("a.csv: line 9: mag must be a number from -30 to 40")
    expect run_night(sample_exposures, "{sample_alerts}\nx,e9,150,0,18")
      == refusal("alert x is from the unknown exposure e9")
  })
}

test "tables that disagree are refused, and nothing is reported" with scenarios {
  (exposure, alert, message) = each(
    ("e0,61413.5,150,0,1,1,21", "", "two exposures have the id e0"),
    ("", "m0,e4,150,0,18", "two alerts have the id m0"),
    ("", "x,e0,150.6,0,18", "alert x lies outside its exposure e0"),
    (
      "far,61413.5,165,0,1,1,21",
      "x,far,165,0,18",
      "alert x is over 10 degrees from the middle of the alerts",
    ),
  )

  with_tool(() => {
    expect run_night("{sample_exposures}\n{exposure}", "{sample_alerts}\n{alert}")
      == refusal(message)
  })
}

test "an alert that's outside a turned field is refused" with scenarios {
  exposures = """
    id,time,ra,dec,width,height,angle,limit_mag
    e1,2027-01-08T03:00:00Z,150,0,0.1,1,90,21
    """
  alerts = """
    id,exposure,ra,dec,mag
    a1,e1,150.3,0,18
    b1,e1,150,0.3,18
    """
  with_tool(() => {
    expect run_night(exposures, alerts) == refusal("alert b1 lies outside its exposure e1")
  })
}

// A flare appears after a deep exposure whose only alert is 8 arcminutes away, and has this error.
fn run_with_far_alert(error: Str) -> CommandResult {
  exposures = """
    id,time,ra,dec,width,height,limit_mag
    e1,2027-01-08T03:00:00Z,150.0,0.0,0.3,0.3,21
    e2,2027-01-08T03:20:00Z,150.0,0.0,0.3,0.3,21
    e3,2027-01-08T03:40:00Z,150.0,0.0,0.3,0.3,21
    """
  alerts = """
    id,exposure,ra,dec,mag,pos_err
    a1,e1,150.1,0.1,19.0,{error}
    a2,e2,150.0,0.01,18.0,0.2
    a3,e3,150.0,0.01,18.0,0.2
    """
  run_night(exposures, alerts)
}

test "a pos_err of 999 is refused, with what to write in its place" with scenarios {
  rule = "pos_err must be a number from 0.0001 to 30"
  advice = "leave the cell blank if the error is unknown"
  with_tool(() => {
    expect run_with_far_alert("999") == refusal("a.csv: line 2: {rule}; {advice}")
  })
}

test "a far alert whose pos_err is 30 or blank leaves an onset bounded" with scenarios {
  expected = """
    0 tracks, 1 flare and 1 single detection

    Flare F1, score 12.9
      at           RA 150.000000, Dec 0.010000
      onset after  2027-01-08T03:00:00.000Z, when e1 saw nothing down to magnitude 21
      onset by     2027-01-08T03:20:00.000Z
      peak         magnitude 18
      last seen    2027-01-08T03:40:00.000Z
      faded by     unknown, since no later exposure rules it out
      alerts       a2 a3

    Single  exposure  time                              RA       Dec  magnitude
    a1      e1        2027-01-08T03:00:00.000Z  150.100000  0.100000     19.000
    """
  with_tool(() => {
    expect run_with_far_alert(each("30", "")) == printed(expected)
  })
}

// The errors run from 0.0001 to 10,000. The alert is from 121 to 1,700 arcseconds from the flare.
test "a far alert is refused or leaves a flare's bounds alone, whatever its error" (seed: u32) {
  var rng = random.new(seed), scene = Scene(4)
  for exposure in 1..3 { scene.see("f", exposure, 0.0, 0.0) }
  error = F64(10.0).pow(8.0 * rng.float() - 4.0)
  var rows = "id,exposure,ra,dec,mag,pos_err\n"
  for exposure in ["e0", "e3"] {
    distance = 121.0 * F64(14.0).pow(rng.float())
    angle = tau * rng.float()
    place = scenes.place(distance * angle.cos(), distance * angle.sin())
    rows += "v{exposure},{exposure},{place.ra},{place.dec},{12 + rng.below(9)},{error}\n"
  }

  far = input.read_alerts(rows) catch _ {
    expect error > 30.0
    return
  }

  scene.alerts.append(far)

  // The far alerts may fall close enough together to make a flare of their own.
  flares = scene.report().flares
  [flare] = flares.filter(
    entry => entry.episodes[0].detections.map(seen => seen.id) == ["f1", "f2"]
  ) else panic("the flare is found")
  expect flare.episodes.map(episode => (episode.onset_after?.exposure, episode.faded_by?.exposure))
    == [("e0", "e3")]
}
