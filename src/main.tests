// These tests run the real main on a simulated machine.
import math { tau }
import random
import tasks
import time
import server/scenarios { CommandResult, run_command, start_command, write_file }
import ./night { Magnitude }
import ./scenes { Scene }
import ./skies { Sky }

// The second exposure is shallow.
const sample_exposures = """
  id,time,ra,dec,width,height,limit_mag
  e0,2027-01-08T01:00:00Z,150,0,1,1,21
  e1,2027-01-08T02:00:00Z,150,0,1,1,18.2
  e2,2027-01-08T03:00:00Z,150,0,1,1,21
  e3,2027-01-08T04:00:00Z,150,0,1,1,21
  e4,2027-01-08T05:00:00Z,150,0,1,1,21
  """

const sample_alerts = """
  id,exposure,ra,dec,mag
  m0,e0,150.00,0,19
  m2,e2,149.98,0,19
  m3,e3,149.97,0,19
  f2,e2,150.1,0.1,18
  f3,e3,150.1,0.1,17.5
  f4,e4,150.1,0.1,18.5
  s3,e3,149.8,-0.2,20
  """

// The machine starts with the samples in e.csv and a.csv.
pub fn with_tool(scene: fn()) {
  samples = [("e.csv", sample_exposures.bytes), ("a.csv", sample_alerts.bytes)]
  scenarios.run(main, autostart: false, files: samples, scene)
}

// Runs the tool on these two tables, which it saves as e.csv and a.csv.
pub fn run_night(exposures: [u8], alerts: [u8], options: Str = "") -> CommandResult {
  write_file("e.csv", exposures)
  write_file("a.csv", alerts)
  run_command("e.csv a.csv {options}".trim())
}

pub fn printed(text: Str) -> CommandResult { CommandResult { stdout: "{text}\n" } }

pub fn refusal(message: Str) -> CommandResult {
  CommandResult { exit_code: 2, stderr: "flares: {message}\n" }
}

fn report_for(options: Str) -> Report {
  outcome = run_command("e.csv a.csv --json{options}")
  expect outcome.exit_code == 0 and outcome.stderr == ""
  json.decode<Report>(outcome.stdout)
}

test "a night is reported as JSON" with scenarios {
  with_tool(() => {
    found = report_for("")
    [moving] = found.tracks else panic("there's one track")
    expect moving.detections.map(seen => seen.id) == ["m0", "m2", "m3"]
    expect (moving.ra, moving.dec, moving.speed, moving.direction) == (150.0, 0.0, 36.0, 270.0)
    expect moving.absences.map(miss => miss.exposure) == ["e4"]

    [flare] = found.flares else panic("there's one flare")
    [episode] = flare.episodes else panic("it has one episode")
    expect (flare.ra, flare.dec) == (150.1, 0.1) and episode.peak.value.peak_mag == 17.5
    expect episode.onset_after?.exposure == "e0" and episode.faded_by is none
    expect episode.onset_by == episode.detections[0].time
    expect found.singles.map(seen => seen.id) == ["s3"]
  })
}

test "the options change the top speed and what counts as an absence" with scenarios {
  with_tool(() => {
    expect report_for(" --max-speed 30").tracks.is_empty()
    expect report_for(" --margin 0.2").flares[0].episodes[0].onset_after?.exposure == "e1"
    expect run_command("e.csv a.csv {each("--max-speed 0", "--margin -1")}").exit_code == 2
  })
}

fn write_tables(scene: Scene) {
  var text = "limit_mag,angle,height,width,dec,ra,time,id\n"
  if scene.exposures[0].band is not none { text = "band,{text}" }
  for exposure in scene.exposures {
    if exposure.band is some(band) { text += "{band}," }
    field = exposure.field
    text += "{exposure.limit},{field.angle},{field.height},{field.width},"
    text += "{field.center.dec},{field.center.ra},{exposure.time},{exposure.name}\n"
  }

  write_file("e.csv", text)
  text = "mag_err,pos_err,mag,dec,ra,exposure,id\n"
  for alert in scene.alerts {
    text += "{alert.magnitude_error},{alert.error},{alert.magnitude},"
    text += "{alert.place.dec},{alert.place.ra},{alert.exposure},{alert.name}\n"
  }

  write_file("a.csv", text)
}

test "every column, the margin and the colors reach the linker, and its whole report is printed"
    with scenarios {
  with_tool(() => {
    for sky in List.filled_by(40, Sky.lively) + List.filled_by(40, Sky.colorful) {
      write_tables(sky.scene())
      night = sky.scene().night()
      expected = Report.of(night, link(night, sky.settings()))
      colors = sky.scene().colors.map((band, color) => "{band}={color}").join(",")
      option = if colors.is_empty() { "" } else { " --colors {colors}" }
      expect report_for(" --margin {sky.caution.margin}{option}") == expected
    }
  })
}

const example_exposures: [u8] = embed "../example/exposures.csv"
const example_alerts: [u8] = embed "../example/alerts.csv"
const example_report: [u8] = embed "../example/report.txt"

test "the example night is reported as text" with scenarios {
  with_tool(() => {
    expect run_night(example_exposures, example_alerts)
      == CommandResult { stdout: example_report.utf8_lossy() }
  })
}

const banded_exposures: [u8] = embed "../example/bands/exposures.csv"
const banded_alerts: [u8] = embed "../example/bands/alerts.csv"
const banded_report: [u8] = embed "../example/bands/report.txt"

test "the example night with bands is reported as text, and the help gives its colors"
    with scenarios {
  with_tool(() => {
    expect run_night(banded_exposures, banded_alerts, "--colors u=2.1,g=0.6,r=0")
      == CommandResult { stdout: banded_report.utf8_lossy() }
    expect run_command("--help").stdout.contains("u=2.1,g=0.6,r=0")
  })
}

test "the text names a track's absences and numbers a flare's episodes" with scenarios {
  with_tool(() => {
    alerts = "{sample_alerts}\ng0,e0,150.2,0.2,18\ng3,e3,150.2,0.2,18"
    text = run_night(sample_exposures, alerts).stdout
    expect text.contains("  absent in    e4\n")
    expect text.contains("  episode 2 of 2\n  onset after  2027-01-08T03:00:00.000Z, when e2 saw")
  })
}

test "an asteroid that two exposures catch at one instant isn't a flare" with scenarios {
  with_tool(() => {
    exposures = """
      id,time,ra,dec,width,height,limit_mag
      e1,2027-01-08T03:00:00Z,149.9,0.0,0.3,0.3,21
      e2,2027-01-08T03:00:00Z,150.1,0.0,0.3,0.3,21
      e3,2027-01-08T03:15:00Z,149.9,0.0,0.3,0.3,21
      """
    alerts = """
      id,exposure,ra,dec,mag,pos_err
      a1,e1,150.0,0.01,18.0,0.2
      a2,e2,150.0,0.01,18.0,0.2
      a3,e3,150.0025,0.01,18.0,0.2
      """
    outcome = run_night(exposures, alerts)
    expected = """
      0 tracks, 0 flares and 3 single detections

      Single  exposure  time                              RA       Dec  magnitude
      a1      e1        2027-01-08T03:00:00.000Z  150.000000  0.010000     18.000
      a2      e2        2027-01-08T03:00:00.000Z  150.000000  0.010000     18.000
      a3      e3        2027-01-08T03:15:00.000Z  150.002500  0.010000     18.000
      """
    expect outcome == printed(expected)
  })
}

// Two snaps of one place, 30 seconds apart, and a later exposure that points to this RA.
fn run_snaps(later_ra: F64) -> CommandResult {
  exposures = """
    id,time,ra,dec,width,height,limit_mag
    e1,2027-01-08T03:00:00Z,150.0,0.0,0.3,0.3,21
    e2,2027-01-08T03:00:30Z,150.0,0.0,0.3,0.3,21
    e3,2027-01-08T03:20:00Z,{later_ra},0.0,0.3,0.3,21
    """
  alerts = """
    id,exposure,ra,dec,mag,pos_err
    a1,e1,150.0,0.01,18.0,0.2
    a2,e2,150.00008,0.01,18.0,0.2
    """
  run_night(exposures, alerts)
}

test "two snaps are singles if no other exposure covers their place" with scenarios {
  expected = """
    0 tracks, 0 flares and 2 single detections

    Single  exposure  time                              RA       Dec  magnitude
    a1      e1        2027-01-08T03:00:00.000Z  150.000000  0.010000     18.000
    a2      e2        2027-01-08T03:00:30.000Z  150.000080  0.010000     18.000
    """
  with_tool(() => { expect run_snaps(150.5) == printed(expected) })
}

test "two snaps are a flare if an absence backs them" with scenarios {
  expected = """
    0 tracks, 1 flare and 0 single detections

    Flare F1, score 12.8
      at           RA 150.000040, Dec 0.010000
      onset after  unknown, since no earlier exposure rules it out
      onset by     2027-01-08T03:00:00.000Z
      peak         magnitude 18
      last seen    2027-01-08T03:00:30.000Z
      faded by     2027-01-08T03:20:00.000Z, when e3 saw nothing down to magnitude 21
      alerts       a1 a2
    """
  with_tool(() => { expect run_snaps(150.0) == printed(expected) })
}

// One place is seen at 03:00 and at this time. The last exposure is too shallow to be an absence.
fn run_pair(second_time: Str) -> CommandResult {
  exposures = """
    id,time,ra,dec,width,height,limit_mag
    e1,2027-01-08T03:00:00Z,150.0,0.0,0.3,0.3,21
    e2,2027-01-08T{second_time}Z,150.0,0.0,0.3,0.3,21
    e3,2027-01-08T03:20:00Z,150.0,0.0,0.3,0.3,18.4
    """
  alerts = """
    id,exposure,ra,dec,mag,pos_err
    a1,e1,150.0,0.01,18.0,0.2
    a2,e2,150.0,0.01,18.0,0.2
    """
  run_night(exposures, alerts)
}

test "with no absence, a pair that's 299 seconds apart is singles" with scenarios {
  expected = """
    0 tracks, 0 flares and 2 single detections

    Single  exposure  time                              RA       Dec  magnitude
    a1      e1        2027-01-08T03:00:00.000Z  150.000000  0.010000     18.000
    a2      e2        2027-01-08T03:04:59.000Z  150.000000  0.010000     18.000
    """
  with_tool(() => { expect run_pair("03:04:59") == printed(expected) })
}

test "a pair that's 300 seconds apart is a flare, and needs no absence" with scenarios {
  expected = """
    0 tracks, 1 flare and 0 single detections

    Flare F1, score 13.3
      at           RA 150.000000, Dec 0.010000
      onset after  unknown, since no earlier exposure rules it out
      onset by     2027-01-08T03:00:00.000Z
      peak         magnitude 18
      last seen    2027-01-08T03:05:00.000Z
      faded by     unknown, since no later exposure rules it out
      alerts       a1 a2
    """
  with_tool(() => { expect run_pair("03:05:00") == printed(expected) })
}

test "a track just under the top speed is found, though each of its steps is over" with scenarios {
  with_tool(() => {
    exposures = """
      id,time,ra,dec,width,height,limit_mag
      e1,2027-01-08T03:00:00Z,150.0,0.0,0.3,0.3,21
      e2,2027-01-08T03:01:00Z,150.0,0.0,0.3,0.3,21
      e3,2027-01-08T03:02:00Z,150.0,0.0,0.3,0.3,21
      e4,2027-01-08T03:03:00Z,150.0,0.0,0.3,0.3,21
      """
    alerts = """
      id,exposure,ra,dec,mag,pos_err
      a1,e1,150.0,0.01,18.0,0.3
      a2,e2,150.00138,0.01025,18.0,0.3
      a3,e3,150.00278,0.01025,18.0,0.3
      a4,e4,150.00415,0.01,18.0,0.3
      """
    outcome = run_night(exposures, alerts)
    expected = """
      1 track, 0 flares and 0 single detections

      Track T1, score 29.8
        from         RA 150.000000, Dec 0.010125 at 2027-01-08T03:00:00.000Z
        moving       299.16 arcsec/h toward 90.0 deg
        magnitude    18.00
        alerts       a1 a2 a3 a4
      """
    expect outcome == printed(expected)
  })
}

test "a night with no alerts is reported as empty" with scenarios {
  with_tool(() => {
    expect run_night(sample_exposures, "id,exposure,ra,dec,mag\n").stdout
      == "0 tracks, 0 flares and 0 single detections\n"
  })
}

test "an id can't send escapes to the terminal" with scenarios {
  with_tool(() => {
    alerts = sample_alerts.replace("3,e3", "\u{1b}[2J,e3")
    expect run_night(sample_exposures, alerts).stdout.count("\u{fffd}[2J") == 3
  })
}

test "bad input is refused, with where and why" with scenarios {
  with_tool(() => {
    expect run_command("e.csv x") == refusal("x: no such file or folder")
    expect run_command("a.csv e.csv") == refusal("a.csv: line 1: the column time is missing")
    expect run_night(sample_exposures, "{sample_alerts}\nx,e0,150,0,bright")
      == refusal("a.csv: line 9: mag must be a number from -30 to 40")
    expect run_night(sample_exposures, "{sample_alerts}\nx,e9,150,0,18")
      == refusal("alert x is from the unknown exposure e9")
  })
}

// A flare appears after a deep exposure whose only alert is 8 arcminutes away, and has this error.
fn run_with_far_alert(error: Str) -> CommandResult {
  exposures = """
    id,time,ra,dec,width,height,limit_mag
    e1,2027-01-08T03:00:00Z,150.0,0.0,0.3,0.3,21
    e2,2027-01-08T03:20:00Z,150.0,0.0,0.3,0.3,21
    e3,2027-01-08T03:40:00Z,150.0,0.0,0.3,0.3,21
    """
  alerts = """
    id,exposure,ra,dec,mag,pos_err
    a1,e1,150.1,0.1,19.0,{error}
    a2,e2,150.0,0.01,18.0,0.2
    a3,e3,150.0,0.01,18.0,0.2
    """
  run_night(exposures, alerts)
}

test "a pos_err of 999 is refused, with what to write in its place" with scenarios {
  rule = "pos_err must be a number from 0.0001 to 30"
  advice = "leave the cell blank if the error is unknown"
  with_tool(() => {
    expect run_with_far_alert("999") == refusal("a.csv: line 2: {rule}; {advice}")
  })
}

test "a far alert whose pos_err is 30 or blank leaves an onset bounded" with scenarios {
  expected = """
    0 tracks, 1 flare and 1 single detection

    Flare F1, score 12.9
      at           RA 150.000000, Dec 0.010000
      onset after  2027-01-08T03:00:00.000Z, when e1 saw nothing down to magnitude 21
      onset by     2027-01-08T03:20:00.000Z
      peak         magnitude 18
      last seen    2027-01-08T03:40:00.000Z
      faded by     unknown, since no later exposure rules it out
      alerts       a2 a3

    Single  exposure  time                              RA       Dec  magnitude
    a1      e1        2027-01-08T03:00:00.000Z  150.100000  0.100000     19.000
    """
  with_tool(() => {
    expect run_with_far_alert(each("30", "")) == printed(expected)
  })
}

// The errors run from 0.0001 to 10,000. The alert is from 121 to 1,700 arcseconds from the flare.
test "a far alert is refused or leaves a flare's bounds alone, whatever its error" (seed: u32) {
  var rng = random.new(seed), scene = Scene(4)
  for exposure in 1..3 { scene.see("f", exposure, 0.0, 0.0) }
  error = F64(10.0).pow(8.0 * rng.float() - 4.0)
  var rows = "id,exposure,ra,dec,mag,pos_err\n"
  for exposure in ["e0", "e3"] {
    distance = 121.0 * F64(14.0).pow(rng.float())
    angle = tau * rng.float()
    place = scenes.place(distance * angle.cos(), distance * angle.sin())
    rows += "v{exposure},{exposure},{place.ra},{place.dec},{12 + rng.below(9)},{error}\n"
  }

  far = input.read_alerts(rows) catch _ {
    expect error > 30.0
    return
  }

  scene.alerts.append(far)
  night = scene.night()

  // The far alerts may fall close enough together to make a flare of their own.
  flares = Report.of(night, link(night, defaults)).flares
  [flare] = flares.filter(
    entry => entry.episodes[0].detections.map(seen => seen.id) == ["f1", "f2"]
  ) else panic("the flare is found")
  expect flare.episodes.map(episode => (episode.onset_after?.exposure, episode.faded_by?.exposure))
    == [("e0", "e3")]
}

test "tables that disagree are refused, and nothing is reported" with scenarios {
  (exposure, alert, message) = each(
    ("e0,61413.5,150,0,1,1,21", "", "two exposures have the id e0"),
    ("", "m0,e4,150,0,18", "two alerts have the id m0"),
    ("", "x,e0,150.6,0,18", "alert x lies outside its exposure e0"),
    (
      "far,61413.5,165,0,1,1,21",
      "x,far,165,0,18",
      "alert x is over 10 degrees from the middle of the alerts",
    ),
  )

  with_tool(() => {
    expect run_night("{sample_exposures}\n{exposure}", "{sample_alerts}\n{alert}")
      == refusal(message)
  })
}

test "damaged input doesn't crash or hang the program" (position: u16, new_byte: u8?) {
  var damaged = copy "{sample_exposures}|{sample_alerts}".bytes
  index = Int(position) % damaged.size
  if new_byte is some(byte) { damaged[index] = byte } else { damaged.truncate(index) }
  text = damaged.utf8_lossy()
  (first, second) = text.cut('|')
  night = Night(input.read_exposures(first), input.read_alerts(second else "")) catch _ { return }
  _ = tasks.isolated(
    limits: tasks.Limits { cpu: :total(1s), memory: 1 << 28 },
    () => json.encode(Report.of(night, link(night, defaults))).size,
  )
}

test "a reader that goes away ends the tool with 141" with scenarios {
  with_tool(() => {
    process = start_command("e.csv a.csv")
    process.close_output()
    expect process.wait_for_exit(1m) == 141
  })
}

test "a single and a bound name their band, which can't send escapes to the terminal"
    with scenarios {
  with_tool(() => {
    exposures = """
      id,time,ra,dec,width,height,band,limit_mag
      e0,61413.0,150,0,1,1,\u{1b}[2J,21
      e1,61413.1,150,0,1,1,\u{1b}[2J,21
      e2,61413.2,150,0,1,1,\u{1b}[2J,21
      """
    alerts = """
      id,exposure,ra,dec,mag,pos_err
      f1,e1,150,0,18,0.2
      f2,e2,150,0,18,0.2
      s,e2,150.1,0,19,0.2
      """
    outcome = run_night(exposures, alerts)
    expect outcome.stdout.contains("saw nothing down to magnitude 21 in \u{fffd}[2J\n")
    expect outcome.stdout.contains("Dec  band  magnitude\n")
    expect outcome.stdout.ends_with("0.000000  \u{fffd}[2J     19.000\n")
    expect not outcome.stdout.contains("\u{1b}")
  })
}

test "the JSON of a night with no bands has plain magnitudes, and says nothing of bands"
    with scenarios {
  with_tool(() => {
    text = run_command("e.csv a.csv --json").stdout
    expect text.contains("\"direction\": 270,\n      \"mag\": 19,\n      \"detections\"")
    expect text.contains("\"peak_mag\": 17.500,\n          \"last_seen\"")
    expect not (text.contains("band") or text.contains("mags"))
  })
}

test "the JSON gives each band, and the magnitudes in each" with scenarios {
  with_tool(() => {
    exposures = """
      id,time,ra,dec,width,height,band,limit_mag
      e1,2027-01-08T03:00:00Z,150.0,0.0,0.3,0.3,r,21
      e2,2027-01-08T03:15:00Z,150.0,0.0,0.3,0.3,g,21
      e3,2027-01-08T03:30:00Z,150.0,0.0,0.3,0.3,r,21
      e4,2027-01-08T03:45:00Z,150.0,0.0,0.3,0.3,g,21
      """
    alerts = """
      id,exposure,ra,dec,mag,pos_err
      a1,e1,150.01,0.01,18.25,0.2
      a2,e1,149.9125,0.1125,19.5,0.2
      a3,e2,150.0125,0.01,18.85,0.2
      a4,e2,149.95,-0.05,17.2,0.2
      a5,e3,150.015,0.01,18.25,0.2
      a6,e3,149.95,-0.05,17.7,0.2
      """
    outcome = run_night(exposures, alerts, "--json")
    expected = """
      \{
        "tracks": [
          \{
            "id": "T1",
            "score": 15.8,
            "time": "2027-01-08T03:00:00.000Z",
            "ra": 150.01,
            "dec": 0.01,
            "speed": 36,
            "direction": 90,
            "mags": [
              \{
                "band": "r",
                "mag": 18.25
              },
              \{
                "band": "g",
                "mag": 18.85
              }
            ],
            "detections": [
              \{
                "id": "a1",
                "exposure": "e1",
                "band": "r",
                "time": "2027-01-08T03:00:00.000Z",
                "ra": 150.01,
                "dec": 0.01,
                "mag": 18.250
              },
              \{
                "id": "a3",
                "exposure": "e2",
                "band": "g",
                "time": "2027-01-08T03:15:00.000Z",
                "ra": 150.0125,
                "dec": 0.01,
                "mag": 18.850
              },
              \{
                "id": "a5",
                "exposure": "e3",
                "band": "r",
                "time": "2027-01-08T03:30:00.000Z",
                "ra": 150.015,
                "dec": 0.01,
                "mag": 18.250
              }
            ],
            "absences": [
              \{
                "exposure": "e4",
                "band": "g",
                "time": "2027-01-08T03:45:00.000Z",
                "limit_mag": 21.000
              }
            ],
            "blends": []
          }
        ],
        "flares": [
          \{
            "id": "F1",
            "score": 10.8,
            "ra": 149.95,
            "dec": -0.05,
            "episodes": [
              \{
                "onset_after": \{
                  "exposure": "e1",
                  "band": "r",
                  "time": "2027-01-08T03:00:00.000Z",
                  "limit_mag": 21.000
                },
                "onset_by": "2027-01-08T03:15:00.000Z",
                "peak_mags": [
                  \{
                    "band": "g",
                    "mag": 17.200
                  },
                  \{
                    "band": "r",
                    "mag": 17.700
                  }
                ],
                "last_seen": "2027-01-08T03:30:00.000Z",
                "faded_by": \{
                  "exposure": "e4",
                  "band": "g",
                  "time": "2027-01-08T03:45:00.000Z",
                  "limit_mag": 21.000
                },
                "detections": [
                  \{
                    "id": "a4",
                    "exposure": "e2",
                    "band": "g",
                    "time": "2027-01-08T03:15:00.000Z",
                    "ra": 149.95,
                    "dec": -0.05,
                    "mag": 17.200
                  },
                  \{
                    "id": "a6",
                    "exposure": "e3",
                    "band": "r",
                    "time": "2027-01-08T03:30:00.000Z",
                    "ra": 149.95,
                    "dec": -0.05,
                    "mag": 17.700
                  }
                ]
              }
            ]
          }
        ],
        "singles": [
          \{
            "id": "a2",
            "exposure": "e1",
            "band": "r",
            "time": "2027-01-08T03:00:00.000Z",
            "ra": 149.9125,
            "dec": 0.1125,
            "mag": 19.500
          }
        ]
      }
      """
    expect outcome == printed(expected)
  })
}

// The exposures e1, e2 and so on, from 03:00. Each covers a square degree, down to magnitude 21.
fn exposures_at(offsets: [Duration]) -> Text {
  start = time.parse("2027-01-08T03:00:00Z") else panic("it's a time")
  rows = List.filled_by(offsets.size, at => "e{at + 1},{start + offsets[at]},150,0,1,1,21\n")
  "id,time,ra,dec,width,height,limit_mag\n{rows.join("")}"
}

fn evenly(count: Size, step: Duration) -> Text {
  exposures_at(List.filled_by(count, at => step * at))
}

fn alert_table(rows: [Text]) -> Text { "id,exposure,ra,dec,mag,pos_err\n{rows.join("\n")}\n" }

// Rows for a source that stays at one place, from the numbers of its exposures and its magnitudes.
fn light_curve(points: [(Int, Magnitude)], source: Str = "a", at: Str = "150,0.01") -> List<Text> {
  points.map(((exposure, mag)) => "{source}{exposure},e{exposure},{at},{mag},")
}

test "a bright, brief flare is found though it's also caught faint at both ends" with scenarios {
  expected = """
    0 tracks, 1 flare and 0 single detections

    Flare F1, score 48.2
      at           RA 150.000000, Dec 0.010000
      onset after  unknown, since no earlier exposure rules it out
      onset by     2027-01-08T03:02:00.000Z
      peak         magnitude 15
      last seen    2027-01-08T03:06:00.000Z
      faded by     unknown, since no later exposure rules it out
      alerts       a3 a4 a5 a6 a7
    """
  lights = light_curve([(3, 20.6), (4, 17), (5, 15), (6, 17), (7, 20.6)])
  with_tool(() => {
    expect run_night(evenly(9, 1m), alert_table(lights)) == printed(expected)
  })
}

test "a brief flare's peak has to be the whole margin above an empty exposure's limit"
    with scenarios {
  expected = """
    0 tracks, 1 flare and 3 single detections

    Flare F1, score 27.6
      at           RA 150.000000, Dec 0.010000
      onset after  unknown, since no earlier exposure rules it out
      onset by     2027-01-08T03:01:00.000Z
      peak         magnitude 20.5
      last seen    2027-01-08T03:03:00.000Z
      faded by     unknown, since no later exposure rules it out
      alerts       a2 a3 a4

    Single  exposure  time                              RA       Dec  magnitude
    b2      e2        2027-01-08T03:01:00.000Z  150.300000  0.300000     20.800
    b3      e3        2027-01-08T03:02:00.000Z  150.300000  0.300000     20.501
    b4      e4        2027-01-08T03:03:00.000Z  150.300000  0.300000     20.800
    """
  lights = light_curve([(2, 20.8), (3, 20.5), (4, 20.8)])
    + light_curve([(2, 20.8), (3, 20.501), (4, 20.8)], "b", "150.3,0.3")
  with_tool(() => {
    expect run_night(evenly(5, 1m), alert_table(lights)) == printed(expected)
  })
}

test "a flare that fades to the limit and comes back has two episodes" with scenarios {
  expected = """
    0 tracks, 1 flare and 0 single detections

    Flare F1, score 58.9
      at           RA 150.000000, Dec 0.010000
      episode 1 of 2
      onset after  2027-01-08T03:00:00.000Z, when e1 saw nothing down to magnitude 21
      onset by     2027-01-08T03:10:00.000Z
      peak         magnitude 17
      last seen    2027-01-08T03:30:00.000Z
      faded by     unknown, since no later exposure rules it out
      alerts       a2 a3 a4
      episode 2 of 2
      onset after  2027-01-08T05:30:00.000Z, when e16 saw nothing down to magnitude 21
      onset by     2027-01-08T05:40:00.000Z
      peak         magnitude 15
      last seen    2027-01-08T06:00:00.000Z
      faded by     2027-01-08T06:10:00.000Z, when e20 saw nothing down to magnitude 22
      alerts       a17 a18 a19
    """
  exposures = evenly(19, 10m) + "e20,2027-01-08T06:10:00Z,150,0,1,1,22\n"
  lights = light_curve([(2, 17), (3, 19), (4, 20.6), (17, 15), (18, 17), (19, 19)])
  with_tool(() => {
    expect run_night(exposures, alert_table(lights)) == printed(expected)
  })
}

test "a flare that's missed once as it fades through the limit has one episode" with scenarios {
  expected = """
    0 tracks, 1 flare and 0 single detections

    Flare F1, score 40.7
      at           RA 150.000000, Dec 0.010000
      onset after  2027-01-08T03:00:00.000Z, when e1 saw nothing down to magnitude 21
      onset by     2027-01-08T03:10:00.000Z
      peak         magnitude 17
      last seen    2027-01-08T03:50:00.000Z
      faded by     unknown, since no later exposure rules it out
      alerts       a2 a3 a4 a6
    """
  lights = light_curve([(2, 17), (3, 19), (4, 20.4), (6, 20.7)])
  with_tool(() => {
    expect run_night(evenly(8, 10m), alert_table(lights)) == printed(expected)
  })
}

test "two flares in pairs of snaps aren't joined into a track" with scenarios {
  expected = """
    0 tracks, 2 flares and 0 single detections

    Flare F1, score 14.2
      at           RA 150.000000, Dec 0.010000
      onset after  unknown, since no earlier exposure rules it out
      onset by     2027-01-08T03:00:00.000Z
      peak         magnitude 18
      last seen    2027-01-08T03:00:17.000Z
      faded by     2027-01-08T03:30:00.000Z, when e3 saw nothing down to magnitude 21
      alerts       a1 a2

    Flare F2, score 14.2
      at           RA 150.000000, Dec 0.040000
      onset after  2027-01-08T03:00:17.000Z, when e2 saw nothing down to magnitude 21
      onset by     2027-01-08T03:30:00.000Z
      peak         magnitude 18
      last seen    2027-01-08T03:30:17.000Z
      faded by     2027-01-08T04:00:00.000Z, when e5 saw nothing down to magnitude 21
      alerts       b3 b4
    """
  exposures = exposures_at([0s, 17s, 30m, 30m + 17s, 1h, 1h + 17s])
  lights = light_curve([(1, 18), (2, 18)]) + light_curve([(3, 18), (4, 18)], "b", "150,0.04")
  with_tool(() => {
    expect run_night(exposures, alert_table(lights)) == printed(expected)
  })
}

// A lone mover goes north by this many arcseconds in each exposure.
fn check_only_singles(count: Size, step: Duration, arcseconds: F64, options: Str) {
  lights = List.filled_by(count, at => {
    "a{at + 1},e{at + 1},150,{(arcseconds * F64(at + 1) / 3600.0).to_fixed(6)},18,"
  })

  outcome = run_night(evenly(count, step), alert_table(lights), options)
  expect outcome.exit_code == 0
  expect outcome.stdout.lines()[0] == "0 tracks, 0 flares and {count} single detections"
}

test "a mover that's over the top speed is singles, and not a string of flares" with scenarios {
  with_tool(() => { check_only_singles(60, 10s, 1.0, "") })
}

test "an ordinary asteroid is singles if the top speed is set below its own" with scenarios {
  with_tool(() => { check_only_singles(30, 1m, 0.6, "--max-speed 30") })
}
