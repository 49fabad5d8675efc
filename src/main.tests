// These tests run the real main on a simulated machine.
import tasks
import server/scenarios { CommandResult, run_command, start_command, write_file }
import ./scenes { Scene }
import ./skies { Sky }

// The second exposure is shallow.
const exposures = """
  id,time,ra,dec,width,height,limit_mag
  e0,2027-01-08T01:00:00Z,150,0,1,1,21
  e1,2027-01-08T02:00:00Z,150,0,1,1,18.2
  e2,2027-01-08T03:00:00Z,150,0,1,1,21
  e3,2027-01-08T04:00:00Z,150,0,1,1,21
  e4,2027-01-08T05:00:00Z,150,0,1,1,21
  """

const alerts = """
  id,exposure,ra,dec,mag
  m0,e0,150.00,0,19
  m2,e2,149.98,0,19
  m3,e3,149.97,0,19
  f2,e2,150.1,0.1,18
  f3,e3,150.1,0.1,17.5
  f4,e4,150.1,0.1,18.5
  s3,e3,149.8,-0.2,20
  """

fn with_tool(scene: fn()) {
  scenarios.run(main, autostart: false, files: [("e.csv", exposures), ("a.csv", alerts)], scene)
}

fn report_for(options: Str) -> Report {
  outcome = run_command("e.csv a.csv --json{options}")
  expect outcome.exit_code == 0 and outcome.stderr == ""
  json.decode<Report>(outcome.stdout)
}

test "a night is reported as JSON" with scenarios {
  with_tool(() => {
    found = report_for("")
    [moving] = found.tracks else panic("there's one track")
    expect moving.detections.map(seen => seen.id) == ["m0", "m2", "m3"]
    expect (moving.ra, moving.dec, moving.speed, moving.direction) == (150.0, 0.0, 36.0, 270.0)
    expect moving.absences.map(miss => miss.exposure) == ["e4"]

    [flare] = found.flares else panic("there's one flare")
    [episode] = flare.episodes else panic("it has one episode")
    expect (flare.ra, flare.dec) == (150.1, 0.1) and episode.peak_mag == 17.5
    expect episode.onset_after?.exposure == "e0" and episode.faded_by is none
    expect episode.onset_by == episode.detections[0].time
    expect found.singles.map(seen => seen.id) == ["s3"]
  })
}

test "the options change the top speed and what counts as an absence" with scenarios {
  with_tool(() => {
    expect report_for(" --max-speed 30").tracks.is_empty()
    expect report_for(" --margin 0.2").flares[0].episodes[0].onset_after?.exposure == "e1"
    expect run_command("e.csv a.csv {each("--max-speed 0", "--margin -1")}").exit_code == 2
  })
}

fn write_tables(scene: Scene) {
  var text = "limit_mag,angle,height,width,dec,ra,time,id\n"
  for exposure in scene.exposures {
    field = exposure.field
    text += "{exposure.limit},{field.angle},{field.height},{field.width},"
    text += "{field.center.dec},{field.center.ra},{exposure.time},{exposure.name}\n"
  }

  write_file("e.csv", text)
  text = "mag_err,pos_err,mag,dec,ra,exposure,id\n"
  for alert in scene.alerts {
    text += "{alert.magnitude_error},{alert.error},{alert.magnitude},"
    text += "{alert.place.dec},{alert.place.ra},{alert.exposure},{alert.name}\n"
  }

  write_file("a.csv", text)
}

test "every column and the margin reach the linker, and its whole report is printed"
    with scenarios {
  with_tool(() => {
    for seed in 0..40 {
      sky = Sky.lively(seed)
      write_tables(sky.scene())
      night = sky.scene().night()
      expected = Report.of(night, link(night, sky.settings()))
      expect report_for(" --margin {sky.caution.margin}") == expected
    }
  })
}

const example_exposures: [u8] = embed "../example/exposures.csv"
const example_alerts: [u8] = embed "../example/alerts.csv"
const example_report: [u8] = embed "../example/report.txt"

test "the example night is reported as text" with scenarios {
  with_tool(() => {
    write_file("e.csv", example_exposures)
    write_file("a.csv", example_alerts)
    expect run_command("e.csv a.csv") == CommandResult { stdout: example_report.utf8_lossy() }
  })
}

test "the text names a track's absences and numbers a flare's episodes" with scenarios {
  with_tool(() => {
    write_file("a.csv", "{alerts}\ng0,e0,150.2,0.2,18\ng3,e3,150.2,0.2,18")
    text = run_command("e.csv a.csv").stdout
    expect text.contains("  absent in    e4\n")
    expect text.contains("  episode 2 of 2\n  onset after  2027-01-08T03:00:00.000Z, when e2 saw")
  })
}

test "a night with no alerts is reported as empty" with scenarios {
  with_tool(() => {
    write_file("a.csv", "id,exposure,ra,dec,mag\n")
    expect run_command("e.csv a.csv").stdout == "0 tracks, 0 flares and 0 single detections\n"
  })
}

test "an id can't send escapes to the terminal" with scenarios {
  with_tool(() => {
    write_file("a.csv", alerts.replace("3,e3", "\u{1b}[2J,e3"))
    expect run_command("e.csv a.csv").stdout.count("\u{fffd}[2J") == 3
  })
}

fn refusal(message: Str) -> CommandResult {
  CommandResult { exit_code: 2, stderr: "flares: {message}\n" }
}

test "bad input is refused, with where and why" with scenarios {
  with_tool(() => {
    expect run_command("e.csv x") == refusal("x: no such file or folder")
    expect run_command("a.csv e.csv") == refusal("a.csv: line 1: the column time is missing")
    write_file("a.csv", "{alerts}\nx,e0,150,0,bright")
    expect run_command("e.csv a.csv")
      == refusal("a.csv: line 9: mag must be a number from -30 to 40")
    write_file("a.csv", "{alerts}\nx,e9,150,0,18")
    expect run_command("e.csv a.csv") == refusal("alert x is from the unknown exposure e9")
  })
}

test "tables that disagree are refused, and nothing is reported" with scenarios {
  (exposure, alert, message) = each(
    ("e0,61413.5,150,0,1,1,21", "", "two exposures have the id e0"),
    ("", "m0,e4,150,0,18", "two alerts have the id m0"),
    ("", "x,e0,150.6,0,18", "alert x lies outside its exposure e0"),
    (
      "far,61413.5,165,0,1,1,21",
      "x,far,165,0,18",
      "alert x is over 10 degrees from the middle of the alerts",
    ),
  )

  with_tool(() => {
    write_file("e.csv", "{exposures}\n{exposure}")
    write_file("a.csv", "{alerts}\n{alert}")
    expect run_command("e.csv a.csv") == refusal(message)
  })
}

test "damaged input doesn't crash or hang the program" (position: u16, new_byte: u8?) {
  var damaged = copy "{exposures}|{alerts}".bytes
  index = Int(position) % damaged.size
  if new_byte is some(byte) { damaged[index] = byte } else { damaged.truncate(index) }
  text = damaged.utf8_lossy()
  (first, second) = text.cut('|')
  night = Night(input.read_exposures(first), input.read_alerts(second else "")) catch _ { return }
  _ = tasks.isolated(
    limits: tasks.Limits { cpu: :total(1s), memory: 1 << 28 },
    () => json.encode(Report.of(night, link(night, defaults))).size,
  )
}

test "a reader that goes away ends the tool with 141" with scenarios {
  with_tool(() => {
    process = start_command("e.csv a.csv")
    process.close_output()
    expect process.wait_for_exit(1m) == 141
  })
}
