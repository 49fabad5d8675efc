// These tests run the real main on a simulated machine. So do those in end_to_end/, which are
// sorted by subject, and use the helpers here.
import tasks
import server/scenarios { CommandResult, run_command, write_file }
import ./scenes { Scene }
import ./skies { Sky }

// The second exposure is shallow.
pub const sample_exposures = """
  id,time,ra,dec,width,height,limit_mag
  e0,2027-01-08T01:00:00Z,150,0,1,1,21
  e1,2027-01-08T02:00:00Z,150,0,1,1,18.2
  e2,2027-01-08T03:00:00Z,150,0,1,1,21
  e3,2027-01-08T04:00:00Z,150,0,1,1,21
  e4,2027-01-08T05:00:00Z,150,0,1,1,21
  """

pub const sample_alerts = """
  id,exposure,ra,dec,mag
  m0,e0,150.00,0,19
  m2,e2,149.98,0,19
  m3,e3,149.97,0,19
  f2,e2,150.1,0.1,18
  f3,e3,150.1,0.1,17.5
  f4,e4,150.1,0.1,18.5
  s3,e3,149.8,-0.2,20
  """

// The machine starts with the samples in e.csv and a.csv.
pub fn with_tool(scene: fn()) {
  samples = [("e.csv", sample_exposures.bytes), ("a.csv", sample_alerts.bytes)]
  scenarios.run(main, autostart: false, files: samples, scene)
}

// Runs the tool on these two tables, which it saves as e.csv and a.csv.
pub fn run_night(exposures: [u8], alerts: [u8], options: Str = "") -> CommandResult {
  write_file("e.csv", exposures)
  write_file("a.csv", alerts)
  run_command("e.csv a.csv {options}".trim())
}

pub fn printed(text: Str) -> CommandResult { CommandResult { stdout: "{text}\n" } }

pub fn refusal(message: Str) -> CommandResult {
  CommandResult { exit_code: 2, stderr: "flares: {message}\n" }
}

fn report_for(options: Str) -> Report {
  outcome = run_command("e.csv a.csv --json{options}")
  expect outcome.exit_code == 0 and outcome.stderr == ""
  report_json.read_report(outcome.stdout)
}

test "a night is reported as JSON" with scenarios {
  with_tool(() => {
    found = report_for("")
    [moving] = found.tracks else panic("there's one track")
    expect moving.detections.map(seen => seen.id) == ["m0", "m2", "m3"]
    expect (moving.ra, moving.dec, moving.speed, moving.direction) == (150.0, 0.0, 36.0, 270.0)
    expect moving.absences.map(miss => miss.exposure) == ["e4"]

    [flare] = found.flares else panic("there's one flare")
    [episode] = flare.episodes else panic("it has one episode")
    expect (flare.ra, flare.dec) == (150.1, 0.1)
    expect episode.peak_mags.map(peak => (peak.band, peak.mag)) == [(none, 17.5)]
    expect episode.onset_after?.exposure == "e0" and episode.faded_by is none
    expect episode.onset_by == episode.detections[0].time
    expect found.singles.map(seen => seen.id) == ["s3"]
  })
}

test "the options change the top speed and what counts as an absence" with scenarios {
  with_tool(() => {
    expect report_for(" --max-speed 30").tracks.is_empty()
    expect report_for(" --margin 0.2").flares[0].episodes[0].onset_after?.exposure == "e1"
    expect run_command("e.csv a.csv {each("--max-speed 0", "--margin -1")}").exit_code == 2
  })
}

fn write_tables(scene: Scene) {
  var text = "limit_mag,angle,height,width,dec,ra,time,id\n"
  if scene.exposures[0].band is not none { text = "band,{text}" }
  for exposure in scene.exposures {
    if exposure.band is some(band) { text += "{band}," }
    field = exposure.field
    text += "{exposure.limit},{field.angle},{field.height},{field.width},"
    text += "{field.center.dec},{field.center.ra},{exposure.time},{exposure.name}\n"
  }

  write_file("e.csv", text)
  text = "mag_err,pos_err,mag,dec,ra,exposure,id\n"
  for alert in scene.alerts {
    text += "{alert.magnitude_error},{alert.error},{alert.magnitude},"
    text += "{alert.place.dec},{alert.place.ra},{alert.exposure},{alert.name}\n"
  }

  write_file("a.csv", text)
}

test "every column, the margin and the colors reach the linker, and its whole report is printed"
    with scenarios {
  with_tool(() => {
    for sky in List.filled_by(40, Sky.lively) + List.filled_by(40, Sky.colorful) {
      write_tables(sky.scene())
      colors = sky.scene().colors.map((band, color) => "{band}={color}").join(",")
      option = if colors.is_empty() { "" } else { " --colors {colors}" }
      expect report_for(" --margin {sky.caution.margin}{option}") == sky.report()
    }
  })
}

const example_exposures: [u8] = embed "../example/exposures.csv"
const example_alerts: [u8] = embed "../example/alerts.csv"
const example_report: [u8] = embed "../example/report.txt"

test "the example night is reported as text" with scenarios {
  with_tool(() => {
    expect run_night(example_exposures, example_alerts)
      == CommandResult { stdout: example_report.utf8_lossy() }
  })
}

const banded_exposures: [u8] = embed "../example/bands/exposures.csv"
const banded_alerts: [u8] = embed "../example/bands/alerts.csv"
const banded_report: [u8] = embed "../example/bands/report.txt"

test "the example night with bands is reported as text, and the help gives its colors"
    with scenarios {
  with_tool(() => {
    expect run_night(banded_exposures, banded_alerts, "--colors u=2.1,g=0.6,r=0")
      == CommandResult { stdout: banded_report.utf8_lossy() }
    expect run_command("--help").stdout.contains("u=2.1,g=0.6,r=0")
  })
}

const rated_exposures: [u8] = embed "../example/doubtful/exposures.csv"
const rated_alerts: [u8] = embed "../example/doubtful/alerts.csv"
const rated_report: [u8] = embed "../example/doubtful/report.txt"

test "the example night with doubtful alerts has a false flare, until they're doubted"
    with scenarios {
  with_tool(() => {
    expect run_night(rated_exposures, rated_alerts).stdout
      .starts_with("1 track, 1 flare and 0 single")
    expect run_night(rated_exposures, rated_alerts, "--min-reliability 0.5")
      == CommandResult { stdout: rated_report.utf8_lossy() }
  })
}

test "damaged input doesn't crash or hang the program" (position: u16, new_byte: u8?) {
  var damaged = copy "{sample_exposures}|{sample_alerts}".bytes
  index = Int(position) % damaged.size
  if new_byte is some(byte) { damaged[index] = byte } else { damaged.truncate(index) }
  text = damaged.utf8_lossy()
  (first, second) = text.cut('|')
  night = Night(input.read_exposures(first), input.read_alerts(second else "")) catch _ { return }
  _ = tasks.isolated(
    limits: tasks.Limits { cpu: :total(1s), memory: 1 << 28 },
    () => report_json.text(Report.of(night, link(night, defaults))).size,
  )
}
