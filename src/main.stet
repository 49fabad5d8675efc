import cli
import io
import system
import ./band { Colors }
import ./evidence { Margin }
import ./input { Reliability }
import ./link { link }
import ./night { Inconsistency, Night }
import ./report { Report }
import ./report_json
import ./settings { Settings, Speed }
import ./summary

const defaults = Settings {}

// Links a night's sky detections into flares and moving objects.
//
// If the night was taken through several filters, name each exposure's in a `band` column. Its
// limit and its alerts' magnitudes are in that band. A track is compared across bands only if they
// are in --colors, and a flare never is.
//
// With --min-reliability, the alerts need a `reliability` column, of numbers from 0 to 1 or blanks.
// An alert that's below N is doubtful. It joins no track or flare, and is listed as a single, but
// its exposure still doesn't count as empty at that spot. One at N, or blank, isn't doubtful.
data Options {
  // CSV: id, time, ra, dec, width, height, limit_mag, and optionally angle and band
  exposures: cli.File,
  alerts: cli.File,  // CSV: id, exposure, ra, dec, mag, and optionally pos_err and mag_err
  max_speed: Speed = defaults.max_speed,  // the fastest motion to look for, in arcseconds per hour
  // how many magnitudes deeper than an object an empty exposure must reach
  margin: Margin = defaults.margin,
  // how much fainter an asteroid is in each band (-10 to 10), as in u=2.1,g=0.6,r=0
  colors: Text?,
  min_reliability: Reliability?,  // don't link alerts whose reliability is below N
  json: Bool,                     // print JSON, with every detection in full
}

Options is cli.Cli {
  exposures as "EXPOSURES", alerts as "ALERTS", colors as "--colors LIST"
}

type BadInput { message: Text }

fn read_table<T: Owned>(file: cli.File, parse: fn(Str) -> T fails input.BadTable) -> T {
  text = io.read_text(file.path()) catch e { fail BadInput { message: "{e.unquoted()}" } }
  parse(text) catch e {
    fail BadInput { message: "{file.text()}: line {e.line}: {e.message}" }
  }
}

fn read_colors(option: Text?) -> Colors {
  list = option else return Map()
  input.read_colors(list) catch e { fail BadInput { message: "--colors {e.message}" } }
}

fn read_night(options: Options) -> Night {
  colors = read_colors(options.colors)
  has_colors = options.colors is not none
  exposures = read_table(options.exposures, text => input.read_exposures(text, has_colors))
  alerts = read_table(options.alerts, text => input.read_alerts(text, options.min_reliability))
  Night(exposures, alerts, colors) catch e { fail BadInput { message: e.message() } }
}

fn main() -> u8 {
  options = cli.read<Options>("flares") catch e { return cli.report(e) }
  night = read_night(options) catch e {
    return io.report(2, "flares: {system.unquoted_line(e.message)}")
  }

  settings = Settings { margin: options.margin, max_speed: options.max_speed }
  found = Report.of(night, link(night, settings))
  output = if options.json { report_json.text(found) } else { summary.text(found) }
  io.with_stdout(add => add(output)) catch e {
    return io.report(3, "flares: the output is incomplete: {e}")
  }

  0
}
