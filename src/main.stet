import cli
import io
import json
import system
import ./evidence { Margin }
import ./input
import ./link { link }
import ./night { Inconsistency, Night }
import ./object { Settings }
import ./report { Report }
import ./summary
import ./track { Speed }

const defaults = Settings {}

// Links a night's sky detections into flares and moving objects.
data Options {
  // CSV: id, time, ra, dec, width, height, limit_mag, and optionally angle and band
  exposures: cli.File,
  alerts: cli.File,  // CSV: id, exposure, ra, dec, mag, and optionally pos_err and mag_err
  max_speed: Speed = defaults.max_speed,  // the fastest motion to look for, in arcseconds per hour
  // how many magnitudes deeper than an object an empty exposure must reach
  margin: Margin = defaults.margin,
  json: Bool,  // print JSON, with every detection in full
}

Options is cli.Cli { exposures as "EXPOSURES", alerts as "ALERTS" }

type BadInput { message: Text }

fn read_table<T: Owned>(file: cli.File, parse: fn(Str) -> T fails input.BadTable) -> T {
  text = io.read_text(file.path()) catch e { fail BadInput { message: "{e.unquoted()}" } }
  parse(text) catch e {
    fail BadInput { message: "{file.text()}: line {e.line}: {e.message}" }
  }
}

fn read_night(options: Options) -> Night {
  exposures = read_table(options.exposures, input.read_exposures)
  alerts = read_table(options.alerts, input.read_alerts)
  Night(exposures, alerts) catch e { fail BadInput { message: e.message() } }
}

fn main() -> u8 {
  options = cli.read<Options>("flares") catch e { return cli.report(e) }
  night = read_night(options) catch e {
    return io.report(2, "flares: {system.unquoted_line(e.message)}")
  }

  settings = Settings { margin: options.margin, max_speed: options.max_speed }
  found = Report.of(night, link(night, settings))
  output = if options.json { json.pretty(json.encode(found)) + "\n" } else { summary.text(found) }
  io.with_stdout(add => add(output)) catch e {
    return io.report(3, "flares: the output is incomplete: {e}")
  }

  0
}
