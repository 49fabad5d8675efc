// Small nights for tests. Positions are in arcseconds east and north of RA 150, Dec 0.
import ./band { Colors }
import ./group { Group }
import ./link { link }
import ./night { Alert, Detection, Exposure, Magnitude, Night }
import ./report { Report }
import ./settings { Settings }
import ./sky { Coordinates, Field }

pub data Scene { exposures: List<Exposure>, alerts: List<Alert> = [], colors: Colors = Map() }

pub fn place(east: F64, north: F64) -> Coordinates {
  Coordinates { ra: 150.0 + east / 3600.0, dec: north / 3600.0 }
}

// Exposures e0, e1 and so on, at these times since the epoch. Each covers a square degree, down to
// magnitude 21.
pub fn Scene.at_times(times: [Duration]) -> Scene {
  Scene {
    exposures: List.filled_by(times.size, index => Exposure {
      name: "e{index}",
      time: Moment.epoch() + times[index],
      field: Field { center: place(0.0, 0.0), width: 1.0, height: 1.0 },
      limit: 21,
    }),
  }
}

pub fn Scene.at_hours(times: [F64]) -> Scene {
  Scene.at_times(
    times.map(hours => 1ms * ((hours * 3_600_000.0).round().to_int() else panic("it's one night")))
  )
}

pub fn Scene.evenly(count: Size, apart: Duration) -> Scene {
  Scene.at_times(List.filled_by(count, index => apart * index))
}

// Hourly exposures.
pub fn Scene.new(count: Size) -> Scene { Scene.evenly(count, 1h) }

// Visits that are half an hour apart, each of some snaps in quick succession.
pub fn Scene.in_snaps(visits: Size, snaps: Size, apart: Duration) -> Scene {
  Scene.at_times(
    List.filled_by(visits * snaps, index => 30m * (index / snaps) + apart * (index % snaps))
  )
}

pub fn Scene.hours(self, exposure: Size) -> F64 {
  (@exposures[exposure].time - Moment.epoch()).float_seconds() / 3600.0
}

// Adds an alert, which is named for its source and its exposure, as in a2.
pub fn Scene.see(
  edit self,
  source: Str,
  exposure: Size,
  east: F64,
  north: F64,
  magnitude: Magnitude = 18,
) {
  @alerts.push(Alert {
    name: "{source}{exposure}",
    exposure: "e{exposure}",
    place: place(east, north),
    error: 0.2,
    magnitude,
    magnitude_error: 0.05,
  })
}

pub fn Scene.set_errors(edit self, error: F64) {
  for edit alert in @alerts { alert.error = error }
}

// Marks the alerts whose names start with any of these as doubtful.
pub fn Scene.doubt(edit self, prefixes: [Str]) {
  for edit alert in @alerts {
    if prefixes.any(prefix => alert.name.starts_with(prefix)) { alert.is_doubtful = true }
  }
}

// Gives the exposures these bands in turn, as in "u r", and starts again if they run out.
pub fn Scene.set_bands(edit self, bands: Str) {
  cycle = bands.words().list()
  for index in 0..@exposures.size { @exposures[index].band = Text(cycle[index % cycle.size]) }
}

pub fn Scene.point_away(edit self, exposure: Size) {
  @exposures[exposure].field.center = place(7200.0, 0.0)
}

pub fn Scene.night(self) -> Night {
  Night(@exposures, @alerts, @colors) catch e { panic("the scene is consistent: {e.message()}") }
}

pub fn Scene.report(self, settings: Settings = Settings {}) -> Report {
  night = @night()
  Report.of(night, link(night, settings))
}

pub fn named(night: Night, name: Str) -> Detection {
  night.detections[night.alerts.find_where(alert => alert.name == name) else panic("no {name}")]
}

// All the alerts of a night that has only one source.
pub fn whole_group(night: Night) -> Group { Group.of(night.detections) }

// The names of some detections, as in "a0 a1 a2".
pub fn names(night: Night, detections: [Detection]) -> Text {
  detections.map(detection => night.alerts[detection.id].name).join(" ")
}
