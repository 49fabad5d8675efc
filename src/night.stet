// One night's exposures and alerts, checked against each other and laid out on a map.
import ./sky { Coordinates, Field, Footprint, Plane, Point }

// A larger magnitude is fainter. It's exact, so that a tie with a limit isn't left to rounding.
pub type Magnitude = Thousandths where -30 <= it <= 40
pub type Thousandths = Decimal(3)

// Two positions match if they're within this many standard deviations of each other.
pub const match_sigmas = 4.0

// One picture. `limit` is the faintest magnitude that it could detect.
pub data Exposure { name: Text, time: Moment, field: Field, limit: Magnitude }

// The errors are standard deviations. That of the position is in arcseconds, along each axis.
pub data Alert {
  name: Text,
  exposure: Text,
  place: Coordinates,
  error: F64,
  magnitude: Magnitude,
  magnitude_error: F64,
}

// An alert as the linker sees it. `id` indexes the night's alerts, and `exposure` its images.
pub data Detection {
  id: Size,
  exposure: Size,
  hours: F64,
  position: Point,
  error: F64,
  magnitude: Magnitude,
  magnitude_error: F64,
}

// An exposure on the map, with what it detected, from west to east.
pub data Image {
  exposure: Exposure,
  hours: F64,
  footprint: Footprint,
  detections: List<Detection> = [],
  largest_error: F64 = 0.0,
}

pub type Night {
  pub readonly plane: Plane,
  pub readonly images: List<Image>,
  pub readonly alerts: List<Alert>,
  pub readonly detections: List<Detection>,
}
  claim every j in 0..@images.size {
    every i in 0..j { @images[i].exposure.time <= @images[j].exposure.time }
  }

pub type Inconsistency =
  | repeated_exposure(Text)
  | repeated_alert(Text)
  | unknown_exposure(Alert)
  | outside_exposure(Alert)
  | outside_patch(Alert)

pub fn Inconsistency.message(self) -> Text {
  match self {
    :repeated_exposure(name) => "two exposures have the id {name}"
    :repeated_alert(name) => "two alerts have the id {name}"
    :unknown_exposure(alert) => "alert {alert.name} is from the unknown exposure {alert.exposure}"
    :outside_exposure(alert) => "alert {alert.name} lies outside its exposure {alert.exposure}"
    :outside_patch(alert) =>
      "alert {alert.name} is over {sky.max_patch_degrees} degrees from the middle of the alerts"
  }
}

// Everything is put in order of time and then of name, so the order of the input can't matter.
pub fn Night.new(take exposures: List<Exposure>, take alerts: List<Alert>) -> Night {
  exposures.sort_by(exposure => (exposure.time, exposure.name[..]))
  indexes = index_by_name(exposures)
  check_names(alerts, indexes)
  alerts.sort_by(alert => (indexes[alert.exposure], alert.name[..]))

  plane = Plane.around(alerts.map(alert => alert.place))
  start = alerts.first().map(alert => exposures[indexes[alert.exposure]].time) else Moment.epoch()
  var images = exposures.map(exposure => Image {
    exposure,
    hours: (exposure.time - start).float_seconds() / 3600.0,
    footprint: plane.footprint(exposure.field),
  })

  var detections = List<Detection>()
  for id, alert in alerts {
    exposure = indexes[alert.exposure]
    edit image = images[exposure]
    position = plane.project(alert.place) else fail Inconsistency.outside_patch(alert)
    if not image.footprint.covers(position, -match_sigmas * alert.error) {
      fail Inconsistency.outside_exposure(alert)
    }

    detection = Detection {
      id,
      exposure,
      hours: image.hours,
      position,
      error: alert.error,
      magnitude: alert.magnitude,
      magnitude_error: alert.magnitude_error,
    }

    detections.push(detection)
    image.detections.push(detection)
    image.largest_error = max(image.largest_error, alert.error)
  }

  for edit image in images { image.detections.sort_by(detection => detection.position.x) }
  Night { plane, images, alerts, detections }
}

fn index_by_name(exposures: [Exposure]) -> Map<Text, Size> {
  var indexes = Map<Text, Size>()
  for index, exposure in exposures {
    if indexes.has(exposure.name) { fail Inconsistency.repeated_exposure(exposure.name) }
    indexes[exposure.name] = index
  }

  indexes
}

fn check_names(alerts: [Alert], exposures: Map<Text, Size>) {
  var names = Set<Text>()
  for alert in alerts {
    if names.has(alert.name) { fail Inconsistency.repeated_alert(alert.name) }
    if not exposures.has(alert.exposure) { fail Inconsistency.unknown_exposure(alert) }
    names.add(alert.name)
  }
}

pub fn Night.time(self, detection: Detection) -> Moment {
  @images[detection.exposure].exposure.time
}

pub fn to_float(magnitude: Magnitude) -> F64 { F64(magnitude.units) / 1000.0 }
