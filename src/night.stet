// One night's exposures and alerts, checked against each other and laid out on a map.
import ./band { Band, Colors, Converted, are_comparable, classify, color_of }
import ./sky { Coordinates, Field, Footprint, Plane, Point }

// A larger magnitude is fainter. It's exact, so that a tie with a limit isn't left to rounding.
pub type Magnitude = Thousandths where -30 <= it <= 40
pub type Thousandths = Decimal(3)

// Two positions match if they're within this many standard deviations of each other.
pub const match_sigmas = 4.0

// One picture. `limit` is the faintest magnitude that it could detect. That and its alerts'
// magnitudes are in its `band`, which is none on a night that names no bands.
pub data Exposure { name: Text, time: Moment, field: Field, band: Text? = none, limit: Magnitude }

// In arcseconds, along each axis. An alert cancels every absence that it matches, so it can't be
// allowed to match much of its exposure.
pub type PositionError = F64 where 0.0001 <= it <= 30.0

// The errors are standard deviations. A doubtful alert joins no object, but its exposure still
// showed something there.
pub data Alert {
  name: Text,
  exposure: Text,
  place: Coordinates,
  error: PositionError,
  magnitude: Magnitude,
  magnitude_error: F64,
  is_doubtful: Bool = false,
}

// An alert as the linker sees it. `id` indexes the night's alerts, and `exposure` its images.
pub data Detection {
  id: Size,
  exposure: Size,
  hours: F64,
  position: Point,
  error: PositionError,
  band: Band = Band {},
  magnitude: Magnitude,
  magnitude_error: F64,
  is_doubtful: Bool = false,
}

// An exposure on the map, with what it detected.
pub type Image {
  pub readonly exposure: Exposure,
  pub readonly hours: F64,
  pub readonly footprint: Footprint,
  pub readonly band: Band,
  pub readonly detections: List<Detection> = [],
  pub readonly largest_error: F64 = 0.0,
}
  // The search near a spot relies on these. The detections run from west to east.
  claim every j in 0..@detections.size {
    every i in 0..j { not (@detections[i].position.x > @detections[j].position.x) }
  }
  claim every detection in @detections { detection.error <= @largest_error }
  claim 0.0 <= @largest_error <= 30.0

pub type Night {
  pub readonly plane: Plane,
  pub readonly colors: Colors,
  pub readonly images: List<Image>,
  pub readonly alerts: List<Alert>,
  pub readonly detections: List<Detection>,
}
  claim every j in 0..@images.size {
    every i in 0..j { @images[i].exposure.time <= @images[j].exposure.time }
  }
  // No name is used twice.
  claim every j in 0..@images.size {
    every i in 0..j { @images[i].exposure.name != @images[j].exposure.name }
  }
  claim every j in 0..@alerts.size {
    every i in 0..j { @alerts[i].name != @alerts[j].name }
  }
  // Each alert is one detection, with an id of its own, in the exposure that the alert names.
  claim @detections.size == @alerts.size and every id, detection in @detections {
    detection.id == id
      and detection.exposure < @images.size
      and detection.stands_for(@alerts[id], @images[detection.exposure], @plane)
  }
  // Each image has its own band's color, and shares a family with just those that are comparable.
  claim every image in @images {
    image.band.color == (color_of(image.exposure.band, @colors) else 0)
  }
  claim every a in @images {
    every b in @images {
      (a.band.family == b.band.family) == are_comparable(a.exposure.band, b.exposure.band, @colors)
    }
  }
  // An image covers its own exposure's field, and has just that exposure's detections.
  claim every image in @images {
    identical(image.footprint, @plane.footprint(image.exposure.field))
  }
  claim every index, image in @images {
    is_permutation(image.detections, @detections.filter(found => found.exposure == index))
  }

pub spec fn Detection.is_among(self, detections: [Detection]) -> Bool {
  any other in detections { identical(other, self) }
}

pub spec fn are_trusted(detections: [Detection]) -> Bool {
  every detection in detections { not detection.is_doubtful }
}

pub spec fn Detection.stands_for(self, alert: Alert, image: Image, plane: Plane) -> Bool {
  alert.exposure == image.exposure.name
    and identical(@hours, image.hours)
    and plane.project(alert.place) is some(position)
    and identical(@position, position)
    and image.footprint.covers(position, -match_sigmas * alert.error)
    and identical(@error, alert.error)
    and @band == image.band
    and @magnitude == alert.magnitude
    and identical(@magnitude_error, alert.magnitude_error)
    and @is_doubtful == alert.is_doubtful
}

pub type Inconsistency =
  | repeated_exposure(Text)
  | repeated_alert(Text)
  | unknown_exposure(Alert)
  | outside_exposure(Alert)
  | outside_patch(Alert)

pub fn Inconsistency.message(self) -> Text {
  match self {
    :repeated_exposure(name) => "two exposures have the id {name}"
    :repeated_alert(name) => "two alerts have the id {name}"
    :unknown_exposure(alert) => "alert {alert.name} is from the unknown exposure {alert.exposure}"
    :outside_exposure(alert) => "alert {alert.name} lies outside its exposure {alert.exposure}"
    :outside_patch(alert) =>
      "alert {alert.name} is over {sky.max_patch_degrees} degrees from the middle of the alerts"
  }
}

// Everything is put in order of time and then of name, so the order of the input can't matter.
pub fn Night.new(
  take exposures: List<Exposure>,
  take alerts: List<Alert>,
  colors: Colors = Map(),
) -> Night {
  // No row is lost, repeated or changed.
  claim if succeeds {
    is_permutation(result.alerts, old alerts)
      and is_permutation(result.images.map(image => image.exposure), old exposures)
      and identical(result.colors, colors)
  }

  in_order = by_time(exposures)
  indexes = index_by_name(in_order)
  check_names(alerts, indexes)
  lay_out(in_order, by_exposure(alerts, indexes), indexes, colors)
}

// The same rows in another order make the very same night, and the report depends on nothing else
// but the settings.
pub proof fn row_order_is_ignored(
  exposures: List<Exposure>,
  alerts: List<Alert>,
  other_exposures: List<Exposure>,
  other_alerts: List<Alert>,
  colors: Colors,
) {
  require is_permutation(exposures, other_exposures), is_permutation(alerts, other_alerts)
  require Night(exposures, alerts, colors) returns _,
    Night(other_exposures, other_alerts, colors) returns _
  claim if Night(exposures, alerts, colors) returns night
      and Night(other_exposures, other_alerts, colors) returns other {
    identical(night, other)
  }

  permutation_sorted(by_time(other_exposures), by_time(exposures), is_earlier)
  indexes = index_by_name(by_time(exposures))
  permutation_sorted(
    by_exposure(other_alerts, indexes),
    by_exposure(alerts, indexes),
    (a, b) => comes_first(a, b, indexes),
  )
}

fn by_time(take exposures: List<Exposure>) -> List<Exposure> {
  claim is_permutation(result, old exposures) and result.sorted(is_earlier)

  exposures.sort_by(exposure => (exposure.time, exposure.name[..]))
  exposures
}

spec fn is_earlier(a: Exposure, b: Exposure) -> Bool {
  a.time < b.time or (a.time == b.time and a.name < b.name)
}

fn by_exposure(take alerts: List<Alert>, indexes: Map<Text, Size>) -> List<Alert> {
  claim is_permutation(result, old alerts) and result.sorted((a, b) => comes_first(a, b, indexes))

  alerts.sort_by(alert => (indexes[alert.exposure], alert.name[..]))
  alerts
}

spec fn comes_first(a: Alert, b: Alert, indexes: Map<Text, Size>) -> Bool {
  left = indexes.get(a.exposure) else 0
  right = indexes.get(b.exposure) else 0
  left < right or (left == right and a.name < b.name)
}

fn lay_out(
  exposures: [Exposure],
  take alerts: List<Alert>,
  indexes: Map<Text, Size>,
  colors: Colors,
) -> Night {
  proved require exposures.sorted(is_earlier)
  proved require every index, exposure in exposures { indexes.get(exposure.name) == index }
  proved require every name, index in indexes {
    index < exposures.size and exposures[index].name == name
  }

  proved require every j in 0..alerts.size {
    every i in 0..j { alerts[i].name != alerts[j].name }
  }

  claim if succeeds {
    identical(result.alerts, old alerts)
      and identical(result.images.map(image => image.exposure), exposures)
      and identical(result.colors, colors)
  }

  plane = Plane.around(alerts.map(alert => alert.place))
  start = alerts.first().map(alert => exposures[indexes[alert.exposure]].time) else Moment.epoch()
  bands = classify(exposures.map(exposure => exposure.band), colors)
  var images = List.filled_by(exposures.size, index => Image {
    exposure: exposures[index],
    hours: (exposures[index].time - start).float_seconds() / 3600.0,
    footprint: plane.footprint(exposures[index].field),
    band: bands[index],
  })

  detections = detect(alerts, images, indexes, plane)
  distribute(edit images, detections)
  Night { plane, colors, images, alerts, detections }
}

fn index_by_name(exposures: [Exposure]) -> Map<Text, Size> {
  claim fails == any j in 0..exposures.size {
    any i in 0..j { exposures[i].name == exposures[j].name }
  }

  claim if succeeds {
    every index, exposure in exposures { result.get(exposure.name) == index }
  }

  claim if succeeds {
    every name, index in result { index < exposures.size and exposures[index].name == name }
  }

  var indexes = Map<Text, Size>()
  for index, exposure in exposures {
    invariant every name, at in indexes { at < index and exposures[at].name == name }

    if indexes.has(exposure.name) { fail Inconsistency.repeated_exposure(exposure.name) }
    indexes[exposure.name] = index
  }

  indexes
}

fn check_names(alerts: [Alert], exposures: Map<Text, Size>) {
  claim succeeds == every j in 0..alerts.size {
    exposures.has(alerts[j].exposure) and every i in 0..j { alerts[i].name != alerts[j].name }
  }

  var names = Set<Text>()
  for at, alert in alerts {
    invariant every name in names {
      any i in 0..at { alerts[i].name == name }
    }

    if names.has(alert.name) { fail Inconsistency.repeated_alert(alert.name) }
    if not exposures.has(alert.exposure) { fail Inconsistency.unknown_exposure(alert) }
    names.add(alert.name)
  }
}

fn detect(
  alerts: [Alert],
  images: [Image],
  indexes: Map<Text, Size>,
  plane: Plane,
) -> List<Detection> {
  proved require every name, index in indexes {
    index < images.size and images[index].exposure.name == name
  }

  claim if succeeds {
    result.size == alerts.size and every id, detection in result {
      detection.id == id
        and detection.exposure < images.size
        and detection.stands_for(alerts[id], images[detection.exposure], plane)
    }
  }

  var detections = List<Detection>()
  for id, alert in alerts {
    exposure = indexes[alert.exposure]
    image = images[exposure]
    position = plane.project(alert.place) else fail Inconsistency.outside_patch(alert)
    if not image.footprint.covers(position, -match_sigmas * alert.error) {
      fail Inconsistency.outside_exposure(alert)
    }

    detections.push(Detection {
      id,
      exposure,
      hours: image.hours,
      position,
      error: alert.error,
      band: image.band,
      magnitude: alert.magnitude,
      magnitude_error: alert.magnitude_error,
      is_doubtful: alert.is_doubtful,
    })
  }

  detections
}

// Gives each image its own detections.
fn distribute(edit images: List<Image>, detections: [Detection]) {
  claim images.size == (old images).size and every index, image in images {
    identical(image.exposure, (old images)[index].exposure)
      and identical(image.hours, (old images)[index].hours)
      and identical(image.footprint, (old images)[index].footprint)
      and image.band == (old images)[index].band
      and is_permutation(image.detections, detections.filter(found => found.exposure == index))
  }

  var lists = List.filled(images.size, List<Detection>())
  for at, detection in detections {
    invariant lists.size == images.size and every index, list in lists {
      identical(list, detections[..at].filter(found => found.exposure == index))
    }

    lists[detection.exposure].push(detection)
  }

  for index, list in lists { images[index].set_detections(list) }
}

fn Image.set_detections(edit self, take detections: List<Detection>) {
  claim is_permutation(@detections, old detections)

  detections.sort_by(detection => detection.position.x)
  @largest_error = detections.map(detection => detection.error).max() else 0.0
  @detections = detections
}

// Whether these are the night's own detections, unchanged.
pub spec fn Night.has_all(self, detections: [Detection]) -> Bool {
  every detection in detections { @has(detection) }
}

pub spec fn Night.has(self, detection: Detection) -> Bool {
  detection.id < @detections.size and identical(@detections[detection.id], detection)
}

pub proof fn image_is_from_night(night: Night, index: Size) {
  require index < night.images.size
  claim night.has_all(night.images[index].detections)
}

pub fn Night.time(self, detection: Detection) -> Moment {
  @images[detection.exposure].exposure.time
}

// From the first of some detections to the last.
pub fn Night.span(self, detections: [Detection]) -> Duration {
  @time(detections[detections.size - 1]) - @time(detections[0])
}

pub fn Night.band_name(self, detection: Detection) -> read Text? {
  @images[detection.exposure].exposure.band
}

pub fn Night.is_same_band(self, a: Detection, b: Detection) -> Bool {
  @band_name(a) == @band_name(b)
}

pub fn to_float(magnitude: Converted) -> F64 { F64(magnitude.units) / 1000.0 }
