// Something that moves steadily, at a steady brightness.
import ./evidence { Margin, could_show, is_absence }
import ./group { Group }
import ./motion { Fit }
import ./night { Detection, Magnitude, Night, match_sigmas, to_float }

pub const min_detections = 3

// Any slower, and the motion could be the scatter of something that stays put.
const min_speed_sigmas = 5.0

// How much an asteroid's magnitude varies as it turns, as a standard deviation.
const tumbling = 0.25

// In arcseconds per hour.
pub type Speed = F64 where 0.0 < it <= 1_000_000.0

// `absences` and `blends` are the exposures that should have shown the object and gave it no
// detection. An absence had nothing at the spot, and a blend had something else's light.
pub type Track {
  pub readonly group: Group,
  pub readonly fit: Fit,
  pub readonly absences: List<Size>,
  pub readonly blends: List<Size>,
}
  claim @group.detections.size >= 3
  // A survey misses a few, but a line that's missing more often than this isn't an object.
  claim 2 * @absences.size <= @group.detections.size

// Returns none unless the group is a moving object that the empty exposures don't refute.
pub fn Track.of(night: Night, group: Group, margin: Margin, max_speed: Speed) -> Track? {
  // An absence is deep enough to have shown the object as it was in any of its detections.
  claim if result is some(track) {
    every index in track.absences {
      night.images.get(index) is some(image) and every seen in track.group.detections {
        is_absence(image, track.fit.spot(image.hours, seen.magnitude), margin)
      }
    }
  }

  detections = group.detections
  if detections.size < min_detections or distinct_times(detections) < min_detections { return none }
  fit = Fit.of(:steady, detections)
  if fit.speed_sigmas() < min_speed_sigmas or fit.velocity().length() > max_speed { return none }
  mean = mean_magnitude(detections)
  if not detections.all(seen => fit.passes_through(seen) and is_as_bright(seen, mean)) {
    return none
  }

  magnitude = faintest(detections)
  var absences = List<Size>(), blends = List<Size>()
  for index, image in night.images {
    if group.has_exposure(index) { continue }
    spot = fit.spot(image.hours, magnitude)
    if is_absence(image, spot, margin) {
      absences.push(index)
    } else if could_show(image, spot, margin) {
      blends.push(index)
    }
  }

  if 2 * absences.size > detections.size { return none }
  Track { group, fit, absences, blends }
}

// A line fits any two times, so exposures that share one don't test it.
fn distinct_times(detections: [Detection]) -> Int {
  var count = 0
  for at, detection in detections {
    if at == 0 or detection.hours != detections[at - 1].hours { count += 1 }
  }

  count
}

pub fn faintest(detections: [Detection]) -> Magnitude {
  require not detections.is_empty()
  claim every detection in detections { detection.magnitude <= result }

  var magnitude = detections[0].magnitude
  for detection in detections { magnitude = max(magnitude, detection.magnitude) }
  magnitude
}

fn magnitude_variance(detection: Detection) -> F64 {
  detection.magnitude_error * detection.magnitude_error + tumbling * tumbling
}

pub fn mean_magnitude(detections: [Detection]) -> F64 {
  var sum = 0.0, weight = 0.0
  for detection in detections {
    sum += to_float(detection.magnitude) / magnitude_variance(detection)
    weight += 1.0 / magnitude_variance(detection)
  }

  sum / weight
}

// The squared difference from the object's magnitude, in standard deviations.
pub fn brightness_misfit(detection: Detection, magnitude: F64) -> F64 {
  difference = to_float(detection.magnitude) - magnitude
  difference * difference / magnitude_variance(detection)
}

pub fn is_as_bright(detection: Detection, magnitude: F64) -> Bool {
  brightness_misfit(detection, magnitude) <= match_sigmas * match_sigmas
}

// Whether there's a magnitude that both could have.
pub fn could_be_as_bright(a: Detection, b: Detection) -> Bool {
  spread = magnitude_variance(a).sqrt() + magnitude_variance(b).sqrt()
  (to_float(a.magnitude) - to_float(b.magnitude)).abs() <= match_sigmas * spread
}
