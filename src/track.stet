// Something that moves steadily, at a steady brightness.
import ./evidence { Margin, could_show, is_absence }
import ./group { Group }
import ./motion { Fit }
import ./night { Detection, Magnitude, Night, match_sigmas, to_float }

pub const min_detections = 3

// Any slower, and the motion could be the scatter of something that stays put.
const min_speed_sigmas = 5.0

// How much an asteroid's magnitude varies as it turns, as a standard deviation.
const tumbling = 0.25

// In arcseconds per hour.
pub type Speed = F64 where 0.0 < it <= 1_000_000.0

// `absences` and `blends` are the exposures that should have shown the object and gave it no
// detection. An absence had nothing at the spot, and a blend had something else's light.
pub type Track {
  pub readonly group: Group,
  pub readonly fit: Fit,
  pub readonly absences: List<Size>,
  pub readonly blends: List<Size>,
}
  claim @group.detections.size >= 3
  // A survey misses a few, but a line that's missing more often than this isn't an object.
  claim 2 * @absences.size <= @group.detections.size
  // Its path is the one that's fitted to those detections, and they all lie on it.
  claim identical(@fit, Fit.of(:steady, @group.detections))
  claim every detection in @group.detections { @fit.passes_through(detection) }

// Whether the group moves steadily, and the track lists all of its absences and blends, once each.
pub spec fn Track.is_true_to(self, night: Night, margin: Margin, max_speed: Speed) -> Bool {
  moves_steadily(night, @group, max_speed)
    and @absences == exposures_that_are(:absence, night, @group, @fit, margin)
    and @blends == exposures_that_are(:blend, night, @group, @fit, margin)
}

spec fn moves_steadily(night: Night, group: Group, max_speed: Speed) -> Bool {
  detections = group.detections
  fit = Fit.of(:steady, detections)
  night.has_all(detections)
    and detections.size >= 3
    and any middle in detections {
      night.time(detections[0]) < night.time(middle) < night.time(detections[detections.size - 1])
    }
    and not (fit.speed_sigmas() < 5.0 or fit.velocity().length() > max_speed)
    and every seen in detections {
      fit.passes_through(seen) and is_as_bright(seen, mean_magnitude(detections))
    }
}

type Verdict = detected | blind | blend | absence

// An exposure has to be deep enough to have shown the object as it was in any of its detections.
spec fn verdict(night: Night, group: Group, fit: Fit, margin: Margin, index: Int) -> Verdict {
  image = night.images.get(index) else return :blind
  if any seen in group.detections { seen.exposure == index } { return :detected }
  if every seen in group.detections {
    is_absence(image, fit.spot(image.hours, seen.magnitude), margin)
  } {
    :absence
  } else if every seen in group.detections {
    could_show(image, fit.spot(image.hours, seen.magnitude), margin)
  } {
    :blend
  } else {
    :blind
  }
}

spec fn exposures_that_are(
  wanted: Verdict,
  night: Night,
  group: Group,
  fit: Fit,
  margin: Margin,
) -> [Int] {
  range_list(0, night.images.size)
    .filter(index => verdict(night, group, fit, margin, index) == wanted)
}

// Returns none unless the group is a moving object that the empty exposures don't refute.
pub fn Track.of(night: Night, group: Group, margin: Margin, max_speed: Speed) -> Track? {
  proved require night.has_all(group.detections)
  claim if result is some(track) {
    identical(track.group, group) and track.is_true_to(night, margin, max_speed)
  }

  // A steady mover is refused if its absences are too many, and for no other reason.
  spec line = Fit.of(:steady, group.detections)
  spec is_refuted =
    2 * exposures_that_are(:absence, night, group, line, margin).size > group.detections.size
  claim (result is not none) == (moves_steadily(night, group, max_speed) and not is_refuted)

  // An absence is deep enough to have shown the object as it was in any of its detections.
  claim if result is some(track) {
    every index in track.absences {
      night.images.get(index) is some(image) and every seen in track.group.detections {
        is_absence(image, track.fit.spot(image.hours, seen.magnitude), margin)
      }
    }
  }

  detections = group.detections
  if detections.size < min_detections or not has_three_times(night, detections) { return none }
  fit = Fit.of(:steady, detections)
  if fit.speed_sigmas() < min_speed_sigmas or fit.velocity().length() > max_speed { return none }
  mean = mean_magnitude(detections)
  if not detections.all(seen => fit.passes_through(seen) and is_as_bright(seen, mean)) {
    return none
  }

  (absences, blends) = misses(night, group, fit, margin)
  if 2 * absences.size > detections.size { return none }
  Track { group, fit, absences, blends }
}

// The absences, and the blends.
fn misses(night: Night, group: Group, fit: Fit, margin: Margin) -> (List<Size>, List<Size>) {
  claim result.0 == exposures_that_are(:absence, night, group, fit, margin)
  claim result.1 == exposures_that_are(:blend, night, group, fit, margin)

  magnitude = faintest(group.detections)
  var absences = List<Size>(), blends = List<Size>()
  for index, image in night.images {
    invariant absences
      == range_list(0, index).filter(done => verdict(night, group, fit, margin, done) == :absence)
    invariant blends
      == range_list(0, index).filter(done => verdict(night, group, fit, margin, done) == :blend)

    if group.has_exposure(index) { continue }
    spot = fit.spot(image.hours, magnitude)
    if is_absence(image, spot, margin) {
      absences.push(index)
    } else if could_show(image, spot, margin) {
      blends.push(index)
    }
  }

  (absences, blends)
}

// A line fits any two times, so exposures that share one don't test it.
fn has_three_times(night: Night, detections: [Detection]) -> Bool {
  first = night.time(detections[0])
  last = night.time(detections[detections.size - 1])
  detections.any(middle => first < night.time(middle) < last)
}

pub fn faintest(detections: [Detection]) -> Magnitude {
  require not detections.is_empty()
  claim every detection in detections { detection.magnitude <= result }
  claim any detection in detections { detection.magnitude == result }

  var magnitude = detections[0].magnitude
  for detection in detections { magnitude = max(magnitude, detection.magnitude) }
  magnitude
}

fn magnitude_variance(detection: Detection) -> F64 {
  detection.magnitude_error * detection.magnitude_error + tumbling * tumbling
}

pub fn mean_magnitude(detections: [Detection]) -> F64 {
  var sum = 0.0, weight = 0.0
  for detection in detections {
    sum += to_float(detection.magnitude) / magnitude_variance(detection)
    weight += 1.0 / magnitude_variance(detection)
  }

  sum / weight
}

// The squared difference from the object's magnitude, in standard deviations.
pub fn brightness_misfit(detection: Detection, magnitude: F64) -> F64 {
  difference = to_float(detection.magnitude) - magnitude
  difference * difference / magnitude_variance(detection)
}

pub fn is_as_bright(detection: Detection, magnitude: F64) -> Bool {
  brightness_misfit(detection, magnitude) <= match_sigmas * match_sigmas
}

// Whether there's a magnitude that both could have.
pub fn could_be_as_bright(a: Detection, b: Detection) -> Bool {
  spread = magnitude_variance(a).sqrt() + magnitude_variance(b).sqrt()
  (to_float(a.magnitude) - to_float(b.magnitude)).abs() <= match_sigmas * spread
}
