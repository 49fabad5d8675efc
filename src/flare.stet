// Something that stays put, and the episodes in which it was bright.
import ./evidence { Margin, Spot, is_absence }
import ./group { Group }
import ./motion { Fit }
import ./night { Detection, Night }

pub const min_detections = 2

// A run of detections with no absence between them. `absent_before` and `absent_after` are the
// exposures that bound its onset and its fading, and are none if the night has no such absence.
pub data Episode { detections: List<Detection>, absent_before: Size?, absent_after: Size? }

pub type Flare {
  pub readonly group: Group,
  pub readonly fit: Fit,
  pub readonly episodes: List<Episode>,
}
  claim @group.detections.size >= 2

// Returns none unless the group has enough detections, all at one place.
pub fn Flare.of(night: Night, group: Group, margin: Margin) -> Flare? {
  detections = group.detections
  fit = Fit.of(:still, detections)
  if detections.size < min_detections { return none }
  if not detections.all(detection => fit.passes_through(detection)) { return none }

  var episodes = List<Episode>(), start = 0
  for end in 1..=detections.size {
    if end == detections.size
        or went_dark(night, fit, detections[end - 1], detections[end], margin) {
      episodes.push(episode(night, fit, detections[start..end], margin))
      start = end
    }
  }

  Flare { group, fit, episodes }
}

// The flare's place, at the brightness that it had in one detection.
fn spot_as_in(fit: Fit, detection: Detection) -> Spot {
  fit.spot(detection.hours, detection.magnitude)
}

// An exposure has to be deep enough for the fainter side, or the flare may only have been changing
// from one brightness to the other.
fn went_dark(night: Night, fit: Fit, before: Detection, after: Detection, margin: Margin) -> Bool {
  spot = spot_as_in(fit, if before.magnitude > after.magnitude { before } else { after })
  night.images[before.exposure..after.exposure].any(image => {
    night.time(before) < image.exposure.time < night.time(after) and is_absence(image, spot, margin)
  })
}

fn episode(night: Night, fit: Fit, detections: [Detection], margin: Margin) -> Episode {
  first = detections[0]
  last = detections[detections.size - 1]
  Episode {
    detections,
    absent_before: last_absence(night, night.time(first), spot_as_in(fit, first), margin),
    absent_after: next_absence(night, night.time(last), spot_as_in(fit, last), margin),
  }
}

fn last_absence(night: Night, seen: Moment, spot: Spot, margin: Margin) -> Size? {
  claim if result is some(index) {
    night.images.get(index) is some(bound)
      and bound.exposure.time < seen
      and is_absence(bound, spot, margin)
  }

  // The bound is as tight as the night allows, and is only open if it has to be.
  claim every image in night.images {
    if image.exposure.time < seen and is_absence(image, spot, margin) {
      result is some(index) and image.exposure.time <= night.images[index].exposure.time
    }
  }

  night.images.find_last_where(
    image => image.exposure.time < seen and is_absence(image, spot, margin)
  )
}

fn next_absence(night: Night, seen: Moment, spot: Spot, margin: Margin) -> Size? {
  claim if result is some(index) {
    night.images.get(index) is some(bound)
      and bound.exposure.time > seen
      and is_absence(bound, spot, margin)
  }

  claim every image in night.images {
    if image.exposure.time > seen and is_absence(image, spot, margin) {
      result is some(index) and image.exposure.time >= night.images[index].exposure.time
    }
  }

  night.images.find_where(image => image.exposure.time > seen and is_absence(image, spot, margin))
}
