// Something that stays put, and the episodes in which it was bright.
import ./evidence { Margin, Spot, is_absence }
import ./group { Group }
import ./motion { Fit }
import ./night { Detection, Night }

pub const min_detections = 2

// A run of detections with no absence between them. `absent_before` and `absent_after` are the
// exposures that bound its onset and its fading, and are none if the night has no such absence.
pub type Episode {
  pub readonly detections: List<Detection>,
  pub readonly absent_before: Size?,
  pub readonly absent_after: Size?,
}
  claim @detections.size > 0

pub fn Episode.first(self) -> Detection { @detections[0] }

pub fn Episode.last(self) -> Detection { @detections[@detections.size - 1] }

pub type Flare {
  pub readonly group: Group,
  pub readonly fit: Fit,
  pub readonly episodes: List<Episode>,
}
  claim @group.detections.size >= 2
  // The episodes hold exactly the group's detections.
  claim identical(@episodes.flat_map(episode => episode.detections), @group.detections)
  // Its place is the one that's fitted to those detections, and they all lie there.
  claim identical(@fit, Fit.of(:still, @group.detections))
  claim every detection in @group.detections { @fit.passes_through(detection) }

// Returns none unless the group has enough detections, all at one place.
pub fn Flare.of(night: Night, group: Group, margin: Margin) -> Flare? {
  claim if result is some(flare) { identical(flare.group, group) }
  claim (result is not none)
    == (group.detections.size >= 2 and every detection in group.detections {
      Fit.of(:still, group.detections).passes_through(detection)
    })

  detections = group.detections
  fit = Fit.of(:still, detections)
  if detections.size < min_detections { return none }
  if not detections.all(detection => fit.passes_through(detection)) { return none }

  var episodes = List<Episode>(), start = 0
  for end in 1..detections.size {
    invariant 0 <= start < end
    invariant identical(episodes.flat_map(episode => episode.detections), detections[..start])

    if went_dark(night, fit, detections[end - 1], detections[end], margin) {
      episodes.push(episode(night, fit, detections[start..end], margin))
      start = end
    }
  }

  episodes.push(episode(night, fit, detections[start..], margin))
  Flare { group, fit, episodes }
}

// An exposure has to be deep enough for the fainter side, or the flare may only have been changing
// from one brightness to the other.
fn went_dark(night: Night, fit: Fit, before: Detection, after: Detection, margin: Margin) -> Bool {
  spot = fit.still_spot(max(before.magnitude, after.magnitude))
  night.images[before.exposure..after.exposure].any(image => {
    night.time(before) < image.exposure.time < night.time(after) and is_absence(image, spot, margin)
  })
}

fn episode(night: Night, fit: Fit, detections: [Detection], margin: Margin) -> Episode {
  first = detections[0]
  last = detections[detections.size - 1]
  Episode {
    detections,
    absent_before: last_absence(night, night.time(first), fit.still_spot(first.magnitude), margin),
    absent_after: next_absence(night, night.time(last), fit.still_spot(last.magnitude), margin),
  }
}

fn last_absence(night: Night, seen: Moment, spot: Spot, margin: Margin) -> Size? {
  claim if result is some(index) {
    night.images.get(index) is some(bound)
      and bound.exposure.time < seen
      and is_absence(bound, spot, margin)
  }

  // The bound is as tight as the night allows, and is only open if it has to be.
  claim every image in night.images {
    if image.exposure.time < seen and is_absence(image, spot, margin) {
      result is some(index) and image.exposure.time <= night.images[index].exposure.time
    }
  }

  night.images.find_last_where(
    image => image.exposure.time < seen and is_absence(image, spot, margin)
  )
}

fn next_absence(night: Night, seen: Moment, spot: Spot, margin: Margin) -> Size? {
  claim if result is some(index) {
    night.images.get(index) is some(bound)
      and bound.exposure.time > seen
      and is_absence(bound, spot, margin)
  }

  claim every image in night.images {
    if image.exposure.time > seen and is_absence(image, spot, margin) {
      result is some(index) and image.exposure.time >= night.images[index].exposure.time
    }
  }

  night.images.find_where(image => image.exposure.time > seen and is_absence(image, spot, margin))
}
