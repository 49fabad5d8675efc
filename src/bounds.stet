// The absences that bound an episode of a flare: one before its onset, and one after its fading.
// Each is given by the index of its exposure.
import ./night { Detection, Image }
import ./watch { Watch }

// The bound is the latest that any band offers, and is only open if none offers one.
pub spec fn is_onset_bound(watch: Watch, bound: Size?, detections: [Detection]) -> Bool {
  (if bound is some(index) { could_bound_onset(watch, index, detections) })
    and every other, image in watch.night.images {
      if could_bound_onset(watch, other, detections) {
        bound is some(index) and image.exposure.time <= watch.night.images[index].exposure.time
      }
    }
}

spec fn could_bound_onset(watch: Watch, index: Int, detections: [Detection]) -> Bool {
  any at in 0..detections.size { offers_onset(watch, index, at, detections) }
}

// Whether the detection `at` is the first in its band, and this exposure is the last absence before
// it, and is earlier than all of the detections.
spec fn offers_onset(watch: Watch, index: Int, at: Int, detections: [Detection]) -> Bool {
  night = watch.night
  night.has_all(detections)
    and night.images.get(index) is some(image)
    and detections.get(at) is some(seen)
    and (every i in 0..at { night.band_name(detections[i]) != night.band_name(seen) })
    and is_last_absence(watch, image, seen)
    and image.exposure.time < night.time(detections[0])
}

// Whether it's an absence for the detection, and comes before it with no other in between.
spec fn is_last_absence(watch: Watch, image: Image, seen: Detection) -> Bool {
  watch.night.has(seen)
    and image.exposure.time < watch.night.time(seen)
    and watch.is_absence_for(image, seen)
    and not watch.is_absent_between(image.exposure.time, watch.night.time(seen), seen)
}

// The bound is the earliest that any band offers. `next` is when the next episode was first seen.
pub spec fn is_fading_bound(
  watch: Watch,
  bound: Size?,
  detections: [Detection],
  next: Moment?,
) -> Bool {
  (if bound is some(index) { could_bound_fading(watch, index, detections, next) })
    and every other, image in watch.night.images {
      if could_bound_fading(watch, other, detections, next) {
        bound is some(index) and image.exposure.time >= watch.night.images[index].exposure.time
      }
    }
}

spec fn could_bound_fading(
  watch: Watch,
  index: Int,
  detections: [Detection],
  next: Moment?,
) -> Bool {
  any at in 0..detections.size { offers_fading(watch, index, at, detections, next) }
}

// The mirror image, which also has to be earlier than the next episode.
spec fn offers_fading(
  watch: Watch,
  index: Int,
  at: Int,
  detections: [Detection],
  next: Moment?,
) -> Bool {
  night = watch.night
  night.has_all(detections)
    and night.images.get(index) is some(image)
    and detections.get(at) is some(seen)
    and (every i in at + 1..detections.size {
      night.band_name(detections[i]) != night.band_name(seen)
    })
    and is_next_absence(watch, image, seen)
    and image.exposure.time > night.time(detections[detections.size - 1])
    and (if next is some(start) { image.exposure.time < start })
}

spec fn is_next_absence(watch: Watch, image: Image, seen: Detection) -> Bool {
  watch.night.has(seen)
    and image.exposure.time > watch.night.time(seen)
    and watch.is_absence_for(image, seen)
    and not watch.is_absent_between(watch.night.time(seen), image.exposure.time, seen)
}

pub fn onset_bound(watch: Watch, detections: [Detection]) -> Size? {
  proved require watch.night.has_all(detections)
  claim is_onset_bound(watch, result, detections)

  var bound: Size? = none
  for at in 0..detections.size {
    invariant if bound is some(index) { could_bound_onset(watch, index, detections) }
    invariant every done in 0..at {
      every other, image in watch.night.images {
        if offers_onset(watch, other, done, detections) {
          bound is some(index) and image.exposure.time <= watch.night.images[index].exposure.time
        }
      }
    }

    index = onset_in_band(watch, at, detections) else continue
    bound = max(bound else index, index)
  }

  bound
}

// The onset bound that a detection offers, if it's the first in its band. A band whose last absence
// falls within the episode lit up late, and offers none.
fn onset_in_band(watch: Watch, at: Size, detections: [Detection]) -> Size? {
  proved require watch.night.has_all(detections), at < detections.size
  claim if result is some(index) { offers_onset(watch, index, at, detections) }
  claim every other, image in watch.night.images {
    if offers_onset(watch, other, at, detections) {
      result is some(index) and image.exposure.time <= watch.night.images[index].exposure.time
    }
  }

  night = watch.night
  seen = detections[at]

  // Looking back from the nearest stays quick after a long run in some other band.
  if detections[..at].find_last_where(other => night.is_same_band(other, seen)) is not none {
    return none
  }

  index = try night.images.find_last_where(
    image => image.exposure.time < night.time(seen) and watch.rules_out(image, seen)
  )
  if night.images[index].exposure.time < night.time(detections[0]) { index } else { none }
}

pub fn fading_bound(watch: Watch, detections: [Detection], next: Moment?) -> Size? {
  proved require watch.night.has_all(detections)
  claim is_fading_bound(watch, result, detections, next)

  var bound: Size? = none
  for at in 0..detections.size {
    invariant if bound is some(index) { could_bound_fading(watch, index, detections, next) }

    invariant every done in 0..at {
      every other, image in watch.night.images {
        if offers_fading(watch, other, done, detections, next) {
          bound is some(index) and image.exposure.time >= watch.night.images[index].exposure.time
        }
      }
    }

    index = fading_in_band(watch, at, detections, next) else continue
    bound = min(bound else index, index)
  }

  bound
}

fn fading_in_band(watch: Watch, at: Size, detections: [Detection], next: Moment?) -> Size? {
  proved require watch.night.has_all(detections), at < detections.size
  claim if result is some(index) { offers_fading(watch, index, at, detections, next) }

  claim every other, image in watch.night.images {
    if offers_fading(watch, other, at, detections, next) {
      result is some(index) and image.exposure.time >= watch.night.images[index].exposure.time
    }
  }

  night = watch.night
  seen = detections[at]
  if detections[at + 1..].any(other => night.is_same_band(other, seen)) { return none }
  index = try night.images.find_where(
    image => image.exposure.time > night.time(seen) and watch.rules_out(image, seen)
  )
  time = night.images[index].exposure.time
  if next is some(start) and time >= start { return none }
  if time > night.time(detections[detections.size - 1]) { index } else { none }
}

// An absence for an episode's first detection always gives it an onset bound, which is no earlier.
pub proof fn onset_is_after(watch: Watch, bound: Size?, detections: [Detection], start: Moment) {
  require watch.night.has_all(detections), detections.size > 0
  require is_onset_bound(watch, bound, detections)
  require watch.is_absent_between(start, watch.night.time(detections[0]), detections[0])
  claim bound is some(index) and watch.night.images[index].exposure.time > start

  seen = detections[0]
  last = watch.night.images.find_last_where(
    image => image.exposure.time < watch.night.time(seen) and watch.is_absence_for(image, seen)
  )
  if last is some(index) { prove offers_onset(watch, index, 0, detections) }
}
