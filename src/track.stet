// Something that moves steadily, at a steady brightness.
import ./band { are_comparable }
import ./brightness { Brightness }
import ./evidence { Margin, Spot, could_show, is_absence, is_deep_enough }
import ./group { Group }
import ./motion { Fit }
import ./night { Detection, Image, Night }
import ./settings { Settings }

pub const min_detections = 3

// Any slower, and the motion could be the scatter of something that stays put.
const min_speed_sigmas = 5.0

// The snaps of one visit span less than this, and the next visit is at least this much later.
const max_visit_span = 2m
const min_visit_gap = 5m

// `absences` and `blends` are the exposures that should have shown the object and gave it no
// detection. An absence had nothing at the spot, and a blend had something else's light.
pub type Track {
  pub readonly group: Group,
  pub readonly fit: Fit,
  pub readonly brightness: Brightness,
  pub readonly absences: List<Size>,
  pub readonly blends: List<Size>,
}
  claim @group.detections.size >= 3
  // A survey misses a few, but a line that's missing more often than this isn't an object.
  claim 2 * @absences.size <= @group.detections.size
  // Its path is the one that's fitted to those detections, and they all lie on it.
  claim identical(@fit, Fit.of(:steady, @group.detections))
  claim every detection in @group.detections { @fit.passes_through(detection) }

// Whether the group moves steadily, and the track lists all of its absences and blends, once each.
pub spec fn Track.is_true_to(self, night: Night, margin: Margin) -> Bool {
  opaque

  moves_steadily(night, @group)
    and not could_be_still_sources(night, @group, margin)
    and @absences == exposures_that_are(:absence, night, @group, @fit, margin)
    and @blends == exposures_that_are(:blend, night, @group, @fit, margin)
}

spec fn moves_steadily(night: Night, group: Group) -> Bool {
  detections = group.detections
  fit = Fit.of(:steady, detections)
  night.has_all(detections)
    and detections.size >= 3
    and any middle in detections {
      night.time(detections[0]) < night.time(middle) < night.time(detections[detections.size - 1])
    }
    and not (fit.speed_sigmas() < 5.0)
    and every seen in detections {
      fit.passes_through(seen) and Brightness.of(detections).fits(seen)
    }
}

// Whether it's seen in just two visits, and either has an absence or is ever too faint for one.
spec fn could_be_still_sources(night: Night, group: Group, margin: Margin) -> Bool {
  detections = group.detections
  night.has_all(detections)
    and are_two_visits(night, detections)
    and (exposures_that_are(:absence, night, group, Fit.of(:steady, detections), margin).size > 0
      or any seen in detections {
        night.images[seen.exposure].exposure.limit - seen.magnitude < margin
      })
}

spec fn are_two_visits(night: Night, detections: [Detection]) -> Bool {
  night.has_all(detections) and any at in 1..detections.size {
    night.time(detections[at - 1]) - night.time(detections[0]) < 120s
      and night.time(detections[at]) - night.time(detections[at - 1]) >= 300s
      and night.time(detections[detections.size - 1]) - night.time(detections[at]) < 120s
      and sigmas_of_motion(detections[..at]).hypot(sigmas_of_motion(detections[at..])) < 5.0
  }
}

type Verdict = detected | blind | blend | absence

// An exposure has to be comparable with one of the object's detections, and deep enough to have
// shown it as it was in any of those.
spec fn verdict(night: Night, group: Group, fit: Fit, margin: Margin, index: Int) -> Verdict {
  opaque

  image = night.images.get(index) else return :blind
  if any seen in group.detections { seen.exposure == index } { return :detected }
  if every seen in group.detections { seen.band.family != image.band.family } { return :blind }
  if every seen in group.detections {
    if seen.band.family == image.band.family {
      is_absence(image, as_seen(fit, image, seen), margin)
    }
  } {
    :absence
  } else if every seen in group.detections {
    if seen.band.family == image.band.family {
      could_show(image, as_seen(fit, image, seen), margin)
    }
  } {
    :blend
  } else {
    :blind
  }
}

// What this image should show, if the object is as bright as it was in this detection.
spec fn as_seen(fit: Fit, image: Image, seen: Detection) -> Spot {
  fit.spot(image.hours, seen.magnitude + (image.band.color - seen.band.color))
}

spec fn exposures_that_are(
  wanted: Verdict,
  night: Night,
  group: Group,
  fit: Fit,
  margin: Margin,
) -> [Int] {
  range_list(0, night.images.size)
    .filter(index => verdict(night, group, fit, margin, index) == wanted)
}

// Returns none unless the group is a moving object that the empty exposures don't refute. It may be
// over the top speed, and `link` then doesn't report it.
pub fn Track.of(night: Night, group: Group, settings: Settings) -> Track? {
  proved require night.has_all(group.detections)
  claim if result is some(track) {
    identical(track.group, group) and track.is_true_to(night, settings.margin)
  }

  // A steady mover is refused if its absences are too many, if it could be two still sources, or if
  // it's over the top speed in just two visits, and for no other reason.
  spec line = Fit.of(:steady, group.detections)
  spec is_refuted = 2 * exposures_that_are(:absence, night, group, line, settings.margin).size
    > group.detections.size
  spec is_too_fast_for_two_visits =
    are_two_visits(night, group.detections) and line.velocity().length() > settings.max_speed
  claim (result is not none)
    == (moves_steadily(night, group)
      and not is_refuted
      and not could_be_still_sources(night, group, settings.margin)
      and not is_too_fast_for_two_visits)

  // An absence is deep enough to have shown the object as it was in any comparable detection.
  claim if result is some(track) {
    every index in track.absences {
      night.images.get(index) is some(image) and every seen in track.group.detections {
        if seen.band.family == image.band.family {
          is_absence(image, as_seen(track.fit, image, seen), settings.margin)
        }
      }
    }
  }

  detections = group.detections
  margin = settings.margin
  if detections.size < min_detections or not has_three_times(night, detections) { return none }
  fit = Fit.of(:steady, detections)
  if fit.speed_sigmas() < min_speed_sigmas { return none }
  brightness = Brightness.of(detections)
  if not detections.all(seen => fit.passes_through(seen) and brightness.fits(seen)) { return none }

  (absences, blends) = misses(night, group, fit, brightness, margin)
  if shortfall(absences.size, detections.size) > 0 { return none }

  // A line at some speed joins any two still sources, so one that's seen in just two visits needs
  // more. It has to be bright enough for the other exposures to refute it, none of them may, and
  // its speed has to be one that's looked for.
  if is_seen_in_two_visits(night, detections) {
    is_bright =
      detections.all(seen => is_deep_enough(night.images[seen.exposure], seen.magnitude, margin))
    if not (is_bright and absences.is_empty()) or settings.is_too_fast(fit) { return none }
  }

  Track { group, fit, brightness, absences, blends }
}

// How many more detections a line would need, to have two for each absence. Any at all refutes it.
pub fn shortfall(absences: Size, detections: Size) -> Int { 2 * absences - detections }

// Whether the detections come from just two visits, and show no motion within them.
fn is_seen_in_two_visits(night: Night, detections: [Detection]) -> Bool {
  proved require night.has_all(detections)
  claim result == are_two_visits(night, detections)

  for at in 1..detections.size {
    (earlier, later) = (detections[..at], detections[at..])
    if night.time(detections[at]) - night.time(detections[at - 1]) >= min_visit_gap
        and night.span(earlier) < max_visit_span
        and night.span(later) < max_visit_span
        and sigmas_of_motion(earlier).hypot(sigmas_of_motion(later)) < min_speed_sigmas {
      return true
    }
  }

  false
}

// One instant shows none.
fn sigmas_of_motion(detections: [Detection]) -> F64 {
  fit = Fit.of(:steady, detections)
  if fit.is_determined() { fit.speed_sigmas() } else { 0.0 }
}

// The absences, and the blends.
pub fn misses(
  night: Night,
  group: Group,
  fit: Fit,
  brightness: Brightness,
  margin: Margin,
) -> (List<Size>, List<Size>) {
  proved require brightness.is_faintest_of(group.detections)
  claim result.0 == exposures_that_are(:absence, night, group, fit, margin)
  claim result.1 == exposures_that_are(:blend, night, group, fit, margin)

  var absences = List<Size>(), blends = List<Size>()
  for index in 0..night.images.size {
    invariant absences
      == range_list(0, index).filter(done => verdict(night, group, fit, margin, done) == :absence)
    invariant blends
      == range_list(0, index).filter(done => verdict(night, group, fit, margin, done) == :blend)

    match weigh(night, group, fit, brightness, margin, index) {
      :absence => absences.push(index)
      :blend => blends.push(index)
      :detected | :blind => {}
    }
  }

  (absences, blends)
}

fn weigh(
  night: Night,
  group: Group,
  fit: Fit,
  brightness: Brightness,
  margin: Margin,
  index: Size,
) -> Verdict {
  proved require brightness.is_faintest_of(group.detections), index < night.images.size
  claim result == verdict(night, group, fit, margin, index)

  if group.has_exposure(index) { return :detected }
  image = night.images[index]
  magnitude = brightness.faintest(image.band) else return :blind
  spot = fit.spot(image.hours, magnitude)
  if is_absence(image, spot, margin) {
    :absence
  } else if could_show(image, spot, margin) {
    :blend
  } else {
    :blind
  }
}

// A line fits any two times, so exposures that share one don't test it.
fn has_three_times(night: Night, detections: [Detection]) -> Bool {
  first = night.time(detections[0])
  last = night.time(detections[detections.size - 1])
  detections.any(middle => first < night.time(middle) < last)
}

// A track is never missed by an exposure whose band says nothing of how bright it should be there.
pub proof fn misses_are_in_known_bands(track: Track, night: Night, margin: Margin, index: Size) {
  require track.is_true_to(night, margin)
  require track.absences.has(index) or track.blends.has(index)
  claim any seen in track.group.detections {
    are_comparable(night.band_name(seen), night.images[index].exposure.band, night.colors)
  }

  prove verdict(night, track.group, track.fit, margin, index) is :absence | :blend
  prove any seen in track.group.detections { seen.band.family == night.images[index].band.family }
  prove night.has_all(track.group.detections)
}
