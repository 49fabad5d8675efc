// Grows a few detections into a whole object, one exposure at a time.
import ./brightness { Brightness }
import ./evidence { Spot, is_absence, is_deep_enough, near }
import ./group { Group }
import ./judge { Judge }
import ./motion { Fit, Motion }
import ./night { Detection, Image }
import ./track

// Any alert on a line is as bright as it should be, if it's the first in its family of bands. One
// that's there by chance mustn't turn that family's empty exposures against a good track, so a line
// that's refuted is grown again without the family that's most to blame.
pub fn grow(
  judge: Judge,
  motion: Motion,
  take group: Group,
  is_free: fn(Detection) -> Bool,
) -> Group {
  proved require judge.night.has_all(group.detections)
  claim judge.night.has_all(result.detections)

  var barred = List<Size>()
  loop {
    group =
      extend(judge, motion, group, found => is_free(found) and not barred.has(found.band.family))
    if motion == :still { return group }
    family = refuting_family(judge, group) else return group
    barred.push(family)
    group = group.without(found => found.band.family == family)
  }
}

// The family whose absences most outweigh its detections, if the line is refuted and has others.
fn refuting_family(judge: Judge, group: Group) -> Size? {
  detections = group.detections
  if detections.size < track.min_detections { return none }
  if detections.all(seen => seen.band.family == detections[0].band.family) { return none }
  fit = Fit.of(:steady, detections)
  if not fit.is_determined() { return none }
  (absences, _) =
    track.misses(judge.night, group, fit, Brightness.of(detections), judge.settings.margin)
  if track.shortfall(absences.size, detections.size) <= 0 { return none }

  var seen_in = Map<Size, Int>(), absent_in = Map<Size, Int>()
  for seen in detections { seen_in.increment(seen.band.family) }
  for index in absences { absent_in.increment(judge.night.images[index].band.family) }
  worst = try detections.max_by(
    seen => track.shortfall(absent_in.get(seen.band.family) else 0, seen_in[seen.band.family])
  )
  worst.band.family
}

// Adds the best free detection of each exposure that the group lacks, and then drops any that no
// longer fit.
fn extend(
  judge: Judge,
  motion: Motion,
  take group: Group,
  is_free: fn(Detection) -> Bool,
) -> Group {
  proved require judge.night.has_all(group.detections)
  claim judge.night.has_all(result.detections)

  images = judge.night.images
  var fit = Fit.of(motion, group.detections)
  if not fit.is_determined() { return group }

  var brightness = Brightness.of(group.detections), absences = 0
  var walk = Walk.from(group)
  while walk.next(images, fit.hours) is some(index) {
    if group.has_exposure(index) { continue }

    // The spot's magnitude only matters to an absence, which takes a comparable detection.
    faintest = brightness.faintest(images[index].band)
    spot = fit.spot(images[index].hours, faintest else 0)
    proof night.image_is_from_night(judge.night, index)
    if best_match(judge, motion, group, brightness, images[index], spot, is_free)
        is some(detection) {
      group.put(detection)
      fit.add(detection)
      brightness.add(detection)
    } else if motion == :steady
        and faintest is not none
        and is_absence(images[index], spot, judge.settings.margin) {
      absences += 1

      // This is twice what a track is allowed, since its misses may come bunched together.
      if absences > group.size() { break }
    }
  }

  without_outliers(motion, group)
}

// Whether a pair's line has too many absences before it meets any trusted alert, in just the bands
// that it's comparable with. Most do, and then the other bands needn't be searched.
pub fn is_refuted_at_once(judge: Judge, seed: Group) -> Bool {
  // `extend` allows a pair two. One in unrelated bands is only needed where it has none.
  allowed = if seed.detections[0].band.family == seed.detections[1].band.family { 2 } else { 1 }
  images = judge.night.images
  brightness = Brightness.of(seed.detections)
  if not has_deep_exposures(judge, seed, brightness, allowed + 1) { return false }
  fit = Fit.of(:steady, seed.detections)
  var walk = Walk.from(seed), absences = 0
  while walk.next(images, fit.hours) is some(index) {
    faintest = brightness.faintest(images[index].band) else continue
    if seed.has_exposure(index) { continue }
    spot = fit.spot(images[index].hours, faintest)
    if is_absence(images[index], spot, judge.settings.margin) {
      absences += 1
      if absences > allowed { return true }
    } else if near(images[index], spot)
        .any(found => spot.matches(found) and not found.is_doubtful) {
      return false
    }
  }

  false
}

// Whether this many of the exposures that the group lacks are deep enough to be absences.
fn has_deep_exposures(judge: Judge, group: Group, brightness: Brightness, wanted: Size) -> Bool {
  var count = 0
  for index, image in judge.night.images {
    faintest = brightness.faintest(image.band) else continue
    if is_deep_enough(image, faintest, judge.settings.margin) and not group.has_exposure(index) {
      count += 1
    }

    if count == wanted { return true }
  }

  false
}

// Visits the exposures within a group's span, and then works outward. Taking the nearest in time
// first means that a line is only extended far once it has been pinned down.
type Walk { earliest: Size, next_later: Size, last_within: Size }

fn Walk.from(group: Group) -> Walk {
  first = group.detections[0].exposure
  last = group.detections[group.size() - 1].exposure
  Walk { earliest: first, next_later: first + 1, last_within: last }
}

fn Walk.next(edit self, images: [Image], middle: F64) -> Size? {
  has_later = @next_later < images.size
  goes_back = @earliest > 0
    and @next_later > @last_within
    and (not has_later or middle - images[@earliest - 1].hours < images[@next_later].hours - middle)
  if goes_back {
    @earliest -= 1
    return @earliest
  }

  if not has_later { return none }
  @next_later += 1
  @next_later - 1
}

fn best_match(
  judge: Judge,
  motion: Motion,
  group: Group,
  brightness: Brightness,
  image: Image,
  spot: Spot,
  is_free: fn(Detection) -> Bool,
) -> Detection? {
  claim if result is some(found) { found.is_among(image.detections) and judge.is_in_pool(found) }

  var best: Detection? = none, best_gain = 0.0
  for detection in near(image, spot) {
    if not (spot.matches(detection) and judge.is_in_pool(detection) and is_free(detection)) {
      continue
    }

    if judge.gain(motion, group, brightness, spot, detection) is some(gain) and gain > best_gain {
      best = detection
      best_gain = gain
    }
  }

  best
}

// The worst goes first, since it may be what pulls the fit away from the others.
fn without_outliers(motion: Motion, take group: Group) -> Group {
  claim every kept in result.detections { kept.is_among((old group).detections) }

  while worst_outlier(motion, group.detections) is some(outlier) {
    group = group.without(detection => detection.id == outlier.id)
  }

  group
}

fn worst_outlier(motion: Motion, detections: [Detection]) -> Detection? {
  fit = Fit.of(motion, detections)
  if not fit.is_determined() { return none }
  off_course = try detections.max_by(detection => fit.strain(detection))
  if not fit.passes_through(off_course) { return off_course }
  if motion == :still { return none }

  brightness = Brightness.of(detections)
  oddest = try detections.max_by(detection => brightness.misfit(detection))
  if brightness.fits(oddest) { none } else { oddest }
}
