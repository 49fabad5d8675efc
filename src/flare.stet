// Something that stays put, and the episodes in which it was bright.
import ./evidence { Margin, is_absence }
import ./group { Group, is_in_order }
import ./motion { Fit }
import ./night { Detection, Image, Night }

pub const min_detections = 2

// In less time an asteroid may hardly move, so a briefer flare needs an absence to back it.
const min_unbounded_span = 300s

pub fn is_brief(night: Night, detections: [Detection]) -> Bool {
  night.span(detections) < min_unbounded_span
}

// A run of detections that didn't go dark in between. `absent_before` and `absent_after` are the
// exposures that bound its onset and its fading, and are none if the night has no such absence.
pub type Episode {
  pub readonly detections: List<Detection>,
  pub readonly absent_before: Size?,
  pub readonly absent_after: Size?,
}
  claim @detections.size > 0
  claim is_in_order(@detections)

pub fn Episode.first(self) -> Detection { @detections[0] }

pub fn Episode.last(self) -> Detection { @detections[@detections.size - 1] }

pub type Flare {
  pub readonly group: Group,
  pub readonly fit: Fit,
  pub readonly episodes: List<Episode>,
}
  claim @group.detections.size >= 2
  // The episodes hold exactly the group's detections.
  claim identical(@episodes.flat_map(episode => episode.detections), @group.detections)
  // Its place is the one that's fitted to those detections, and they all lie there.
  claim identical(@fit, Fit.of(:still, @group.detections))
  claim every detection in @group.detections { @fit.passes_through(detection) }

// Whether this night's exposures bear the flare out, and it's split and bounded just as they say.
pub spec fn Flare.is_true_to(self, night: Night, margin: Margin) -> Bool {
  opaque

  night.has_all(@group.detections)
    and is_borne_out(night, @group.detections, margin)
    and every at in 1..@episodes.size {
      @episodes[at - 1].is_followed_by(@episodes[at].first(), night, @fit, margin)
    }
    and @episodes.last() is some(last)
    and last.is_true_to(night, @fit, none, margin)
}

spec fn Episode.is_followed_by(
  self,
  next: Detection,
  night: Night,
  fit: Fit,
  margin: Margin,
) -> Bool {
  is_dark_between(night, fit, @detections, next, margin)
    and @is_true_to(night, fit, night.time(next), margin)
}

// Whether the detections come from two times, and either span five minutes or have absences that
// back or split them.
spec fn is_borne_out(night: Night, detections: [Detection], margin: Margin) -> Bool {
  fit = Fit.of(:still, detections)
  first = detections.first() else return false
  last = detections[detections.size - 1]
  night.has_all(detections)
    and night.time(first) < night.time(last)
    and (night.time(last) - night.time(first) >= 300s
      or is_absent_outside(night, fit, detections, margin)
      or any at in 1..detections.size {
        is_dark_between(night, fit, detections[..at], detections[at], margin)
      })
}

// Whether any one of the detections has an absence that's earlier than all, or later than all.
spec fn is_absent_outside(night: Night, fit: Fit, detections: [Detection], margin: Margin) -> Bool {
  first = detections.first() else return false
  last = detections[detections.size - 1]
  night.has_all(detections) and any image in night.images {
    (image.exposure.time < night.time(first) or image.exposure.time > night.time(last))
      and any seen in detections { is_absence_for(image, night, fit, seen, margin) }
  }
}

// Each bound is the tightest that any of its bands offers, and is only open if none offers one.
// `next` is when the next episode was first seen, if there is one.
pub spec fn Episode.is_true_to(
  self,
  night: Night,
  fit: Fit,
  next: Moment?,
  margin: Margin,
) -> Bool {
  night.has_all(@detections)
    and is_onset_bound(@absent_before, night, fit, @detections, margin)
    and is_fading_bound(@absent_after, night, fit, @detections, next, margin)
    and every at in 1..@detections.size {
      not is_dark_between(night, fit, @detections[..at], @detections[at], margin)
    }
}

spec fn is_onset_bound(
  bound: Size?,
  night: Night,
  fit: Fit,
  detections: [Detection],
  margin: Margin,
) -> Bool {
  (if bound is some(index) { could_bound_onset(index, night, fit, detections, margin) })
    and every other, image in night.images {
      if could_bound_onset(other, night, fit, detections, margin) {
        bound is some(index) and image.exposure.time <= night.images[index].exposure.time
      }
    }
}

spec fn is_fading_bound(
  bound: Size?,
  night: Night,
  fit: Fit,
  detections: [Detection],
  next: Moment?,
  margin: Margin,
) -> Bool {
  (if bound is some(index) {
    could_bound_fading(index, night, fit, detections, next, margin)
  })
    and every other, image in night.images {
      if could_bound_fading(other, night, fit, detections, next, margin) {
        bound is some(index) and image.exposure.time >= night.images[index].exposure.time
      }
    }
}

spec fn could_bound_onset(
  index: Int,
  night: Night,
  fit: Fit,
  detections: [Detection],
  margin: Margin,
) -> Bool {
  any at in 0..detections.size { offers_onset(index, at, night, fit, detections, margin) }
}

spec fn could_bound_fading(
  index: Int,
  night: Night,
  fit: Fit,
  detections: [Detection],
  next: Moment?,
  margin: Margin,
) -> Bool {
  any at in 0..detections.size {
    offers_fading(index, at, night, fit, detections, next, margin)
  }
}

// Whether the detection `at` is the first in its band, and this exposure is the last absence before
// it, and is earlier than all of the detections.
spec fn offers_onset(
  index: Int,
  at: Int,
  night: Night,
  fit: Fit,
  detections: [Detection],
  margin: Margin,
) -> Bool {
  night.has_all(detections)
    and night.images.get(index) is some(image)
    and detections.get(at) is some(seen)
    and (every i in 0..at { night.band_name(detections[i]) != night.band_name(seen) })
    and is_last_absence(image, night, fit, seen, margin)
    and image.exposure.time < night.time(detections[0])
}

// The mirror image, which also has to be earlier than the next episode.
spec fn offers_fading(
  index: Int,
  at: Int,
  night: Night,
  fit: Fit,
  detections: [Detection],
  next: Moment?,
  margin: Margin,
) -> Bool {
  night.has_all(detections)
    and night.images.get(index) is some(image)
    and detections.get(at) is some(seen)
    and (every i in at + 1..detections.size {
      night.band_name(detections[i]) != night.band_name(seen)
    })
    and is_next_absence(image, night, fit, seen, margin)
    and image.exposure.time > night.time(detections[detections.size - 1])
    and (if next is some(start) { image.exposure.time < start })
}

// Whether it's an absence for the detection, and comes before it with no other in between.
spec fn is_last_absence(
  image: Image,
  night: Night,
  fit: Fit,
  seen: Detection,
  margin: Margin,
) -> Bool {
  night.has(seen)
    and image.exposure.time < night.time(seen)
    and is_absence_for(image, night, fit, seen, margin)
    and not is_absent_between(image.exposure.time, night.time(seen), night, fit, seen, margin)
}

spec fn is_next_absence(
  image: Image,
  night: Night,
  fit: Fit,
  seen: Detection,
  margin: Margin,
) -> Bool {
  night.has(seen)
    and image.exposure.time > night.time(seen)
    and is_absence_for(image, night, fit, seen, margin)
    and not is_absent_between(night.time(seen), image.exposure.time, night, fit, seen, margin)
}

// Whether there's an absence for each side, between an episode's latest detection and the one
// after. The episode is judged at its brightest so far in that latest band. One exposure may serve
// both.
spec fn is_dark_between(
  night: Night,
  fit: Fit,
  so_far: [Detection],
  after: Detection,
  margin: Margin,
) -> Bool {
  before = so_far.last() else return false
  night.has_all(so_far)
    and night.has(after)
    and is_absent_between(night.time(before), night.time(after), night, fit, after, margin)
    and any seen in so_far {
      night.band_name(seen) == night.band_name(before)
        and is_absent_between(night.time(before), night.time(after), night, fit, seen, margin)
    }
}

spec fn is_absent_between(
  start: Moment,
  end: Moment,
  night: Night,
  fit: Fit,
  seen: Detection,
  margin: Margin,
) -> Bool {
  any image in night.images {
    start < image.exposure.time < end and is_absence_for(image, night, fit, seen, margin)
  }
}

// It's judged at the flare's place, and at the detection's brightness in its own band.
spec fn is_absence_for(
  image: Image,
  night: Night,
  fit: Fit,
  seen: Detection,
  margin: Margin,
) -> Bool {
  night.has(seen)
    and image.exposure.band == night.images[seen.exposure].exposure.band
    and is_absence(image, fit.still_spot(seen.magnitude), margin)
}

// Returns none unless the group is all at one place, and the night bears it out as a flare.
pub fn Flare.of(night: Night, group: Group, margin: Margin) -> Flare? {
  proved require night.has_all(group.detections)
  claim if result is some(flare) {
    identical(flare.group, group) and flare.is_true_to(night, margin)
  }

  claim (result is not none)
    == (is_borne_out(night, group.detections, margin) and every detection in group.detections {
      Fit.of(:still, group.detections).passes_through(detection)
    })

  detections = group.detections
  fit = Fit.of(:still, detections)
  if detections.size < min_detections { return none }
  if not detections.all(detection => fit.passes_through(detection)) { return none }

  var episodes = List<Episode>(), start = 0
  for end in 1..detections.size {
    invariant 0 <= start < end
    invariant identical(episodes.flat_map(episode => episode.detections), detections[..start])
    invariant every at in 1..episodes.size {
      episodes[at - 1].is_followed_by(episodes[at].first(), night, fit, margin)
    }

    invariant if episodes.last() is some(previous) {
      previous.is_followed_by(detections[start], night, fit, margin)
    }

    invariant every at in start + 1..end {
      not is_dark_between(night, fit, detections[start..at], detections[at], margin)
    }

    invariant if start > 0 {
      any at in 1..detections.size {
        is_dark_between(night, fit, detections[..at], detections[at], margin)
      }
    }

    so_far = detections[start..end]
    if went_dark(night, fit, so_far, detections[end], margin) {
      episodes.push(episode(night, fit, so_far, night.time(detections[end]), margin))
      start = end
    }
  }

  episodes.push(episode(night, fit, detections[start..], none, margin))
  if night.span(detections) == 0s { return none }
  if is_brief(night, detections)
      and episodes.size == 1
      and not was_gone_outside(night, fit, detections, margin) {
    return none
  }

  Flare { group, fit, episodes }
}

// Such an absence needn't be a bound, since the flare may have been fainter at its ends.
fn was_gone_outside(night: Night, fit: Fit, detections: [Detection], margin: Margin) -> Bool {
  proved require night.has_all(detections), detections.size > 0
  claim result == is_absent_outside(night, fit, detections, margin)

  start = night.time(detections[0])
  end = night.time(detections[detections.size - 1])
  night.images.any(image => {
    not (start <= image.exposure.time <= end)
      and detections.any(seen => shows_gone(image, night, fit, seen, margin))
  })
}

// Each side has to be ruled out, or the flare may only have been changing from one brightness or
// color to the other. An episode that has faded to the limit is ruled out as it was when brighter.
fn went_dark(
  night: Night,
  fit: Fit,
  so_far: [Detection],
  after: Detection,
  margin: Margin,
) -> Bool {
  proved require night.has_all(so_far), so_far.size > 0, night.has(after)
  claim result == is_dark_between(night, fit, so_far, after, margin)

  before = so_far[so_far.size - 1]
  was_gone_between(night, fit, before, after, after, margin) and so_far.any(seen => {
    night.is_same_band(seen, before) and was_gone_between(night, fit, before, after, seen, margin)
  })
}

fn was_gone_between(
  night: Night,
  fit: Fit,
  before: Detection,
  after: Detection,
  seen: Detection,
  margin: Margin,
) -> Bool {
  proved require night.has(before), night.has(after), night.has(seen)
  claim result == is_absent_between(night.time(before), night.time(after), night, fit, seen, margin)

  night.images[before.exposure + 1..after.exposure].any(image => {
    night.time(before) < image.exposure.time < night.time(after)
      and shows_gone(image, night, fit, seen, margin)
  })
}

// A flare may be any color, so one band says nothing about its brightness in another.
fn shows_gone(image: Image, night: Night, fit: Fit, seen: Detection, margin: Margin) -> Bool {
  proved require night.has(seen)
  claim result == is_absence_for(image, night, fit, seen, margin)

  image.exposure.band == night.band_name(seen)
    and is_absence(image, fit.still_spot(seen.magnitude), margin)
}

fn episode(
  night: Night,
  fit: Fit,
  detections: [Detection],
  next: Moment?,
  margin: Margin,
) -> Episode {
  proved require night.has_all(detections), is_in_order(detections), detections.size > 0
  proved require every at in 1..detections.size {
    not is_dark_between(night, fit, detections[..at], detections[at], margin)
  }

  claim identical(result.detections, detections) and result.is_true_to(night, fit, next, margin)

  Episode {
    detections,
    absent_before: onset_bound(night, fit, detections, margin),
    absent_after: fading_bound(night, fit, detections, next, margin),
  }
}

fn onset_bound(night: Night, fit: Fit, detections: [Detection], margin: Margin) -> Size? {
  proved require night.has_all(detections)
  claim is_onset_bound(result, night, fit, detections, margin)

  var bound: Size? = none
  for at in 0..detections.size {
    invariant if bound is some(index) { could_bound_onset(index, night, fit, detections, margin) }
    invariant every done in 0..at {
      every other, image in night.images {
        if offers_onset(other, done, night, fit, detections, margin) {
          bound is some(index) and image.exposure.time <= night.images[index].exposure.time
        }
      }
    }

    index = onset_in_band(at, night, fit, detections, margin) else continue
    bound = max(bound else index, index)
  }

  bound
}

fn fading_bound(
  night: Night,
  fit: Fit,
  detections: [Detection],
  next: Moment?,
  margin: Margin,
) -> Size? {
  proved require night.has_all(detections)
  claim is_fading_bound(result, night, fit, detections, next, margin)

  var bound: Size? = none
  for at in 0..detections.size {
    invariant if bound is some(index) {
      could_bound_fading(index, night, fit, detections, next, margin)
    }

    invariant every done in 0..at {
      every other, image in night.images {
        if offers_fading(other, done, night, fit, detections, next, margin) {
          bound is some(index) and image.exposure.time >= night.images[index].exposure.time
        }
      }
    }

    index = fading_in_band(at, night, fit, detections, next, margin) else continue
    bound = min(bound else index, index)
  }

  bound
}

// The onset bound that a detection offers, if it's the first in its band. A band whose last absence
// falls within the episode lit up late, and offers none.
fn onset_in_band(
  at: Size,
  night: Night,
  fit: Fit,
  detections: [Detection],
  margin: Margin,
) -> Size? {
  proved require night.has_all(detections), at < detections.size
  claim if result is some(index) { offers_onset(index, at, night, fit, detections, margin) }
  claim every other, image in night.images {
    if offers_onset(other, at, night, fit, detections, margin) {
      result is some(index) and image.exposure.time <= night.images[index].exposure.time
    }
  }

  // Looking back from the nearest stays quick after a long run in some other band.
  seen = detections[at]
  if detections[..at].find_last_where(other => night.is_same_band(other, seen)) is not none {
    return none
  }

  index = try night.images.find_last_where(
    image => image.exposure.time < night.time(seen) and shows_gone(image, night, fit, seen, margin)
  )
  if night.images[index].exposure.time < night.time(detections[0]) { index } else { none }
}

fn fading_in_band(
  at: Size,
  night: Night,
  fit: Fit,
  detections: [Detection],
  next: Moment?,
  margin: Margin,
) -> Size? {
  proved require night.has_all(detections), at < detections.size
  claim if result is some(index) {
    offers_fading(index, at, night, fit, detections, next, margin)
  }

  claim every other, image in night.images {
    if offers_fading(other, at, night, fit, detections, next, margin) {
      result is some(index) and image.exposure.time >= night.images[index].exposure.time
    }
  }

  seen = detections[at]
  if detections[at + 1..].any(other => night.is_same_band(other, seen)) { return none }
  index = try night.images.find_where(
    image => image.exposure.time > night.time(seen) and shows_gone(image, night, fit, seen, margin)
  )
  time = night.images[index].exposure.time
  if next is some(start) and time >= start { return none }
  if time > night.time(detections[detections.size - 1]) { index } else { none }
}

// An astronomer is never told that an episode may have begun before the one before it was last
// seen, or may have lasted until the next one was.
pub proof fn episodes_are_kept_apart(flare: Flare, night: Night, margin: Margin, at: Size) {
  require flare.is_true_to(night, margin), 0 < at < flare.episodes.size

  spec earlier = flare.episodes[at - 1]
  spec later = flare.episodes[at]
  claim later.absent_before is some(index)
    and night.images[index].exposure.time > night.time(earlier.last())
  claim if earlier.absent_after is some(index) {
    night.images[index].exposure.time < night.time(later.first())
  }

  onset_is_after(later, night.time(earlier.last()), night, flare.fit, margin)
}

// A source that was bright, went dark and came back never loses its second onset, however faint it
// had become before it went.
pub proof fn repeat_is_never_merged(
  flare: Flare,
  night: Night,
  margin: Margin,
  number: Size,
  bright: Size,
  back: Size,
) {
  require flare.is_true_to(night, margin), number < flare.episodes.size
  require bright < back < flare.episodes[number].detections.size

  spec seen = flare.episodes[number].detections
  spec start = night.time(seen[back - 1])
  spec end = night.time(seen[back])
  claim not (night.band_name(seen[bright]) == night.band_name(seen[back - 1])
    and is_absent_between(start, end, night, flare.fit, seen[bright], margin)
    and is_absent_between(start, end, night, flare.fit, seen[back], margin))
}

proof fn onset_is_after(episode: Episode, start: Moment, night: Night, fit: Fit, margin: Margin) {
  require night.has_all(episode.detections)
  require is_onset_bound(episode.absent_before, night, fit, episode.detections, margin)
  require is_absent_between(start, night.time(episode.first()), night, fit, episode.first(), margin)
  claim episode.absent_before is some(index) and night.images[index].exposure.time > start

  seen = episode.first()
  last = night.images.find_last_where(
    image => image.exposure.time < night.time(seen)
      and is_absence_for(image, night, fit, seen, margin)
  )
  if last is some(index) {
    prove offers_onset(index, 0, night, fit, episode.detections, margin)
  }
}

// A flare is never said to have been dark on the word of a band that its episode wasn't seen in.
pub proof fn bounds_are_in_seen_bands(
  episode: Episode,
  night: Night,
  fit: Fit,
  next: Moment?,
  margin: Margin,
  index: Size,
) {
  require episode.is_true_to(night, fit, next, margin)
  require episode.absent_before == index or episode.absent_after == index
  claim any seen in episode.detections {
    night.band_name(seen) == night.images[index].exposure.band
      and seen.magnitude <= night.images[index].exposure.limit
  }
}
