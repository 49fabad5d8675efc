// Something that stays put, and the episodes in which it was bright.
import ./bounds { fading_bound, is_fading_bound, is_onset_bound, onset_bound }
import ./evidence { Margin }
import ./group { Group, is_in_order }
import ./motion { Fit }
import ./night { Detection, Night }
import ./watch { Watch }

pub const min_detections = 2

// In less time an asteroid may hardly move, so a briefer flare needs an absence to back it.
const min_unbacked_span = 300s

pub fn is_brief(night: Night, detections: [Detection]) -> Bool {
  night.span(detections) < min_unbacked_span
}

// A run of detections that didn't go dark in between. `absent_before` and `absent_after` are the
// exposures that bound its onset and its fading, and are none if the night has no such absence.
pub type Episode {
  pub readonly detections: List<Detection>,
  pub readonly absent_before: Size?,
  pub readonly absent_after: Size?,
}
  claim @detections.size > 0
  claim is_in_order(@detections)

pub fn Episode.first(self) -> Detection { @detections[0] }

pub fn Episode.last(self) -> Detection { @detections[@detections.size - 1] }

pub type Flare {
  pub readonly group: Group,
  pub readonly fit: Fit,
  pub readonly episodes: List<Episode>,
}
  claim @group.detections.size >= 2
  // The episodes hold exactly the group's detections.
  claim identical(@episodes.flat_map(episode => episode.detections), @group.detections)
  // Its place is the one that's fitted to those detections, and they all lie there.
  claim identical(@fit, Fit.of(:still, @group.detections))
  claim every detection in @group.detections { @fit.passes_through(detection) }

// Whether this night's exposures bear the flare out, and it's split and bounded just as they say.
pub spec fn Flare.is_true_to(self, night: Night, margin: Margin) -> Bool {
  opaque

  watch = Watch { night, fit: @fit, margin }
  night.has_all(@group.detections)
    and is_borne_out(night, @group.detections, margin)
    and every at in 1..@episodes.size {
      @episodes[at - 1].is_followed_by(watch, @episodes[at].first())
    }
    and @episodes.last() is some(last)
    and last.is_true_to(watch, none)
}

spec fn Episode.is_followed_by(self, watch: Watch, next: Detection) -> Bool {
  is_dark_between(watch, @detections, next) and @is_true_to(watch, watch.night.time(next))
}

// Whether the detections come from two times, and either span five minutes or have absences that
// back or split them.
spec fn is_borne_out(night: Night, detections: [Detection], margin: Margin) -> Bool {
  watch = Watch { night, fit: Fit.of(:still, detections), margin }
  first = detections.first() else return false
  last = detections[detections.size - 1]
  night.has_all(detections)
    and night.time(first) < night.time(last)
    and (night.time(last) - night.time(first) >= 300s
      or is_absent_outside(watch, detections)
      or any at in 1..detections.size { is_dark_between(watch, detections[..at], detections[at]) })
}

// Whether any one of the detections has an absence that's earlier than all, or later than all.
spec fn is_absent_outside(watch: Watch, detections: [Detection]) -> Bool {
  night = watch.night
  first = detections.first() else return false
  last = detections[detections.size - 1]
  night.has_all(detections) and any image in night.images {
    (image.exposure.time < night.time(first) or image.exposure.time > night.time(last))
      and any seen in detections { watch.is_absence_for(image, seen) }
  }
}

// Whether it has its own bounds, and doesn't go dark within. `next` is when the next episode was
// first seen, if there is one.
pub spec fn Episode.is_true_to(self, watch: Watch, next: Moment?) -> Bool {
  watch.night.has_all(@detections)
    and is_onset_bound(watch, @absent_before, @detections)
    and is_fading_bound(watch, @absent_after, @detections, next)
    and every at in 1..@detections.size {
      not is_dark_between(watch, @detections[..at], @detections[at])
    }
}

// Whether there's an absence for each side, between an episode's latest detection and the one
// after. The episode is judged at its brightest so far in that latest band. One exposure may serve
// both.
spec fn is_dark_between(watch: Watch, so_far: [Detection], after: Detection) -> Bool {
  night = watch.night
  before = so_far.last() else return false
  night.has_all(so_far)
    and night.has(after)
    and watch.is_absent_between(night.time(before), night.time(after), after)
    and any seen in so_far {
      night.band_name(seen) == night.band_name(before)
        and watch.is_absent_between(night.time(before), night.time(after), seen)
    }
}

// Returns none unless the group is all at one place, and the night bears it out as a flare.
pub fn Flare.of(night: Night, group: Group, margin: Margin) -> Flare? {
  proved require night.has_all(group.detections)
  claim if result is some(flare) {
    identical(flare.group, group) and flare.is_true_to(night, margin)
  }

  claim (result is not none)
    == (is_borne_out(night, group.detections, margin) and every detection in group.detections {
      Fit.of(:still, group.detections).passes_through(detection)
    })

  detections = group.detections
  fit = Fit.of(:still, detections)
  if detections.size < min_detections { return none }
  if not detections.all(detection => fit.passes_through(detection)) { return none }

  watch = Watch { night, fit, margin }
  var episodes = List<Episode>(), start = 0
  for end in 1..detections.size {
    invariant 0 <= start < end
    invariant identical(episodes.flat_map(episode => episode.detections), detections[..start])
    invariant every at in 1..episodes.size {
      episodes[at - 1].is_followed_by(watch, episodes[at].first())
    }

    invariant if episodes.last() is some(previous) {
      previous.is_followed_by(watch, detections[start])
    }

    invariant every at in start + 1..end {
      not is_dark_between(watch, detections[start..at], detections[at])
    }

    invariant if start > 0 {
      any at in 1..detections.size { is_dark_between(watch, detections[..at], detections[at]) }
    }

    so_far = detections[start..end]
    if starts_new_episode(watch, so_far, detections[end]) {
      episodes.push(episode(watch, so_far, night.time(detections[end])))
      start = end
    }
  }

  episodes.push(episode(watch, detections[start..], none))
  if night.span(detections) == 0s { return none }
  if is_brief(night, detections)
      and episodes.size == 1
      and not has_backing_absence(watch, detections) {
    return none
  }

  Flare { group, fit, episodes }
}

// Such an absence needn't be a bound, since the flare may have been fainter at its ends.
fn has_backing_absence(watch: Watch, detections: [Detection]) -> Bool {
  proved require watch.night.has_all(detections), detections.size > 0
  claim result == is_absent_outside(watch, detections)

  night = watch.night
  start = night.time(detections[0])
  end = night.time(detections[detections.size - 1])
  night.images.any(image => {
    not (start <= image.exposure.time <= end)
      and detections.any(seen => watch.rules_out(image, seen))
  })
}

// Each side has to be ruled out, or the flare may only have been changing from one brightness or
// color to the other. An episode that has faded to the limit is ruled out as it was when brighter.
fn starts_new_episode(watch: Watch, so_far: [Detection], after: Detection) -> Bool {
  proved require watch.night.has_all(so_far), so_far.size > 0, watch.night.has(after)
  claim result == is_dark_between(watch, so_far, after)

  before = so_far[so_far.size - 1]
  watch.has_absence_in_gap(before, after, after) and so_far.any(seen => {
    watch.night.is_same_band(seen, before) and watch.has_absence_in_gap(before, after, seen)
  })
}

fn episode(watch: Watch, detections: [Detection], next: Moment?) -> Episode {
  proved require watch.night.has_all(detections), is_in_order(detections), detections.size > 0
  proved require every at in 1..detections.size {
    not is_dark_between(watch, detections[..at], detections[at])
  }

  claim identical(result.detections, detections) and result.is_true_to(watch, next)

  Episode {
    detections,
    absent_before: onset_bound(watch, detections),
    absent_after: fading_bound(watch, detections, next),
  }
}

// An astronomer is never told that an episode may have begun before the one before it was last
// seen, or may have lasted until the next one was.
pub proof fn episodes_are_kept_apart(flare: Flare, night: Night, margin: Margin, at: Size) {
  require flare.is_true_to(night, margin), 0 < at < flare.episodes.size

  spec watch = Watch { night, fit: flare.fit, margin }
  spec earlier = flare.episodes[at - 1]
  spec later = flare.episodes[at]
  claim later.absent_before is some(index)
    and night.images[index].exposure.time > night.time(earlier.last())
  claim if earlier.absent_after is some(index) {
    night.images[index].exposure.time < night.time(later.first())
  }

  bounds.onset_is_after(watch, later.absent_before, later.detections, night.time(earlier.last()))
}

// A source that was bright, went dark and came back never loses its second onset, however faint it
// had become before it went.
pub proof fn repeat_is_never_merged(
  flare: Flare,
  night: Night,
  margin: Margin,
  number: Size,
  bright: Size,
  back: Size,
) {
  require flare.is_true_to(night, margin), number < flare.episodes.size
  require bright < back < flare.episodes[number].detections.size

  spec watch = Watch { night, fit: flare.fit, margin }
  spec seen = flare.episodes[number].detections
  spec start = night.time(seen[back - 1])
  spec end = night.time(seen[back])
  claim not (night.band_name(seen[bright]) == night.band_name(seen[back - 1])
    and watch.is_absent_between(start, end, seen[bright])
    and watch.is_absent_between(start, end, seen[back]))
}

// A flare is never said to have been dark on the word of a band that its episode wasn't seen in.
pub proof fn bounds_are_in_seen_bands(watch: Watch, episode: Episode, next: Moment?, index: Size) {
  require episode.is_true_to(watch, next)
  require episode.absent_before == index or episode.absent_after == index
  claim any seen in episode.detections {
    watch.night.band_name(seen) == watch.night.images[index].exposure.band
      and seen.magnitude <= watch.night.images[index].exposure.limit
  }
}
