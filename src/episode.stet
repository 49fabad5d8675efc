// Splits a flare's detections into episodes, wherever it went dark and came back.
import ./bounds { fading_bound, is_fading_bound, is_onset_bound, onset_bound }
import ./group { is_in_order }
import ./night { Detection }
import ./watch { Watch }

// A run of detections that didn't go dark in between. `absent_before` and `absent_after` are the
// exposures that bound its onset and its fading. Each is none if the night has no such absence, and
// the fading is also unknown if the next episode began before there was one.
pub type Episode {
  pub readonly detections: List<Detection>,
  pub readonly absent_before: Size?,
  pub readonly absent_after: Size?,
}
  claim @detections.size > 0
  claim is_in_order(@detections)

pub fn Episode.first(self) -> Detection { @detections[0] }

pub fn Episode.last(self) -> Detection { @detections[@detections.size - 1] }

// Whether the episodes are split and bounded just as the night's exposures say.
pub spec fn are_true_to(watch: Watch, episodes: [Episode]) -> Bool {
  (every at in 1..episodes.size { episodes[at - 1].is_followed_by(watch, episodes[at].first()) })
    and episodes.last() is some(last)
    and last.is_true_to(watch, none)
}

spec fn Episode.is_followed_by(self, watch: Watch, next: Detection) -> Bool {
  is_dark_between(watch, @detections, next) and @is_true_to(watch, watch.night.time(next))
}

// Whether it has its own bounds, and doesn't go dark within. `next` is when the next episode was
// first seen, if there is one.
pub spec fn Episode.is_true_to(self, watch: Watch, next: Moment?) -> Bool {
  watch.night.has_all(@detections)
    and is_onset_bound(watch, @absent_before, @detections)
    and is_fading_bound(watch, @absent_after, @detections, next)
    and every at in 1..@detections.size {
      not is_dark_between(watch, @detections[..at], @detections[at])
    }
}

// Whether there's an absence for each side, between an episode's latest detection and the one
// after. The episode is judged at its brightest so far in that latest band. One exposure may serve
// both.
pub spec fn is_dark_between(watch: Watch, so_far: [Detection], after: Detection) -> Bool {
  night = watch.night
  before = so_far.last() else return false
  night.has_all(so_far)
    and night.has(after)
    and watch.is_absent_between(night.time(before), night.time(after), after)
    and any seen in so_far {
      night.band_name(seen) == night.band_name(before)
        and watch.is_absent_between(night.time(before), night.time(after), seen)
    }
}

pub fn split(watch: Watch, detections: [Detection]) -> List<Episode> {
  proved require watch.night.has_all(detections), is_in_order(detections), detections.size > 0
  claim identical(result.flat_map(episode => episode.detections), detections)
  claim are_true_to(watch, result)

  var episodes = List<Episode>(), start = 0
  for end in 1..detections.size {
    invariant identical(episodes.flat_map(episode => episode.detections), detections[..start])
    invariant every at in 1..episodes.size {
      episodes[at - 1].is_followed_by(watch, episodes[at].first())
    }

    invariant if episodes.last() is some(previous) {
      previous.is_followed_by(watch, detections[start])
    }

    invariant every at in start + 1..end {
      not is_dark_between(watch, detections[start..at], detections[at])
    }

    so_far = detections[start..end]
    if starts_new_episode(watch, so_far, detections[end]) {
      episodes.push(Episode.of(watch, so_far, watch.night.time(detections[end])))
      start = end
    }
  }

  episodes.push(Episode.of(watch, detections[start..], none))
  episodes
}

// Whether they'd make more than one episode.
pub fn has_split(watch: Watch, detections: [Detection]) -> Bool {
  proved require watch.night.has_all(detections)
  claim result
    == any at in 1..detections.size { is_dark_between(watch, detections[..at], detections[at]) }

  for at in 1..detections.size {
    if starts_new_episode(watch, detections[..at], detections[at]) { return true }
  }

  false
}

// Each side has to be ruled out, or the flare may only have been changing from one brightness or
// color to the other. An episode that has faded to the limit is ruled out as it was when brighter.
inline fn starts_new_episode(watch: Watch, so_far: [Detection], after: Detection) -> Bool {
  proved require watch.night.has_all(so_far), so_far.size > 0, watch.night.has(after)
  claim result == is_dark_between(watch, so_far, after)

  before = so_far[so_far.size - 1]
  watch.has_absence_in_gap(before, after, after) and so_far.any(seen => {
    watch.night.is_same_band(seen, before) and watch.has_absence_in_gap(before, after, seen)
  })
}

fn Episode.of(watch: Watch, detections: [Detection], next: Moment?) -> Episode {
  proved require watch.night.has_all(detections), is_in_order(detections), detections.size > 0
  proved require every at in 1..detections.size {
    not is_dark_between(watch, detections[..at], detections[at])
  }

  claim identical(result.detections, detections) and result.is_true_to(watch, next)

  Episode {
    detections,
    absent_before: onset_bound(watch, detections),
    absent_after: fading_bound(watch, detections, next),
  }
}

// A flare is never said to have been dark on the word of a band that its episode wasn't seen in.
pub proof fn bounds_are_in_seen_bands(watch: Watch, episode: Episode, next: Moment?, index: Size) {
  require episode.is_true_to(watch, next)
  require episode.absent_before == index or episode.absent_after == index
  claim any seen in episode.detections {
    watch.night.band_name(seen) == watch.night.images[index].exposure.band
      and seen.magnitude <= watch.night.images[index].exposure.limit
  }
}
