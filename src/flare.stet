// Something that stays put, and the episodes in which it was bright.
import ./evidence { Margin, Spot, is_absence }
import ./group { Group, is_in_order }
import ./motion { Fit }
import ./night { Detection, Night }

pub const min_detections = 2

// In less time an asteroid may hardly move, so a briefer flare needs an absence to back it.
const min_unbounded_span = 300s

pub fn is_brief(night: Night, detections: [Detection]) -> Bool {
  span(night, detections) < min_unbounded_span
}

fn span(night: Night, detections: [Detection]) -> Duration {
  night.time(detections[detections.size - 1]) - night.time(detections[0])
}

// A run of detections with no absence between them. `absent_before` and `absent_after` are the
// exposures that bound its onset and its fading, and are none if the night has no such absence.
pub type Episode {
  pub readonly detections: List<Detection>,
  pub readonly absent_before: Size?,
  pub readonly absent_after: Size?,
}
  claim @detections.size > 0
  claim is_in_order(@detections)

pub fn Episode.first(self) -> Detection { @detections[0] }

pub fn Episode.last(self) -> Detection { @detections[@detections.size - 1] }

pub type Flare {
  pub readonly group: Group,
  pub readonly fit: Fit,
  pub readonly episodes: List<Episode>,
}
  claim @group.detections.size >= 2
  // The episodes hold exactly the group's detections.
  claim identical(@episodes.flat_map(episode => episode.detections), @group.detections)
  // Its place is the one that's fitted to those detections, and they all lie there.
  claim identical(@fit, Fit.of(:still, @group.detections))
  claim every detection in @group.detections { @fit.passes_through(detection) }

// Whether this night's exposures bear the flare out, and it's split and bounded just as they say.
pub spec fn Flare.is_true_to(self, night: Night, margin: Margin) -> Bool {
  night.has_all(@group.detections)
    and is_borne_out(night, @group.detections, margin)
    and every episode in @episodes { episode.is_true_to(night, @fit, margin) }
    and every at in 1..@episodes.size {
      is_dark_between(night, @fit, @episodes[at - 1].last(), @episodes[at].first(), margin)
    }
}

// Whether the detections come from two times, and either span five minutes or have an absence
// before, after or between them.
spec fn is_borne_out(night: Night, detections: [Detection], margin: Margin) -> Bool {
  fit = Fit.of(:still, detections)
  first = detections.first() else return false
  last = detections[detections.size - 1]
  night.has_all(detections)
    and night.time(first) < night.time(last)
    and (night.time(last) - night.time(first) >= 300s
      or night.images.any(image => {
        image.exposure.time < night.time(first)
          and is_absence(image, fit.still_spot(first.magnitude), margin)
      })
      or night.images.any(image => {
        image.exposure.time > night.time(last)
          and is_absence(image, fit.still_spot(last.magnitude), margin)
      })
      or any at in 1..detections.size {
        is_dark_between(night, fit, detections[at - 1], detections[at], margin)
      })
}

// Its bounds are judged at the flare's place, and at the brightness of the detection beside each.
pub spec fn Episode.is_true_to(self, night: Night, fit: Fit, margin: Margin) -> Bool {
  first = @first()
  last = @last()
  night.has_all(@detections)
    and is_last_absence(
      @absent_before,
      night,
      night.time(first),
      fit.still_spot(first.magnitude),
      margin,
    )
    and is_next_absence(
      @absent_after,
      night,
      night.time(last),
      fit.still_spot(last.magnitude),
      margin,
    )
    and every at in 1..@detections.size {
      not is_dark_between(night, fit, @detections[at - 1], @detections[at], margin)
    }
}

// The bound is an absence before the time `seen`, and is as tight as the night allows. It's only
// open if it has to be.
spec fn is_last_absence(
  bound: Size?,
  night: Night,
  seen: Moment,
  spot: Spot,
  margin: Margin,
) -> Bool {
  (if bound is some(index) {
    night.images.get(index) is some(image)
      and image.exposure.time < seen
      and is_absence(image, spot, margin)
  })
    and every image in night.images {
      if image.exposure.time < seen and is_absence(image, spot, margin) {
        bound is some(index) and image.exposure.time <= night.images[index].exposure.time
      }
    }
}

spec fn is_next_absence(
  bound: Size?,
  night: Night,
  seen: Moment,
  spot: Spot,
  margin: Margin,
) -> Bool {
  (if bound is some(index) {
    night.images.get(index) is some(image)
      and image.exposure.time > seen
      and is_absence(image, spot, margin)
  })
    and every image in night.images {
      if image.exposure.time > seen and is_absence(image, spot, margin) {
        bound is some(index) and image.exposure.time >= night.images[index].exposure.time
      }
    }
}

// Whether some exposure between two detections was an absence for both of their brightnesses.
spec fn is_dark_between(
  night: Night,
  fit: Fit,
  before: Detection,
  after: Detection,
  margin: Margin,
) -> Bool {
  night.has(before) and night.has(after) and any image in night.images {
    night.time(before) < image.exposure.time < night.time(after)
      and is_absence(image, fit.still_spot(before.magnitude), margin)
      and is_absence(image, fit.still_spot(after.magnitude), margin)
  }
}

// Returns none unless the group is all at one place, and the night bears it out as a flare.
pub fn Flare.of(night: Night, group: Group, margin: Margin) -> Flare? {
  proved require night.has_all(group.detections)
  claim if result is some(flare) {
    identical(flare.group, group) and flare.is_true_to(night, margin)
  }

  claim (result is not none)
    == (is_borne_out(night, group.detections, margin) and every detection in group.detections {
      Fit.of(:still, group.detections).passes_through(detection)
    })

  detections = group.detections
  fit = Fit.of(:still, detections)
  if detections.size < min_detections { return none }
  if not detections.all(detection => fit.passes_through(detection)) { return none }

  var episodes = List<Episode>(), start = 0
  for end in 1..detections.size {
    invariant 0 <= start < end
    invariant identical(episodes.flat_map(episode => episode.detections), detections[..start])
    invariant every episode in episodes { episode.is_true_to(night, fit, margin) }
    invariant every at in 1..episodes.size {
      is_dark_between(night, fit, episodes[at - 1].last(), episodes[at].first(), margin)
    }

    invariant if episodes.last() is some(previous) {
      is_dark_between(night, fit, previous.last(), detections[start], margin)
    }

    invariant every at in start + 1..end {
      not is_dark_between(night, fit, detections[at - 1], detections[at], margin)
    }

    if went_dark(night, fit, detections[end - 1], detections[end], margin) {
      episodes.push(episode(night, fit, detections[start..end], margin))
      start = end
    }
  }

  episodes.push(episode(night, fit, detections[start..], margin))
  is_bounded =
    episodes.any(episode => episode.absent_before is not none or episode.absent_after is not none)
  if span(night, detections) == 0s or (is_brief(night, detections) and not is_bounded) {
    return none
  }

  Flare { group, fit, episodes }
}

// An exposure has to be deep enough for the fainter side, or the flare may only have been changing
// from one brightness to the other.
fn went_dark(night: Night, fit: Fit, before: Detection, after: Detection, margin: Margin) -> Bool {
  proved require night.has(before), night.has(after)
  claim result == is_dark_between(night, fit, before, after, margin)

  spot = fit.still_spot(max(before.magnitude, after.magnitude))
  night.images[before.exposure..after.exposure].any(image => {
    night.time(before) < image.exposure.time < night.time(after) and is_absence(image, spot, margin)
  })
}

fn episode(night: Night, fit: Fit, detections: [Detection], margin: Margin) -> Episode {
  proved require night.has_all(detections), is_in_order(detections)
  proved require every at in 1..detections.size {
    not is_dark_between(night, fit, detections[at - 1], detections[at], margin)
  }

  claim identical(result.detections, detections) and result.is_true_to(night, fit, margin)

  first = detections[0]
  last = detections[detections.size - 1]
  Episode {
    detections,
    absent_before: last_absence(night, night.time(first), fit.still_spot(first.magnitude), margin),
    absent_after: next_absence(night, night.time(last), fit.still_spot(last.magnitude), margin),
  }
}

fn last_absence(night: Night, seen: Moment, spot: Spot, margin: Margin) -> Size? {
  claim is_last_absence(result, night, seen, spot, margin)

  night.images.find_last_where(
    image => image.exposure.time < seen and is_absence(image, spot, margin)
  )
}

fn next_absence(night: Night, seen: Moment, spot: Spot, margin: Margin) -> Size? {
  claim is_next_absence(result, night, seen, spot, margin)

  night.images.find_where(image => image.exposure.time > seen and is_absence(image, spot, margin))
}

// An astronomer is never told that an episode may have begun before the one before it was last
// seen, or may have lasted until the next one was.
pub proof fn episodes_are_kept_apart(flare: Flare, night: Night, margin: Margin, at: Size) {
  require flare.is_true_to(night, margin), 0 < at < flare.episodes.size

  spec earlier = flare.episodes[at - 1]
  spec later = flare.episodes[at]
  claim later.absent_before is some(index)
    and night.images[index].exposure.time > night.time(earlier.last())
  claim earlier.absent_after is some(index)
    and night.images[index].exposure.time < night.time(later.first())
}
