// Something that stays put, and what it takes for the night to bear it out.
import ./bounds
import ./episode { Episode, are_true_to, has_split, is_dark_between, split }
import ./evidence { Margin }
import ./group { Group }
import ./motion { Fit }
import ./night { Detection, Night }
import ./watch { Watch }

pub const min_detections = 2

// In less time an asteroid may hardly move, so a briefer flare needs an absence to back it.
const min_unbacked_span = 300s

pub fn is_brief(night: Night, detections: [Detection]) -> Bool {
  night.span(detections) < min_unbacked_span
}

pub type Flare {
  pub readonly group: Group,
  pub readonly fit: Fit,
  pub readonly episodes: List<Episode>,
}
  claim @group.detections.size >= 2
  // The episodes hold exactly the group's detections.
  claim identical(@episodes.flat_map(episode => episode.detections), @group.detections)
  // Its place is the one that's fitted to those detections, and they all lie there.
  claim identical(@fit, Fit.of(:still, @group.detections))
  claim every detection in @group.detections { @fit.passes_through(detection) }

// Whether this night's exposures bear the flare out, and it's split and bounded just as they say.
pub spec fn Flare.is_true_to(self, night: Night, margin: Margin) -> Bool {
  opaque

  watch = Watch { night, fit: @fit, margin }
  night.has_all(@group.detections)
    and is_borne_out(night, @group.detections, margin)
    and are_true_to(watch, @episodes)
}

// Whether the detections come from two times, and either span five minutes or have absences that
// back or split them.
spec fn is_borne_out(night: Night, detections: [Detection], margin: Margin) -> Bool {
  watch = Watch { night, fit: Fit.of(:still, detections), margin }
  first = detections.first() else return false
  last = detections[detections.size - 1]
  night.has_all(detections)
    and night.time(first) < night.time(last)
    and (night.time(last) - night.time(first) >= 300s
      or is_absent_outside(watch, detections)
      or any at in 1..detections.size { is_dark_between(watch, detections[..at], detections[at]) })
}

// Whether any one of the detections has an absence that's earlier than all, or later than all.
spec fn is_absent_outside(watch: Watch, detections: [Detection]) -> Bool {
  night = watch.night
  first = detections.first() else return false
  last = detections[detections.size - 1]
  night.has_all(detections) and any image in night.images {
    (image.exposure.time < night.time(first) or image.exposure.time > night.time(last))
      and any seen in detections { watch.is_absence_for(image, seen) }
  }
}

// Returns none unless the group is all at one place, and the night bears it out as a flare.
pub fn Flare.of(night: Night, group: Group, margin: Margin) -> Flare? {
  proved require night.has_all(group.detections)
  claim if result is some(flare) {
    identical(flare.group, group) and flare.is_true_to(night, margin)
  }

  claim (result is not none)
    == (is_borne_out(night, group.detections, margin) and every detection in group.detections {
      Fit.of(:still, group.detections).passes_through(detection)
    })

  detections = group.detections
  if detections.size < min_detections or night.span(detections) == 0s { return none }
  fit = Fit.of(:still, detections)
  if not detections.all(detection => fit.passes_through(detection)) { return none }
  watch = Watch { night, fit, margin }
  if is_brief(night, detections)
      and not (has_split(watch, detections) or has_backing_absence(watch, detections)) {
    return none
  }

  Flare { group, fit, episodes: split(watch, detections) }
}

// Whether an exposure before or after all of the detections rules out any of them. That absence
// needn't be a bound, since the flare may have been fainter at its ends.
fn has_backing_absence(watch: Watch, detections: [Detection]) -> Bool {
  proved require watch.night.has_all(detections), detections.size > 0
  claim result == is_absent_outside(watch, detections)

  night = watch.night
  start = night.time(detections[0])
  end = night.time(detections[detections.size - 1])
  night.images.any(image => {
    not (start <= image.exposure.time <= end)
      and detections.any(seen => watch.rules_out(image, seen))
  })
}

// An astronomer is never told that an episode may have begun before the one before it was last
// seen, or may have lasted until the next one was.
pub proof fn episodes_are_kept_apart(flare: Flare, night: Night, margin: Margin, at: Size) {
  require flare.is_true_to(night, margin), 0 < at < flare.episodes.size

  spec watch = Watch { night, fit: flare.fit, margin }
  spec earlier = flare.episodes[at - 1]
  spec later = flare.episodes[at]
  claim later.absent_before is some(index)
    and night.images[index].exposure.time > night.time(earlier.last())
  claim if earlier.absent_after is some(index) {
    night.images[index].exposure.time < night.time(later.first())
  }

  bounds.onset_is_after(watch, later.absent_before, later.detections, night.time(earlier.last()))
}

// A source that was bright, went dark and came back never loses its second onset, however faint it
// had become before it went.
pub proof fn repeat_is_never_merged(
  flare: Flare,
  night: Night,
  margin: Margin,
  number: Size,
  bright: Size,
  back: Size,
) {
  require flare.is_true_to(night, margin), number < flare.episodes.size
  require bright < back < flare.episodes[number].detections.size

  spec watch = Watch { night, fit: flare.fit, margin }
  spec seen = flare.episodes[number].detections
  spec start = night.time(seen[back - 1])
  spec end = night.time(seen[back])
  claim not (night.band_name(seen[bright]) == night.band_name(seen[back - 1])
    and watch.is_absent_between(start, end, seen[bright])
    and watch.is_absent_between(start, end, seen[back]))

  // An episode doesn't go dark within.
  prove not is_dark_between(watch, seen[..back], seen[back]) by {
    cases number + 1 < flare.episodes.size
  }
}
