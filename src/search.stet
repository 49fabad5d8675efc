// Finds every flare and track that's worth considering. They may overlap.
import ./band { Band, Converted }
import ./brightness { could_be_as_bright }
import ./evidence { Spot, could_show, strip }
import ./flare
import ./group { Group }
import ./growth { grow }
import ./night { Detection, Image, match_sigmas, to_float }
import ./object { Judge, Object }
import ./track

// The best come first.
pub fn candidates(judge: Judge, pool: [Detection]) -> List<Object> {
  proved require judge.night.has_all(pool)
  claim judge.vouches_for(result)

  var found = flares(judge, pool) + tracks(judge, pool)
  found.sort_by(candidate => -candidate.score)
  found
}

fn flares(judge: Judge, pool: [Detection]) -> List<Object> {
  proved require judge.night.has_all(pool)
  claim judge.vouches_for(result)

  var found = List<Object>(), is_used = List.filled(judge.night.detections.size, false)
  for seed in pool {
    if is_used[seed.id] { continue }
    group = grow(judge, :still, Group.of([seed]), _ => true)
    if judge.assess(:still, group) is some(still) {
      found.push(still)
    } else if not is_burst(judge, group) {
      continue
    }

    for detection in group.detections { is_used[detection.id] = true }
  }

  found
}

// Many detections in too short a time are one source even if they're no flare, and growing it again
// from each would take far longer. A few may be chance.
fn is_burst(judge: Judge, group: Group) -> Bool {
  group.size() > track.min_detections and flare.is_brief(judge.night, group.detections)
}

fn tracks(judge: Judge, pool: [Detection]) -> List<Object> {
  proved require judge.night.has_all(pool)
  claim judge.vouches_for(result)

  images = judge.night.images
  var found = List<Object>(), lines = Lines.new(judge.night.detections.size)
  for first in pool {
    if judge.is_vague(first) { continue }
    for index in first.exposure + 1..images.size {
      image = images[index]
      proof night.image_is_from_night(judge.night, index)
      if image.hours == first.hours { continue }
      travel = judge.settings.max_speed * (image.hours - first.hours)
      widest = travel + match_sigmas * (first.error + image.largest_error)
      for second in strip(image, first.position.x - widest, first.position.x + widest) {
        // One vague alert widens the strip, and mustn't make a pair of everything else in it.
        reach = travel + match_sigmas * (first.error + second.error)
        if (second.position - first.position).length_squared() > reach * reach { continue }
        if lines.joins(first, second) or not is_seed(judge, first, second) { continue }

        group = grow(judge, :steady, Group.of([first, second]), _ => true)
        lines.record(group)
        if judge.assess(:steady, group) is some(moving) { found.push(moving) }
      }
    }
  }

  found
}

// A track has fewer absences than it has gaps between detections, so one gap has none. That gap may
// still have a blend, or an exposure that's too shallow only for the track's faintest detection. So
// a pair is tried if at most one exposure between them should have shown it. Trying every pair
// would take far longer.
fn is_seed(judge: Judge, first: Detection, second: Detection) -> Bool {
  if not judge.is_in_pool(second) or judge.is_vague(second) { return false }
  if not could_be_as_bright(first, second) { return false }
  error = max(first.error, second.error)
  velocity = (second.position - first.position) / (second.hours - first.hours)
  var skipped = 0
  for image in judge.night.images[first.exposure + 1..second.exposure] {
    magnitude = fainter(first, second, image.band) else continue
    position = first.position + velocity * (image.hours - first.hours)
    if could_show(image, Spot { position, error, magnitude }, judge.settings.margin) {
      skipped += 1
    }

    if skipped > 1 { return false }
  }

  true
}

// The fainter of those that are comparable with this band, converted to it.
fn fainter(a: Detection, b: Detection, band: Band) -> Converted? {
  if a.band.family != band.family {
    return if b.band.family == band.family { b.band.convert(b.magnitude, band) } else { none }
  }

  own = a.band.convert(a.magnitude, band)
  if b.band.family == band.family { max(own, b.band.convert(b.magnitude, band)) } else { own }
}

// The lines that each detection has been found on, by number, so that a long one isn't grown again
// from every pair of its detections.
type Lines { numbers: List<List<Size>>, count: Size = 0 }

fn Lines.new(detections: Size) -> Lines { Lines { numbers: List.filled(detections, []) } }

fn Lines.joins(self, a: Detection, b: Detection) -> Bool {
  @numbers[a.id].any(number => @numbers[b.id].has(number))
}

fn Lines.record(edit self, group: Group) {
  // The shortest lines are often chance, and shouldn't keep their detections from being tried
  // again.
  if group.size() <= track.min_detections { return }
  for detection in group.detections { @numbers[detection.id].push(@count) }
  @count += 1
}
