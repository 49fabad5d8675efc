// Finds every flare and track that's worth considering. They may overlap.
import ./brightness { Colorless, colorless, could_be_as_bright }
import ./evidence { Spot, could_show, strip }
import ./flare
import ./group { Group }
import ./growth { grow, is_refuted_at_once }
import ./judge { Judge }
import ./night { Detection, Image, Night, are_trusted, match_sigmas }
import ./object { Object }
import ./track

// The best come first.
pub fn candidates(judge: Judge, pool: [Detection]) -> List<Object> {
  proved require judge.night.has_all(pool), are_trusted(pool)
  claim judge.vouches_for(result)

  var sources = Sources.new(judge.night)
  var found = flares(judge, pool, edit sources)
  found += tracks(judge, pool, edit sources)
  found.sort_by(candidate => -candidate.score)
  found
}

fn flares(judge: Judge, pool: [Detection], edit sources: Sources) -> List<Object> {
  proved require judge.night.has_all(pool), are_trusted(pool)
  claim judge.vouches_for(result)

  var found = List<Object>(), is_used = List.filled(judge.night.detections.size, false)
  for seed in pool {
    if is_used[seed.id] { continue }
    group = grow(judge, :still, Group.of([seed]), _ => true)
    if judge.assess(:still, group) is some(still) {
      found.push(still)
    } else if not is_burst(judge, group) {
      continue
    }

    sources.record(group)
    for detection in group.detections { is_used[detection.id] = true }
  }

  found
}

// Many detections in too short a time are one source even if they're no flare, and growing it again
// from each would take far longer. A few may be chance.
fn is_burst(judge: Judge, group: Group) -> Bool {
  group.size() > track.min_detections and flare.is_brief(judge.night, group.detections)
}

fn tracks(judge: Judge, pool: [Detection], edit sources: Sources) -> List<Object> {
  proved require judge.night.has_all(pool), are_trusted(pool)
  claim judge.vouches_for(result)

  images = judge.night.images
  families = Families.new(images)
  var found = List<Object>(), lines = Lines.new(judge.night.detections.size)
  for first in pool {
    if judge.is_vague(first) { continue }
    for index in first.exposure + 1..images.size {
      if index > sources.latest_partner[first.id] { break }
      image = images[index]
      proof night.image_is_from_night(judge.night, index)
      if image.hours == first.hours { continue }
      travel = judge.settings.max_speed * (image.hours - first.hours)
      widest = travel + match_sigmas * (first.error + image.largest_error)
      witnesses = families.witnesses(images, first.exposure, index)
      for second in strip(image, first.position.x - widest, first.position.x + widest) {
        // One vague alert widens the strip, and mustn't make a pair of everything else in it.
        reach = travel + match_sigmas * (first.error + second.error)
        if (second.position - first.position).length_squared() > reach * reach { continue }
        if first.exposure < sources.earliest_partner[second.id] { continue }
        if not is_seed(judge, witnesses, first, second) or lines.joins(first, second) { continue }

        seed = Group.of([first, second])
        if families.members.size > 1 and is_refuted_at_once(judge, seed) { continue }
        group = grow(judge, :steady, seed, _ => true)
        lines.record(group)
        moving = judge.assess(:steady, group) else continue
        sources.record(group)
        found.push(moving)
      }
    }
  }

  found
}

// A track has fewer absences than it has gaps between detections, so one gap has none. That gap may
// still have a blend, or an exposure that's too shallow only for the track's faintest detection. So
// a pair is tried if at most one exposure between them should have shown it. Trying every pair
// would take far longer.
fn is_seed(judge: Judge, witnesses: Witnesses, first: Detection, second: Detection) -> Bool {
  if not judge.is_in_pool(second) or judge.is_vague(second) { return false }
  if first.band.family == second.band.family {
    faintest = max(colorless(first), colorless(second))
    return count_shown(judge, witnesses.of_first, first, second, faintest) <= 1
      and could_be_as_bright(first, second)
  }

  shown = count_shown(judge, witnesses.of_first, first, second, colorless(first))
  shown <= 1
    and shown + count_shown(judge, witnesses.of_second, first, second, colorless(second)) <= 1
}

// How many of these exposures should have shown the pair's line. It stops counting at 2.
inline fn count_shown(
  judge: Judge,
  exposures: [Size],
  first: Detection,
  second: Detection,
  faintest: Colorless,
) -> Int {
  error = max(first.error, second.error)
  velocity = (second.position - first.position) / (second.hours - first.hours)
  var count = 0
  for index in exposures {
    image = judge.night.images[index]
    position = first.position + velocity * (image.hours - first.hours)
    spot = Spot { position, error, magnitude: faintest + image.band.color }
    if could_show(image, spot, judge.settings.margin) { count += 1 }
    if count > 1 { break }
  }

  count
}

// The exposures that can rule a pair out as a seed, by which of the two they're comparable with.
type Witnesses { of_first: [Size], of_second: [Size] }

// The exposures in each family of bands, and where each exposure comes in its own.
type Families { members: List<List<Size>> = [], ranks: List<Size> = [] }

fn Families.new(images: [Image]) -> Families {
  var families = Families {}
  for index, image in images {
    families.members.grow_to(image.band.family + 1, [])
    families.ranks.push(families.members[image.band.family].size)
    families.members[image.band.family].push(index)
  }

  families
}

// For a pair in one family, they're that family's exposures between the two. That would rule out
// too few pairs in unrelated bands, so those also answer to the first's family after the second,
// and to the second's before the first. A track that's seen there has a longer pair in one family.
// If it has no such pair to start from, then its absences are few enough only if two of its
// detections are in families that have none, and those two make a seed.
fn Families.witnesses(self, images: [Image], first: Size, second: Size) -> Witnesses {
  from self

  own = @members[images[first].band.family]
  if images[first].band.family == images[second].band.family {
    return Witnesses { of_first: own[@ranks[first] + 1..@ranks[second]], of_second: [] }
  }

  Witnesses {
    of_first: own[@ranks[first] + 1..],
    of_second: @members[images[second].band.family][..@ranks[second]],
  }
}

// So many detections at one place, or on one track, are no coincidence.
const min_source_detections = 8

// No exposure rules out a pair that's too faint for an absence, so a line would be grown from each
// detection of one faint source to each of the next. But a pair isn't needed if either one's own
// source was seen twice in between: if that source moves, it has closer pairs to be found from. So
// these are the first and last exposures that each detection may be paired with, by its id.
type Sources { earliest_partner: List<Size>, latest_partner: List<Size> }

fn Sources.new(night: Night) -> Sources {
  Sources {
    earliest_partner: List.filled(night.detections.size, 0),
    latest_partner: List.filled(night.detections.size, night.images.size),
  }
}

fn Sources.record(edit self, group: Group) {
  if group.size() < min_source_detections { return }
  for at in 2..group.size() {
    (earlier, later) = (group.detections[at - 2], group.detections[at])
    @latest_partner[earlier.id] = min(@latest_partner[earlier.id], later.exposure)
    @earliest_partner[later.id] = max(@earliest_partner[later.id], earlier.exposure)
  }
}

// The lines that each detection has been found on, by number, so that a long one isn't grown again
// from every pair of its detections.
type Lines { numbers: List<List<Size>>, count: Size = 0 }

fn Lines.new(detections: Size) -> Lines { Lines { numbers: List.filled(detections, []) } }

fn Lines.joins(self, a: Detection, b: Detection) -> Bool {
  @numbers[a.id].any(number => @numbers[b.id].has(number))
}

fn Lines.record(edit self, group: Group) {
  // The shortest lines are often chance, and shouldn't keep their detections from being tried
  // again.
  if group.size() <= track.min_detections { return }
  for detection in group.detections { @numbers[detection.id].push(@count) }
  @count += 1
}
