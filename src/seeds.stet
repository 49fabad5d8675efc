// Chooses the pairs of detections that tracks are grown from. Growing every pair that the top speed
// allows would take far too long, so all of the shortcuts that skip one are here.
import ./brightness { Colorless, colorless, could_be_as_bright }
import ./evidence { Spot, could_show, strip }
import ./group { Group }
import ./growth { is_refuted_at_once }
import ./judge { Judge }
import ./night { Detection, Image, match_sigmas }
import ./track

// The search records what it finds here, and each find makes more pairs needless.
pub type Seeds { families: Families, windows: Windows, lines: Lines }

pub fn Seeds.new(judge: Judge, pool: [Detection]) -> Seeds {
  Seeds {
    families: Families(judge.night.images),
    windows: Windows(judge, pool),
    lines: Lines(judge.night.detections.size),
  }
}

// The last exposure in which this detection may have a partner.
pub fn Seeds.latest_partner(self, first: Detection) -> Size { @windows.latest[first.id] }

// A few of a later exposure's detections, among which are all that are in reach of `first`.
pub inline fn nearby(judge: Judge, first: Detection, index: Size) -> [Detection] {
  from judge
  claim judge.night.has_all(result)

  image = judge.night.images[index]
  proof night.image_is_from_night(judge.night, index)
  if image.hours == first.hours { return [] }
  widest = reach(judge, first, image.hours, image.largest_error)
  strip(image, first.position.x - widest, first.position.x + widest)
}

// How far from `first` a track's detection can be, if it has this time and this error.
fn reach(judge: Judge, first: Detection, hours: F64, error: F64) -> F64 {
  judge.settings.max_speed * (hours - first.hours) + match_sigmas * (first.error + error)
}

// Returns the pair as a seed, or none if it needn't be grown. The cheapest tests come first.
pub inline fn Seeds.of_pair(self, judge: Judge, first: Detection, second: Detection) -> Group? {
  proved require judge.night.has(first), judge.night.has(second), not first.is_doubtful
  claim if result is some(seed) { judge.night.has_all(seed.detections) }

  // One vague alert widens what's nearby, and mustn't make a pair of everything else there.
  furthest = reach(judge, first, second.hours, second.error)
  if (second.position - first.position).length_squared() > furthest * furthest { return none }
  if first.exposure < @windows.earliest[second.id] or not judge.is_in_pool(second) { return none }
  if not could_be_neighbors(judge, @families, first, second) { return none }
  if @lines.joins(first, second) { return none }

  // A quick look in the pair's own bands saves a search of all the others. With one family there
  // are no others, and growing the seed takes the same look.
  seed = Group.of([first, second])
  if @families.are_several() and is_refuted_at_once(judge, seed) { return none }
  seed
}

// This takes any line that was grown, even if it's no track.
pub fn Seeds.record_line(edit self, group: Group) { @lines.record(group) }

// This takes the detections of one real source, which may be still or moving.
pub fn Seeds.record_source(edit self, group: Group) { @windows.narrow(group) }

// A track has fewer absences than it has gaps between detections, so one gap has none. That gap may
// still have a blend, or an exposure that's too shallow only for the track's faintest detection. So
// a pair is tried if at most one exposure between them should have shown it.
inline fn could_be_neighbors(
  judge: Judge,
  families: Families,
  first: Detection,
  second: Detection,
) -> Bool {
  if first.band.family == second.band.family {
    faintest = max(colorless(first), colorless(second))
    return could_be_as_bright(first, second)
      and count_shown(judge, families.between(first, second), first, second, faintest) <= 1
  }

  // Those between would rule out too few pairs in unrelated bands, so such a pair also answers to
  // the first's family after the second, and to the second's before the first. A track that's seen
  // there has a longer pair in one family. If it has no such pair to start from, then its absences
  // are few enough only if two of its detections are in families that have none, and those two make
  // a seed.
  shown = count_shown(judge, families.after(first), first, second, colorless(first))
  shown <= 1
    and shown + count_shown(judge, families.before(second), first, second, colorless(second)) <= 1
}

// How many of these exposures should have shown the pair's line. It stops counting at 2.
inline fn count_shown(
  judge: Judge,
  exposures: [Size],
  first: Detection,
  second: Detection,
  faintest: Colorless,
) -> Int {
  error = max(first.error, second.error)
  velocity = (second.position - first.position) / (second.hours - first.hours)
  var count = 0
  for index in exposures {
    image = judge.night.images[index]
    position = first.position + velocity * (image.hours - first.hours)
    spot = Spot { position, error, magnitude: faintest + image.band.color }
    if could_show(image, spot, judge.settings.margin) { count += 1 }
    if count > 1 { break }
  }

  count
}

// The exposures in each family of bands, and where each exposure comes in its own.
type Families { members: List<List<Size>> = [], ranks: List<Size> = [] }

fn Families.new(images: [Image]) -> Families {
  var families = Families {}
  for index, image in images {
    families.members.grow_to(image.band.family + 1, [])
    families.ranks.push(families.members[image.band.family].size)
    families.members[image.band.family].push(index)
  }

  families
}

fn Families.are_several(self) -> Bool { @members.size > 1 }

// The exposures in a detection's family that come before it, after it, or between it and another.
fn Families.before(self, seen: Detection) -> [Size] {
  @members[seen.band.family][..@ranks[seen.exposure]]
}

fn Families.after(self, seen: Detection) -> [Size] {
  @members[seen.band.family][@ranks[seen.exposure] + 1..]
}

fn Families.between(self, first: Detection, second: Detection) -> [Size] {
  @members[first.band.family][@ranks[first.exposure] + 1..@ranks[second.exposure]]
}

// The first and last exposures that each detection may be paired with, by its id.
type Windows { earliest: List<Size>, latest: List<Size> }

// A vague detection would add nothing to a line, so its window holds no exposure but its own.
fn Windows.new(judge: Judge, pool: [Detection]) -> Windows {
  var earliest = List.filled(judge.night.detections.size, Size(0))
  var latest = List.filled(judge.night.detections.size, Size(judge.night.images.size))
  for detection in pool {
    if judge.is_vague(detection) {
      earliest[detection.id] = detection.exposure
      latest[detection.id] = detection.exposure
    }
  }

  Windows { earliest, latest }
}

// So many detections at one place, or on one track, are no coincidence.
const min_source_detections = 8

// No exposure rules out a pair that's too faint for an absence, so a line would be grown from each
// detection of one faint source to each of the next. But a pair isn't needed if either one's own
// source was seen twice in between: if that source moves, it has closer pairs to be found from.
fn Windows.narrow(edit self, source: Group) {
  if source.size() < min_source_detections { return }
  for at in 2..source.size() {
    (earlier, later) = (source.detections[at - 2], source.detections[at])
    @latest[earlier.id] = min(@latest[earlier.id], later.exposure)
    @earliest[later.id] = max(@earliest[later.id], earlier.exposure)
  }
}

// The lines that each detection has been found on, by number, so that a long one isn't grown again
// from every pair of its detections.
type Lines { numbers: List<List<Size>>, count: Size = 0 }

fn Lines.new(detections: Size) -> Lines { Lines { numbers: List.filled(detections, []) } }

fn Lines.joins(self, a: Detection, b: Detection) -> Bool {
  @numbers[a.id].any(number => @numbers[b.id].has(number))
}

fn Lines.record(edit self, group: Group) {
  // The shortest lines are often chance, and shouldn't keep their detections from being tried
  // again.
  if group.size() <= track.min_detections { return }
  for detection in group.detections { @numbers[detection.id].push(@count) }
  @count += 1
}
