// Finds every flare and track that's worth considering. They may overlap.
import ./flare
import ./group { Group }
import ./growth { grow }
import ./judge { Judge }
import ./night { Detection, are_trusted }
import ./object { Object }
import ./seeds { Seeds, nearby }
import ./track

// The best come first.
pub fn candidates(judge: Judge, pool: [Detection]) -> List<Object> {
  proved require judge.night.has_all(pool), are_trusted(pool)
  claim judge.vouches_for(result)

  var seeds = Seeds(judge, pool)
  var found = flares(judge, pool, edit seeds)
  found += tracks(judge, pool, edit seeds)
  found.sort_by(candidate => -candidate.score)
  found
}

fn flares(judge: Judge, pool: [Detection], edit seeds: Seeds) -> List<Object> {
  proved require judge.night.has_all(pool), are_trusted(pool)
  claim judge.vouches_for(result)

  var found = List<Object>(), is_used = List.filled(judge.night.detections.size, false)
  for seed in pool {
    if is_used[seed.id] { continue }
    group = grow(judge, :still, Group.of([seed]), _ => true)
    if judge.assess(:still, group) is some(still) {
      found.push(still)
    } else if not is_burst(judge, group) {
      continue
    }

    seeds.record_source(group)
    for detection in group.detections { is_used[detection.id] = true }
  }

  found
}

// Many detections in too short a time are one source even if they're no flare, and growing it again
// from each would take far longer. A few may be chance.
fn is_burst(judge: Judge, group: Group) -> Bool {
  group.size() > track.min_detections and flare.is_brief(judge.night, group.detections)
}

// Grows a line from each pair of detections that makes a seed, and keeps those that are tracks.
fn tracks(judge: Judge, pool: [Detection], edit seeds: Seeds) -> List<Object> {
  proved require judge.night.has_all(pool), are_trusted(pool)
  claim judge.vouches_for(result)

  var found = List<Object>()
  for first in pool {
    for index in first.exposure + 1..judge.night.images.size {
      if index > seeds.latest_partner(first) { break }
      for second in nearby(judge, first, index) {
        seed = seeds.of_pair(judge, first, second) else continue
        group = grow(judge, :steady, seed, _ => true)
        seeds.record_line(group)
        moving = judge.assess(:steady, group) else continue
        seeds.record_source(group)
        found.push(moving)
      }
    }
  }

  found
}
