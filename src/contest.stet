// Settles which objects get the detections that several want, as they do at a crossing.
import ./catalog { Catalog }
import ./evidence { near }
import ./growth { grow }
import ./judge { Judge }
import ./night { Detection }
import ./object { Object }

// A change has to raise the total score by more than rounding could, so the changes come to an end.
const least_gain = 0.001

// Offers each candidate, and then each small change to what was accepted, until none helps.
pub fn settle(judge: Judge, edit catalog: Catalog, candidates: [Object]) {
  proved require judge.vouches_for(candidates), judge.vouches_for(catalog.objects.values())
  claim judge.vouches_for(catalog.objects.values())

  loop {
    var is_changed = false
    for candidate in candidates {
      if offer(judge, edit catalog, candidate) { is_changed = true }
    }

    for accepted in catalog.objects.values() {
      // What was accepted from an earlier pool is settled.
      if not judge.is_in_pool(accepted.group().detections[0]) { continue }
      for variant in variants(judge, accepted) {
        if offer(judge, edit catalog, variant) { is_changed = true }
      }
    }

    if not is_changed { return }
  }
}

// Either the candidate takes what it wants and its rivals make do, or the other way around.
// Returns false, and changes nothing, if neither raises the catalog's total score.
fn offer(judge: Judge, edit catalog: Catalog, candidate: Object) -> Bool {
  proved require judge.vouches_for([candidate]), judge.vouches_for(catalog.objects.values())
  claim judge.vouches_for(catalog.objects.values())

  var rivals = List<Int>()
  for detection in candidate.group().detections {
    if catalog.owner(detection) is some(rival) { rivals.push_unique(rival) }
  }

  takeover = take_over(judge, catalog, candidate, rivals)
  takeover_gain =
    takeover.sum(object => object.score) - rivals.sum(rival => catalog.objects[rival].score)
  retreat = rebuild(judge, candidate, detection => catalog.owner(detection) is none)
  if retreat is some(object) and object.score > max(takeover_gain, least_gain) {
    catalog.add(object)
  } else if takeover_gain > least_gain {
    for object in takeover { catalog.add(object) }
  } else {
    return false
  }

  true
}

// The candidate, and what's left of each rival. A rival may pick up what another has given up.
fn take_over(judge: Judge, catalog: Catalog, candidate: Object, rivals: [Int]) -> List<Object> {
  proved require judge.vouches_for([candidate]), judge.vouches_for(catalog.objects.values())
  claim judge.vouches_for(result)

  var objects: List<Object> = [candidate]
  for rival in rivals {
    rebuilt = rebuild(judge, catalog.objects[rival], detection => {
      if catalog.owner(detection) is some(owner) and not rivals.has(owner) { return false }
      not objects.any(object => object.group().has(detection))
    })

    if rebuilt is some(object) { objects.push(object) }
  }

  objects
}

fn rebuild(judge: Judge, object: Object, is_free: fn(Detection) -> Bool) -> Object? {
  proved require judge.vouches_for([object])
  claim if result is some(rebuilt) { judge.vouches_for([rebuilt]) }

  remains = object.group().without(detection => not is_free(detection))
  judge.assess(object.motion(), grow(judge, object.motion(), remains, is_free))
}

// The objects that differ from this one in a single exposure.
fn variants(judge: Judge, object: Object) -> List<Object> {
  proved require judge.vouches_for([object])
  claim judge.vouches_for(result)

  group = object.group()
  var found = List<Object>()
  for member in group.detections {
    rest = group.without(other => other.id == member.id)

    // Giving up a detection to another object is that object's variant, and needn't be offered
    // here.
    if judge.assess(object.motion(), rest) is some(shorter) and shorter.score > object.score {
      found.push(shorter)
    }
  }

  for index, image in judge.night.images {
    proof night.image_is_from_night(judge.night, index)
    spot = object.fit().spot(image.hours, group.detections[0].magnitude)
    for detection in near(image, spot) {
      if group.has(detection) or not judge.is_in_pool(detection) or not spot.matches(detection) {
        continue
      }

      var changed = copy group
      changed.put(detection)
      if judge.assess(object.motion(), changed) is some(variant) { found.push(variant) }
    }
  }

  found
}
