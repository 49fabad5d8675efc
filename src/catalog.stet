// The objects that have been accepted so far. No two share a detection.
import ./night { Detection }
import ./object { Object }

// Objects are kept by number, and `owners` gives that number for each of their detections' ids.
pub type Catalog { pub readonly objects: Map<Int, Object>, owners: Map<Int, Int>, next_number: Int }
  claim every number, object in @objects {
    number < @next_number
      and every detection in object.group().detections { @owners.get(detection.id) == number }
  }
  claim every id, number in @owners { @objects.get(number) is some(object) and object.has(id) }

pub fn Catalog.new() -> Catalog { Catalog { objects: Map(), owners: Map(), next_number: 0 } }

pub fn Catalog.owner(self, detection: Detection) -> Int? { @owners.get(detection.id) }

// Accepts an object, in place of any that it shares a detection with.
pub fn Catalog.add(edit self, object: Object) {
  claim every number, kept in @objects {
    identical(kept, object) or identical((old @objects).get(number), some(kept))
  }

  detections = object.group().detections
  for at, detection in detections {
    invariant every done in detections[..at] { not @owners.has(done.id) }
    invariant every number, kept in @objects { identical((old @objects).get(number), some(kept)) }

    if @owner(detection) is some(rival) { @remove(rival) }
  }

  number = @next_number
  @next_number += 1
  set_owner(edit @owners, detections, number)
  @objects[number] = object
}

pub fn Catalog.without(self, should_drop: fn(Object) -> Bool) -> Catalog {
  claim every _, kept in result.objects {
    not should_drop(kept) and any _, object in @objects { identical(object, kept) }
  }

  var rest = Catalog()
  for object in @objects.values() {
    if not should_drop(object) { rest.add(object) }
  }

  rest
}

fn Catalog.remove(edit self, number: Int) {
  claim every id: Int {
    @owners.get(id) == if (old @owners).get(id) == number { none } else { (old @owners).get(id) }
  }

  claim every other, kept in @objects { identical((old @objects).get(other), some(kept)) }

  object = @objects.swap_remove(number) else panic("every owner is in the catalog")
  set_owner(edit @owners, object.group().detections, none)
}

fn set_owner(edit owners: Map<Int, Int>, detections: [Detection], owner: Int?) {
  claim every id: Int {
    owners.get(id)
      == if detections.any(given => given.id == id) { owner } else { (old owners).get(id) }
  }

  for at, detection in detections {
    invariant every id: Int {
      owners.get(id)
        == if detections[..at].any(done => done.id == id) { owner } else { (old owners).get(id) }
    }

    if owner is some(number) {
      owners[detection.id] = number
    } else {
      _ = owners.swap_remove(detection.id)
    }
  }
}

// The detections that no object has.
pub fn Catalog.unlinked(self, detections: [Detection]) -> List<Detection> {
  claim identical(
    result,
    detections.filter(detection => not @objects.any((_, object) => object.has(detection.id))),
  )

  detections.filter(detection => not @owners.has(detection.id))
}
