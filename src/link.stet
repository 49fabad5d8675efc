// Divides a night's detections into flares, tracks and singles.
import ./catalog { Catalog }
import ./contest
import ./judge { Judge }
import ./night { Detection, Night }
import ./object { Object }
import ./search
import ./settings { Settings }

pub data Linking { objects: List<Object>, singles: List<Detection> }

// How many times a detection is listed, in an object or as a single.
pub spec fn Linking.count(self, id: Int) -> Int {
  @objects.sum(object => count_in(object.group().detections, id)) + count_in(@singles, id)
}

pub spec fn count_in(detections: [Detection], id: Int) -> Int {
  detections.count(detection => detection.id == id)
}

// Whether it lists each of the night's detections once, and nothing else.
pub spec fn Linking.divides(self, night: Night) -> Bool {
  night.has_all(@singles)
    and every object in @objects { night.has_all(object.group().detections) }
    and every id in 0..night.detections.size { @count(id) == 1 }
}

pub fn link(night: Night, settings: Settings) -> Linking {
  // No detection is in two objects.
  claim every j in 0..result.objects.size {
    every i in 0..j {
      every detection in result.objects[i].group().detections {
        not result.objects[j].has(detection.id)
      }
    }
  }

  // The singles are just those that are in none.
  claim identical(
    result.singles,
    night.detections.filter(
      detection => not result.objects.any(object => object.has(detection.id))
    ),
  )

  claim result.divides(night)

  // Every object keeps its rules, for this very night and these settings.
  claim every object in result.objects { object.is_true_to(night, settings.margin) }

  // No track's fitted speed is over the limit.
  claim every object in result.objects {
    if object.explanation is :track(found) {
      not (found.fit.velocity().length() > settings.max_speed)
    }
  }

  // A mover that's over the top speed competes as any track does, or its detections would be taken
  // for a string of flares. It's only left out here, once all is settled, so they end up as
  // singles.
  reported = compete(night, settings).without(object => settings.is_too_fast(object.fit()))
  singles = reported.unlinked(night.detections)
  linking = Linking { objects: reported.objects.values(), singles }
  prove every id in 0..night.detections.size { linking.count(id) == 1 } by {
    counted_once_in_objects(night, linking.objects, id)
    counted_once(linking.singles, id)
  }

  linking
}

// Finds the candidates, and returns those that win their detections.
fn compete(night: Night, settings: Settings) -> Catalog {
  claim every object in result.objects.values() { object.is_true_to(night, settings.margin) }

  var catalog = Catalog(), pool = trusted(night.detections)
  loop {
    judge = Judge(night, settings, pool)
    contest.settle(judge, edit catalog, search.candidates(judge, pool))
    rest = trusted(catalog.unlinked(night.detections))

    // Most of a busy night's alerts belong to plain objects. With those set aside, a coincidence
    // among the rest is far less likely, so a short flare or track can stand out on a second look.
    if rest.is_empty() or rest.size > pool.size / 2 { return catalog }
    pool = rest
  }
}

// Doubtful detections are in no pool, so they join nothing and don't make a field seem crowded.
fn trusted(detections: [Detection]) -> List<Detection> {
  detections.filter(detection => not detection.is_doubtful)
}

pub proof fn doubtful_is_single(night: Night, linking: Linking, id: Size) {
  require linking.divides(night), id < night.alerts.size, night.alerts[id].is_doubtful
  claim count_in(linking.singles, id) == 1

  counted_once_in_objects(night, linking.objects, id)
}

proof fn counted_once(detections: [Detection], id: Int) {
  require every j in 0..detections.size {
    every i in 0..j { detections[i].id != detections[j].id }
  }

  claim count_in(detections, id)
    == if detections.any(detection => detection.id == id) { 1 } else { 0 }
}

proof fn counted_once_in_objects(night: Night, objects: [Object], id: Int) {
  require every object in objects { night.has_all(object.group().detections) }
  require every j in 0..objects.size {
    every i in 0..j { not (objects[i].has(id) and objects[j].has(id)) }
  }

  claim objects.sum(object => count_in(object.group().detections, id))
    == if objects.any(object => object.has(id)) { 1 } else { 0 }

  if objects.last() is some(last) {
    counted_once_in_objects(night, objects[..objects.size - 1], id)
    counted_once(last.group().detections, id)
  }
}
