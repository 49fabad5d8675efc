// Divides a night's detections into flares, tracks and singles.
import ./catalog { Catalog }
import ./contest
import ./night { Detection, Night }
import ./object { Judge, Object, Settings }
import ./search

pub data Linking { objects: List<Object>, singles: List<Detection> }

pub fn link(night: Night, settings: Settings) -> Linking {
  // No detection is in two objects.
  claim every j in 0..result.objects.size {
    every i in 0..j {
      every detection in result.objects[i].group().detections {
        not result.objects[j].has(detection.id)
      }
    }
  }

  // The singles are just those that are in none.
  claim identical(
    result.singles,
    night.detections.filter(
      detection => not result.objects.any(object => object.has(detection.id))
    ),
  )

  // Every object keeps its rules, for this very night and these settings.
  claim every object in result.objects { object.is_true_to(night, settings) }

  var catalog = Catalog(), pool = night.detections
  loop {
    judge = Judge(night, settings, pool)
    contest.settle(judge, edit catalog, search.candidates(judge, pool))
    singles = catalog.unlinked(night.detections)

    // Most of a busy night's alerts belong to plain objects. With those set aside, a coincidence
    // among the rest is far less likely, so a short flare or track can stand out on a second look.
    if singles.is_empty() or singles.size > pool.size / 2 {
      return Linking { objects: catalog.objects.values(), singles }
    }

    pool = singles
  }
}
