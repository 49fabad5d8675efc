// Divides a night's detections into flares, tracks and singles.
import ./catalog { Catalog }
import ./contest
import ./night { Detection, Night }
import ./object { Judge, Object, Settings }
import ./search

pub data Linking { objects: List<Object>, singles: List<Detection> }

pub fn link(night: Night, settings: Settings) -> Linking {
  // No detection is in two objects.
  claim every j in 0..result.objects.size {
    every i in 0..j {
      every detection in result.objects[i].group().detections {
        not result.objects[j].has(detection.id)
      }
    }
  }

  // The singles are just those that are in none.
  claim identical(
    result.singles,
    night.detections.filter(
      detection => not result.objects.any(object => object.has(detection.id))
    ),
  )

  judge = Judge(night, settings, night.detections)
  var catalog = Catalog()
  contest.settle(judge, edit catalog, search.candidates(judge, night.detections))
  Linking { objects: catalog.objects.values(), singles: catalog.unlinked(night.detections) }
}
