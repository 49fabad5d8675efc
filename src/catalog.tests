import ./group { Group }
import ./judge { Judge }
import ./scenes { Scene, names }
import ./settings { Settings }

type Start = Int where 0 <= it <= 6

test "a new object displaces just those that it overlaps" (starts: List<Start>) {
  var scene = Scene(8)
  for exposure in 0..8 { scene.see("a", exposure, 0.0, 0.0) }
  night = scene.night()
  judge = Judge(night, Settings {}, night.detections)

  var catalog = Catalog(), model = List<Start>()
  for start in starts {
    catalog.add(try judge.assess(:still, Group.of(night.detections[start..start + 2])))
    model.retain(other => (other - start).abs() > 1)
    model.push(start)
  }

  expect catalog.objects.map((_, object) => names(night, object.group().detections)).sorted()
    == model.map(start => "a{start} a{start + 1}").sorted()
  expect catalog.unlinked(night.detections)
    == night.detections.filter(found => not model.any(start => start <= found.id <= start + 1))
}
