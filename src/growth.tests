import ./scenes { Scene, named, names }
import ./settings { Settings }

fn Scene.grown(self, motion: Motion, seeds: [Str], taken: [Str] = []) -> Text {
  night = @night()
  group = Group.of(seeds.map(seed => named(night, seed)))
  judge = Judge(night, Settings {}, night.detections)
  grown = grow(judge, motion, group, found => not taken.has(night.alerts[found.id].name))
  names(night, grown.detections)
}

fn line_of_five(speed: F64) -> Scene {
  var scene = Scene(5)
  for exposure in 0..5 { scene.see("a", exposure, speed * F64(exposure), 0.0) }
  scene
}

test "a group grows backward, inward and forward" {
  expect line_of_five(30.0).grown(:steady, ["a1", "a3"]) == "a0 a1 a2 a3 a4"
  expect line_of_five(0.0).grown(:still, ["a2"]) == "a0 a1 a2 a3 a4"
}

test "a growing group leaves a detection that's taken" {
  expect line_of_five(30.0).grown(:steady, ["a0", "a1"], taken: ["a3"]) == "a0 a1 a2 a4"
}

test "of two matches a group takes the closer, unless the brightness is wrong" {
  var scene = line_of_five(30.0)
  scene.see("b", 2, 60.0, 0.5)
  expect scene.grown(:steady, ["a0", "a1"]) == "a0 a1 a2 a3 a4"
  scene.alerts[2].magnitude = 17.3
  expect scene.grown(:steady, ["a0", "a1"]) == "a0 a1 b2 a3 a4"
}

test "a member that the others show to be wrong is dropped" {
  var scene = line_of_five(30.0)
  if each(true, false) {
    scene.alerts[2].magnitude = 16
  } else {
    scene.alerts[2].place = scenes.place(60.0, 2.0)
  }

  expect scene.grown(:steady, ["a0", "a1", "a2", "a3"]) == "a0 a1 a3 a4"
}

test "a group that bends more than parallax could is cut down to what fits" {
  var scene = Scene(9)
  for exposure in 0..9 {
    swung = 14.0 * (15.041 * F64(exposure - 4)).to_radians().cos()
    scene.see("a", exposure, 30.0 * F64(exposure), swung)
  }

  scene.set_errors(0.01)
  night = scene.night()
  kept = without_outliers(:steady, Group.of(night.detections)).detections
  expect kept.size < 9 and kept.all(seen => Fit.of(:steady, kept).passes_through(seen))
}

test "a group of too few detections to fit isn't grown" {
  expect line_of_five(30.0).grown(:steady, ["a1"]) == "a1"
  expect line_of_five(0.0).grown(:still, []) == ""
}

test "a doubtful alert on a pair's line is no absence, and doesn't keep later ones from counting" {
  var scene = Scene(6)
  for exposure in 0..3 { scene.see("a", exposure, 30.0 * F64(exposure), 0.0) }
  (is_doubtful, count, is_refuted) = each((false, 6, false), (true, 5, false), (true, 6, true))
  scene.alerts[2].is_doubtful = is_doubtful
  scene.exposures.truncate(count)
  night = scene.night()
  judge = Judge(night, Settings {}, night.detections.filter(found => not found.is_doubtful))
  expect is_refuted_at_once(judge, Group.of(night.detections[..2])) == is_refuted
}
