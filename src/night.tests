import ./scenes { Scene, named }

test "exposures are put in time order, and alerts follow them" {
  var scene = Scene(3)
  scene.see("b", 2, 0.0, 0.0)
  scene.see("a", 2, 30.0, 0.0)
  scene.see("c", 1, 0.0, 0.0)
  scene.exposures.reverse()

  night = scene.night()
  expect night.images.map(image => image.exposure.name) == ["e0", "e1", "e2"]
  expect night.alerts.map(alert => alert.name) == ["c1", "a2", "b2"]
  expect night.images[2].detections == [named(night, "b2"), named(night, "a2")]
  expect named(night, "a2").hours - named(night, "c1").hours == 1.0
}

test "each alert keeps its own measurements, and an image knows its largest error" {
  var scene = Scene(2)
  scene.see("a", 1, 30.0, 0.0, 19)
  scene.see("b", 1, 0.0, 0.0)
  scene.alerts[0].error = 0.7
  scene.alerts[0].magnitude_error = 0.3

  night = scene.night()
  a = named(night, "a1")
  expect (a.exposure, a.error, a.magnitude, a.magnitude_error) == (1, 0.7, 19, 0.3)
  expect night.images.map(image => image.largest_error) == [0.0, 0.7]
}

test "a night may be empty" { expect Scene(each(0, 2)).night().detections.is_empty() }

test "ids can't repeat" {
  var scene = Scene(2)
  scene.see("a", 0, 0.0, 0.0)
  expect Night(scene.exposures + scene.exposures, []) fails :repeated_exposure("e0")
  expect Night(scene.exposures, scene.alerts + scene.alerts) fails :repeated_alert("a0")
}

test "an alert has to come from a listed exposure" {
  var scene = Scene(2)
  scene.see("a", 2, 0.0, 0.0)
  expect Night(scene.exposures, scene.alerts) fails :unknown_exposure(_)
}

test "an alert has to lie in its exposure, give or take its error" {
  var scene = Scene(1)
  scene.see("a", 0, 1800.5, 0.0)
  expect scene.night().detections.size == 1

  scene.see("b", 0, 1802.0, 0.0)
  expect Night(scene.exposures, scene.alerts) fails :outside_exposure(Alert { name: "b0", .. })
}

test "alerts have to come from one small patch" {
  var scene = Scene(1)
  scene.exposures[0].field.width = 40.0
  scene.see("a", 0, -11.0 * 3600.0, 0.0)
  scene.see("b", 0, 11.0 * 3600.0, 0.0)
  expect Night(scene.exposures, scene.alerts) fails :outside_patch(_)
}
