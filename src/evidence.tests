import ./night { Magnitude, Night }
import ./scenes { Scene }

fn spot_at(night: Night, east: F64, north: F64, magnitude: Magnitude = 18) -> Spot {
  position = night.plane.project(scenes.place(east, north)) else panic("it's in the patch")
  Spot { position, error: 0.2, magnitude }
}

fn night_with_one_alert() -> Night {
  var scene = Scene(1)
  scene.see("a", 0, 0.0, 0.0)
  scene.night()
}

test "an empty spot is an absence, and one with any alert isn't" {
  night = night_with_one_alert()
  expect is_absence(night.images[0], spot_at(night, 1.2, 0.0), 0.5)
  expect not is_absence(night.images[0], spot_at(night, 1.1, 0.0, each(12, 18, 20)), 0.5)
}

test "the exposure has to reach the margin beyond the object" {
  night = night_with_one_alert()
  expect is_absence(night.images[0], spot_at(night, 50.0, 0.0, 20.5), 0.5)
  expect not is_absence(night.images[0], spot_at(night, 50.0, 0.0, 20.501), 0.5)
  expect is_absence(night.images[0], spot_at(night, 50.0, 0.0, 21), 0)
}

test "a spot outside the field, or that may be, is no absence" {
  night = night_with_one_alert()
  expect is_absence(night.images[0], spot_at(night, 1799.0, 0.0), 0.5)
  expect not is_absence(night.images[0], spot_at(night, each(1799.5, 1801.0), 0.0), 0.5)
}

test "the search by strips finds what a look at every alert finds" (alerts: List<(i8, i8, u8)>) {
  var scene = Scene(1)
  scene.see("far", 0, 0.0, 1000.0)
  for index, (east, north, error) in alerts {
    scene.see("a{index}-", 0, F64(east) / 8.0, F64(north) / 8.0)
    scene.alerts[index + 1].error = 0.01 + F64(error) / 100.0
  }

  night = scene.night()
  image = night.images[0]
  for east in -20..=20 {
    spot = spot_at(night, F64(east), 0.0)
    matches = image.detections.filter(found => spot.matches(found))
    expect near(image, spot).filter(found => spot.matches(found)) == matches
    expect is_absence(image, spot, 0.5) == matches.is_empty()
  }
}

test "a spot that could be anywhere is near every alert, and is no absence" {
  night = night_with_one_alert()
  spot = Spot { ..spot_at(night, 50.0, 0.0), error: each(1e8, 1e9, 1e200, F64.infinity()) }
  expect near(night.images[0], spot) == night.detections
  expect not is_absence(night.images[0], spot, 0.5)
}

test "a vague alert far along the strip still rules out an absence" {
  var scene = Scene(1)
  for index in 0..20 { scene.see("a{index}-", 0, 10.0 * F64(index - 10), 500.0) }
  scene.see("vague", 0, each(-119.0, 119.0), 0.0)
  scene.alerts[20].error = 30.0
  night = scene.night()
  expect not is_absence(night.images[0], spot_at(night, 0.0, 0.0), 0.5)
  expect is_absence(night.images[0], spot_at(night, 0.0, 20.0), 0.5)
}
