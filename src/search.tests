import ./object { Settings }
import ./scenes { Scene, names }

fn Scene.candidates(self) -> List<Text> {
  night = @night()
  found = candidates(Judge(night, Settings {}, night.detections), night.detections)
  found.map(candidate => names(night, candidate.group().detections))
}

test "a flare and a track are each found once, the better first" {
  var scene = Scene(6)
  for exposure in 0..6 { scene.see("m", exposure, 40.0 * F64(exposure), 0.0) }
  for exposure in 2..5 { scene.see("f", exposure, 0.0, 100.0) }
  scene.see("s", 3, -200.0, 50.0)
  expect scene.candidates() == ["m0 m1 m2 m3 m4 m5", "f2 f3 f4"]
}

test "a track is found in any direction, up to the top speed" {
  var scene = Scene(3)
  angle = F64(each(0..8)) * 0.785
  speed = each(1.0, 299.9, 301.0)
  for exposure in 0..3 {
    scene.see(
      "m",
      exposure,
      speed * F64(exposure) * angle.cos(),
      speed * F64(exposure) * angle.sin(),
    )
  }

  expect scene.candidates().has("m0 m1 m2") == (speed < 300.0)
}

test "vague alerts make a track where the sky is empty enough" {
  var scene = Scene(5)
  for exposure in 0..5 { scene.see("m", exposure, 125.0 * F64(exposure), 0.0) }
  for edit alert in scene.alerts { alert.error = 30.0 }
  for edit exposure in scene.exposures {
    exposure.field.width = 0.5
    exposure.field.height = 0.5
  }

  expect scene.candidates().has("m0 m1 m2 m3 m4")
}

type Look = seen | missed | shallow

test "a track is found whenever its pattern of sightings meets the rules" {
  looks = List.filled_by(7, _ => each(Look.all))
  var scene = Scene(looks.size)
  for exposure, look in looks {
    if look == :seen { scene.see("m", exposure, 40.0 * F64(exposure), 0.0) }
    if look == :shallow { scene.exposures[exposure].limit = 17 }
  }

  seen = looks.count(look => look == :seen)
  is_track = seen >= 3 and looks.count(look => look == :missed) <= seen / 2
  whole = scene.alerts.map(alert => alert.name).join(" ")
  expect scene.candidates().has(whole) == is_track
}

test "a track is found though it's hidden in one gap and absent in the other" {
  var scene = Scene(5)
  for exposure in [0, 2, 4] { scene.see("m", exposure, 40.0 * F64(exposure), 0.0) }
  scene.see("bright", 1, 40.0, 0.0, 14)
  expect scene.candidates().has("m0 m2 m4")
}

test "a track is found though one gap has an exposure that's too shallow only for its faintest" {
  var scene = Scene(5)
  for exposure in [0, 2] { scene.see("m", exposure, 40.0 * F64(exposure), 0.0) }
  scene.see("m", 4, 160.0, 0.0, 18.3)
  scene.exposures[1].limit = 18.6
  expect scene.candidates().has("m0 m2 m4")
}

// A `hazy` exposure is empty, and is deep enough for the track only when it's bright.
type Glimpse = bright | faint | empty | hazy | hidden

test "in six exposures, any track that would be accepted is found, whatever its gaps hold" {
  set_time_limit(120s)
  glimpses = List.filled_by(6, _ => each(Glimpse.all))
  if glimpses.count(glimpse => glimpse is :bright | :faint) < track.min_detections { return }
  var scene = Scene(glimpses.size)
  for exposure, glimpse in glimpses {
    east = 40.0 * F64(exposure)
    match glimpse {
      :bright => scene.see("m", exposure, east, 0.0, 18)
      :faint => scene.see("m", exposure, east, 0.0, 18.3)
      :empty => {}
      :hazy => scene.exposures[exposure].limit = 18.6
      :hidden => scene.see("other", exposure, east, 0.0, 14)
    }
  }

  night = scene.night()
  whole = night.detections.filter(found => night.alerts[found.id].name.starts_with("m"))
  accepted = Judge(night, Settings {}, night.detections).assess(:steady, Group.of(whole))
  expect scene.candidates().has(names(night, whole)) == (accepted is not none)
}
