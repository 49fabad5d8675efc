import random
import ./night { Thousandths }
import ./scenes { Scene, names }
import ./settings { Settings }

fn Scene.candidates(self) -> List<Text> {
  night = @night()
  found = candidates(Judge(night, Settings {}, night.detections), night.detections)
  found
    .filter(candidate => not Settings {}.is_too_fast(candidate.fit()))
    .map(candidate => names(night, candidate.group().detections))
}

test "a flare and a track are each found once, the better first" {
  var scene = Scene(6)
  for exposure in 0..6 { scene.see("m", exposure, 40.0 * F64(exposure), 0.0) }
  for exposure in 2..5 { scene.see("f", exposure, 0.0, 100.0) }
  scene.see("s", 3, -200.0, 50.0)
  expect scene.candidates() == ["m0 m1 m2 m3 m4 m5", "f2 f3 f4"]
}

test "a track is found in any direction, up to the top speed" {
  var scene = Scene(3)
  angle = F64(each(0..8)) * 0.785
  speed = each(1.0, 299.9, 301.0)
  for exposure in 0..3 {
    scene.see(
      "m",
      exposure,
      speed * F64(exposure) * angle.cos(),
      speed * F64(exposure) * angle.sin(),
    )
  }

  expect scene.candidates().has("m0 m1 m2") == (speed < 300.0)
}

test "vague alerts make a track where the sky is empty enough" {
  var scene = Scene(5)
  for exposure in 0..5 { scene.see("m", exposure, 125.0 * F64(exposure), 0.0) }
  scene.set_errors(30.0)
  for edit exposure in scene.exposures {
    exposure.field.width = 0.5
    exposure.field.height = 0.5
  }

  expect scene.candidates().has("m0 m1 m2 m3 m4")
}

type Look = seen | missed | shallow

test "a track is found whenever its pattern of sightings meets the rules" {
  looks = List.filled_by(7, _ => each(Look.all))
  var scene = Scene(looks.size)
  for exposure, look in looks {
    if look == :seen { scene.see("m", exposure, 40.0 * F64(exposure), 0.0) }
    if look == :shallow { scene.exposures[exposure].limit = 17 }
  }

  seen = looks.count(look => look == :seen)
  is_track = seen >= 3 and looks.count(look => look == :missed) <= seen / 2
  whole = scene.alerts.map(alert => alert.name).join(" ")
  expect scene.candidates().has(whole) == is_track
}

test "a track is found though it's hidden in one gap and absent in the other" {
  var scene = Scene(5)
  for exposure in [0, 2, 4] { scene.see("m", exposure, 40.0 * F64(exposure), 0.0) }
  scene.see("bright", 1, 40.0, 0.0, 14)
  expect scene.candidates().has("m0 m2 m4")
}

test "a track is found though one gap has an exposure that's too shallow only for its faintest" {
  var scene = Scene(5)
  for exposure in [0, 2] { scene.see("m", exposure, 40.0 * F64(exposure), 0.0) }
  scene.see("m", 4, 160.0, 0.0, 18.3)
  scene.exposures[1].limit = 18.6
  expect scene.candidates().has("m0 m2 m4")
}

// A `hazy` exposure is empty, and is deep enough for the track only when it's bright.
type Glimpse = bright | faint | empty | hazy | hidden

test "in six exposures, any track that would be accepted is found, whatever its gaps hold" {
  set_time_limit(120s)
  glimpses = List.filled_by(6, _ => each(Glimpse.all))
  if glimpses.count(glimpse => glimpse is :bright | :faint) < track.min_detections { return }
  var scene = Scene(glimpses.size)
  for exposure, glimpse in glimpses {
    east = 40.0 * F64(exposure)
    match glimpse {
      :bright => scene.see("m", exposure, east, 0.0, 18)
      :faint => scene.see("m", exposure, east, 0.0, 18.3)
      :empty => {}
      :hazy => scene.exposures[exposure].limit = 18.6
      :hidden => scene.see("other", exposure, east, 0.0, 14)
    }
  }

  night = scene.night()
  whole = night.detections.filter(found => night.alerts[found.id].name.starts_with("m"))
  accepted = Judge(night, Settings {}, night.detections).assess(:steady, Group.of(whole))
  expect scene.candidates().has(names(night, whole)) == (accepted is not none)
}

// Each exposure has a band's number, and whether it shows the mover, which differs by band.
fn check_found_in_bands(looks: [(Int, Bool)]) {
  var scene = Scene(looks.size)
  for exposure, (band, is_seen) in looks {
    scene.exposures[exposure].band = "b{band}"
    if is_seen {
      scene.see("m", exposure, 40.0 * F64(exposure), 0.0, Thousandths.units(20_000 - 3000 * band))
    }
  }

  seen = looks.filter(((_, is_seen)) => is_seen)
  absences = looks.count(((band, is_seen)) => not is_seen and seen.has((band, true)))
  whole = scene.alerts.map(alert => alert.name).join(" ")
  expect scene.candidates().has(whole) == (seen.size >= 3 and 2 * absences <= seen.size)
}

test "in six exposures, any track that meets the rules is found, whatever their bands" {
  set_time_limit(120s)
  var looks = List<(Int, Bool)>(), bands = 0
  for _ in 0..6 {
    band = each(0..=bands)
    bands = max(bands, band + 1)
    looks.push((band, each(true, false)))
  }

  check_found_in_bands(looks)
}

test "in a longer night of several bands, a track that meets the rules is found" (seed: u32) {
  var rng = random.new(seed)
  bands = 2 + rng.below(9)
  chances = List.filled_by(bands, _ => [0.0, 0.5, 0.9][rng.below(3)])
  check_found_in_bands(List.filled_by(7 + rng.below(14), _ => {
    band = rng.below(bands)
    (band, rng.float() < chances[band])
  }))
}

test "a track in pairs of snaps, each pair in its own band, is found in a crowd" {
  var scene = Scene.in_snaps(3, 2, each(0s, 5s)), rng = random.new(1)
  scene.set_bands("u u g g r r")
  for exposure in 0..6 {
    scene.see("m", exposure, 36.0 * scene.hours(exposure), 0.0)
    for index in 0..300 {
      scene.see("n{index}-", exposure, 3000.0 * rng.float() - 1500.0, 3000.0 * rng.float() - 1500.0)
    }
  }

  expect scene.candidates().has("m0 m1 m2 m3 m4 m5")
}

// No exposure is an absence for any of these, and each is missed in a third of them. The asteroid
// passes over one of the still sources while that's dark, and there may be a gap of hours.
test "a faint asteroid of any speed is found whole, among faint sources that stay put" (seed: u32) {
  var rng = random.new(seed)
  count = 20 + rng.below(30)
  (interval, gap, crossing) = (1m * (2 + rng.below(8)), 1h * rng.below(3), rng.below(count))
  times = List.filled_by(count, index => interval * index + gap * (2 * index / count))
  var scene = Scene.at_times(times)
  slowest = 6.0 / scene.hours(count - 1)
  speed = slowest * (150.0 / slowest).pow(rng.float())
  for index in 0..count {
    east = speed * (scene.hours(index) - scene.hours(crossing))
    if index % 3 != 1 { scene.see("m", index, east, 0.0, 20.8) }
    if rng.below(3) > 0 and east.abs() > 2.0 { scene.see("f", index, 0.0, 0.0, 20.7) }
    if rng.below(3) > 0 { scene.see("g", index, 0.0, 40.0, 20.7) }
  }

  mover = scene.alerts.map(alert => alert.name).filter(name => name.starts_with("m"))
  expect scene.candidates().has(mover.join(" "))
}
