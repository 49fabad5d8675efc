import vectors { vec2 }
import ./band { Color }
import ./night { Magnitude }
import ./scenes { Scene, whole_group }

fn Scene.track(self) -> Track? {
  night = @night()
  Track.of(night, whole_group(night), Settings {})
}

fn seen_in(count: Size, exposures: [Size], speed: F64 = 30.0) -> Scene {
  var scene = Scene(count)
  for exposure in exposures { scene.see("a", exposure, speed * F64(exposure), 0.0) }
  scene
}

test "three detections in a line are a track, and two aren't" {
  track = try seen_in(3, [0, 1, 2]).track()
  expect (track.fit.velocity() - vec2(30.0, 0.0)).length() < 0.001
  expect seen_in(2, [0, 1]).track() is none
}

test "three detections at two times aren't a track" {
  var scene = seen_in(3, [0, 1])
  scene.exposures[2].time = scene.exposures[1].time
  scene.see("a", 2, 30.0, 0.0)
  expect scene.track() is none
}

test "a bend, a change of pace or a jump in brightness isn't a track" {
  var scene = seen_in(3, [0, 1])
  (east, north, magnitude) = each((60.0, 3.0, Magnitude(18)), (63.0, 0.0, 18), (60.0, 0.0, 16))
  scene.see("a", 2, east, north, magnitude)
  expect scene.track() is none
}

test "a long track may bend as parallax would bend it, and no more, however sharp it is" {
  // Over these 8 hours, a swing of 3 arcseconds puts the middle 1.5 off the line of the ends.
  (north, is_track) = each((5.9, true), (6.1, false))
  var scene = Scene(9)
  scene.see("a", 0, 0.0, 0.0)
  scene.see("a", 4, 120.0, north)
  scene.see("a", 8, 240.0, 0.0)
  for exposure in [1, 2, 3, 5, 6, 7] { scene.point_away(exposure) }
  scene.set_errors(0.01)
  expect (scene.track() is not none) == is_track
}

test "a bend is smooth, so it doesn't excuse one detection that's off by itself" {
  (north, is_track) = each((0.03, true), (0.2, false))
  var scene = seen_in(9, [0, 1, 2, 3, 5, 6, 7, 8])
  scene.see("a", 4, 120.0, north)
  scene.set_errors(0.01)
  expect (scene.track() is not none) == is_track
}

test "a track's brightness may vary by 4 standard deviations of its errors and its tumbling" {
  // With an error of 0.05, the odd one may be 1.02 from the mean, and so 1.53 from the others.
  (magnitude, error, is_track) = each(
    (Magnitude(19.52), 0.05, true),
    (Magnitude(19.54), 0.05, false),
    (Magnitude(15), 1.0, true),
  )
  var scene = seen_in(3, [0, 1])
  scene.see("a", 2, 60.0, 0.0, magnitude)
  scene.alerts[2].magnitude_error = error
  expect (scene.track() is not none) == is_track
}

test "a track's motion has to be 5 standard deviations from none" {
  // Three hourly positions, each good to 0.2, give a speed that's good to 0.1414.
  expect seen_in(3, [0, 1, 2], 0.70).track() is none
  expect seen_in(3, [0, 1, 2], 0.71).track() is not none
}

test "a track has to move" {
  expect seen_in(3, [0, 1, 2], each(0.0, 0.6)).track() is none
  expect seen_in(3, [0, 1, 2], 0.8).track() is not none
}

test "a track survives one absence for every two detections" {
  expect (try seen_in(4, [0, 1, 3]).track()).absences == [2]
  expect seen_in(5, [0, 1, 3]).track() is none
  expect (try seen_in(6, [0, 1, 3, 4]).track()).absences == [2, 5]
}

test "exposures that were shallow or pointed elsewhere don't count against a track" {
  var scene = seen_in(5, [0, 1, 3])
  scene.exposures[2].limit = 18.4
  scene.point_away(4)
  track = try scene.track()
  expect track.absences.is_empty() and track.blends.is_empty()
}

test "an object that has left the field isn't absent" {
  var scene = Scene(9)
  for exposure in 0..3 {
    scene.see("a", exposure, 1550.0 + 100.0 * F64(exposure), 0.0)
  }

  expect (try scene.track()).absences.is_empty()
}

test "an exposure has to be deep enough for the track at its faintest" {
  var scene = seen_in(4, [0, 1])
  scene.see("a", 2, 60.0, 0.0, 18.6)
  scene.exposures[3].limit = 19
  expect (try scene.track()).absences.is_empty()
}

test "another object's light at the spot is a blend, and not an absence" {
  var scene = seen_in(4, [0, 1, 3])
  scene.see("b", 2, 60.0, 0.0, 14)
  night = scene.night()
  track = try Track.of(night, whole_group(night).without(seen => seen.exposure == 2), Settings {})
  expect track.absences.is_empty() and track.blends == [2]
}

// A line through exposures in these bands. It's seen in the first ones, at these magnitudes.
fn seen_through(bands: Str, magnitudes: [Magnitude]) -> Scene {
  var scene = Scene(bands.words().count())
  scene.set_bands(bands)
  for exposure, magnitude in magnitudes {
    scene.see("a", exposure, 30.0 * F64(exposure), 0.0, magnitude)
  }

  scene
}

test "a track's brightness has to be steady only among comparable bands" {
  expect seen_through("u g r", [20, 12, 16]).track() is not none
  expect seen_through("u g u", [20, 12, 16]).track() is none
  var scene = seen_through("u g r", [20, 12, 16])
  scene.colors = Map.of_pairs([("u", 4), ("r", 0)])
  expect scene.track() is not none
  scene.colors[each("g", "u")] = 0
  expect scene.track() is none
}

test "an exposure is an absence only beyond the faintest comparable detection, converted" {
  // In i, the detections in g and r come to 18.2 and 17.8. The one in z is unrelated.
  var scene = seen_through("g r z i u", [19, 18, 20.9])
  scene.colors = Map.of_pairs([("g", 0.6), ("r", 0), ("i", -0.2)])
  scene.exposures[3].limit = 18.7
  expect (try scene.track()).absences == [3]
  scene.exposures[3].limit = 18.699
  expect (try scene.track()).absences.is_empty()
}

test "a magnitude may convert to one that no exposure could have" {
  (magnitude, color, absences) = each((Magnitude(-30), Color(10), 1), (40, -10, 0))
  var scene = seen_through("r r r u", [magnitude; 3])
  scene.colors = Map.of_pairs([("r", color), ("u", -color)])
  expect (try scene.track()).absences.size == absences
}

// A mover in exposures at these times, and an empty one at the end that's too shallow to count.
fn seen_at(times: [Duration], speed: F64 = 10.0) -> Scene {
  var scene = Scene.at_times(times + [1h * times.size])
  scene.exposures[times.size].limit = 17
  for exposure in 0..times.size { scene.see("a", exposure, speed * scene.hours(exposure), 0.0) }

  scene
}

test "in two visits, a track can have no absence, and no detection that's too faint for one" {
  var scene = seen_at([0s, 17s, 30m, 30m + 17s])
  (limit, later_limit, is_track) = each(
    (Magnitude(18.5), Magnitude(18.499), true),
    (Magnitude(18.499), Magnitude(18.499), false),
    (Magnitude(18.5), Magnitude(18.5), false),
  )
  scene.exposures[each(0..4)].limit = limit
  scene.exposures[4].limit = later_limit
  expect (scene.track() is not none) == is_track
}

test "two visits each last under two minutes, are five apart, and show no motion by themselves" {
  (first, gap, second, speed, is_two_visits) = each(
    (119s, 5m, 119s, 20.0, true),
    (0s, 5m, 1s, 20.0, true),
    (120s, 5m, 119s, 20.0, false),
    (119s, 5m, 120s, 20.0, false),
    (119s, 299s, 119s, 20.0, false),
    (60s, 5m, 1s, 84.0, true),
    (60s, 5m, 1s, 85.0, false),
    (1s, 5m, 60s, 85.0, false),
    (60s, 5m, 60s, 59.0, true),
    (60s, 5m, 60s, 61.0, false),
  )
  var scene = seen_at([0s, first, first + gap, first + gap + second], speed)
  scene.exposures[4].limit = 21
  expect (scene.track() is none) == is_two_visits
}
