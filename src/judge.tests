import random
import ./night { Magnitude }
import ./scenes { Scene }

// The score of the alerts from the source "a", among all of the scene's.
fn Scene.score(self, motion: Motion) -> F64? {
  night = @night()
  members = night.detections.filter(found => night.alerts[found.id].name.starts_with("a"))
  (try Judge(night, Settings {}, night.detections).assess(motion, Group.of(members))).score
}

fn three_in_a_line(count: Size, speed: F64, last_north: F64 = 0.0, last: Magnitude = 18) -> Scene {
  var scene = Scene(count)
  scene.see("a", 0, 0.0, 0.0)
  scene.see("a", 1, speed, 0.0)
  scene.see("a", 2, 2.0 * speed, last_north, last)
  scene
}

test "a pair's score comes from the number of chance pairs" {
  var scene = Scene(2)
  for exposure in 0..2 { scene.see("a", exposure, 0.0, 0.0) }

  // Either alert could start it, and the next exposure has one in a square degree. Each has a
  // variance of 0.04. The last factor is for a flare's brightness.
  chance = 2.0 * tau * 0.08 / (3600.0 * 3600.0) * 2.0
  expect (try scene.score(:still)).is_near(-chance.ln(), 0.0001)
}

test "a better fit in position or in brightness scores higher" {
  (motion, speed) = each((Motion.still, 0.0), (Motion.steady, 30.0))
  best = try three_in_a_line(3, speed).score(motion)
  expect try three_in_a_line(3, speed, last_north: 0.5).score(motion) < best
  expect try three_in_a_line(3, speed, last: 18.5).score(motion) < best
}

test "sharper positions make a straight track likelier, and a bend makes it less likely" {
  var scene = Scene(9)
  for exposure in [0, 4, 8] { scene.see("a", exposure, 30.0 * F64(exposure), 0.0) }
  for exposure in [1, 2, 3, 5, 6, 7] { scene.point_away(exposure) }
  vague = try scene.score(:steady)
  scene.set_errors(0.01)
  sharp = try scene.score(:steady)

  // A swing moves the middle one by a standard deviation of 1.5075, so its error hardly matters.
  expect 0.0 < sharp - vague < 0.1
  scene.alerts[1].place = scenes.place(120.0, 2.0 * 1.5075)
  expect (try scene.score(:steady)).is_near(sharp - 2.0, 0.01)
}

test "an absence costs a track, and a blind exposure costs nothing" {
  best = try three_in_a_line(3, 30.0).score(:steady)
  var scene = three_in_a_line(4, 30.0)
  expect (try scene.score(:steady)).is_near(best - 3.0, 0.0001)
  scene.exposures[3].limit = 18
  expect scene.score(:steady) == best
}

test "a flare may fade for nothing, but coming back costs" {
  best = try three_in_a_line(3, 0.0).score(:still)
  expect three_in_a_line(9, 0.0).score(:still) == best

  var scene = Scene(4)
  for exposure in [0, 1, 3] { scene.see("a", exposure, 0.0, 0.0) }
  expect (try scene.score(:still)).is_near(best - 3.0, 0.0001)
}

test "three in a line mean nothing in a dense crowd" {
  var scene = three_in_a_line(3, 250.0), rng = random.new(1)
  expect scene.score(:steady) is not none
  for index in 0..3000 {
    scene.see("n{index}-", index % 3, 3000.0 * rng.float() - 1500.0, 3000.0 * rng.float() - 1500.0)
  }

  expect scene.score(:steady) is none
}

test "a pair in quick succession is found on a night that's long and busy" {
  var scene = Scene(30), rng = random.new(1)
  for exposure in 10..12 { scene.see("a", exposure, 0.0, 0.0) }
  for index in 0..6000 {
    scene.see("n{index}-", index % 30, 3000.0 * rng.float() - 1500.0, 3000.0 * rng.float() - 1500.0)
  }

  expect scene.score(:still) is not none
  scene.alerts[1].exposure = "e29"
  expect scene.score(:still) is none
}
