import random
import ./link { link }
import ./night { Thousandths }
import ./scenes { Scene, whole_group }
import ./settings { Settings }

fn Scene.flare(self) -> Flare? {
  night = @night()
  Flare.of(night, whole_group(night), 0.5)
}

// Each episode as the absence before it, the exposures that it was seen in, and the absence after.
fn Scene.outline(self) -> List<(Size?, List<Size>, Size?)> {
  flare = @flare() else panic("it's a flare")
  flare.episodes.map(episode => {
    (episode.absent_before, episode.detections.map(found => found.exposure), episode.absent_after)
  })
}

fn seen_in(count: Size, exposures: [Size]) -> Scene {
  var scene = Scene(count)
  for exposure in exposures { scene.see("a", exposure, 0.0, 0.0) }
  scene
}

test "a flare needs two detections at one place" {
  var scene = seen_in(2, [0])
  expect scene.flare() is none
  scene.see("a", 1, 1.7, 0.0)
  expect scene.flare() is none
  expect seen_in(2, [0, 1]).flare() is not none
}

test "each detection may be up to 4 standard deviations from the flare's place" {
  (apart, is_flare) = each((1.59, true), (1.61, false))
  var scene = seen_in(2, [0])
  scene.see("a", 1, 0.0, apart)
  expect (scene.flare() is not none) == is_flare
}

test "the nearest absences bound an episode" {
  expect seen_in(6, [2, 3]).outline() == [(1, [2, 3], 4)]
}

test "a flare that's there from the first exposure to the last has no bounds" {
  expect seen_in(2, [0, 1]).outline() == [(none, [0, 1], none)]
}

test "a bound skips exposures that were shallow or pointed elsewhere" {
  var scene = seen_in(6, [3, 4])
  scene.exposures[2].limit = 18.4
  scene.point_away(1)
  scene.point_away(5)
  expect scene.outline() == [(0, [3, 4], none)]
}

test "an exposure at the very same time bounds nothing" {
  var scene = seen_in(5, [2, 4])
  scene.exposures[1].time = scene.exposures[2].time
  scene.exposures[3].time = scene.exposures[2].time
  expect scene.outline() == [(0, [2, 4], none)]
}

test "an absence splits a flare into episodes, and a blind exposure doesn't" {
  var scene = seen_in(5, [0, 1, 3, 4])
  expect scene.outline() == [(none, [0, 1], 2), (2, [3, 4], none)]
  scene.exposures[2].limit = 17
  expect scene.outline() == [(none, [0, 1, 3, 4], none)]
}

test "a flare that fades past a shallow exposure is still one episode" {
  var scene = Scene(3)
  scene.see("a", 0, 0.0, 0.0, 16)
  scene.see("a", 2, 0.0, 0.0, 20)
  scene.exposures[1].limit = 19
  expect scene.outline() == [(none, [0, 2], none)]
}

fn seen_through(bands: Str, exposures: [Size]) -> Scene {
  var scene = seen_in(bands.words().count(), exposures)
  scene.set_bands(bands)
  scene
}

test "a band that a flare wasn't seen in neither splits it nor bounds it" {
  expect seen_through("u r u r u", [1, 3]).outline() == [(none, [1, 3], none)]
  expect seen_through("r u r R r u r", [2, 4]).outline() == [(0, [2, 4], 6)]
}

test "detections in two bands are split only by an absence for each" {
  expect seen_through(each("g g r", "g r r"), [0, 2]).outline() == [(none, [0, 2], none)]
  expect seen_through("g r g r", [0, 3]).outline() == [(none, [0], 2), (1, [3], none)]
}

test "a band that went dark within an episode doesn't bound it, even by an absence further out" {
  expect seen_through("g r g r r g r", [2, 4]).outline() == [(0, [2, 4], 5)]
  expect seen_through("r g r r", [1, 3]).outline() == [(none, [1, 3], none)]
  expect seen_through("r r g r", [0, 2]).outline() == [(none, [0, 2], none)]
}

test "each band's bounds are judged at its own first and last brightness" {
  var scene = seen_through("r r g r r g r r", [2, 5])
  scene.see("a", 3, 0.0, 0.0, each(17, 20))
  scene.see("a", 4, 0.0, 0.0, each(17, 20))
  for exposure in [1, 6] { scene.exposures[exposure].limit = 19 }
  before = if scene.alerts[2].magnitude == 17 { 1 } else { 0 }
  after = if scene.alerts[3].magnitude == 17 { 6 } else { 7 }
  expect scene.outline() == [(before, [2, 3, 4, 5], after)]
}

test "of absences at one time, the last id bounds an onset and the first a fading, in any band" {
  var scene = seen_through(each("g g g g g g", "g r g r g r", "r g g r r g"), [2, 3])
  for exposure in [1, 5] {
    scene.exposures[exposure].time = scene.exposures[exposure - 1].time
  }

  expect scene.outline() == [(1, [2, 3], 4)]
}

test "a brief flare needs an absence in one of its own bands, and one within its episode won't do" {
  (bands, is_flare) =
    each(("u g u r", false), ("u g r r", false), ("r g r r", true), ("r g u r", true))
  var scene = Scene.evenly(4, 30s)
  scene.set_bands(bands)
  for exposure in [1, 3] { scene.see("a", exposure, 0.0, 0.0) }
  expect (scene.flare() is not none) == is_flare
}

type Look = bright | faint | empty_deep | empty_shallow | elsewhere

// Makes each of a scene's exposures show one of the looks.
fn showing(take scene: Scene, looks: [Look]) -> Scene {
  for index, look in looks {
    match look {
      :bright => scene.see("a", index, 0.0, 0.0, 16)
      :faint => scene.see("a", index, 0.0, 0.0, 20)
      :empty_deep => {}
      :empty_shallow => scene.exposures[index].limit = 18
      :elsewhere => scene.point_away(index)
    }
  }

  scene
}

fn sightings(looks: [Look]) -> List<Size> {
  List.filled_by(looks.size, index => Size(index)).filter(index => looks[index] is :bright | :faint)
}

// The model knows each exposure only by what it showed, and asks nothing of the sky.
test "episodes and bounds agree with a model" (looks: List<Look>) {
  seen = sightings(looks)
  if seen.size < 2 { return }
  var expected = List<(Size?, List<Size>, Size?)>()
  for at, index in seen {
    before = looks[..index].find_last_where(look => rules_out(look, looks[index]))
    after =
      looks[index..].find_where(look => rules_out(look, looks[index])).map(n => Size(index + n))
    is_new = at == 0 or looks[seen[at - 1]..index].any(look => {
      rules_out(look, looks[index])
        and expected[expected.size - 1].1.any(earlier => rules_out(look, looks[earlier]))
    })

    if is_new { expected.push((before, [], none)) }
    expected[expected.size - 1].1.push(index)
    expected[expected.size - 1].2 = after
  }

  for at in 1..expected.size {
    if expected[at - 1].2 is some(after) and after >= expected[at].1[0] {
      expected[at - 1].2 = none
    }
  }

  expect showing(Scene(looks.size), looks).outline() == expected
}

// These gaps add up to no time at all, to next to none, to just under five minutes and to just
// that.
test "a lone source is one flare if it lasts five minutes, or less with an absence, and else singles" {
  set_time_limit(120s)
  looks = List.filled_by(4, _ => each(Look.all))
  seen = sightings(looks)
  if seen.size < 2 { return }
  var times: List<Duration> = [0s]
  for index in 1..looks.size { times.push(times[index - 1] + each(0s, 1ms, 299_999ms)) }

  // An absence between two detections has to rule out the next one, and any that came before.
  var has_absence = false
  for at in 1..seen.size {
    for index, look in looks {
      if times[seen[at - 1]] < times[index] < times[seen[at]]
          and rules_out(look, looks[seen[at]])
          and seen[..at].any(other => rules_out(look, looks[other])) {
        has_absence = true
      }
    }
  }

  // One that's earlier or later than all of the detections may rule out any of them.
  (start, end) = (times[seen[0]], times[seen[seen.size - 1]])
  for index, look in looks {
    if not (start <= times[index] <= end) and seen.any(other => rules_out(look, looks[other])) {
      has_absence = true
    }
  }

  span = end - start
  is_flare = span >= 300s or (span > 0s and has_absence)
  linking = link(showing(Scene.at_times(times), looks).night(), Settings {})
  expect linking.singles.size == if is_flare { 0 } else { seen.size }
  expect linking.objects.map(object => object.motion()) == if is_flare { [:still] } else { [] }
}

fn rules_out(look: Look, seen: Look) -> Bool {
  look == :empty_deep or (look == :empty_shallow and seen == :bright)
}

// It's seen every 10 seconds, mostly near the limit, in up to three bands. The night's one empty
// exposure is its first or its last.
test "a brief flare is whole if an empty exposure rules out any part of it, and else singles" (
  seed: u32,
) {
  var rng = random.new(seed), scene = Scene.evenly(3 + rng.below(12), 10s)
  empty = if rng.below(2) == 0 { 0 } else { scene.exposures.size - 1 }
  bands = 1 + rng.below(3)
  for index in 0..scene.exposures.size {
    scene.exposures[index].band = "b{rng.below(bands)}"
    magnitude = Thousandths.units(20_900 - rng.below([400, 400, 600, 6000][rng.below(4)]))
    if index != empty { scene.see("a", index, 0.0, 0.0, magnitude) }
  }

  night = scene.night()
  is_backed = night.detections.any(
    seen => seen.magnitude <= 20.5 and night.band_name(seen) == scene.exposures[empty].band
  )
  sizes = link(night, Settings {}).objects.map(object => object.group().size())
  expect sizes == if is_backed { [scene.alerts.size] } else { [] }
}

// Each outburst starts bright and fades at its own rate, and is followed down to the limit. Only
// the night's last exposure is deep enough to show that one has faded from there.
test "each outburst of a repeat flare is an episode, whose bounds reach over no other" (seed: u32) {
  var rng = random.new(seed), curve = List<Thousandths?>(), outbursts = List<List<Size>>()
  for _ in 0..2 + rng.below(3) {
    curve.grow_by(1 + rng.below(5), none)
    outbursts.push([])
    fading = Thousandths.units(200 + rng.below(800))
    var magnitude = Thousandths.units(15_000 + rng.below(5000))
    while magnitude <= 21 {
      outbursts[outbursts.size - 1].push(curve.size)
      curve.push(magnitude)
      magnitude += fading
    }
  }

  var scene = Scene(curve.size + 1)
  scene.exposures[curve.size].limit = 22
  for index, point in curve {
    if point is some(magnitude) { scene.see("a", index, 0.0, 0.0, magnitude) }
  }

  expect scene.outline() == outbursts.map(seen => {
    last = seen[seen.size - 1]
    is_faded = last + 1 == curve.size or (curve[last] is some(magnitude) and magnitude <= 20.5)
    (some(Size(seen[0] - 1)), seen, if is_faded { some(Size(last + 1)) } else { none })
  })
}
