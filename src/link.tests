import math { tau }
import random
import vectors { vec2 }
import ./globe { place_at }
import ./group { Group }
import ./model { Course }
import ./night { Magnitude, Thousandths }
import ./scenes { Scene, named, names }

// A line for each object and one for the singles, in alphabetical order.
fn Scene.linked(self, settings: Settings = Settings {}) -> List<Text> {
  night = @night()
  linking = link(night, settings)
  var lines = linking.objects.map(object => {
    kind = if object.explanation is :flare(_) { "flare" } else { "track" }
    "{kind} {names(night, object.group().detections)}"
  })

  if not linking.singles.is_empty() { lines.push("single {names(night, linking.singles)}") }
  lines.sorted()
}

// Sees a source that passes through the origin in exposure 2.
fn Scene.pass(
  edit self,
  source: Str,
  exposures: [Size],
  east: F64,
  north: F64,
  magnitude: Magnitude = 18,
) {
  for exposure in exposures {
    hours = F64(exposure - 2)
    @see(source, exposure, east * hours, north * hours, magnitude)
  }
}

test "a night divides into flares, tracks and singles" {
  var scene = Scene(4)
  scene.pass("m", [0, 1, 2, 3], 30.0, 10.0)
  for exposure in 1..3 { scene.see("f", exposure, 0.0, 200.0) }
  scene.see("s", 0, -300.0, 0.0)
  expect scene.linked() == ["flare f1 f2", "single s0", "track m0 m1 m2 m3"]
  expect Scene(3).linked().is_empty()
}

test "two detections of a mover are left as singles" {
  var scene = Scene(2)
  scene.pass("m", [0, 1], 30.0, 0.0)
  expect scene.linked() == ["single m0 m1"]
}

test "a track may not be too fast" {
  var scene = Scene(3)
  scene.pass("m", [0, 1, 2], 301.0, 0.0)
  expect scene.is_one("single") and scene.is_one("track", Settings { max_speed: 400.0 })
}

test "detections that are too brief for a flare are free to join a track" {
  times = [0.0, each(0.0, 0.005), 1.0, 2.0]
  var scene = Scene.at_hours(times)
  for index, hours in times { scene.see("m", index, 30.0 * hours, 0.0) }
  for exposure in 2..4 { scene.exposures[exposure].limit = 18.4 }
  expect scene.is_one("track")
}

test "a line that later pictures refute is left as singles, unless they were too shallow" {
  var scene = Scene(5)
  scene.pass("m", [0, 1, 2], 30.0, 0.0)
  expect scene.linked() == ["single m0 m1 m2"]
  for exposure in 3..5 { scene.exposures[exposure].limit = 18 }
  expect scene.linked() == ["track m0 m1 m2"]
}

const crossed: List<Text> = ["track a0 a1 a2 a3 a4", "track b0 b1 b2 b3 b4"]

test "a crossing is resolved by position" {
  var scene = Scene(5)
  for exposure in 0..5 {
    hours = F64(exposure - 2)
    scene.see("a", exposure, 30.0 * hours, 0.0)
    scene.see("b", exposure, 0.5, 30.0 * hours)
  }

  expect scene.linked() == crossed
}

test "a crossing is resolved by brightness, though each lies closer to the other's line" {
  var scene = Scene(5)
  for exposure in [0, 1, 3, 4] {
    hours = F64(exposure - 2)
    scene.see("a", exposure, 30.0 * hours, 0.0, 18)
    scene.see("b", exposure, 0.2, 30.0 * hours, 18.6)
  }

  scene.see("a", 2, 0.2, 0.0, 18)
  scene.see("b", 2, 0.0, 0.0, 18.6)
  expect scene.linked() == crossed
}

test "when both want the same detection, the stronger track gives way if that's best overall" {
  var scene = Scene(7)
  for exposure in [0, 1, 3, 4, 5, 6] { scene.see("a", exposure, 30.0 * F64(exposure - 2), 0.0) }
  for exposure in [0, 1, 3, 4] { scene.see("b", exposure, 0.4, 290.0 * F64(exposure - 2)) }
  for exposure in 5..7 { scene.exposures[exposure].field.height = 0.1 }
  scene.see("a", 2, -0.3, 0.0)
  scene.see("b", 2, 0.2, 0.0)
  expect scene.linked() == ["track a0 a1 a2 a3 a4 a5 a6", "track b0 b1 b2 b3 b4"]
}

test "one blended detection goes to the track that it's as bright as" {
  var scene = Scene(5)
  scene.pass("a", [0, 1, 2, 3, 4], 30.0, 0.0, 18)
  scene.pass("b", [0, 1, 3, 4], 0.0, 30.0, 18.8)
  expect scene.linked() == ["track a0 a1 a2 a3 a4", "track b0 b1 b3 b4"]
}

test "a mover that passes over a flare's place just before its onset keeps its detection" {
  var scene = Scene(6)
  scene.pass("m", [0, 1, 2, 3, 4, 5], 30.0, 0.0)
  scene.pass("f", [3, 4, 5], 0.0, 0.0)
  expect scene.linked() == ["flare f3 f4 f5", "track m0 m1 m2 m3 m4 m5"]
}

test "a mover and a flare that are both seen at one place get one detection each" {
  var scene = Scene(5)
  scene.pass("m", [0, 1, 2, 3, 4], 30.0, 0.0, 19)
  scene.pass("f", [1, 2, 3], 0.0, 0.0, 17)
  expect scene.linked() == ["flare f1 f2 f3", "track m0 m1 m2 m3 m4"]
}

test "a slow mover is one track, and not a row of flares" {
  var scene = Scene(12)
  scene.pass("m", List.filled_by(12, exposure => Size(exposure)), 0.3, 0.0)
  expect scene.linked() == ["track m0 m1 m2 m3 m4 m5 m6 m7 m8 m9 m10 m11"]
}

test "two flares side by side stay apart" {
  var scene = Scene(3)
  for exposure in 0..3 {
    scene.see("a", exposure, 0.0, 0.0)
    scene.see("b", exposure, 0.6, 0.0)
  }

  expect scene.linked() == ["flare a0 a1 a2", "flare b0 b1 b2"]
}

test "a loose pair stands out once a crowd of plain objects is set aside" {
  var scene = Scene(4)
  scene.see("f", 1, 0.0, -500.0, 16)
  scene.see("f", 2, 0.9, -500.0, 19)
  for index in 0..900 {
    for exposure in 0..4 {
      scene.see("crowd{index}-", exposure, 55.0 * F64(index % 30), 55.0 * F64(index / 30), 15)
    }
  }

  // However many doubtful alerts are left over, they don't prevent the second look.
  for index in 0..each(0, 3700) { scene.see("d{index}-", index % 4, -900.0, 0.4 * F64(index)) }
  scene.doubt(["d"])

  night = scene.night()
  pair = Group.of([named(night, "f1"), named(night, "f2")])
  expect Judge(night, Settings {}, trusted(night.detections)).assess(:still, pair) is none
  expect scene.linked(Settings { max_speed: 10.0 }).has("flare f1 f2")
}

test "an asteroid that parallax bends over a whole night is still one track" {
  var scene = Scene(9)
  for exposure in 0..9 {
    hours = F64(exposure - 4)
    scene.see("m", exposure, 35.0 * hours, 0.15 * hours * hours)
  }

  expect scene.linked() == ["track m0 m1 m2 m3 m4 m5 m6 m7 m8"]
}

// Whether all of the night's alerts make one object of this kind.
fn Scene.is_one(self, kind: Str, settings: Settings = Settings {}) -> Bool {
  [line] = @linked(settings) else return false
  (found, some(members)) = line.cut(' ') else return false
  found == kind
    and members.words().map(name => Text(name)).sorted()
      == @alerts.map(alert => alert.name).sorted()
}

test "a track keeps a detection that comes hours after the rest" {
  times = List.filled_by(11, index => 0.2 * F64(index)) + [8.0]
  var scene = Scene.at_hours(times)
  for index, hours in times { scene.see("m", index, 35.0 * hours, 0.0) }
  scene.set_errors(0.1)
  expect scene.is_one("track")
}

test "sharper positions don't lose long tracks" {
  var scene = Scene.at_hours([0.0, 4.0, 8.0])
  for index in 0..40 {
    for exposure in 0..3 {
      scene.see("m{index}-", exposure, 140.0 * F64(exposure), 40.0 * F64(index))
    }
  }

  scene.set_errors(each(0.2, 0.1, 0.02))
  expect scene.linked().count(line => line.starts_with("track")) == 40
}

// Three exposures that span from 2 to 8 hours, and up to three bursts of others among them.
fn draw_schedule(edit rng: random.Rng) -> List<F64> {
  span = 2.0 + 6.0 * rng.float()
  var times: List<F64> = [0.0, 0.5 + (span - 1.0) * rng.float(), span]
  for _ in 0..rng.below(4) {
    start = (span - 1.0) * rng.float()
    step = 0.1 * rng.float()
    for index in 0..=rng.below(10) { times.push(start + step * F64(index)) }
  }

  times.sorted_by(hours => hours)
}

// Gives the alerts one error, and moves each by up to that much along each axis.
fn Scene.blur(edit self, edit rng: random.Rng) {
  error = [0.01, 0.03, 0.1, 0.3][rng.below(4)]
  @set_errors(error)
  for edit alert in @alerts {
    offset = vec2(rng.float() - 0.5, rng.float() - 0.5) * (2.0 * error)
    alert.place = place_at(alert.place, offset)
  }
}

// The parallax is the textbook's, for a telescope at latitude 30 and an asteroid on the equator.
fn draw_asteroid(seed: Int) -> Scene {
  var rng = random.new(seed)
  times = draw_schedule(edit rng)
  speed = 5.0 * F64(58.0).pow(rng.float())
  heading = tau * rng.float()
  parallax = 8.794 * F64(30.0).to_radians().cos() / (1.2 + 2.0 * rng.float())
  transit = 8.0 * rng.float()
  var scene = Scene.at_hours(times)
  for index, hours in times {
    hour_angle = (15.041 * (hours - transit)).to_radians()
    travel = vec2(heading.sin(), heading.cos()) * (speed * (hours - 4.0))
    scene.see("m", index, travel.x - parallax * hour_angle.sin(), travel.y)
  }

  scene.blur(edit rng)
  scene
}

test "a lone main-belt asteroid is one whole track, on any schedule and however sharp" (seed: u32) {
  expect draw_asteroid(seed).is_one("track")
}

test "an asteroid that's seen in several exposures at one time is one whole track" {
  expect draw_asteroid(2_418_223_982).is_one("track")
}

// Whether the alerts are one whole track under a top speed that's just over their fitted speed, as
// the slow model finds it, and aren't under one that's just below.
fn Scene.is_limited_by_fitted_speed(self) -> Bool {
  speed = Course.of(self, @alerts.map(alert => alert.name), is_moving: true).speed()
  @is_one("track", Settings { max_speed: speed * 1.0001 })
    and not @is_one("track", Settings { max_speed: speed * 0.9999 })
}

// For each exposure, how many errors a detection lies ahead of its line and beside it, or none if
// it's missed. In both, every step that a search could start from is faster than the line.
const zigzag: List<(F64, F64)?> = [(0.0, -1.5), (0.0, 0.0), (0.0, 1.5), (0.0, -1.5), (0.0, 0.0)]
const lurch: List<(F64, F64)?> = [(-2.0, 0.0), (2.0, 0.0), none, none, (-2.0, 0.0), (2.0, 0.0)]

// Its speed is from 0.01 to 900,000 arcseconds an hour, in any direction.
fn draw_noisy_track(seed: Int, noise: [(F64, F64)?]) -> Scene {
  var rng = random.new(seed)
  step = 0.01 * F64(1000.0).pow(rng.float())
  interval = F64(90_000.0).pow(-rng.float())
  error = step / (4.0 + 16.0 * rng.float())
  heading = tau * rng.float()
  var scene = Scene.at_hours(List.filled_by(noise.size, index => interval * F64(index)))
  for index, offset in noise {
    (ahead, beside) = offset else continue
    place = vec2(heading.sin(), heading.cos()) * (step * F64(index) + error * ahead)
      + vec2(heading.cos(), -heading.sin()) * (error * beside)
    scene.see("m", index, place.x, place.y)
  }

  scene.set_errors(error)
  scene
}

test "any top speed limits a track's fitted speed, and not its noisy steps" (seed: u32) {
  expect draw_noisy_track(seed, zigzag).is_limited_by_fitted_speed()
  expect draw_noisy_track(seed, lurch).is_limited_by_fitted_speed()
}

// It lights up at any of the exposures but the last, and then may jump by 6 magnitudes at a time.
fn draw_flare(seed: Int) -> Scene {
  var rng = random.new(seed)
  times = draw_schedule(edit rng)
  var scene = Scene.at_hours(times)
  for index in rng.below(times.size - 1)..times.size {
    scene.see("f", index, 0.0, 0.0, Thousandths.units(14_000 + rng.below(6000)))
  }

  scene.blur(edit rng)
  scene
}

test "a lone flare is one whole flare, on any schedule and however sharp" (seed: u32) {
  expect draw_flare(seed).is_one("flare")
}

// The mover is too faint to see in any band but r.
test "a track that passes over an alert in an unrelated band isn't refuted by that band" {
  bands = each("r u r u r u u u", "r r u u u u u u u r", "u u u g g g r g u r g u r g u")
  var scene = Scene(bands.words().count())
  scene.set_bands(bands)
  var mover = List<Text>(), strays = List<Text>(), crossed_bands = Set<Text>()
  for index, band in bands.words().list() {
    if band == "r" {
      scene.see("m", index, 30.0 * F64(index), 0.0)
      mover.push("m{index}")
    } else if not mover.is_empty() and not crossed_bands.has(band) {
      scene.see("s", index, 30.0 * F64(index), 0.0, 15)
      strays.push("s{index}")
      crossed_bands.add(band)
    }
  }

  expect scene.linked() == ["single {strays.join(" ")}", "track {mover.join(" ")}"]
}

test "a track that passes over a flare in an unrelated band leaves it its detection" {
  var scene = Scene(each(6, 8, 12))
  scene.set_bands("r u")
  seen = List.filled_by(scene.exposures.size / 2, index => Size(2 * index))
  for exposure in seen { scene.see("m", exposure, 30.0 * F64(exposure - 3), 0.0) }
  scene.pass("f", [1, 3, 5], 0.0, 0.0, 16)
  expect scene.linked() == ["flare f1 f3 f5", "track {seen.map(index => "m{index}").join(" ")}"]
}

test "at a crossing, brightness is compared within a band, or by the colors" {
  // They differ by 0.6 in each band, and at the crossing each lies closer to the other's line.
  var scene = Scene(5)
  has_colors = each(false, true)
  scene.set_bands(if has_colors { "r r u r r" } else { "r u u u r" })
  if has_colors { scene.colors = Map.of_pairs([("u", -2), ("r", 0)]) }
  for index, band in scene.exposures.map(listed => listed.band) {
    (a, b) = if band == "r" {
      (Magnitude(18), Magnitude(18.6))
    } else if has_colors {
      (16, 16.6)
    } else {
      (19, 18.4)
    }

    hours = F64(index - 2)
    scene.see("a", index, if index == 2 { 0.2 } else { 30.0 * hours }, 0.0, a)
    scene.see("b", index, if index == 2 { 0.0 } else { 0.2 }, 30.0 * hours, b)
  }

  expect scene.linked() == crossed
}

test "a doubtful alert is a single, and its object makes do without it" {
  var scene = Scene(4)
  scene.pass("m", [0, 1, 2, 3], 30.0, 10.0)
  for exposure in 1..4 { scene.see("f", exposure, 0.0, 200.0) }
  scene.doubt(["m1", "f3"])
  expect scene.linked() == ["flare f1 f2", "single m1 f3", "track m0 m2 m3"]
  scene.doubt(["m2", "f1"])
  expect scene.linked() == ["single m0 f1 m1 f2 m2 f3 m3"]
  scene.doubt(["m", "f"])
  expect scene.linked() == ["single m0 f1 m1 f2 m2 f3 m3"]
}

test "a trusted alert is linked, though a doubtful one fits better" {
  var scene = Scene(5)
  speed = each(0.0, 30.0)
  scene.pass("a", [0, 1, 3, 4], speed, 0.0)
  scene.see("a", 2, 0.0, 0.4)
  scene.see("d", 2, 0.0, 0.0)
  scene.doubt(["d"])
  expect scene.linked().has("single d2") and scene.linked().size == 2
}

test "a line isn't refuted by exposures that have doubtful alerts on it" {
  var scene = Scene(7)
  scene.set_bands(each("r", "r r r r r r u"))
  scene.pass("m", [0, 1, 2, 3, 4, 5, 6], 30.0, 0.0)
  scene.doubt(["m3", "m4", "m5", "m6"])
  expect scene.linked() == ["single m3 m4 m5 m6", "track m0 m1 m2"]
}

// Adds 100 flares that fade through the limit, and 20 strays to each exposure, with honest scatter.
fn Scene.fill_with_flares(edit self, edit rng: random.Rng) {
  for number in 0..100 {
    place = vec2(rng.float() - 0.5, rng.float() - 0.5) * 3500.0
    (onset, peak, fading) =
      (3.0 * rng.float() - 0.5, 17.0 + 3.5 * rng.float(), 2.0 + 6.0 * rng.float())
    for index in 0..@exposures.size {
      magnitude = peak + fading * (@hours(index) - onset)
      if @hours(index) < onset or magnitude > 21.0 { continue }
      seen = place + vec2(rng.normal(), rng.normal()) * 0.2
      @see(
        "f{number}-",
        index,
        seen.x,
        seen.y,
        Thousandths.from_float(magnitude, :half_even) else panic("it's in range"),
      )
    }
  }

  for number in 0..20 * @exposures.size {
    place = vec2(rng.float() - 0.5, rng.float() - 0.5) * 3500.0
    @see("s{number}-", number / 20, place.x, place.y, Thousandths.units(21_000 - rng.below(1500)))
  }
}

test "nights in quick snaps, with no mover, give under one false track each" {
  (snaps, apart) = each((2, 17s), (2, 2s), (2, 60s), (3, 17s))
  var rng = random.new(1), tracks = 0
  for _ in 0..5 {
    var scene = Scene.in_snaps(6, snaps, apart)
    scene.fill_with_flares(edit rng)
    tracks += scene.linked().count(line => line.starts_with("track"))
  }

  expect tracks < 5
}

// A lone asteroid, which is seen in each snap of the first visits.
fn Scene.see_in_visits(edit self, seen: Size, speed: F64, magnitude: Magnitude) {
  for index in 0..@exposures.size {
    if @hours(index) < 0.5 * F64(seen) { @see("m", index, speed * @hours(index), 0.0, magnitude) }
  }
}

test "an asteroid in three visits is a track, however faint or slow, and though a fourth misses it" {
  var scene = Scene.in_snaps(each(3, 4), each(1, 2, 3), 17s)
  scene.see_in_visits(3, each(3.0, 30.0, 290.0), each(18, 20.9))
  expect scene.is_one("track")
}

test "a bright asteroid in two pairs of snaps is a track if it has no absence" {
  var scene = Scene.in_snaps(each(2, 3), 2, 17s)
  scene.see_in_visits(2, each(3.0, 30.0, 200.0), each(18, 20.5))
  for index in 4..scene.exposures.size { scene.exposures[index].limit = 18 }
  expect scene.is_one("track")
}

// A mover with honest scatter, from a tenth of an arcsecond to two in each exposure, in any
// direction. The exposures are evenly spaced, or in two blocks, or in pairs of snaps.
fn draw_creeper(seed: Int) -> (Scene, F64) {
  var rng = random.new(seed)
  count = 2 * (12 + rng.below(14))
  interval = 5s * (1 + rng.below(12))
  block = [count, count / 2, 2][rng.below(3)]
  speed = (0.1 + 1.9 * rng.float()) * 3600.0 / interval.float_seconds()
  heading = tau * rng.float()
  velocity = vec2(heading.sin(), heading.cos()) * speed
  magnitude = [Magnitude(18), Magnitude(20.8)][rng.below(2)]
  var scene =
    Scene.at_times(List.filled_by(count, index => interval * index + 5m * (index / block)))
  for index in 0..count {
    scene.exposures[index].field.width = 2.0
    scene.exposures[index].field.height = 2.0
    place = velocity * scene.hours(index) + vec2(rng.normal(), rng.normal()) * 0.2
    scene.see("m", index, place.x, place.y, magnitude)
  }

  (scene, speed)
}

test "a mover that's over any top speed is nothing but singles" (seed: u32) {
  (scene, speed) = draw_creeper(seed)
  expect scene.is_one("single", Settings { max_speed: speed * [0.05, 0.7][seed % 2] })
}

test "a mover that's too fast is singles in two short blocks, though each block matches one place" {
  (scene, speed) = draw_creeper(566_272)
  expect scene.is_one("single", Settings { max_speed: speed * 0.05 })
}

test "a mover that's too fast leaves a flare and a track that it crosses their detections" {
  var scene = Scene.evenly(40, 10s)
  for index in 0..40 {
    scene.see("fast", index, 0.0, F64(index - 20))
    scene.see("m", index, 0.5 * F64(index - 10), -10.0, 19)
    if index >= 15 { scene.see("f", index, 0.0, 0.0, 17) }
  }

  expect scene.linked()
    == [("flare", "f"), ("single", "fast"), ("track", "m")].map(((kind, source)) => {
      own = scene.alerts.filter(alert => alert.name.trim_chars(digits) == source)
      "{kind} {own.map(alert => alert.name).join(" ")}"
    })
}

const digits = ascii_set("0123456789")

test "two flares in pairs of snaps aren't taken for a mover that's too fast" {
  var scene = Scene.in_snaps(2, 2, 17s)
  for index in 0..4 {
    scene.see(if index < 2 { "a" } else { "b" }, index, 50.0 * F64(index / 2), 0.0)
  }

  expect scene.linked(Settings { max_speed: 30.0 }) == ["flare a0 a1", "flare b2 b3"]
}
