// The rules in NOTES.md, checked on the reports of drawn nights.
import random
import vectors { vec2 }
import ./band { Color }
import ./globe { depth_inside, offset_of, place_at }
import ./model { Course, Verdict, converted }
import ./night { Alert, Exposure, Thousandths }
import ./scenes { Scene }
import ./settings { Settings }
import ./skies { Picture, Sky, Source }
import ./sky { Coordinates }

fn Report.objects(self) -> List<List<Sighting>> {
  @tracks.map(entry => entry.detections)
    + @flares.map(entry => entry.episodes.flat_map(episode => episode.detections))
}

fn check_division(sky: Sky) {
  found = sky.report()
  reported = found.objects().flat_map(detections => detections) + found.singles
  expect reported.map(seen => seen.id).sorted()
    == sky.scene().alerts.map(alert => alert.name).sorted()
  for detections in found.objects() {
    expect Set.of(detections.map(seen => seen.exposure)).size == detections.size
  }

  scene = sky.scene()
  for alert in scene.alerts {
    if alert.is_doubtful { expect found.singles.any(seen => seen.id == alert.name) }
  }

  for seen in reported {
    expect scene.alerts.any(
      alert => (alert.name, alert.exposure, alert.magnitude) == (seen.id, seen.exposure, seen.mag)
    )
    expect scene.exposures.any(listed => listed.name == seen.exposure and listed.band == seen.band)
  }

  expect found.tracks.all(entry => Set.of(entry.detections.map(seen => seen.time)).size >= 3)
}

test "every alert is reported once, and no object has two from one exposure" (sky: Sky) {
  check_division(sky)
}

// Whether a reported absence is true to the input, for something at this place and brightness.
fn Sky.bears_out(self, miss: Miss, place: Coordinates, magnitude: Thousandths) -> Bool {
  scene = @scene()
  exposure = scene.exposures.first_where(listed => listed.name == miss.exposure) else return false
  depth_inside(exposure.field, place) > 0.0
    and exposure.band == miss.band
    and exposure.limit >= magnitude + @caution.margin
    and scene.alerts.all(alert => {
      alert.exposure != miss.exposure or offset_of(place, alert.place).length() > 3.95 * alert.error
    })
}

// Those of its detections that are comparable with this band, converted to it.
fn TrackEntry.magnitudes_in(self, band: Text?, scene: Scene) -> List<Thousandths> {
  @detections.filter_map(seen => converted(scene, seen.mag, seen.band, band))
}

fn check_absences(sky: Sky) {
  found = sky.report()
  for entry in found.tracks {
    course = Course.of(sky.scene(), entry.detections.map(seen => seen.id), is_moving: true)
    for miss in entry.absences {
      (place, _) = course.expected(miss.time)
      magnitudes = entry.magnitudes_in(miss.band, sky.scene())
      expect not magnitudes.is_empty() and magnitudes.all(mag => sky.bears_out(miss, place, mag))
    }
  }

  for entry in found.flares {
    place = Coordinates { ra: entry.ra, dec: entry.dec }
    for episode in entry.episodes {
      if episode.onset_after is some(miss) {
        first = episode.detections.first_where(seen => seen.band == miss.band)
          else panic("it was seen in the band of its bound")
        expect miss.time < episode.detections[0].time and sky.bears_out(miss, place, first.mag)
      }

      if episode.faded_by is some(miss) {
        last = episode.detections.last_where(seen => seen.band == miss.band)
          else panic("it was seen in the band of its bound")
        expect episode.detections.all(seen => miss.time > seen.time)
          and sky.bears_out(miss, place, last.mag)
      }
    }
  }
}

test "every reported absence covered the spot, was deep enough and was empty" (sky: Sky) {
  check_absences(sky)
}

// The magnitudes that were seen in each band, in the order of the bands' first detections.
fn by_band(detections: [Sighting]) -> List<(Text?, List<Magnitude>)> {
  var bands = Map<Text?, List<Magnitude>>()
  for seen in detections { bands.get_or_insert(seen.band, []).push(seen.mag) }
  bands.map((band, mags) => (band, mags))
}

// A sky's magnitudes all have the same error, so a track's is their plain average.
fn check_magnitudes(found: Report) {
  for entry in found.tracks {
    expected = by_band(entry.detections)
    expect entry.mags.map(mean => mean.band) == expected.map(((band, _)) => band)
    for at, (_, mags) in expected {
      expect entry.mags[at].mag.is_near(mags.sum(mag => F64(mag)) / F64(mags.size), 0.0051)
    }
  }

  for episode in found.flares.flat_map(entry => entry.episodes) {
    peaks =
      by_band(episode.detections).map(((band, mags)) => InBand { band, mag: mags.sorted()[0] })
    expect episode.peak_mags == peaks
  }
}

fn check_track(sky: Sky, entry: TrackEntry) {
  scene = sky.scene()
  course = Course.of(scene, entry.detections.map(seen => seen.id), is_moving: true)
  start = course.place(entry.time)
  step = offset_of(start, course.place(entry.time + 1h))
  turn = (entry.direction - step.x.atan2(step.y).to_degrees() + 180.0).floor_mod(360.0) - 180.0

  // These are as close as the report's rounding allows.
  expect entry.time == entry.detections[0].time
  expect offset_of(start, Coordinates { ra: entry.ra, dec: entry.dec }).length() < 0.0003
  expect entry.speed.is_near(step.length(), 0.0051) and turn.abs() < 0.051

  // It's within 4 standard deviations of its errors and its tumbling from the comparable mean.
  for seen in entry.detections {
    magnitudes = entry.magnitudes_in(seen.band, scene)
    mean = magnitudes.sum(mag => F64(mag)) / F64(magnitudes.size)
    expect F64(seen.mag).is_near(mean, 4.0 * F64(0.05).hypot(0.25))
  }

  for exposure in scene.exposures {
    is_seen = entry.detections.any(seen => seen.exposure == exposure.name)
    verdict: Verdict = if not is_seen
        and entry.magnitudes_in(exposure.band, scene).max() is some(faintest) {
      course.verdict(scene, exposure, faintest, sky.caution.margin)
    } else {
      :blind
    }

    if verdict == :too_close { continue }
    expect entry.absences.any(miss => miss.exposure == exposure.name) == (verdict == :absence)
    expect entry.blends.any(miss => miss.exposure == exposure.name) == (verdict == :blend)
  }
}

fn check_flare(sky: Sky, entry: FlareEntry) {
  scene = sky.scene()
  detections = entry.episodes.flat_map(episode => episode.detections)
  course = Course.of(scene, detections.map(seen => seen.id), is_moving: false)
  place = Coordinates { ra: entry.ra, dec: entry.dec }
  expect offset_of(course.place(Moment.epoch()), place).length() < 0.0003

  // For each detection, the times of the exposures that should have shown the flare as it was then.
  var absences = List<List<Moment>>()
  for seen in detections {
    absences.push([])
    for exposure in scene.exposures {
      if exposure.band != seen.band { continue }
      verdict = course.verdict(scene, exposure, seen.mag, sky.caution.margin)
      if verdict == :too_close { return }
      if verdict == :absence { absences[absences.size - 1].push(exposure.time) }
    }
  }

  var runs = List<List<Size>>()
  for at, seen in detections {
    is_new = at == 0 or {
      own = runs[runs.size - 1].filter(other => detections[other].band == detections[at - 1].band)
      brightest = own.min_by(other => detections[other].mag) else panic("the last one is there")
      [brightest, at].all(
        side => absences[side].any(time => detections[at - 1].time < time < seen.time)
      )
    }

    if is_new { runs.push([]) }
    runs[runs.size - 1].push(at)
  }

  // Each episode is its onset's two bounds, its number of detections, and its fading's two bounds.
  expected = runs.map(run => {
    start = detections[run[0]].time
    end = detections[run[run.size - 1]].time
    next = detections.get(run[run.size - 1] + 1)
    var onsets = List<Moment>(), fadings = List<Moment>()
    for member in run {
      own = run.filter(at => detections[at].band == detections[member].band)
      (first, last) = (own[0], own[own.size - 1])
      before = absences[first].filter(time => time < detections[first].time).max()
      after = absences[last].filter(time => time > detections[last].time).min()
      if before is some(time) and time < start { onsets.push(time) }
      if after is some(time) and time > end and not (next is some(seen) and time >= seen.time) {
        fadings.push(time)
      }
    }

    (onsets.max(), start, Int(run.size), end, fadings.min())
  })

  span = detections[detections.size - 1].time - detections[0].time
  is_bounded = expected.any(episode => episode.0 is not none or episode.4 is not none)
  is_backed = is_bounded
    or absences.any(
      times => times.any(time => not (detections[0].time <= time <= detections[0].time + span))
    )
  expect span >= 300s or (span > 0s and is_backed)
  expect expected == entry.episodes.map(episode => {
    (
      episode.onset_after?.time,
      episode.onset_by,
      Int(episode.detections.size),
      episode.last_seen,
      episode.faded_by?.time,
    )
  })
}

fn check_against_model(sky: Sky) {
  found = sky.report()
  for entry in found.tracks { check_track(sky, entry) }
  for entry in found.flares { check_flare(sky, entry) }
  check_magnitudes(found)
}

test "places, motions, magnitudes, absences and bounds are just what a slow model finds" (
  sky: Sky,
) {
  check_against_model(sky)
}

fn check_shuffled(sky: Sky) {
  var shuffled = sky.scene(), rng = random.new(sky.seed)
  rng.shuffle(edit shuffled.exposures)
  rng.shuffle(edit shuffled.alerts)
  expect shuffled.report(sky.settings()) == sky.report()
}

test "the order of the rows changes nothing" (sky: Sky) { check_shuffled(sky) }

// Each blind exposure has a time in quarter hours, and is too shallow or else points elsewhere.
fn check_blind(sky: Sky, blind: [(u8, Bool)]) {
  var scene = sky.scene()
  for index, (quarters, is_shallow) in blind {
    scene.exposures.push(Exposure {
      name: "blind{index}",
      band: scene.exposures[index % 6].band,
      time: Moment.epoch() + 15m * (Int(quarters) % 30 - 4),
      field: sky.field(Picture {
        weather: if is_shallow { :clear } else { :elsewhere },
        turn: quarters,
      }),
      limit: if is_shallow { skies.brightest + sky.caution.margin - 0.001 } else { 21 },
    })
  }

  expect scene.report(sky.settings()) == sky.report()
}

test "empty exposures that couldn't have seen anything change nothing" (
  sky: Sky,
  blind: List<(u8, Bool)>,
) {
  check_blind(sky, blind)
}

// Each is as deep as can be, and has a time in quarter hours.
fn check_other_band(sky: Sky, times: [u8]) {
  var scene = sky.scene()
  for index, quarters in times {
    scene.exposures.push(Exposure {
      name: "other{index}",
      time: Moment.epoch() + 15m * (Int(quarters) % 30 - 4),
      field: sky.field(Picture {}),
      band: "z",
      limit: 40,
    })
  }

  expect scene.report(sky.settings()) == sky.report()
}

test "empty exposures in a band that nothing was seen in change nothing" (
  seed: u32,
  times: List<u8>,
) {
  check_other_band(Sky.colorful(seed), times)
}

// Each object's score, detections, and absences or bounds.
fn Report.outline(self) -> List<(F64, List<Text>, List<Text?>)> {
  tracks = @tracks.map(entry => {
    misses: List<Text?> = (entry.absences + entry.blends).map(miss => some(miss.exposure))
    (entry.score, entry.detections.map(seen => seen.id), misses)
  })

  tracks + @flares.flat_map(entry => entry.episodes.map(episode => {
    bounds: List<Text?> = [episode.onset_after?.exposure, episode.faded_by?.exposure]
    (entry.score, episode.detections.map(seen => seen.id), bounds)
  }))
}

test "a night all in one band is linked as if it had none, whatever that band's color" (
  seed: u32,
  color: Color?,
) {
  sky = Sky.lively(seed)
  var scene = sky.scene()
  scene.set_bands("g")
  if color is some(known) { scene.colors = Map.of_pairs([("g", known), ("r", 0)]) }
  expect scene.report(sky.settings()).outline() == sky.report().outline()
}

test "lively skies match the model, and keep the rules on alerts, absences and row order" (
  seed: u32,
) {
  sky = Sky { ..each(Sky.lively(seed), Sky.colorful(seed)), has_doubts: each(false, true) }
  check_division(sky)
  check_absences(sky)
  check_against_model(sky)
  check_shuffled(sky)
  check_blind(sky, List.filled_by(5, at => (u8((Int(seed) + 7 * at) % 256), at % 2 == 0)))
}

test "an absence is judged on a track's bend, though a vague alert lies on its straight line" {
  sky = Sky.lively(each(33_957, 36_478))
  check_absences(sky)
  check_against_model(sky)
}

test "a drawn sky at any site can hold a track with an absence, and a flare with a bound" {
  sources = [Source { missed: 1 }, Source { speed_east: 2, missed: 32 }]
  found = Sky { site: each(skies.Site.all), sources }.report()
  expect found.tracks[0].absences.size == 1 and found.flares[0].episodes[0].onset_after is not none
}

test "lively skies are rich in absences, blends, bounds and episodes" {
  reports = List.filled_by(400, seed => Sky.lively(seed).report())
  tracks = reports.flat_map(found => found.tracks)
  flares = reports.flat_map(found => found.flares)
  expect tracks.count(entry => not entry.absences.is_empty()) >= 40
  expect tracks.count(entry => not entry.blends.is_empty()) >= 15
  expect flares.count(entry => entry.episodes[0].onset_after is not none) >= 40
  expect flares.count(entry => entry.episodes.size > 1) >= 40
}

test "colorful skies are rich in objects that span bands, and in absences that colors decide" {
  reports = List.filled_by(800, seed => Sky.colorful(seed).report())
  tracks = reports.flat_map(found => found.tracks)
  episodes = reports.flat_map(found => found.flares).flat_map(entry => entry.episodes)
  expect tracks.count(entry => by_band(entry.detections).size > 1 and not entry.absences.is_empty())
    >= 20
  expect tracks.count(
    entry => entry.absences.any(miss => entry.detections.all(seen => seen.band != miss.band))
  ) >= 3
  expect episodes.count(
    episode => by_band(episode.detections).size > 1 and episode.onset_after is not none
  ) >= 10
}

test "a doubtful alert at a flare's place neither bounds it nor splits it" {
  var scene = Scene(7)
  for exposure in 1..6 { scene.see("f", exposure, 0.0, 0.0) }
  scene.doubt(["f1", "f3", "f5"])
  [(_, detections, bounds)] = scene.report().outline() else panic("it's one episode")
  expect detections == ["f2", "f4"] and bounds == ["e0", "e6"]
}

test "a track is hidden where it has a doubtful alert, and scores as if that weren't there" {
  var scene = Scene(5)
  for exposure in 0..5 { scene.see("m", exposure, 30.0 * F64(exposure), 0.0) }
  scene.doubt(["m2"])
  hidden = scene.report().tracks[0]
  _ = scene.alerts.remove(2)
  absent = scene.report().tracks[0]
  expect absent.absences.map(miss => miss.exposure) == ["e2"]
  expect hidden == TrackEntry { ..absent, absences: [], blends: absent.absences }
}

// Artifacts are put in the wide exposures, too far off to be at any object's spot. Each is in a
// pair, on either side of the center, so that the middle of the alerts hardly moves.
test "doubtful alerts that lie elsewhere change no object, score or bound" (
  seed: u32,
  artifacts: List<(u8, u8)>,
) {
  sky = each(Sky.lively(seed), Sky.colorful(seed))
  var scene = sky.scene()
  for number, (index, step) in artifacts {
    exposure = Int(index) % 6
    if sky.pictures[exposure].weather is :narrow | :elsewhere { continue }
    for side in [-1.0, 1.0] {
      scene.alerts.push(Alert {
        name: "d{number}{side}",
        exposure: "e{exposure}",
        place: place_at(sky.center(), vec2(side * (900.0 + F64(step % 4)), 0.0)),
        error: 0.2,
        magnitude: 18,
        magnitude_error: 0.05,
        is_doubtful: true,
      })
    }
  }

  expect scene.report(sky.settings()).outline() == sky.report().outline()
}

// No exposure is deep enough for an absence, so there's none for a doubtful alert to rule out.
test "with no absence at stake, the others are linked as if doubtful alerts weren't there" (
  seed: u32,
) {
  var scene = Sky { ..each(Sky.lively(seed), Sky.colorful(seed)), has_doubts: true }.scene()
  settings = Settings { margin: 10 }
  found = scene.report(settings)
  scene.alerts.retain(alert => not alert.is_doubtful)
  expect found.outline() == scene.report(settings).outline()
}
