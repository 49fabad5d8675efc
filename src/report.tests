// The rules in NOTES.md, checked on the report of small nights where everything gets in the way of
// everything else.
import random
import ./link { link }
import ./object { Settings }
import ./scenes { Scene }

type Small = Int where -2 <= it <= 2
type Weather = clear | hazy | elsewhere

// It's seen in the exposures whose bit in `missed` is 0, where the weather allows.
data Source {
  east: Small,
  north: Small,
  speed_east: Small,
  speed_north: Small,
  shade: Small,
  missed: u8,
}

data Sky { weather: [Weather; 6], sources: List<Source>, seed: u8 }

fn Sky.scene(self) -> Scene {
  var scene = Scene(6), rng = random.new(@seed)
  for exposure, weather in @weather {
    if weather == :hazy { scene.exposures[exposure].limit = 18.5 }
    if weather == :elsewhere {
      scene.point_away(exposure)
      continue
    }

    for index, source in @sources.first_items(8) {
      magnitude = night.Thousandths.units(18_000 + 400 * source.shade)
      is_missed = ((source.missed >> exposure) & 1) == 1
      if is_missed or magnitude > scene.exposures[exposure].limit { continue }
      east = F64(source.east + source.speed_east * (exposure - 2)) + 0.2 * rng.normal()
      north = F64(source.north + source.speed_north * (exposure - 2)) + 0.2 * rng.normal()
      scene.see("s{index}-", exposure, east, north, magnitude)
    }
  }

  scene
}

fn Scene.report(self) -> Report {
  night = @night()
  Report.of(night, link(night, Settings {}))
}

fn Report.objects(self) -> List<List<Sighting>> {
  @tracks.map(entry => entry.detections)
    + @flares.map(entry => entry.episodes.flat_map(episode => episode.detections))
}

test "every alert is reported once, and no object has two from one exposure" (sky: Sky) {
  scene = sky.scene()
  found = scene.report()
  reported = found.objects().flat_map(detections => detections) + found.singles
  expect reported.map(seen => seen.id).sorted() == scene.alerts.map(alert => alert.name).sorted()
  for detections in found.objects() {
    expect Set.of(detections.map(seen => seen.exposure)).size == detections.size
  }

  expect found.tracks.all(entry => entry.detections.size >= 3)
}

// Whether a reported absence is true to the input, for something at this place and brightness.
fn Scene.bears_out(self, miss: Miss, ra: F64, dec: F64, magnitude: Magnitude) -> Bool {
  exposure = @exposures.first_where(listed => listed.name == miss.exposure) else return false
  exposure.field.center == scenes.place(0.0, 0.0)
    and exposure.limit >= magnitude + 0.5
    and @alerts.all(alert => {
      alert.exposure != miss.exposure
        or (alert.place.ra - ra).hypot(alert.place.dec - dec) * 3600.0 > 0.79
    })
}

test "every reported absence covered the spot, was deep enough and was empty" (sky: Sky) {
  scene = sky.scene()
  found = scene.report()
  for entry in found.tracks {
    for miss in entry.absences {
      degrees = entry.speed * (miss.time - entry.time).float_seconds() / 3600.0 / 3600.0
      ra = entry.ra + degrees * entry.direction.to_radians().sin()
      dec = entry.dec + degrees * entry.direction.to_radians().cos()
      expect entry.detections.all(seen => scene.bears_out(miss, ra, dec, seen.mag))
    }
  }

  for entry in found.flares {
    for episode in entry.episodes {
      first = episode.detections[0]
      last = episode.detections[episode.detections.size - 1]
      if episode.onset_after is some(miss) {
        expect miss.time < first.time and scene.bears_out(miss, entry.ra, entry.dec, first.mag)
      }

      if episode.faded_by is some(miss) {
        expect miss.time > last.time and scene.bears_out(miss, entry.ra, entry.dec, last.mag)
      }
    }
  }
}

test "the order of the rows changes nothing" (sky: Sky) {
  var shuffled = sky.scene(), rng = random.new(sky.seed)
  rng.shuffle(edit shuffled.exposures)
  rng.shuffle(edit shuffled.alerts)
  expect shuffled.report() == sky.scene().report()
}

test "empty exposures that couldn't have seen anything change nothing" (
  sky: Sky,
  blind: List<(u8, Bool)>,
) {
  var scene = sky.scene()
  for index, (quarters, is_shallow) in blind {
    var exposure = Scene(1).exposures[0]
    exposure.name = "blind{index}"
    exposure.time += 15m * (Int(quarters) % 30 - 4)
    if is_shallow { exposure.limit = 17.6 } else { exposure.field.center.dec = 2.0 }
    scene.exposures.push(exposure)
  }

  expect scene.report() == sky.scene().report()
}

test "these skies do hold tracks with absences, and flares with bounds" {
  still = Source { east: 0, north: 0, speed_east: 0, speed_north: 0, shade: 0, missed: 1 }
  moving = Source { ..still, speed_east: 2, missed: 32 }
  found = Sky { weather: [:clear; 6], sources: [still, moving], seed: 0 }.scene().report()
  expect found.tracks[0].absences.size == 1 and found.flares[0].episodes[0].onset_after is not none
}
