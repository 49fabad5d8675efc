// Drawn nights that are small, and where everything gets in the way of everything else.
import random
import vectors { vec2 }
import ./globe { Offset, place_at }
import ./night { Alert, Exposure, Magnitude, Thousandths }
import ./report { Report }
import ./scenes { Scene }
import ./settings { Settings }
import ./sky { Coordinates, Field }

pub table Site | ra: F64 | dec: F64 {
  equator      | 150.0   | 0.0
  far_south    | 283.0   | -71.0
  seam         | 0.0     | 35.0
  by_pole      | 40.0    | 89.999
  south_pole   | 0.0     | -90.0
}

pub table Caution | margin: Thousandths {
  usual           | 0.5
  no_margin       | 0
  slight          | 0.1
  great           | 2.6
}

// An alert's error, in arcseconds. That of a `mixed` source changes with the exposure.
pub type Blur = usual | sharp | vague | mixed

// A `narrow` field has its edges among the sources.
pub type Weather = clear | hazy | elsewhere | narrow

// `turn` is the field's angle, in 256ths of a circle. A simultaneous picture is another chip, at
// the time of the picture before it.
pub data Picture { weather: Weather = :clear, turn: u8 = 0, is_simultaneous: Bool = false }

// `color` is how much fainter a source is through it.
pub table Filter | color: Thousandths {
  r              | 0
  g              | 0.4
  u              | 1.3
}

pub type Small = Int where -2 <= it <= 2

// It's seen in the exposures whose bit in `missed` is 0, where the weather allows.
pub data Source {
  east: Small = 0,
  north: Small = 0,
  speed_east: Small = 0,
  speed_north: Small = 0,
  shade: Small = 0,
  blur: Blur = :usual,
  missed: u8 = 0,
}

pub data Sky {
  site: Site = :equator,
  caution: Caution = :usual,
  pictures: [Picture; 6] = [Picture {}; 6],
  filters: [Filter; 6]? = none,
  // The filters whose colors the linker is told.
  known: List<Filter> = [],
  sources: List<Source>,
  // Whether about a quarter of the alerts are doubtful.
  has_doubts: Bool = false,
  seed: u8 = 0,
}

pub const brightest: Magnitude = 17.2

pub fn Sky.center(self) -> Coordinates { Coordinates { ra: @site.ra, dec: @site.dec } }

pub fn Sky.settings(self) -> Settings { Settings { margin: @caution.margin } }

pub fn Sky.scene(self) -> Scene {
  var hours = List<Int>()
  for index, picture in @pictures {
    hours.push(if picture.is_simultaneous { hours.last() else 0 } else { index })
  }

  var scene = Scene.at_times(hours.map(hour => 1h * hour)), rng = random.new(@seed)
  if @filters is not none {
    for filter in @known { scene.colors[filter.name] = filter.color }
  }

  for index, picture in @pictures {
    edit exposure = scene.exposures[index]
    exposure.field = @field(picture)
    if picture.weather == :hazy { exposure.limit = 18.5 }
    filter = @filters.map(filters => filters[index])
    exposure.band = filter.map(chosen => Text(chosen.name))

    for number, source in @sources.first_items(8) {
      error = source.error(index)
      place =
        place_at(@center(), source.offset(hours[index]) + vec2(rng.normal(), rng.normal()) * error)
      magnitude =
        Thousandths.units(18_000 + 400 * source.shade + rng.below(3) * 50) + (filter?.color else 0)
      is_missed = ((source.missed >> index) & 1) == 1
      is_outside = globe.depth_inside(exposure.field, place) < 0.0
      if is_missed or is_outside or magnitude > exposure.limit { continue }
      name = "s{number}-{index}"
      scene.alerts.push(Alert {
        name,
        exposure: exposure.name,
        place,
        error,
        magnitude,
        magnitude_error: 0.05,
        is_doubtful: @has_doubts and rng.below(4) == 0,
      })
    }
  }

  scene
}

pub fn Sky.report(self) -> Report { @scene().report(@settings()) }

pub fn Sky.field(self, picture: Picture) -> Field {
  (offset, width) = match picture.weather {
    :clear | :hazy => (vec2(0.0, 0.0), 1.0)
    :elsewhere => (vec2(7200.0, 0.0), 1.0)
    :narrow => (vec2(1.0, 0.5), 6.0 / 3600.0)
  }

  Field {
    center: place_at(@center(), offset),
    width,
    height: 1.0,
    angle: F64(picture.turn) * 360.0 / 256.0,
  }
}

fn Source.offset(self, hour: Int) -> Offset {
  vec2(F64(@east + @speed_east * (hour - 2)), F64(@north + @speed_north * (hour - 2)))
}

fn Source.error(self, exposure: Int) -> F64 {
  match @blur {
    :usual => 0.2
    :sharp => 0.02
    :vague => 0.9
    :mixed => [0.05, 0.6, 0.2][exposure % 3]
  }
}

// Generated values lean toward the plain. These are spread evenly, and are rich in objects.
pub fn Sky.lively(seed: Int) -> Sky {
  var rng = random.new(seed), pictures = [Picture {}; 6], sources = List<Source>()
  for edit picture in pictures {
    if rng.below(2) == 0 { picture.weather = Weather.all[rng.below(Weather.all.size)] }
    picture.turn = u8(rng.below(256))
    picture.is_simultaneous = rng.below(6) == 0
  }

  for _ in 0..=rng.below(4) {
    is_moving = rng.below(2) == 0
    sources.push(Source {
      east: rng.below(5) - 2,
      north: rng.below(5) - 2,
      speed_east: if is_moving { rng.below(5) - 2 } else { 0 },
      speed_north: if is_moving { rng.below(5) - 2 } else { 0 },
      shade: rng.below(5) - 2,
      blur: Blur.all[rng.below(Blur.all.size)],
      missed: u8(rng.below(64) & rng.below(64)),
    })
  }

  Sky {
    site: Site.all[seed % Site.all.size],
    caution: Caution.all[seed % Caution.all.size],
    pictures,
    sources,
    seed: u8(rng.below(256)),
  }
}

// The same, taken through one to three filters, whose colors may be known.
pub fn Sky.colorful(seed: Int) -> Sky {
  var rng = random.new(seed + 1), filters = [Filter.r; 6]
  count = 1 + rng.below(Filter.all.size)
  for edit filter in filters {
    filter = Filter.all[(seed + rng.below(count)) % Filter.all.size]
  }

  Sky { ..Sky.lively(seed), filters, known: Filter.all.filter(_ => rng.below(2) == 0) }
}
