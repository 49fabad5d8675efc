// How bright a track is, in each family of bands that it was seen in.
import ./band { Band, Converted }
import ./night { Detection, Thousandths, match_sigmas, to_float }

// How much an asteroid's magnitude varies as it turns, as a standard deviation.
const tumbling = 0.25

// The weighted sum is of magnitudes in `band`, which is the
// first detection's, so that a color can't change how one band's magnitudes round.
type Level { band: Band, faintest: Colorless, sum: F64 = 0.0, weight: F64 = 0.0 }

// A magnitude with its band's color taken out.
pub type Colorless = Thousandths where -40 <= it <= 50

pub fn colorless(detection: Detection) -> Colorless { detection.magnitude - detection.band.color }

// The levels are listed by family.
pub type Brightness { levels: List<Level?> }

pub fn Brightness.of(detections: [Detection]) -> Brightness {
  claim result.is_faintest_of(detections)

  var brightness = Brightness { levels: [] }
  for detection in detections { brightness.add(detection) }
  brightness
}

// Whether `faintest` is that of the comparable detections in every band, and is none with none.
pub spec fn Brightness.is_faintest_of(self, detections: [Detection]) -> Bool {
  (every seen in detections {
    @level(seen.band.family) is some(level) and seen.magnitude - seen.band.color <= level.faintest
  })
    and every family in 0..@levels.size {
      if @level(family) is some(level) {
        any seen in detections {
          seen.band.family == family and seen.magnitude - seen.band.color == level.faintest
        }
      }
    }
}

pub fn Brightness.add(edit self, detection: Detection) {
  band = detection.band
  if @level(band.family) is none {
    @levels.grow_to(band.family + 1, none)
    @levels[band.family] = Level { band, faintest: colorless(detection) }
  }

  edit level = @levels[band.family] else panic("the family has a level")
  level.faintest = max(level.faintest, colorless(detection))
  level.sum += magnitude_in(level.band, detection) / magnitude_variance(detection)
  level.weight += 1.0 / magnitude_variance(detection)
}

fn Brightness.level(self, family: Size) -> Level? { try @levels.get(family) }

// The faintest comparable detection, converted to this band. With none, the track could be any
// brightness there.
pub fn Brightness.faintest(self, band: Band) -> Converted? {
  (try @level(band.family)).faintest + band.color
}

// The squared difference from the mean of the comparable detections, in standard deviations.
pub fn Brightness.misfit(self, detection: Detection) -> F64 {
  level = @level(detection.band.family) else return 0.0
  difference = magnitude_in(level.band, detection) - level.sum / level.weight
  difference * difference / magnitude_variance(detection)
}

pub fn Brightness.fits(self, detection: Detection) -> Bool {
  @misfit(detection) <= match_sigmas * match_sigmas
}

// The weighted mean of some detections that are all in one band.
pub fn mean_magnitude(detections: [Detection]) -> F64 {
  level = Brightness.of(detections).level(detections[0].band.family) else panic("it was added")
  level.sum / level.weight
}

// Whether one asteroid could be as bright as both. They have to be comparable.
pub fn could_be_as_bright(a: Detection, b: Detection) -> Bool {
  spread = magnitude_variance(a).sqrt() + magnitude_variance(b).sqrt()
  (to_float(a.magnitude) - magnitude_in(a.band, b)).abs() <= match_sigmas * spread
}

fn magnitude_in(band: Band, detection: Detection) -> F64 {
  to_float(detection.band.convert(detection.magnitude, band))
}

fn magnitude_variance(detection: Detection) -> F64 {
  detection.magnitude_error * detection.magnitude_error + tumbling * tumbling
}
