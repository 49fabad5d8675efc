// What a night's exposures say about a set of alerts, worked out slowly from the rules alone.
import vectors { Vec2 }
import ./globe { Offset, depth_inside, offset_of, place_at }
import ./night { Alert, Exposure, Magnitude, Thousandths }
import ./scenes { Scene }
import ./sky { Coordinates }

fn hours(time: Moment) -> F64 { (time - Moment.epoch()).float_seconds() / 3600.0 }

// The weighted least squares line, by the textbook's two passes. `spread` is 0 if it stays put.
pub type Course {
  origin: Coordinates,
  weight: F64,
  middle: F64,
  mean: Offset,
  spread: F64 = 0.0,
  velocity: Offset,
}

type Sample { weight: F64, hours: F64, offset: Offset }

pub fn Course.of(scene: Scene, names: [Text], is_moving: Bool) -> Course {
  alerts = scene.alerts.filter(alert => names.has(alert.name))
  origin = alerts[0].place
  samples = alerts.map(alert => {
    exposure =
      scene.exposures.first_where(listed => listed.name == alert.exposure) else panic("it's listed")
    Sample {
      weight: alert.error.powi(-2),
      hours: hours(exposure.time),
      offset: offset_of(origin, alert.place),
    }
  })

  weight = samples.sum(sample => sample.weight)
  middle = samples.sum(sample => sample.weight * sample.hours) / weight
  var course = Course { origin, weight, middle, mean: Vec2.zero(), velocity: Vec2.zero() }
  for sample in samples { course.mean += sample.offset * (sample.weight / weight) }
  if not is_moving { return course }

  course.spread = samples.sum(sample => sample.weight * (sample.hours - middle).powi(2))
  for sample in samples {
    course.velocity += sample.offset * (sample.weight * (sample.hours - middle) / course.spread)
  }

  course
}

pub fn Course.place(self, time: Moment) -> Coordinates {
  place_at(@origin, @mean + @velocity * (hours(time) - @middle))
}

fn Course.error(self, time: Moment) -> F64 {
  if @spread == 0.0 { return (1.0 / @weight).sqrt() }
  later = hours(time) - @middle
  bend = min(0.003 * @velocity.length(), 0.1) * (later * later - @spread / @weight)
  (1.0 / @weight + later * later / @spread + bend * bend).sqrt()
}

// It's `too_close` when rounding could decide either way.
pub type Verdict = blind | blend | absence | too_close

// In arcseconds. The program's map and this one agree to far less, over so small a patch.
const rounding = 0.000_01

pub fn Course.verdict(
  self,
  scene: Scene,
  exposure: Exposure,
  magnitude: Magnitude,
  margin: Thousandths,
) -> Verdict {
  if exposure.limit < magnitude + margin { return :blind }
  place = @place(exposure.time)
  error = @error(exposure.time)
  cover = depth_inside(exposure.field, place) - 4.0 * error
  clearance = scene.alerts
      .filter(alert => alert.exposure == exposure.name)
      .map(alert => offset_of(place, alert.place).length() - 4.0 * error.hypot(alert.error))
      .min()
    else F64.infinity()
  if cover.abs() < rounding or clearance.abs() < rounding { return :too_close }
  if cover < 0.0 { :blind } else if clearance < 0.0 { :blend } else { :absence }
}
