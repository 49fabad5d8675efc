// What a night's exposures say about a set of alerts, worked out slowly from the rules alone.
import vectors { Vec2 }
import ./globe { Offset, depth_inside, offset_of, place_at }
import ./night { Alert, Exposure, Magnitude, Thousandths }
import ./scenes { Scene }
import ./sky { Coordinates }

fn hours(time: Moment) -> F64 { (time - Moment.epoch()).float_seconds() / 3600.0 }

// The weighted least squares line, by the textbook's two passes. `spread` is 0 if it stays put.
pub type Course {
  origin: Coordinates,
  samples: List<Sample>,
  weight: F64,
  middle: F64,
  mean: Offset,
  spread: F64 = 0.0,
  velocity: Offset,
}

type Sample { weight: F64, hours: F64, offset: Offset }

pub fn Course.of(scene: Scene, names: [Text], is_moving: Bool) -> Course {
  alerts = scene.alerts.filter(alert => names.has(alert.name))
  origin = alerts[0].place
  samples = alerts.map(alert => {
    exposure =
      scene.exposures.first_where(listed => listed.name == alert.exposure) else panic("it's listed")
    Sample {
      weight: alert.error.powi(-2),
      hours: hours(exposure.time),
      offset: offset_of(origin, alert.place),
    }
  })

  weight = samples.sum(sample => sample.weight)
  middle = samples.sum(sample => sample.weight * sample.hours) / weight
  var course = Course { origin, samples, weight, middle, mean: Vec2.zero(), velocity: Vec2.zero() }
  for sample in samples { course.mean += sample.offset * (sample.weight / weight) }
  if not is_moving { return course }

  course.spread = samples.sum(sample => sample.weight * (sample.hours - middle).powi(2))
  for sample in samples {
    course.velocity += sample.offset * (sample.weight * (sample.hours - middle) / course.spread)
  }

  course
}

// In arcseconds per hour.
pub fn Course.speed(self) -> F64 { @velocity.length() }

// Its place on the straight line.
pub fn Course.place(self, time: Moment) -> Coordinates {
  place_at(@origin, @mean + @velocity * (hours(time) - @middle))
}

// Where it should be seen, and the standard deviation of that. A mover's line and swing are fitted
// together, as four amounts for each axis.
pub fn Course.expected(self, time: Moment) -> (Coordinates, F64) {
  if @spread == 0.0 { return (@place(time), (1.0 / @weight).sqrt()) }
  stiffness = min(0.5 * @velocity.length(), 3.0).powi(-2)
  var normal = [[0.0; 4]; 4]
  for row in 0..4 {
    for column in 0..4 {
      normal[row][column] = @samples.sum(sample => {
        sample.weight * @terms(sample.hours)[row] * @terms(sample.hours)[column]
      })
    }
  }

  for row in 2..4 { normal[row][row] += stiffness }
  wanted = @terms(hours(time))
  solution = solve(normal, wanted)
  var offset: Offset = Vec2.zero()
  for sample in @samples {
    offset += sample.offset * (sample.weight * dot(solution, @terms(sample.hours)))
  }

  (place_at(@origin, offset), dot(solution, wanted).sqrt())
}

fn Course.terms(self, at: F64) -> [F64; 4] {
  later = at - @middle
  angle = (360.0 * later / 23.9345).to_radians()
  [1.0, later, angle.cos(), angle.sin()]
}

fn dot(a: [F64; 4], b: [F64; 4]) -> F64 { a[0] * b[0] + a[1] * b[1] + a[2] * b[2] + a[3] * b[3] }

// Gauss-Jordan elimination. Normal equations need no pivoting.
fn solve(take rows: [[F64; 4]; 4], take values: [F64; 4]) -> [F64; 4] {
  for pivot in 0..4 {
    for row in 0..4 {
      if row == pivot { continue }
      factor = rows[row][pivot] / rows[pivot][pivot]
      for column in 0..4 { rows[row][column] -= factor * rows[pivot][column] }
      values[row] -= factor * values[pivot]
    }
  }

  for row in 0..4 { values[row] /= rows[row][row] }
  values
}

// It's `too_close` when rounding could decide either way.
pub type Verdict = blind | blend | absence | too_close

// In arcseconds. The program's map and this one agree to far less, over so small a patch.
const rounding = 0.000_01

pub fn Course.verdict(
  self,
  scene: Scene,
  exposure: Exposure,
  magnitude: Thousandths,
  margin: Thousandths,
) -> Verdict {
  if exposure.limit < magnitude + margin { return :blind }
  (place, error) = @expected(exposure.time)
  cover = depth_inside(exposure.field, place) - 4.0 * error
  clearance = scene.alerts
      .filter(alert => alert.exposure == exposure.name)
      .map(alert => offset_of(place, alert.place).length() - 4.0 * error.hypot(alert.error))
      .min()
    else F64.infinity()
  if cover.abs() < rounding or clearance.abs() < rounding { return :too_close }
  if cover < 0.0 { :blind } else if clearance < 0.0 { :blend } else { :absence }
}

// What an asteroid of this magnitude in one band would be in another, if they're comparable.
pub fn converted(scene: Scene, magnitude: Magnitude, from: Text?, to: Text?) -> Thousandths? {
  if from == to { return magnitude }
  magnitude + (try scene.colors.get(try to) - try scene.colors.get(try from))
}
