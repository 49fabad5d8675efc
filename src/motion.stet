// Weighted least squares for something that stays put, or moves in a line at a steady speed.
import vectors { Vec2 }
import ./evidence { Spot }
import ./night { Detection, Magnitude, match_sigmas }
import ./sky { Point }

pub type Motion = still | steady

// The Earth's turning bends even a steady track over a night, and more for the nearer and faster
// objects. This is the standard deviation of that bend, in arcseconds per hour squared, for each
// arcsecond per hour of speed. The cap is what a main-belt asteroid shows.
const bend_by_speed = 0.003
const max_bend = 0.1

// Running means, and sums of products about them, so that one more detection costs little.
// A detection's weight is one over its variance.
pub type Fit {
  motion: Motion,
  pub readonly weight: F64 = 0.0,
  pub readonly hours: F64 = 0.0,
  pub readonly position: Point,
  pub readonly hours_by_hours: F64 = 0.0,
  position_by_hours: Point,
}

pub fn Fit.of(motion: Motion, detections: [Detection]) -> Fit {
  var fit = Fit { motion, position: Vec2.zero(), position_by_hours: Vec2.zero() }
  for detection in detections { fit.add(detection) }
  fit
}

pub fn Fit.add(edit self, detection: Detection) {
  weight = 1.0 / (detection.error * detection.error)
  share = weight / (@weight + weight)
  later = detection.hours - @hours
  further = detection.position - @position
  @hours_by_hours += later * later * @weight * share
  @position_by_hours += further * (later * @weight * share)
  @hours += later * share
  @position += further * share
  @weight += weight
}

// A place takes one detection to fix, and a line takes two times. Nothing below means anything
// until then.
pub fn Fit.is_determined(self) -> Bool {
  match @motion {
    :still => @weight > 0.0
    :steady => @hours_by_hours > 0.0
  }
}

// In arcseconds per hour.
pub fn Fit.velocity(self) -> Point {
  match @motion {
    :still => Vec2.zero()
    :steady => @position_by_hours / @hours_by_hours
  }
}

// The speed, in standard deviations of its own estimate.
pub fn Fit.speed_sigmas(self) -> F64 { @velocity().length() * @hours_by_hours.sqrt() }

// The variance that a track's bending adds at this time. It has the shape of what's left of a
// parabola when its best line is taken away, so it's next to nothing for a short track.
fn Fit.bend_variance(self, hours: F64) -> F64 {
  later = hours - @hours
  shape = later * later - @hours_by_hours / @weight
  min(@velocity().length_squared() * bend_by_speed * bend_by_speed, max_bend * max_bend) * shape
    * shape
}

// Where something that stays put should be, at any time.
pub fn Fit.still_spot(self, magnitude: Magnitude) -> Spot {
  claim identical(result.position, @position) and result.magnitude == magnitude

  Spot { position: @position, error: (1.0 / @weight).sqrt(), magnitude }
}

// Where the object should be. A line grows less certain the further it's extended.
pub fn Fit.spot(self, hours: F64, magnitude: Magnitude) -> Spot {
  claim result.magnitude == magnitude

  match @motion {
    :still => @still_spot(magnitude)
    :steady => {
      later = hours - @hours
      variance = 1.0 / @weight + later * later / @hours_by_hours + @bend_variance(hours)
      Spot { position: @position + @velocity() * later, error: variance.sqrt(), magnitude }
    }
  }
}

// How far a fitted detection is expected to lie from the fit, as a variance along each axis.
pub fn Fit.scatter(self, detection: Detection) -> F64 {
  detection.error * detection.error + @bend_variance(detection.hours)
}

// A fitted detection's squared distance from the fit, in standard deviations.
pub fn Fit.residual(self, detection: Detection) -> F64 {
  offset = detection.position - @spot(detection.hours, detection.magnitude).position
  offset.length_squared() / @scatter(detection)
}

pub fn Fit.passes_through(self, detection: Detection) -> Bool {
  @residual(detection) <= match_sigmas * match_sigmas
}
