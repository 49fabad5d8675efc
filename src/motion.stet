// Weighted least squares for something that stays put, or moves in a line at a steady speed.
import vectors { Vec2 }
import ./band { Converted }
import ./evidence { Spot }
import ./night { Detection, match_sigmas }
import ./sky { Point }
import ./swing { Swing, Turn, turn_at }

pub type Motion = still | steady

// Running means, and sums of products about them, so that one more detection costs little.
// A detection's weight is one over its variance. Only a mover keeps the sums with the Earth's turn.
pub type Fit {
  motion: Motion,
  pub readonly weight: F64 = 0.0,
  pub readonly hours: F64 = 0.0,
  pub readonly position: Point = Vec2.zero(),
  turn: Turn = Vec2.zero(),
  hours_by_hours: F64 = 0.0,
  position_by_hours: Point = Vec2.zero(),
  turn_by_hours: Turn = Vec2.zero(),
  by_turn: swing.Sums = swing.Sums {},
}

pub fn Fit.of(motion: Motion, detections: [Detection]) -> Fit {
  var fit = Fit { motion }
  for detection in detections { fit.add(detection) }
  fit
}

pub fn Fit.add(edit self, detection: Detection) {
  weight = 1.0 / (detection.error * detection.error)
  share = weight / (@weight + weight)
  later = detection.hours - @hours
  further = detection.position - @position
  @hours_by_hours += later * later * @weight * share
  @position_by_hours += further * (later * @weight * share)
  if @motion == :steady {
    turned = turn_at(detection.hours) - @turn
    @turn_by_hours += turned * (later * @weight * share)
    @by_turn.add(turned, further, @weight * share)
    @turn += turned * share
  }

  @hours += later * share
  @position += further * share
  @weight += weight
}

// A place takes one detection to fix, and a line takes two times. Nothing below means anything
// until then.
pub fn Fit.is_determined(self) -> Bool {
  match @motion {
    :still => @weight > 0.0
    :steady => @hours_by_hours > 0.0
  }
}

// In arcseconds per hour.
pub fn Fit.velocity(self) -> Point {
  match @motion {
    :still => Vec2.zero()
    :steady => @position_by_hours / @hours_by_hours
  }
}

// The speed, in standard deviations of its own estimate.
pub fn Fit.speed_sigmas(self) -> F64 { @velocity().length() * @hours_by_hours.sqrt() }

// Where the best straight line is at this time.
pub fn Fit.on_line(self, hours: F64) -> Point { @position + @velocity() * (hours - @hours) }

// What's left of the Earth's turn when its own best line is taken away. Only that part of a swing
// bends a track, and it's next to nothing for a short one.
fn Fit.bend(self, hours: F64) -> Turn {
  turn_at(hours) - @turn - @turn_by_hours * ((hours - @hours) / @hours_by_hours)
}

// A mover's swing, which is fitted to what its line leaves unexplained.
pub fn Fit.swing(self) -> Swing {
  var unexplained = @by_turn
  unexplained.add(@turn_by_hours, @position_by_hours, -1.0 / @hours_by_hours)
  Swing.of(unexplained, swing.likely_variance(@velocity()))
}

// Where something that stays put should be, at any time.
pub fn Fit.still_spot(self, magnitude: Converted) -> Spot {
  claim identical(result.position, @position) and result.magnitude == magnitude

  Spot { position: @position, error: (1.0 / @weight).sqrt(), magnitude }
}

// Where the object should be. A track grows less certain the further it's extended.
pub fn Fit.spot(self, hours: F64, magnitude: Converted) -> Spot {
  claim result.magnitude == magnitude

  match @motion {
    :still => @still_spot(magnitude)
    :steady => {
      later = hours - @hours
      fitted = @swing()
      bend = @bend(hours)
      variance = 1.0 / @weight + later * later / @hours_by_hours + fitted.variance(bend)
      Spot { position: @on_line(hours) + fitted.offset(bend), error: variance.sqrt(), magnitude }
    }
  }
}

// A fitted detection's squared distance from the fit, in standard deviations. These are inline so
// that a loop over a long track works out its swing only once.
pub inline fn Fit.residual(self, detection: Detection) -> F64 {
  if @motion == :still { return misfit(detection, @position) }
  misfit(detection, @on_line(detection.hours) + @swing().offset(@bend(detection.hours)))
}

fn misfit(detection: Detection, position: Point) -> F64 {
  (detection.position - position).length_squared() / (detection.error * detection.error)
}

// The same, or its distance from the straight line if that's harder to believe. Some swing would
// fit almost any three sharp detections, but it may be far more than parallax could give.
pub inline fn Fit.strain(self, detection: Detection) -> F64 {
  if @motion == :still { return @residual(detection) }
  bend = @bend(detection.hours)
  straight = @on_line(detection.hours)
  variance =
    detection.error * detection.error + swing.likely_variance(@velocity()) * bend.length_squared()
  max(
    misfit(detection, straight + @swing().offset(bend)),
    (detection.position - straight).length_squared() / variance,
  )
}

pub inline fn Fit.passes_through(self, detection: Detection) -> Bool {
  @strain(detection) <= match_sigmas * match_sigmas
}
