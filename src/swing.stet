// Parallax. As the Earth turns, it swings even a steady mover to and fro, which bends a long track.
import math { tau }
import vectors { Vec2, vec2 }
import ./sky { Point }

// The cosine and the sine of how far the Earth has turned. A swing is some amount of each.
pub type Turn = Vec2<F64>

const hours_per_turn = 23.9345

pub fn turn_at(hours: F64) -> Turn {
  angle = hours * (tau / hours_per_turn)
  vec2(angle.cos(), angle.sin())
}

// The standard deviation of a main-belt asteroid's swing, in arcseconds. What's slower than nearly
// all of those is further off, and is allowed this much for each arcsecond per hour of its speed.
const main_belt_swing = 3.0
const swing_by_speed = 0.5

// The variance of each amount in a mover's swing, before its detections have been asked.
pub fn likely_variance(velocity: Point) -> F64 {
  min(velocity.length_squared() * swing_by_speed.powi(2), main_belt_swing.powi(2))
}

// Weighted sums of the turn's products with its own two parts, and with those of a position.
pub data Sums {
  cosine: Turn = Vec2.zero(),
  sine: Turn = Vec2.zero(),
  east: Turn = Vec2.zero(),
  north: Turn = Vec2.zero(),
}

pub fn Sums.add(edit self, turn: Turn, position: Point, weight: F64) {
  weighted = turn * weight
  @cosine += weighted * turn.x
  @sine += weighted * turn.y
  @east += weighted * position.x
  @north += weighted * position.y
}

// A matrix, by its rows.
type Covariance { top: Turn, bottom: Turn }

fn Covariance.times(self, turn: Turn) -> Turn { vec2(@top.dot(turn), @bottom.dot(turn)) }

// One swing for all of a track's detections: the likeliest amounts, and how well they're known.
// Of all the swings that were likely, about one in `narrowing` would fit those detections.
pub type Swing { east: Turn, north: Turn, covariance: Covariance, likely: F64, narrowing: F64 }

// Least squares, with the amounts held toward 0 by their `likely` variance.
pub fn Swing.of(sums: Sums, likely: F64) -> Swing {
  top = vec2(1.0, 0.0) + sums.cosine * likely
  bottom = vec2(0.0, 1.0) + sums.sine * likely
  determinant = top.cross(bottom)
  covariance = Covariance {
    top: vec2(bottom.y, -top.y) * (likely / determinant),
    bottom: vec2(-bottom.x, top.x) * (likely / determinant),
  }

  Swing {
    east: covariance.times(sums.east),
    north: covariance.times(sums.north),
    covariance,
    likely,
    narrowing: determinant,
  }
}

pub fn Swing.offset(self, turn: Turn) -> Point { vec2(@east.dot(turn), @north.dot(turn)) }

// The variance of that offset, along each axis.
pub fn Swing.variance(self, turn: Turn) -> F64 { turn.dot(@covariance.times(turn)) }

// Minus the logarithm of the chance that a mover has a swing that fits as well as this one.
pub fn Swing.cost(self) -> F64 {
  @narrowing.ln() + (@east.length_squared() + @north.length_squared()) / @likely / 2.0
}
