import vectors { vec2 }

fn seen(hours: F64, east: F64, north: F64, error: F64 = 1.0) -> Detection {
  position = vec2(east, north)
  Detection { id: 0, exposure: 0, hours, position, error, magnitude: 18, magnitude_error: 0.0 }
}

test "a still fit is the weighted mean, at any time" {
  fit = Fit.of(:still, [seen(0.0, 0.0, 0.0), seen(1.0, 5.0, 10.0, 0.5)])
  spot = fit.spot(each(0.0, 100.0), 18)
  expect (spot.position - vec2(4.0, 8.0)).length() < 0.000001
  expect spot.error.is_near(F64(0.2).sqrt(), 0.000001)
}

test "a line is least certain far from its detections" {
  fit = Fit.of(:steady, [seen(0.0, 0.0, 0.0), seen(1.0, 3.0, 4.0)])
  expect fit.velocity() == vec2(3.0, 4.0)
  expect fit.spot(1.0, 18).error == 1.0
  expect fit.spot(4.0, 18).position == vec2(12.0, 16.0)

  // The line's own error is 5. A bend of 0.015 adds to it, by 3.5 squared less 0.5 squared.
  expect fit.spot(4.0, 18).error.is_near(F64(5.0).hypot(0.015 * 12.0), 0.000001)
}

test "one time doesn't fix a line" {
  expect not Fit.of(:steady, [seen(0.3, 0.0, 0.0, 0.7), seen(0.3, 3.0, 4.0)]).is_determined()
  expect not Fit.of(:still, []).is_determined()
}

test "the running fit agrees with the textbook formula" (points: List<(u8, i8, u8)>) {
  detections = [seen(-1.0, 2.0, 0.0), seen(-2.0, 7.0, 0.0)] + points.map(
    ((hours, east, error)) => seen(F64(hours), F64(east), 0.0, 1.0 + F64(error) / 64.0)
  )
  var w = 0.0, t = 0.0, x = 0.0, tt = 0.0, tx = 0.0
  for detection in detections {
    weight = 1.0 / detection.error.powi(2)
    w += weight
    t += weight * detection.hours
    x += weight * detection.position.x
    tt += weight * detection.hours * detection.hours
    tx += weight * detection.hours * detection.position.x
  }

  determinant = w * tt - t * t
  fit = Fit.of(:steady, detections)
  expect fit.velocity().x.is_near((w * tx - t * x) / determinant, 0.000001)
  expect fit.spot(0.0, 18).position.x.is_near((tt * x - t * tx) / determinant, 0.000001)
  bend = min(0.003 * fit.velocity().length(), 0.1) * (2.0 * (t / w).powi(2) - tt / w)
  expect fit.spot(0.0, 18).error.is_near((tt / determinant).sqrt().hypot(bend), 0.000001)
}
