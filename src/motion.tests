import vectors { vec2 }
import ./model { Course }
import ./scenes { Scene }

fn seen(hours: F64, east: F64, north: F64, error: F64 = 1.0) -> Detection {
  position = vec2(east, north)
  Detection { id: 0, exposure: 0, hours, position, error, magnitude: 18, magnitude_error: 0.0 }
}

test "a still fit is the weighted mean, at any time" {
  fit = Fit.of(:still, [seen(0.0, 0.0, 0.0), seen(1.0, 5.0, 10.0, 0.5)])
  spot = fit.spot(each(0.0, 100.0), 18)
  expect (spot.position - vec2(4.0, 8.0)).length() < 0.000001
  expect spot.error.is_near(F64(0.2).sqrt(), 0.000001)
}

test "a line is least certain far from its detections" {
  fit = Fit.of(:steady, [seen(0.0, 0.0, 0.0), seen(1.0, 3.0, 4.0)])
  expect fit.velocity() == vec2(3.0, 4.0)
  expect fit.spot(1.0, 18).error == 1.0
  expect fit.spot(4.0, 18).position == vec2(12.0, 16.0)

  // The line's own error is 5. Two detections say nothing of a swing, which may be 2.5, and would
  // add what a line through the first two turns gets wrong about the last.
  bend = turn_at(4.0) - (turn_at(1.0) * 4.0 - turn_at(0.0) * 3.0)
  expect fit.spot(4.0, 18).error.is_near(F64(5.0).hypot(2.5 * bend.length()), 0.000001)
}

test "one time doesn't fix a line" {
  expect not Fit.of(:steady, [seen(0.3, 0.0, 0.0, 0.7), seen(0.3, 3.0, 4.0)]).is_determined()
  expect not Fit.of(:still, []).is_determined()
}

test "the running fit agrees with the textbook formula" (points: List<(u8, i8, u8)>) {
  detections = [seen(-1.0, 2.0, 0.0), seen(-2.0, 7.0, 0.0)] + points.map(
    ((hours, east, error)) => seen(F64(hours), F64(east), 0.0, 1.0 + F64(error) / 64.0)
  )
  var w = 0.0, t = 0.0, x = 0.0, tt = 0.0, tx = 0.0
  for detection in detections {
    weight = 1.0 / detection.error.powi(2)
    w += weight
    t += weight * detection.hours
    x += weight * detection.position.x
    tt += weight * detection.hours * detection.hours
    tx += weight * detection.hours * detection.position.x
  }

  determinant = w * tt - t * t
  fit = Fit.of(:steady, detections)
  expect fit.velocity().x.is_near((w * tx - t * x) / determinant, 0.000001)
  expect fit.on_line(0.0).x.is_near((tt * x - t * tx) / determinant, 0.000001)
}

test "a mover's spot is what a fit of its line and swing together gives" (
  points: List<(u8, i8, i8, u8)>,
  asked: u8,
) {
  all = [(u8(0), i8(0), i8(0), u8(0)), (u8(128), i8(0), i8(0), u8(0))] + points
  var scene = Scene.at_times(all.map(point => 2m * Int(point.0)))
  for index, (time, east, north, error) in all {
    scene.see("a", index, 0.1 * F64(time) + F64(east) / 64.0, F64(north) / 64.0)
    scene.alerts[index].error = 0.1 + F64(error) / 64.0
  }

  night = scene.night()
  spot = Fit.of(:steady, night.detections).spot(F64(asked) / 30.0, 18)
  course = Course.of(scene, scene.alerts.map(alert => alert.name), is_moving: true)
  (place, error) = course.expected(Moment.epoch() + 2m * Int(asked))
  expect (try night.plane.project(place) - spot.position).length() < 0.000001
  expect spot.error.is_near(error, 0.000001)
}
