// What one exposure says about a place where an object should be.
import ./night { Detection, Image, Magnitude, Thousandths, match_sigmas }
import ./sky { Point }

// How much deeper than an object an exposure has to reach before its silence means anything.
// A source right at the limit is only found about half the time.
pub type Margin = Thousandths where 0 <= it <= 10

// Where an object should be, with the standard deviation of that position, and how bright.
pub data Spot { position: Point, error: F64, magnitude: Magnitude }

// The squared distance to a detection, in standard deviations.
pub fn Spot.misfit(self, detection: Detection) -> F64 {
  variance = @error * @error + detection.error * detection.error
  (detection.position - @position).length_squared() / variance
}

pub fn Spot.matches(self, detection: Detection) -> Bool {
  @misfit(detection) <= match_sigmas * match_sigmas
}

// The detections from `west` to `east`.
pub fn strip(image: Image, west: F64, east: F64) -> [Detection] {
  rest = image.detections[image.detections.partition_point(found => found.position.x < west)..]
  rest[..rest.find_where(found => found.position.x > east) else rest.size]
}

// A few detections, among which are all that match the spot.
pub fn near(image: Image, spot: Spot) -> [Detection] {
  from image

  reach = match_sigmas * (spot.error + image.largest_error)
  strip(image, spot.position.x - reach, spot.position.x + reach)
}

// The whole of the spot's uncertainty has to be covered, or the object may have been just outside.
pub fn could_show(image: Image, spot: Spot, margin: Margin) -> Bool {
  spot.magnitude + margin <= image.exposure.limit
    and image.footprint.covers(spot.position, match_sigmas * spot.error)
}

// Any alert at the spot rules out an absence, whoever owns it, since two objects can blend.
pub fn is_absence(image: Image, spot: Spot, margin: Margin) -> Bool {
  claim result
    == (image.footprint.covers(spot.position, match_sigmas * spot.error)
      and image.exposure.limit - spot.magnitude >= margin
      and every detection in near(image, spot) { not spot.matches(detection) })

  // Whatever the margin, nothing is ever said to be missing from a picture too shallow to show it.
  claim if spot.magnitude > image.exposure.limit { not result }

  could_show(image, spot, margin) and not near(image, spot).any(found => spot.matches(found))
}
