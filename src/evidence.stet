// What one exposure says about a place where an object should be.
import ./band { Converted }
import ./night { Detection, Image, Night, Thousandths, match_sigmas }
import ./sky { Point }

// How much deeper than an object an exposure has to reach before its silence means anything.
// A source right at the limit is only found about half the time.
pub type Margin = Thousandths where 0 <= it <= 10

// Where an object should be, with the standard deviation of that position, and how bright in the
// band of the exposure that's asked.
pub data Spot { position: Point, error: F64, magnitude: Converted }

// A line that's extended far enough can give any numbers. Beyond these, which are many times the
// width of the sky, rounding is too coarse to narrow a search by.
fn Spot.is_in_range(self) -> Bool { 0.0 <= @error <= 1e8 and @position.x.abs() <= 1e8 }

// The squared distance to a detection, in standard deviations.
pub fn Spot.misfit(self, detection: Detection) -> F64 {
  variance = @error * @error + detection.error * detection.error
  (detection.position - @position).length_squared() / variance
}

pub fn Spot.matches(self, detection: Detection) -> Bool {
  // An alert that's this close is never overlooked, however sure or unsure the spot is.
  claim if @is_in_range()
      and (detection.position - @position).length_squared()
        <= 15.0 * (detection.error * detection.error) {
    result
  }

  // No alert, however vague, is taken for a spot that's good to an arcsecond and 121 away.
  claim if 0.0 <= @error <= 1.0
      and (detection.position - @position).length_squared() >= 121.0 * 121.0 {
    not result
  }

  @misfit(detection) <= match_sigmas * match_sigmas
}

// The detections from `west` to `east`.
pub fn strip(image: Image, west: F64, east: F64) -> [Detection] {
  claim every found in image.detections {
    if west <= found.position.x <= east { found.is_among(result) }
  }

  claim every found in result { found.is_among(image.detections) }

  rest = image.detections[image.detections.partition_point(found => found.position.x < west)..]
  rest[..rest.find_where(found => found.position.x > east) else rest.size]
}

// A little over `match_sigmas`, so that rounding can't put a match out of reach.
const reach_sigmas = match_sigmas + 0.01

// A few detections, among which are all that match the spot.
pub fn near(image: Image, spot: Spot) -> [Detection] {
  from image
  claim every found in image.detections {
    if spot.matches(found) { found.is_among(result) }
  }

  claim every found in result { found.is_among(image.detections) }

  if not spot.is_in_range() { return image.detections }
  reach = reach_sigmas * (spot.error + image.largest_error)
  prove every found in image.detections {
    if spot.matches(found) {
      spot.position.x - reach <= found.position.x <= spot.position.x + reach
    }
  } by {
    match_is_in_reach(spot, found, image.largest_error)
  }

  strip(image, spot.position.x - reach, spot.position.x + reach)
}

proof fn match_is_in_reach(spot: Spot, found: Detection, largest_error: F64) {
  require spot.is_in_range(), spot.matches(found), found.error <= largest_error <= 30.0

  spec reach = reach_sigmas * (spot.error + largest_error)
  claim spot.position.x - reach <= found.position.x <= spot.position.x + reach

  // Anything this far east or west is too far, and the strip's rounded edges are further still.
  limit = 4.005 * (spot.error + largest_error)
  east = found.position.x - spot.position.x
  variance = spot.error * spot.error + found.error * found.error
  prove limit * limit > 16.01 * variance
  prove limit * limit / variance > 16.0
  prove east * east / variance <= 16.0
  prove east * east < limit * limit
  prove if east > limit { east * east >= east * limit >= limit * limit }
  prove if east < -limit { east * east >= east * -limit >= limit * limit }
  prove -limit <= east <= limit
  prove (spot.position.x + reach) - spot.position.x > limit
  prove (spot.position.x - reach) - spot.position.x < -limit
}

pub fn is_deep_enough(image: Image, magnitude: Converted, margin: Margin) -> Bool {
  magnitude + margin <= image.exposure.limit
}

// The whole of the spot's uncertainty has to be covered, or the object may have been just outside.
pub fn could_show(image: Image, spot: Spot, margin: Margin) -> Bool {
  is_deep_enough(image, spot.magnitude, margin)
    and image.footprint.covers(spot.position, match_sigmas * spot.error)
}

// Any alert at the spot rules out an absence, whoever owns it, since two objects can blend.
pub fn is_absence(image: Image, spot: Spot, margin: Margin) -> Bool {
  claim result
    == (image.footprint.covers(spot.position, match_sigmas * spot.error)
      and image.exposure.limit - spot.magnitude >= margin
      and every detection in image.detections { not spot.matches(detection) })

  // Whatever the margin, nothing is ever said to be missing from a picture too shallow to show it.
  claim if spot.magnitude > image.exposure.limit { not result }

  could_show(image, spot, margin) and not near(image, spot).any(found => spot.matches(found))
}

// An absence is true to the input: no alert that names that exposure was at the spot.
pub proof fn absence_had_no_alert(night: Night, index: Size, spot: Spot, margin: Margin) {
  require index < night.images.size, is_absence(night.images[index], spot, margin)
  claim every id, alert in night.alerts {
    if alert.exposure == night.images[index].exposure.name {
      not spot.matches(night.detections[id])
    }
  }
}
