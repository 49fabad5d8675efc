// What a night's exposures say about one fixed place, where a flare may be.
import ./evidence { Margin, is_absence }
import ./motion { Fit }
import ./night { Detection, Image, Night }

// `fit` gives the place. Backing a flare, splitting it and bounding it all ask this for absences.
pub data Watch { night: read Night, fit: Fit, margin: Margin }

// It's judged at the flare's place, and at the detection's brightness in its own band.
pub spec fn Watch.is_absence_for(self, image: Image, seen: Detection) -> Bool {
  @night.has(seen)
    and image.exposure.band == @night.images[seen.exposure].exposure.band
    and is_absence(image, @fit.still_spot(seen.magnitude), @margin)
}

pub spec fn Watch.is_absent_between(self, start: Moment, end: Moment, seen: Detection) -> Bool {
  any image in @night.images {
    start < image.exposure.time < end and @is_absence_for(image, seen)
  }
}

// Whether the exposure shows that the flare wasn't then as bright as it was in this detection. A
// flare may be any color, so one band says nothing about its brightness in another.
pub fn Watch.rules_out(self, image: Image, seen: Detection) -> Bool {
  proved require @night.has(seen)
  claim result == @is_absence_for(image, seen)

  image.exposure.band == @night.band_name(seen)
    and is_absence(image, @fit.still_spot(seen.magnitude), @margin)
}

// Whether any exposure that's strictly between two detections rules out the brightness of `seen`.
pub inline fn Watch.has_absence_in_gap(
  self,
  before: Detection,
  after: Detection,
  seen: Detection,
) -> Bool {
  proved require @night.has(before), @night.has(after), @night.has(seen)
  claim result == @is_absent_between(@night.time(before), @night.time(after), seen)

  @night.images[before.exposure + 1..after.exposure].any(image => {
    @night.time(before) < image.exposure.time < @night.time(after) and @rules_out(image, seen)
  })
}
