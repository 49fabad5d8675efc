// An explanation for a group of detections, and how much better it is than coincidence.
import ./evidence { Margin }
import ./flare { Flare }
import ./group { Group }
import ./motion { Fit, Motion }
import ./night { Night }
import ./track { Track }

pub type Explanation = flare(Flare) | track(Track)

// The score is a natural logarithm of odds. At 0, chance would make about one such group a night.
pub data Object { explanation: Explanation, score: F64 }

pub fn Object.group(self) -> read Group {
  match @explanation {
    :flare(flare) => flare.group
    :track(track) => track.group
  }
}

pub spec fn Object.has(self, id: Int) -> Bool {
  @group().detections.any(detection => detection.id == id)
}

// Whether the object is made of this night's detections, and says what its exposures do.
pub spec fn Object.is_true_to(self, night: Night, margin: Margin) -> Bool {
  night.has_all(@group().detections) and match @explanation {
    :flare(flare) => flare.is_true_to(night, margin)
    :track(track) => track.is_true_to(night, margin)
  }
}

pub fn Object.motion(self) -> Motion {
  match @explanation {
    :flare(_) => :still
    :track(_) => :steady
  }
}

pub fn Object.fit(self) -> Fit {
  match @explanation {
    :flare(flare) => flare.fit
    :track(track) => track.fit
  }
}
