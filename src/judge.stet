// Scores a group of detections as a flare or a track, against the odds of a coincidence.
import math { tau }
import ./brightness { Brightness }
import ./evidence { Spot }
import ./flare { Flare }
import ./group { Group }
import ./motion { Fit, Motion }
import ./night { Detection, Night, are_trusted, to_float }
import ./object { Explanation, Object }
import ./settings { Settings }
import ./track { Track }

// The cost of a track's going unseen, or of a flare's going dark and coming back: odds of 1 in 20.
const surprise = 3.0

// A flare's magnitude often changes by this much between detections, and sometimes by far more.
const flicker = 0.5

// Scores groups that are drawn from a pool of detections.
pub type Judge {
  pub readonly night: read Night,
  pub readonly settings: Settings,
  pool_size: Size,
  is_in_pool: List<Bool>,
  // For each exposure, how many of the pool fell on a square arcsecond of it.
  densities: List<F64>,
}
  claim @is_in_pool.size == @night.detections.size
  claim every id, detection in @night.detections {
    if detection.is_doubtful { not @is_in_pool[id] }
  }

pub fn Judge.new(night: Night, settings: Settings, pool: [Detection]) -> Judge {
  from night
  proved require night.has_all(pool), are_trusted(pool)

  var is_in_pool = List.filled(night.detections.size, false)
  var densities = List.filled(night.images.size, 0.0)
  for detection in pool {
    is_in_pool[detection.id] = true
    densities[detection.exposure] += 1.0 / night.images[detection.exposure].footprint.area
  }

  Judge { night, settings, pool_size: pool.size, is_in_pool, densities }
}

pub spec fn Judge.vouches_for(self, objects: [Object]) -> Bool {
  every object in objects { object.is_true_to(@night, @settings.margin) }
}

pub fn Judge.is_in_pool(self, detection: Detection) -> Bool {
  claim if result and @night.has(detection) { not detection.is_doubtful }

  @is_in_pool[detection.id]
}

// Whether its error is so large that chance would put another alert within it. `gain` finds nothing
// in such a detection.
pub fn Judge.is_vague(self, detection: Detection) -> Bool {
  tau * detection.error * detection.error * @densities[detection.exposure] >= 1.0
}

// How many alerts to expect by chance on a square arcsecond at `detection`, over the exposures
// since its neighbor in a group. A longer gap lets in more, so a quick succession means more.
fn Judge.density(self, neighbor: Detection, detection: Detection) -> F64 {
  var sum = @densities[detection.exposure]
  earlier = min(neighbor.exposure, detection.exposure)
  later = max(neighbor.exposure, detection.exposure)
  for index in earlier + 1..later {
    if @night.images[index].footprint.covers(detection.position, 0.0) { sum += @densities[index] }
  }

  sum
}

// Returns the object that the group makes, if it meets the rules and is likelier than chance.
pub fn Judge.assess(self, motion: Motion, group: Group) -> Object? {
  proved require @night.has_all(group.detections)
  claim if result is some(object) { object.is_true_to(@night, @settings.margin) }

  explanation: Explanation = match motion {
    :still => :flare(try Flare.of(@night, group, @settings.margin))
    :steady => :track(try Track.of(@night, group, @settings))
  }

  score = match explanation {
    :flare(flare) => @alignment(flare.group, flare.fit) - flare_cost(flare)
    :track(track) => @alignment(track.group, track.fit) - track_cost(track)
  }

  if score > 0.0 { Object { explanation, score } } else { none }
}

// Roughly what adding a detection would add to a group's score, where `spot` is the group's
// prediction for it. This is far cheaper than assessing the larger group.
pub fn Judge.gain(
  self,
  motion: Motion,
  group: Group,
  brightness: Brightness,
  spot: Spot,
  detection: Detection,
) -> F64? {
  neighbor = group.detections[max(group.slot(detection.exposure) - 1, 0)]
  brightness_cost = match motion {
    :still => flicker_cost(neighbor, detection)
    :steady => {
      if not brightness.fits(detection) { return none }
      brightness.misfit(detection) / 2.0
    }
  }

  variance = spot.error * spot.error + detection.error * detection.error
  chance = tau * variance * @density(neighbor, detection)
  gain = -chance.ln() - spot.misfit(detection) / 2.0 - brightness_cost
  if gain > 0.0 { gain } else { none }
}

// Minus the logarithm of how many such groups would fall as close to a place by chance. Any
// detection of the pool could start one, and each later one has to land within the errors.
fn Judge.alignment(self, group: Group, fit: Fit) -> F64 {
  var score = -F64(@pool_size).ln() - (fit.weight / tau).ln()
  for at, detection in group.detections {
    score -= (tau * detection.error * detection.error).ln() + fit.residual(detection) / 2.0
    if at > 0 { score -= @density(group.detections[at - 1], detection).ln() }
  }

  score
}

fn flare_cost(flare: Flare) -> F64 {
  detections = flare.group.detections
  var cost = surprise * F64(flare.episodes.size - 1)
  for at in 1..detections.size { cost += flicker_cost(detections[at - 1], detections[at]) }
  cost
}

// This has the long tail of a Cauchy distribution. Even no change costs something, since a flare
// predicts its brightness less sharply than a track does.
fn flicker_cost(a: Detection, b: Detection) -> F64 {
  change = (to_float(a.magnitude) - to_float(b.magnitude)) / flicker
  (2.0 * (1.0 + change * change)).ln()
}

fn track_cost(moving: Track) -> F64 {
  // A line is free to take any velocity up to its own, and each is another chance to fit.
  var cost = (moving.fit.speed_sigmas().powi(2) / 2.0).ln()
  cost += moving.fit.swing().cost()
  cost += surprise * F64(moving.absences.size + moving.blends.size)
  for detection in moving.group.detections { cost += moving.brightness.misfit(detection) / 2.0 }

  cost
}
