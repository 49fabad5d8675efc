// What was found, in sky coordinates and by the input's own ids.
import json { Json }
import ./flare { Episode, Flare }
import ./link { Linking }
import ./night { Detection, Magnitude, Night }
import ./track { Track }

pub data Report { tracks: List<TrackEntry>, flares: List<FlareEntry>, singles: List<Sighting> }

pub Report is Json

pub data Sighting { id: Text, exposure: Text, time: Moment, ra: F64, dec: F64, mag: Magnitude }

// An exposure that should have shown an object and didn't.
pub data Miss { exposure: Text, time: Moment, limit_mag: Magnitude }

// The fitted position is at `time`, which is that of the first detection. The speed is in
// arcseconds per hour, and its direction in degrees east from north.
pub data TrackEntry {
  id: Text,
  score: F64,
  time: Moment,
  ra: F64,
  dec: F64,
  speed: F64,
  direction: F64,
  mag: F64,
  detections: List<Sighting>,
  absences: List<Miss>,
  blends: List<Miss>,
}

pub data FlareEntry { id: Text, score: F64, ra: F64, dec: F64, episodes: List<EpisodeEntry> }

pub data EpisodeEntry {
  onset_after: Miss?,
  onset_by: Moment,
  peak_mag: Magnitude,
  last_seen: Moment,
  faded_by: Miss?,
  detections: List<Sighting>,
}

EpisodeEntry is Json { writes_null = true }

// Objects are numbered in the order that they were first seen.
pub fn Report.of(night: Night, linking: Linking) -> Report {
  var tracks = List<TrackEntry>(), flares = List<FlareEntry>()
  for object in linking.objects.sorted_by(object => object.group().detections[0].id) {
    score = object.score.round_to(1)
    match object.explanation {
      :track(found) => tracks.push(track_entry(night, found, "T{tracks.size + 1}", score))
      :flare(found) => flares.push(flare_entry(night, found, "F{flares.size + 1}", score))
    }
  }

  Report { tracks, flares, singles: sightings(night, linking.singles) }
}

// Seven places of a degree are under a milliarcsecond.
const places = 7

// Rounding can carry an angle up to 360, which is 0.
fn round_angle(degrees: F64, digits: Int) -> F64 {
  degrees.floor_mod(360.0).round_to(digits).floor_mod(360.0)
}

fn track_entry(night: Night, found: Track, id: Str, score: F64) -> TrackEntry {
  detections = found.group.detections
  first = detections[0]
  start = found.fit.spot(first.hours, first.magnitude).position
  place = night.plane.coordinates(start)
  velocity = night.plane.local_step(start, found.fit.velocity())
  TrackEntry {
    id,
    score,
    time: night.time(first),
    ra: round_angle(place.ra, places),
    dec: place.dec.round_to(places),
    speed: velocity.length().round_to(2),
    direction: round_angle(velocity.x.atan2(velocity.y).to_degrees(), 1),
    mag: track.mean_magnitude(detections).round_to(2),
    detections: sightings(night, detections),
    absences: found.absences.map(index => miss(night, index)),
    blends: found.blends.map(index => miss(night, index)),
  }
}

fn flare_entry(night: Night, found: Flare, id: Str, score: F64) -> FlareEntry {
  place = night.plane.coordinates(found.fit.position)
  FlareEntry {
    id,
    score,
    ra: round_angle(place.ra, places),
    dec: place.dec.round_to(places),
    episodes: found.episodes.map(episode => episode_entry(night, episode)),
  }
}

fn episode_entry(night: Night, episode: Episode) -> EpisodeEntry {
  detections = episode.detections
  EpisodeEntry {
    onset_after: episode.absent_before.map(index => miss(night, index)),
    onset_by: night.time(episode.first()),
    peak_mag: detections.map(seen => seen.magnitude).min() else panic("an episode was seen"),
    last_seen: night.time(episode.last()),
    faded_by: episode.absent_after.map(index => miss(night, index)),
    detections: sightings(night, detections),
  }
}

fn sightings(night: Night, detections: [Detection]) -> List<Sighting> {
  detections.map(detection => {
    alert = night.alerts[detection.id]
    Sighting {
      id: alert.name,
      exposure: alert.exposure,
      time: night.time(detection),
      ra: alert.place.ra,
      dec: alert.place.dec,
      mag: alert.magnitude,
    }
  })
}

fn miss(night: Night, index: Size) -> Miss {
  exposure = night.images[index].exposure
  Miss { exposure: exposure.name, time: exposure.time, limit_mag: exposure.limit }
}
