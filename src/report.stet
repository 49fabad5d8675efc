// What was found, in sky coordinates and by the input's own ids.
import json { Json }
import ./brightness { mean_magnitude }
import ./episode { Episode }
import ./evidence { Margin, is_absence }
import ./flare { Flare }
import ./link { Linking, count_in, doubtful_is_single }
import ./motion { Fit }
import ./night { Detection, Magnitude, Night }
import ./track { Track }

pub data Report { tracks: List<TrackEntry>, flares: List<FlareEntry>, singles: List<Sighting> }

// On a night that names no bands, each `band` is none and is left out of the JSON.
pub data Sighting is Json {
  id: Text,
  exposure: Text,
  band: Text?,
  time: Moment,
  ra: F64,
  dec: F64,
  mag: Magnitude,
}

// An exposure that should have shown an object and didn't.
pub data Miss is Json { exposure: Text, band: Text?, time: Moment, limit_mag: Magnitude }

pub data InBand<T> { band: Text?, mag: T }

pub InBand<T: Json> is Json

// One for each band that an object was seen in, in the order of their first detections. So a night
// that names no bands has just one, whose band is none.
pub type Magnitudes<T> = List<InBand<T>>

// The fitted position is at `time`, which is that of the first detection. The speed is in
// arcseconds per hour, and its direction in degrees east from north.
pub data TrackEntry {
  id: Text,
  score: F64,
  time: Moment,
  ra: F64,
  dec: F64,
  speed: F64,
  direction: F64,
  mags: Magnitudes<F64>,
  detections: List<Sighting>,
  absences: List<Miss>,
  blends: List<Miss>,
}

pub data FlareEntry { id: Text, score: F64, ra: F64, dec: F64, episodes: List<EpisodeEntry> }

pub data EpisodeEntry {
  onset_after: Miss?,
  onset_by: Moment,
  peak_mags: Magnitudes<Magnitude>,
  last_seen: Moment,
  faded_by: Miss?,
  detections: List<Sighting>,
}

// How many times an alert is reported, in an object or as a single.
pub spec fn Report.count(self, name: Str) -> Int {
  @tracks.sum(entry => mentions(entry.detections, name))
    + @flares.sum(entry => mentions(entry.detections(), name))
    + mentions(@singles, name)
}

spec fn mentions(sightings: [Sighting], name: Str) -> Int {
  sightings.count(seen => seen.id == name)
}

spec fn FlareEntry.detections(self) -> [Sighting] {
  @episodes.flat_map(episode => episode.detections)
}

// Whether the sightings are these detections' alerts, one for one, as the input gave them.
spec fn shows(sightings: [Sighting], night: Night, detections: [Detection]) -> Bool {
  night.has_all(detections) and sightings.size == detections.size and every at, seen in sightings {
    alert = night.alerts[detections[at].id]
    seen.id == alert.name
      and seen.exposure == alert.exposure
      and seen.band == night.images[detections[at].exposure].exposure.band
      and seen.time == night.time(detections[at])
      and identical((seen.ra, seen.dec), (alert.place.ra, alert.place.dec))
      and seen.mag == alert.magnitude
  }
}

spec fn Miss.names(self, night: Night, index: Size) -> Bool {
  night.images.get(index) is some(image)
    and @exposure == image.exposure.name
    and @band == image.exposure.band
    and @time == image.exposure.time
    and @limit_mag == image.exposure.limit
}

spec fn names_all(misses: [Miss], night: Night, indexes: [Size]) -> Bool {
  misses.size == indexes.size and every at, miss in misses { miss.names(night, indexes[at]) }
}

spec fn names_bound(bound: Miss?, night: Night, absence: Size?) -> Bool {
  if absence is some(index) {
    bound is some(miss) and miss.names(night, index)
  } else {
    bound is none
  }
}

spec fn TrackEntry.describes(self, night: Night, track: Track) -> Bool {
  shows(@detections, night, track.group.detections)
    and names_all(@absences, night, track.absences)
    and names_all(@blends, night, track.blends)
}

spec fn FlareEntry.describes(self, night: Night, flare: Flare) -> Bool {
  shows(@detections(), night, flare.group.detections)
    and @episodes.size == flare.episodes.size
    and every at, entry in @episodes { entry.describes(night, flare.episodes[at]) }
}

spec fn EpisodeEntry.describes(self, night: Night, episode: Episode) -> Bool {
  shows(@detections, night, episode.detections)
    and names_bound(@onset_after, night, episode.absent_before)
    and names_bound(@faded_by, night, episode.absent_after)
    and @onset_by == @detections[0].time
    and @last_seen == @detections[@detections.size - 1].time
    and every seen in @detections { @onset_by <= seen.time <= @last_seen }
    and are_peaks(@peak_mags, @detections)
}

spec fn are_peaks(peaks: [InBand<Magnitude>], sightings: [Sighting]) -> Bool {
  every peak in peaks { is_peak(peak.mag, peak.band, sightings) }
    and every seen in sightings { peaks.any(peak => peak.band == seen.band) }
}

spec fn is_peak(mag: Magnitude, band: Text?, sightings: [Sighting]) -> Bool {
  every seen in sightings {
    if seen.band == band { mag <= seen.mag }
  } and any seen in sightings { seen.band == band and mag == seen.mag }
}

// Whether it rests on one instant alone, or on under five minutes with no absence to back it. An
// absence that backs it either is a bound, or rules out one of its sightings at the fitted place.
spec fn FlareEntry.is_a_glimpse(self, night: Night, fit: Fit) -> Bool {
  sightings = @detections()
  (every a in sightings {
    every b in sightings { a.time == b.time }
  })
    or ((every a in sightings {
      every b in sightings { a.time - b.time < 5m }
    })
      and every episode in @episodes { episode.onset_after is none and episode.faded_by is none }
      and every image in night.images {
        every seen in sightings {
          not (image.exposure.band == seen.band and is_absence(image, fit.still_spot(seen.mag), 0))
            or sightings[0].time <= image.exposure.time <= sightings[sightings.size - 1].time
        }
      })
}

spec fn is_one_per_exposure(sightings: [Sighting]) -> Bool {
  every j in 0..sightings.size {
    every i in 0..j { sightings[i].exposure != sightings[j].exposure }
  }
}

// Objects are numbered in the order that they were first seen.
pub fn Report.of(night: Night, linking: Linking) -> Report {
  proved require linking.divides(night)
  proved require any margin: Margin {
    every object in linking.objects { object.is_true_to(night, margin) }
  }

  claim every alert in night.alerts { result.count(alert.name) == 1 }
  claim every entry in result.tracks {
    entry.detections.size >= 3 and is_one_per_exposure(entry.detections)
  }

  claim every entry in result.flares {
    entry.detections().size >= 2 and is_one_per_exposure(entry.detections())
  }

  // Each doubtful alert is a single, and so is in no track or flare.
  claim every id, alert in night.alerts {
    if alert.is_doubtful { mentions(result.singles, alert.name) == 1 }
  } by {
    if alert.is_doubtful { doubtful_is_single(night, linking, id) }
  }

  // Each track's entry is one of the linked objects, with that object's own absences.
  claim every entry in result.tracks {
    any object in linking.objects {
      object.explanation is :track(found) and entry.describes(night, found)
    }
  }

  // So is each flare's, with its own bounds, and no follow-up is spent on one that was only
  // glimpsed.
  claim every entry in result.flares {
    any object in linking.objects {
      object.explanation is :flare(found)
        and entry.describes(night, found)
        and not entry.is_a_glimpse(night, found.fit)
    }
  }

  claim shows(result.singles, night, linking.singles)

  var tracks = List<TrackEntry>(), flares = List<FlareEntry>()
  objects = linking.objects.sorted_by(object => object.group().detections[0].id)
  for at, object in objects {
    invariant every id, alert in night.alerts {
      tracks.sum(entry => mentions(entry.detections, alert.name))
          + flares.sum(entry => mentions(entry.detections(), alert.name))
        == objects[..at].sum(done => count_in(done.group().detections, id))
    }

    score = object.score.round_to(1)
    match object.explanation {
      :track(found) => tracks.push(track_entry(night, found, "T{tracks.size + 1}", score))
      :flare(found) => flares.push(flare_entry(night, found, "F{flares.size + 1}", score))
    }
  }

  Report { tracks, flares, singles: sightings(night, linking.singles) }
}

// Seven places of a degree are under a milliarcsecond.
const places = 7

// Rounding can carry an angle up to 360, which is 0.
fn round_angle(degrees: F64, digits: Int) -> F64 {
  degrees.floor_mod(360.0).round_to(digits).floor_mod(360.0)
}

fn track_entry(night: Night, found: Track, id: Str, score: F64) -> TrackEntry {
  proved require night.has_all(found.group.detections)
  claim result.describes(night, found) and is_one_per_exposure(result.detections)

  detections = found.group.detections
  first = detections[0]
  start = found.fit.on_line(first.hours)
  place = night.plane.coordinates(start)
  velocity = night.plane.local_step(start, found.fit.velocity())
  shown = sightings(night, detections)
  TrackEntry {
    id,
    score,
    time: night.time(first),
    ra: round_angle(place.ra, places),
    dec: place.dec.round_to(places),
    speed: velocity.length().round_to(2),
    direction: round_angle(velocity.x.atan2(velocity.y).to_degrees(), 1),
    mags: bands_of(shown).map(band => InBand { band, mag: mean_in(band, night, detections) }),
    detections: shown,
    absences: found.absences.map(index => miss(night, index)),
    blends: found.blends.map(index => miss(night, index)),
  }
}

fn flare_entry(night: Night, found: Flare, id: Str, score: F64) -> FlareEntry {
  proved require night.has_all(found.group.detections)
  claim result.describes(night, found) and is_one_per_exposure(result.detections())

  prove every episode in found.episodes { night.has_all(episode.detections) }
  episodes = found.episodes.map(episode => episode_entry(night, episode))
  prove every at, entry in episodes { entry.describes(night, found.episodes[at]) }
  proof episodes_show_all(episodes, night, found.episodes)
  place = night.plane.coordinates(found.fit.position)
  FlareEntry {
    id,
    score,
    ra: round_angle(place.ra, places),
    dec: place.dec.round_to(places),
    episodes,
  }
}

fn episode_entry(night: Night, episode: Episode) -> EpisodeEntry {
  proved require night.has_all(episode.detections)
  claim result.describes(night, episode)

  detections = sightings(night, episode.detections)
  EpisodeEntry {
    onset_after: episode.absent_before.map(index => miss(night, index)),
    onset_by: night.time(episode.first()),
    peak_mags: peaks(detections),
    last_seen: night.time(episode.last()),
    faded_by: episode.absent_after.map(index => miss(night, index)),
    detections,
  }
}

fn mean_in(band: Text?, night: Night, detections: [Detection]) -> F64 {
  mean_magnitude(detections.filter(seen => night.band_name(seen) == band)).round_to(2)
}

fn peaks(detections: [Sighting]) -> Magnitudes<Magnitude> {
  claim are_peaks(result, detections)

  bands_of(detections).map(band => InBand { band, mag: brightest(detections, band) })
}

fn brightest(detections: [Sighting], band: Text?) -> Magnitude {
  claim is_peak(result, band, detections)

  detections.filter(seen => seen.band == band).map(seen => seen.mag).min()
    else panic("it was seen in this band")
}

// In the order that they first appear.
fn bands_of(detections: [Sighting]) -> List<Text?> {
  claim every seen in detections { result.has(seen.band) }

  var bands = List<Text?>()
  for seen in detections { bands.push_unique(seen.band) }
  bands
}

fn sightings(night: Night, detections: [Detection]) -> List<Sighting> {
  claim if night.has_all(detections) { shows(result, night, detections) }

  detections.map(detection => {
    alert = night.alerts[detection.id]
    Sighting {
      id: alert.name,
      exposure: alert.exposure,
      band: night.band_name(detection),
      time: night.time(detection),
      ra: alert.place.ra,
      dec: alert.place.dec,
      mag: alert.magnitude,
    }
  })
}

fn miss(night: Night, index: Size) -> Miss {
  exposure = night.images[index].exposure
  Miss {
    exposure: exposure.name,
    band: exposure.band,
    time: exposure.time,
    limit_mag: exposure.limit,
  }
}

proof fn mentions_follow_ids(
  sightings: [Sighting],
  night: Night,
  detections: [Detection],
  id: Size,
) {
  about shows(sightings, night, detections), count_in(detections, id)

  require shows(sightings, night, detections), id < night.alerts.size

  claim mentions(sightings, night.alerts[id].name) == count_in(detections, id)
}

proof fn true_flare_is_no_glimpse(entry: FlareEntry, night: Night, found: Flare, margin: Margin) {
  about entry.describes(night, found), found.is_true_to(night, margin)

  require entry.describes(night, found), found.is_true_to(night, margin)

  claim not entry.is_a_glimpse(night, found.fit)

  // An absence between detections bounds the second episode.
  if found.episodes.size > 1 {
    flare.episodes_are_kept_apart(found, night, margin, 1)
    prove entry.episodes[1].onset_after is not none
  } else {
    prove entry.episodes[0].describes(night, found.episodes[0])
  }
}

proof fn episodes_show_all(entries: [EpisodeEntry], night: Night, episodes: [Episode]) {
  require entries.size == episodes.size
  require every at, entry in entries { shows(entry.detections, night, episodes[at].detections) }
  claim shows(
    entries.flat_map(entry => entry.detections),
    night,
    episodes.flat_map(episode => episode.detections),
  )

  if entries.size > 0 {
    episodes_show_all(entries[..entries.size - 1], night, episodes[..episodes.size - 1])
  }
}
