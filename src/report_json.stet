// The report as JSON, for another program to read.
import json { Json, RawJson, Writer }
import ./report { EpisodeEntry, FlareEntry, Magnitudes, Report, TrackEntry }

pub fn text(found: Report) -> Text {
  written = json.object()
    .json_list("tracks", found.tracks.map(track_json))
    .json_list("flares", found.flares.map(flare_json))
    .put("singles", found.singles)
  json.pretty(written.finish()) + "\n"
}

fn track_json(track: TrackEntry) -> RawJson {
  start = json.object()
    .put("id", track.id)
    .put("score", track.score)
    .put("time", track.time)
    .put("ra", track.ra)
    .put("dec", track.dec)
    .put("speed", track.speed)
    .put("direction", track.direction)
  with_magnitudes(start, "mag", "mags", track.mags)
    .put("detections", track.detections)
    .put("absences", track.absences)
    .put("blends", track.blends)
    .finish_raw()
}

fn flare_json(flare: FlareEntry) -> RawJson {
  json.object()
    .put("id", flare.id)
    .put("score", flare.score)
    .put("ra", flare.ra)
    .put("dec", flare.dec)
    .json_list("episodes", flare.episodes.map(episode_json))
    .finish_raw()
}

// A bound that's unknown is written as null.
fn episode_json(episode: EpisodeEntry) -> RawJson {
  start = json.object().put("onset_after", episode.onset_after).put("onset_by", episode.onset_by)
  with_magnitudes(start, "peak_mag", "peak_mags", episode.peak_mags)
    .put("last_seen", episode.last_seen)
    .put("faded_by", episode.faded_by)
    .put("detections", episode.detections)
    .finish_raw()
}

// On a night that names no bands, the one magnitude is written as a plain number.
fn with_magnitudes<T: Json>(
  take writer: Writer,
  one: Str,
  many: Str,
  mags: Magnitudes<T>,
) -> Writer {
  if mags is [only] and only.band is none {
    writer.put(one, only.mag)
  } else {
    writer.put(many, mags)
  }
}
