// Reads the JSON back, so that main's tests can compare it with the report.
import json { Node }
import ./night { Magnitude }
import ./report { InBand, Miss, Sighting }

pub fn read_report(written: Str) -> Report {
  document = json.parse(written)
  Report {
    tracks: document.at("tracks").list(f: read_track),
    flares: document.at("flares").list(f: read_flare),
    singles: document.at("singles").decode<List<Sighting>>(),
  }
}

fn read_track(track: Node) -> TrackEntry {
  TrackEntry {
    id: track.at("id").text(),
    score: track.at("score").float(),
    time: track.at("time").decode<Moment>(),
    ra: track.at("ra").float(),
    dec: track.at("dec").float(),
    speed: track.at("speed").float(),
    direction: track.at("direction").float(),
    mags: read_magnitudes<F64>(track, "mag"),
    detections: track.at("detections").decode<List<Sighting>>(),
    absences: track.at("absences").decode<List<Miss>>(),
    blends: track.at("blends").decode<List<Miss>>(),
  }
}

fn read_flare(flare: Node) -> FlareEntry {
  FlareEntry {
    id: flare.at("id").text(),
    score: flare.at("score").float(),
    ra: flare.at("ra").float(),
    dec: flare.at("dec").float(),
    episodes: flare.at("episodes").list(f: read_episode),
  }
}

fn read_episode(episode: Node) -> EpisodeEntry {
  EpisodeEntry {
    onset_after: episode.at("onset_after").decode<Miss?>(),
    onset_by: episode.at("onset_by").decode<Moment>(),
    peak_mags: read_magnitudes<Magnitude>(episode, "peak_mag"),
    last_seen: episode.at("last_seen").decode<Moment>(),
    faded_by: episode.at("faded_by").decode<Miss?>(),
    detections: episode.at("detections").decode<List<Sighting>>(),
  }
}

// There's either a plain number or a list of named bands, and never both.
fn read_magnitudes<T: Json + Owned>(entry: Node, name: Str) -> Magnitudes<T> {
  if entry.get(name) is some(plain) {
    expect entry.get("{name}s") is none
    return [InBand { band: none, mag: plain.decode<T>() }]
  }

  listed = entry.at("{name}s").decode<List<InBand<T>>>()
  expect listed.all(one => one.band is not none)
  listed
}
