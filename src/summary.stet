// The report as text for a person to read.
import printf
import unicode
import ./night { Magnitude }
import ./report { EpisodeEntry, FlareEntry, Magnitudes, Miss, Report, Sighting, TrackEntry }

pub fn text(found: Report) -> Text {
  tracks = found.tracks.size.with_noun("track", "tracks")
  flares = found.flares.size.with_noun("flare", "flares")
  singles = found.singles.size.with_noun("single detection", "single detections")
  var sections: List<Text> = ["{tracks}, {flares} and {singles}\n"]
  for track in found.tracks { sections.push(track_text(track)) }
  for flare in found.flares { sections.push(flare_text(flare)) }
  if not found.singles.is_empty() { sections.push(singles_text(found.singles)) }
  sections.join("\n")
}

fn track_text(track: TrackEntry) -> Text {
  var text = "Track {track.id}, score {track.score.to_fixed(1)}\n"
  text += line("from", "{place(track.ra, track.dec)} at {track.time}")
  text += line(
    "moving",
    "{track.speed.to_fixed(2)} arcsec/h toward {track.direction.to_fixed(1)} deg",
  )
  text += line("magnitude", magnitudes(track.mags, mag => mag.to_fixed(2)))
  text += line("alerts", ids(track.detections))
  if not track.absences.is_empty() { text += line("absent in", exposures(track.absences)) }
  if not track.blends.is_empty() { text += line("hidden in", exposures(track.blends)) }
  text
}

fn flare_text(flare: FlareEntry) -> Text {
  var text = "Flare {flare.id}, score {flare.score.to_fixed(1)}\n"
  text += line("at", place(flare.ra, flare.dec))
  for index, episode in flare.episodes {
    if flare.episodes.size > 1 { text += "  episode {index + 1} of {flare.episodes.size}\n" }
    text += episode_text(episode)
  }

  text
}

fn episode_text(episode: EpisodeEntry) -> Text {
  line("onset after", bound(episode.onset_after, "earlier"))
    + line("onset by", "{episode.onset_by}")
    + line("peak", "magnitude {magnitudes(episode.peak_mags, short)}")
    + line("last seen", "{episode.last_seen}")
    + line("faded by", bound(episode.faded_by, "later"))
    + line("alerts", ids(episode.detections))
}

fn bound(absence: Miss?, side: Str) -> Text {
  miss = absence else return "unknown, since no {side} exposure rules it out"
  limit = in_band(short(miss.limit_mag), miss.band)
  "{miss.time}, when {miss.exposure} saw nothing down to magnitude {limit}"
}

fn magnitudes<T>(mags: Magnitudes<T>, write: fn(T) -> Text) -> Text {
  mags.map(entry => in_band(write(entry.mag), entry.band)).join(", ")
}

fn short(magnitude: Magnitude) -> Text { magnitude.text().without_trailing_zeros() }

fn in_band(magnitude: Str, band: Text?) -> Text {
  if band is some(name) { "{magnitude} in {name}" } else { magnitude }
}

const band_column = 5

fn singles_text(singles: [Sighting]) -> Text {
  var rows: List<List<Text>> = [["Single", "exposure", "time", "RA", "Dec", "magnitude"]]
  var alignments: List<unicode.Align> = [:left, :left, :left, :right, :right, :right]
  if singles.any(seen => seen.band is not none) {
    rows[0].insert(band_column, "band")
    alignments.insert(band_column, :left)
  }

  for seen in singles {
    var row: List<Text> = [
      seen.id,
      seen.exposure,
      "{seen.time}",
      seen.ra.to_fixed(6),
      seen.dec.to_fixed(6),
      "{seen.mag}",
    ]

    if seen.band is some(name) { row.insert(band_column, name) }
    rows.push(row)
  }

  unicode.format_table(rows, alignments)
}

// Ids come from the input, so they may hold characters that a terminal would act on.
fn line(label: Str, value: Str) -> Text {
  "  {label.pad_end(12)} {printf.replace_control_chars(value)}\n"
}

fn place(ra: F64, dec: F64) -> Text { "RA {ra.to_fixed(6)}, Dec {dec.to_fixed(6)}" }

fn ids(detections: [Sighting]) -> Text { detections.map(seen => seen.id).join(" ") }

fn exposures(misses: [Miss]) -> Text { misses.map(miss => miss.exposure).join(" ") }
