// The text is read back, and has to say what the report does.
import ./skies { Sky }

// What follows the label on each line that has it.
fn values(section: Str, label: Str) -> List<Text> {
  section.lines().filter_map(row => Text((try row.strip_prefix("  {label}  ")).trim()))
}

fn words(section: Str, label: Str) -> List<Text> {
  values(section, label).flat_map(value => value.words().map(word => Text(word)))
}

fn says(value: Str, absence: Miss?) -> Bool {
  miss = absence else return value.starts_with("unknown")
  rest = value.strip_suffix(miss.band.map(band => " in {band}") else "") else return false
  (start, some(limit)) = rest.cut_last(' ') else return false
  start == "{miss.time}, when {miss.exposure} saw nothing down to magnitude"
    and limit.to_float() == F64(miss.limit_mag)
}

fn check_track(section: Str, track: TrackEntry) {
  expect section.starts_with("Track {track.id},")
  expect values(section, "from")
    == ["RA {track.ra.to_fixed(6)}, Dec {track.dec.to_fixed(6)} at {track.time}"]
  expect words(section, "alerts") == track.detections.map(seen => seen.id)
  expect words(section, "absent in") == track.absences.map(miss => miss.exposure)
  expect words(section, "hidden in") == track.blends.map(miss => miss.exposure)
}

fn check_flare(section: Str, flare: FlareEntry) {
  expect section.starts_with("Flare {flare.id},")
  expect values(section, "alerts")
    == flare.episodes.map(episode => episode.detections.map(seen => seen.id).join(" "))
  for at, episode in flare.episodes {
    expect says(values(section, "onset after")[at], episode.onset_after)
    expect values(section, "onset by")[at] == "{episode.onset_by}"
    expect values(section, "last seen")[at] == "{episode.last_seen}"
    expect says(values(section, "faded by")[at], episode.faded_by)
  }
}

test "the text has every alert, absence and bound, each under its own object" (seed: u32) {
  found = each(Sky.lively(seed), Sky.colorful(seed)).report()
  written = text(found)
  sections = written.split_text("\n\n").list()
  objects = found.tracks.size + found.flares.size
  expect sections.size == 1 + objects + min(found.singles.size, 1)
  for at, track in found.tracks { check_track(sections[1 + at], track) }
  for at, flare in found.flares { check_flare(sections[1 + found.tracks.size + at], flare) }
  if sections.get(1 + objects) is some(singles) {
    expect singles.lines()[1..].map(row => row.words().list().first_items(3).join(" "))
      == found.singles.map(seen => "{seen.id} {seen.exposure} {seen.time}")
    expect singles.lines()[1..].map(row => row.words().list()[5..].join(" "))
      == found.singles.map(seen => Text("{seen.band else ""} {seen.mag}".trim()))
  }
}
