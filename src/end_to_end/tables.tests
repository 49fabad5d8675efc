// Tables for nights that are too long to write out.
import time
import /src/night { Magnitude }

// The exposures e1, e2 and so on, from 03:00. Each covers a square degree, down to magnitude 21.
pub fn exposures_at(offsets: [Duration]) -> Text {
  start = time.parse("2027-01-08T03:00:00Z") else panic("it's a time")
  rows = List.filled_by(offsets.size, at => "e{at + 1},{start + offsets[at]},150,0,1,1,21\n")
  "id,time,ra,dec,width,height,limit_mag\n{rows.join("")}"
}

pub fn evenly(count: Size, step: Duration) -> Text {
  exposures_at(List.filled_by(count, at => step * at))
}

pub fn alert_table(rows: [Text]) -> Text { "id,exposure,ra,dec,mag,pos_err\n{rows.join("\n")}\n" }

// Rows for a source that stays at one place, from the numbers of its exposures and its magnitudes.
pub fn light_curve(
  points: [(Int, Magnitude)],
  source: Str = "a",
  at: Str = "150,0.01",
) -> List<Text> {
  points.map(((exposure, mag)) => "{source}{exposure},e{exposure},{at},{mag},")
}
