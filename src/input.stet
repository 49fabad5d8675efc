// Reads the two CSV tables, and the colors. Columns are found by name, and any others are ignored.
import csv
import time
import ./band { Colors }
import ./night { Alert, Exposure, Magnitude, Thousandths }
import ./sky { Coordinates, Field }

pub data BadTable { line: Int, message: Text }

// How likely the survey thinks it is that an alert is real.
pub type Reliability = F64 where 0.0 <= it <= 1.0

// The numeric columns, with their ranges. One that has a default may be blank or left out.
table Column  | low: F64 | high: F64 | default: F64? {
  ra          | 0.0      | 360.0     | none
  dec         | -90.0    | 90.0      | none
  width       | 0.0001   | 90.0      | none
  height      | 0.0001   | 90.0      | none
  angle       | -360.0   | 360.0     | 0.0
  limit_mag   | -30.0    | 40.0      | none
  mag         | -30.0    | 40.0      | none
  mag_err     | 0.0      | 10.0      | 0.1
  pos_err     | 0.0001   | 30.0      | 0.3
  reliability | 0.0      | 1.0       | 1.0  // So a blank is never doubtful.
}

pub fn read_exposures(text: Str, has_colors: Bool = false) -> List<Exposure> {
  required: [Str] = ["id", "time", "ra", "dec", "width", "height", "limit_mag"]
  (exposures, columns) = read_rows(text, required, optional: ["angle", "band"], row => Exposure {
    name: name(row, "id"),
    time: moment(row),
    field: Field {
      center: place(row),
      width: number(row, :width),
      height: number(row, :height),
      angle: number(row, :angle),
    },
    band: if row.columns.has("band") { name(row, "band") } else { none },
    limit: magnitude(row, :limit_mag),
  })

  if has_colors and not columns.has("band") {
    fail BadTable { line: 1, message: "the column band is missing, and --colors needs it" }
  }

  exposures
}

// The reliability column is only read if there's a minimum.
pub fn read_alerts(text: Str, min_reliability: Reliability? = none) -> List<Alert> {
  var required: List<Str> = ["id", "exposure", "ra", "dec", "mag"]
  if min_reliability is not none { required.push("reliability") }
  read_rows(text, required, optional: ["pos_err", "mag_err"], row => Alert {
    name: name(row, "id"),
    exposure: name(row, "exposure"),
    place: place(row),
    error: number(row, :pos_err),
    magnitude: magnitude(row, :mag),
    magnitude_error: number(row, :mag_err),
    is_doubtful: min_reliability is some(least) and number(row, :reliability) < least,
  }).0
}

pub data BadColors { message: Text }

// Reads a list such as "u=2.1,g=0.6,r=0".
pub fn read_colors(text: Str) -> Colors {
  var colors: Colors = Map()
  for entry in text.split(',') {
    [before, value] = entry.split('=').list()
      else fail BadColors { message: "must be like u=2.1,g=0.6,r=0" }
    band = before.trim()
    if band.is_empty() { fail BadColors { message: "has a blank band" } }
    if colors.has(band) { fail BadColors { message: "gives the band {band} twice" } }
    colors[band] = color(value)
      else fail BadColors { message: "must give {band} a number from -10 to 10" }
  }

  colors
}

fn color(text: Str) -> Thousandths? {
  value = try text.trim().to_float()
  if -10.0 <= value <= 10.0 { Thousandths.from_float(value, :half_even) } else { none }
}

// `columns` says where in `cells` each column that's read is.
type Row { line: Int, cells: [Text], columns: read Map<Text, Size> }

// Returns the rows, and the columns that were found.
fn read_rows<T: Owned>(
  text: Str,
  required: [Str],
  optional: [Str],
  read_row: fn(Row) -> T fails BadTable,
) -> (List<T>, Map<Text, Size>) {
  var rows = List<T>(), columns = Map<Text, Size>()
  {
    // A named reader would refuse any repeated name, even among the columns that are ignored.
    var reader = csv.reader(text, ',')
    header: List<Text> = if reader.next() { reader.row } else { [] }
    columns = find_columns(header, required, optional)
    while reader.next() {
      if reader.row.size != header.size {
        fail csv.ParseError { line: reader.line, kind: :wrong_cell_count }
      }

      rows.push(read_row(Row { line: reader.line, cells: reader.row, columns }))
    }
  } catch csv.ParseError(e) {
    fail BadTable { line: e.line, message: "{e.kind.message()}" }
  }

  (rows, columns)
}

fn find_columns(header: [Text], required: [Str], optional: [Str]) -> Map<Text, Size> {
  var columns = Map<Text, Size>()
  for index, heading in header {
    column = heading.trim().lower_ascii()
    if not (required.has(column) or optional.has(column)) { continue }
    if columns.has(column) {
      fail BadTable { line: 1, message: "the column {column} is given twice" }
    }

    columns[column] = index
  }

  for column in required {
    if not columns.has(column) {
      fail BadTable { line: 1, message: "the column {column} is missing" }
    }
  }

  columns
}

fn cell(row: Row, column: Str) -> Str {
  from row

  index = row.columns.get(column) else return ""
  row.cells[index].trim()
}

fn name(row: Row, column: Str) -> Text {
  text = cell(row, column)
  if text.is_empty() {
    fail BadTable { line: row.line, message: "{column} is blank" }
  }

  text
}

fn number(row: Row, column: Column) -> F64 {
  text = cell(row, column.name)
  if text.is_empty() and column.default is some(default) { return default }
  if text.to_float() is some(value) and column.low <= value <= column.high { return value }

  advice = if column == :pos_err { "; leave the cell blank if the error is unknown" } else { "" }
  fail BadTable {
    line: row.line,
    message: "{column.name} must be a number from {column.low} to {column.high}{advice}",
  }
}

fn place(row: Row) -> Coordinates { Coordinates { ra: number(row, :ra), dec: number(row, :dec) } }

fn magnitude(row: Row, column: Column) -> Magnitude {
  Thousandths.from_float(number(row, column), :half_even)
    else panic("the column's range is that of a magnitude")
}

fn moment(row: Row) -> Moment {
  text = cell(row, "time")
  time.parse(text) else from_mjd(text) else fail BadTable {
    line: row.line,
    message: "time must be like 2027-01-08T03:00:00Z, or a Modified Julian Date",
  }
}

const mjd_of_1970 = 40_587.0
const ms_per_day = 86_400_000.0

// The range is about the years 1858 to 2132, which refuses a full Julian Date or a Unix time.
fn from_mjd(text: Str) -> Moment? {
  mjd = try text.to_float()
  if not (0.0 <= mjd < 100_000.0) { return none }
  Moment.checked_from_ms(try ((mjd - mjd_of_1970) * ms_per_day).round().to_int())
}
