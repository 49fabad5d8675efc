const exposure_header = "id,time,ra,dec,width,height,limit_mag\n"
const alert_header = "id,exposure,ra,dec,mag\n"

test "columns may come in any order and case, with others beside them" {
  alerts = read_alerts("MAG, note, dec, ra, exposure, id, pos_err\n18.12345, hi, -5, 10, e, a, 0.2")
  expect alerts == [
    Alert {
      name: "a",
      exposure: "e",
      place: Coordinates { ra: 10.0, dec: -5.0 },
      error: 0.2,
      magnitude: 18.123,
      magnitude_error: 0.1,
    },
  ]
}

test "columns that are ignored may share a name" {
  others = each("b,B", "flags,flags")
  expect read_alerts("id,exposure,ra,dec,mag,{others}\na,e,10,5,18,1,2")
    == read_alerts("{alert_header}a,e,10,5,18")
}

// A table of one row, with other columns put in at drawn places.
fn with_others(header: Str, row: Str, others: [(u8, u8)]) -> Text {
  names = ["", "b", "B", " b", "flags", "magpsf"]
  var top = header.split(',').map(column => Text(column))
  var bottom = row.split(',').map(value => Text(value))
  for (at, choice) in others {
    slot = Int(at) % (top.size + 1)
    top.insert(slot, names[Int(choice) % names.size])
    bottom.insert(slot, "{choice}")
  }

  "{top.join(",")}\n{bottom.join(",")}"
}

const full_exposure =
  ("id,time,ra,dec,width,height,limit_mag,angle,band", "e,40587,10,-5,2,0.5,20,30,r")

const full_alert = ("id,exposure,ra,dec,mag,pos_err,mag_err", "a,e,10,5,18,0.2,0.3")

test "other columns change nothing, wherever they are and whatever their names" (
  others: List<(u8, u8)>,
) {
  expect read_exposures(with_others(full_exposure.0, full_exposure.1, others))
    == read_exposures(with_others(full_exposure.0, full_exposure.1, []))
  expect read_alerts(with_others(full_alert.0, full_alert.1, others))
    == read_alerts(with_others(full_alert.0, full_alert.1, []))
}

test "a column that's read can't be given twice" {
  for column in full_exposure.0.split(',') {
    text = "{full_exposure.0},{column.upper_ascii()}\n{full_exposure.1},1"
    expect read_exposures(text) fails BadTable { line: 1, .. }
  }

  for column in full_alert.0.split(',') {
    expect read_alerts("{full_alert.0},{column}\n{full_alert.1},1") fails BadTable { line: 1, .. }
  }
}

test "each of an exposure's columns goes to its own field" {
  text = "id,time,ra,dec,width,height,limit_mag,angle\ne,40587,10,-5,2,0.5,20.25,"
  (written, angle) = each(("30", 30.0), ("", 0.0))
  field = Field { center: Coordinates { ra: 10.0, dec: -5.0 }, width: 2.0, height: 0.5, angle }
  expect read_exposures("{text}{written}")
    == [Exposure { name: "e", time: Moment.epoch(), field, limit: 20.25 }]
}

test "a band is any text but a blank, and is trimmed" {
  text = "id,time,ra,dec,width,height,limit_mag,Band\ne,40587,10,-5,2,0.5,20,"
  (written, band) = each(("r", "r"), ("R", "R"), (" H alpha ", "H alpha"), (`"g,r"`, "g,r"))
  expect read_exposures("{text}{written}")[0].band == band
  expect read_exposures("{text}{each("", " ")}") fails BadTable {
    line: 2,
    message: "band is blank",
  }
}

test "each error is read from its own column, up to the ends of its range" {
  (position, magnitude) = each((0.0001, 10.0), (30.0, 0.0))
  alert =
    read_alerts("id,exposure,ra,dec,mag,pos_err,mag_err\na,e,10,5,18,{position},{magnitude}")[0]
  expect (alert.error, alert.magnitude_error) == (position, magnitude)
}

test "a byte-order mark, CR LF and blank lines are allowed" {
  expect read_alerts("\u{feff}id,exposure,ra,dec,mag\r\n\r\na,e,10,5,18\r\n\r\n")
    == read_alerts("{alert_header}a,e,10,5,18")
}

test "a blank error takes its default" {
  expect read_alerts("id,exposure,ra,dec,mag,pos_err\na,e,10,5,18,")[0].error == 0.3
}

test "a time is a timestamp or a Modified Julian Date" {
  written = each("2027-01-08T03:00:00Z", "2027-01-07T22:00:00-05:00", "61413.125")
  exposures = read_exposures("{exposure_header}e,{written},10,5,1,1,20")
  expect exposures[0].time == try time.parse("2027-01-08T03:00:00Z")
}

test "any other time is refused" {
  written = each("", "03:00", "2461413.625", "-1", "nan")
  expect read_exposures("{exposure_header}e,{written},10,5,1,1,20") fails BadTable { line: 2, .. }
}

test "a number out of range is refused, with its line" {
  expect read_alerts(
    "{alert_header}a,e,10,5,18\nb,e,10,{each("90.1", "", "nan", "1e999")},18"
  ) fails BadTable { line: 3, message: "dec must be a number from -90 to 90" }
  expect read_alerts("{alert_header}a,e,10,5,99") fails BadTable { line: 2, .. }
  error = each("0", "0.00009", "30.0001", "3600.1")
  expect read_alerts("id,exposure,ra,dec,mag,pos_err\na,e,10,5,18,{error}") fails BadTable {
    line: 2,
    ..,
  }
}

test "a bad mag_err gets no advice that's meant for a position" {
  expect read_alerts("id,exposure,ra,dec,mag,mag_err\na,e,10,5,18,999") fails BadTable {
    line: 2,
    message: "mag_err must be a number from 0 to 10",
  }
}

test "a table of the wrong shape is refused" {
  expect read_alerts("") fails BadTable { line: 1, message: "the column id is missing" }
  expect read_alerts(exposure_header) fails BadTable { line: 1, .. }
  expect read_alerts("id,ra,RA") fails BadTable { message: "the column ra is given twice", .. }
  expect read_alerts("{alert_header}a,e,10,5{each("", ",18,1")}") fails BadTable { line: 2, .. }
  expect read_alerts("{alert_header} ,e,10,5,18") fails BadTable { line: 2, message: "id is blank" }
}

test "colors are trimmed, rounded to thousandths, and run from -10 to 10" {
  expect read_colors("r=-10, R = +10 ,H alpha=0.1236,z=1e-4")
    == Map.of_pairs([("r", -10), ("R", 10), ("H alpha", 0.124), ("z", 0)])
}

test "a malformed list of colors is refused" {
  list = each("", "r", "r=", "=1", " =1", "r=1,", ",r=1", "r=red", "r=nan", "r=inf")
  expect read_colors(list) fails BadColors { .. }
  expect read_colors("r={each("10.001", "-10.001")}") fails BadColors {
    message: "must give r a number from -10 to 10",
  }

  expect read_colors("r=0,g=1, r=0") fails BadColors { message: "gives the band r twice" }
}

test "colors need a band column, even with no exposures" {
  expect read_exposures(exposure_header, has_colors: true) fails BadTable { line: 1, .. }
  expect read_exposures("band,{exposure_header}", has_colors: true).is_empty()
}

const rated_header = "id,exposure,ra,dec,mag,reliability\n"

test "an alert is doubtful only if its reliability is below the minimum" {
  (written, minimum, is_doubtful) = each(
    ("0.2999999", 0.3, true),
    (" 0.30 ", 0.3, false),
    ("3e-1", 0.3, false),
    ("0", 0.0, false),
    ("0", 0.0000001, true),
    ("0.9999999", 1.0, true),
    ("1", 1.0, false),
    ("", 1.0, false),
    (" ", 1.0, false),
  )
  expect read_alerts("{rated_header}a,e,10,5,18,{written}", minimum)
    == [Alert { ..read_alerts("{alert_header}a,e,10,5,18")[0], is_doubtful }]
}

test "a bad reliability is refused under any minimum, and ignored under none" {
  text = "{rated_header}a,e,10,5,18,1\nb,e,10,5,18,{each("-0.001", "1.001", "n/a", "nan", "inf")}"
  expect read_alerts(text, each(0.0, 1.0)) fails BadTable {
    line: 3,
    message: "reliability must be a number from 0 to 1",
  }

  expect read_alerts(text) == read_alerts("{alert_header}a,e,10,5,18\nb,e,10,5,18")
}

test "a minimum needs just one reliability column, even with no alerts" {
  twice = "Reliability,{rated_header}"
  expect read_alerts(alert_header, 0.0) fails BadTable {
    line: 1,
    message: "the column reliability is missing",
  }

  expect read_alerts(twice, 0.0) fails BadTable {
    line: 1,
    message: "the column reliability is given twice",
  }

  expect read_alerts(twice).is_empty()
}

test "an entry with more than one = is refused, whatever lies between them" {
  entry = "g={each("", "0.6", "0.6;r", "0.6 r", "0.6:r=0:i")}=0"
  expect read_colors("{each("", "u=2.1,")}{entry}{each("", ",z=1")}") fails BadColors { .. }
}
