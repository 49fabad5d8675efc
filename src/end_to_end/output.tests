// How the report is written, as text and as JSON.
import server/scenarios { run_command, start_command }
import /src/main { printed, run_night, sample_alerts, sample_exposures, with_tool }

test "the text names a track's absences and numbers a flare's episodes" with scenarios {
  with_tool(() => {
    alerts = "{sample_alerts}\ng0,e0,150.2,0.2,18\ng3,e3,150.2,0.2,18"
    text = run_night(sample_exposures, alerts).stdout
    expect text.contains("  absent in    e4\n")
    expect text.contains("  episode 2 of 2\n  onset after  2027-01-08T03:00:00.000Z, when e2 saw")
  })
}

test "a night with no alerts is reported as empty" with scenarios {
  with_tool(() => {
    expect run_night(sample_exposures, "id,exposure,ra,dec,mag\n").stdout
      == "0 tracks, 0 flares and 0 single detections\n"
  })
}

test "an id can't send escapes to the terminal" with scenarios {
  with_tool(() => {
    alerts = sample_alerts.replace("3,e3", "\u{1b}[2J,e3")
    expect run_night(sample_exposures, alerts).stdout.count("\u{fffd}[2J") == 3
  })
}

test "a single and a bound name their band, which can't send escapes to the terminal"
    with scenarios {
  with_tool(() => {
    exposures = """
      id,time,ra,dec,width,height,band,limit_mag
      e0,61413.0,150,0,1,1,\u{1b}[2J,21
      e1,61413.1,150,0,1,1,\u{1b}[2J,21
      e2,61413.2,150,0,1,1,\u{1b}[2J,21
      """
    alerts = """
      id,exposure,ra,dec,mag,pos_err
      f1,e1,150,0,18,0.2
      f2,e2,150,0,18,0.2
      s,e2,150.1,0,19,0.2
      """
    outcome = run_night(exposures, alerts)
    expect outcome.stdout.contains("saw nothing down to magnitude 21 in \u{fffd}[2J\n")
    expect outcome.stdout.contains("Dec  band  magnitude\n")
    expect outcome.stdout.ends_with("0.000000  \u{fffd}[2J     19.000\n")
    expect not outcome.stdout.contains("\u{1b}")
  })
}

test "a reader that goes away ends the tool with 141" with scenarios {
  with_tool(() => {
    process = start_command("e.csv a.csv")
    process.close_output()
    expect process.wait_for_exit(1m) == 141
  })
}

test "the JSON of a night with no bands has plain magnitudes, and says nothing of bands"
    with scenarios {
  with_tool(() => {
    text = run_command("e.csv a.csv --json").stdout
    expect text.contains("\"direction\": 270,\n      \"mag\": 19,\n      \"detections\"")
    expect text.contains("\"peak_mag\": 17.500,\n          \"last_seen\"")
    expect not (text.contains("band") or text.contains("mags"))
  })
}

test "the JSON of a night with no bands gives every field of a track, a flare and a single"
    with scenarios {
  exposures = """
    id,time,ra,dec,width,height,limit_mag
    e1,2027-01-08T03:00:00Z,150,0,1,1,21
    e2,2027-01-08T03:15:00Z,150,0,1,1,21
    e3,2027-01-08T03:30:00Z,150,0,1,1,21
    e4,2027-01-08T03:45:00Z,150,0,1,1,21
    """
  alerts = """
    id,exposure,ra,dec,mag
    t1,e1,150,0.0025,19
    t2,e2,150,0.005,19
    t4,e4,150,0.01,19
    f3,e3,150.05,-0.05,17
    f4,e4,150.05,-0.05,17.5
    s2,e2,149.8,0.2,20
    """
  expected = """
    \{
      "tracks": [
        \{
          "id": "T1",
          "score": 18.6,
          "time": "2027-01-08T03:00:00.000Z",
          "ra": 150,
          "dec": 0.0025,
          "speed": 36,
          "direction": 0,
          "mag": 19,
          "detections": [
            \{
              "id": "t1",
              "exposure": "e1",
              "time": "2027-01-08T03:00:00.000Z",
              "ra": 150,
              "dec": 0.0025,
              "mag": 19.000
            },
            \{
              "id": "t2",
              "exposure": "e2",
              "time": "2027-01-08T03:15:00.000Z",
              "ra": 150,
              "dec": 0.005,
              "mag": 19.000
            },
            \{
              "id": "t4",
              "exposure": "e4",
              "time": "2027-01-08T03:45:00.000Z",
              "ra": 150,
              "dec": 0.01,
              "mag": 19.000
            }
          ],
          "absences": [
            \{
              "exposure": "e3",
              "time": "2027-01-08T03:30:00.000Z",
              "limit_mag": 21.000
            }
          ],
          "blends": []
        }
      ],
      "flares": [
        \{
          "id": "F1",
          "score": 12.4,
          "ra": 150.05,
          "dec": -0.05,
          "episodes": [
            \{
              "onset_after": \{
                "exposure": "e2",
                "time": "2027-01-08T03:15:00.000Z",
                "limit_mag": 21.000
              },
              "onset_by": "2027-01-08T03:30:00.000Z",
              "peak_mag": 17.000,
              "last_seen": "2027-01-08T03:45:00.000Z",
              "faded_by": null,
              "detections": [
                \{
                  "id": "f3",
                  "exposure": "e3",
                  "time": "2027-01-08T03:30:00.000Z",
                  "ra": 150.05,
                  "dec": -0.05,
                  "mag": 17.000
                },
                \{
                  "id": "f4",
                  "exposure": "e4",
                  "time": "2027-01-08T03:45:00.000Z",
                  "ra": 150.05,
                  "dec": -0.05,
                  "mag": 17.500
                }
              ]
            }
          ]
        }
      ],
      "singles": [
        \{
          "id": "s2",
          "exposure": "e2",
          "time": "2027-01-08T03:15:00.000Z",
          "ra": 149.8,
          "dec": 0.2,
          "mag": 20.000
        }
      ]
    }
    """
  with_tool(() => {
    expect run_night(exposures, alerts, "--json") == printed(expected)
  })
}

test "the JSON gives each band, and the magnitudes in each" with scenarios {
  with_tool(() => {
    exposures = """
      id,time,ra,dec,width,height,band,limit_mag
      e1,2027-01-08T03:00:00Z,150.0,0.0,0.3,0.3,r,21
      e2,2027-01-08T03:15:00Z,150.0,0.0,0.3,0.3,g,21
      e3,2027-01-08T03:30:00Z,150.0,0.0,0.3,0.3,r,21
      e4,2027-01-08T03:45:00Z,150.0,0.0,0.3,0.3,g,21
      """
    alerts = """
      id,exposure,ra,dec,mag,pos_err
      a1,e1,150.01,0.01,18.25,0.2
      a2,e1,149.9125,0.1125,19.5,0.2
      a3,e2,150.0125,0.01,18.85,0.2
      a4,e2,149.95,-0.05,17.2,0.2
      a5,e3,150.015,0.01,18.25,0.2
      a6,e3,149.95,-0.05,17.7,0.2
      """
    outcome = run_night(exposures, alerts, "--json")
    expected = """
      \{
        "tracks": [
          \{
            "id": "T1",
            "score": 15.8,
            "time": "2027-01-08T03:00:00.000Z",
            "ra": 150.01,
            "dec": 0.01,
            "speed": 36,
            "direction": 90,
            "mags": [
              \{
                "band": "r",
                "mag": 18.25
              },
              \{
                "band": "g",
                "mag": 18.85
              }
            ],
            "detections": [
              \{
                "id": "a1",
                "exposure": "e1",
                "band": "r",
                "time": "2027-01-08T03:00:00.000Z",
                "ra": 150.01,
                "dec": 0.01,
                "mag": 18.250
              },
              \{
                "id": "a3",
                "exposure": "e2",
                "band": "g",
                "time": "2027-01-08T03:15:00.000Z",
                "ra": 150.0125,
                "dec": 0.01,
                "mag": 18.850
              },
              \{
                "id": "a5",
                "exposure": "e3",
                "band": "r",
                "time": "2027-01-08T03:30:00.000Z",
                "ra": 150.015,
                "dec": 0.01,
                "mag": 18.250
              }
            ],
            "absences": [
              \{
                "exposure": "e4",
                "band": "g",
                "time": "2027-01-08T03:45:00.000Z",
                "limit_mag": 21.000
              }
            ],
            "blends": []
          }
        ],
        "flares": [
          \{
            "id": "F1",
            "score": 10.8,
            "ra": 149.95,
            "dec": -0.05,
            "episodes": [
              \{
                "onset_after": \{
                  "exposure": "e1",
                  "band": "r",
                  "time": "2027-01-08T03:00:00.000Z",
                  "limit_mag": 21.000
                },
                "onset_by": "2027-01-08T03:15:00.000Z",
                "peak_mags": [
                  \{
                    "band": "g",
                    "mag": 17.200
                  },
                  \{
                    "band": "r",
                    "mag": 17.700
                  }
                ],
                "last_seen": "2027-01-08T03:30:00.000Z",
                "faded_by": \{
                  "exposure": "e4",
                  "band": "g",
                  "time": "2027-01-08T03:45:00.000Z",
                  "limit_mag": 21.000
                },
                "detections": [
                  \{
                    "id": "a4",
                    "exposure": "e2",
                    "band": "g",
                    "time": "2027-01-08T03:15:00.000Z",
                    "ra": 149.95,
                    "dec": -0.05,
                    "mag": 17.200
                  },
                  \{
                    "id": "a6",
                    "exposure": "e3",
                    "band": "r",
                    "time": "2027-01-08T03:30:00.000Z",
                    "ra": 149.95,
                    "dec": -0.05,
                    "mag": 17.700
                  }
                ]
              }
            ]
          }
        ],
        "singles": [
          \{
            "id": "a2",
            "exposure": "e1",
            "band": "r",
            "time": "2027-01-08T03:00:00.000Z",
            "ra": 149.9125,
            "dec": 0.1125,
            "mag": 19.500
          }
        ]
      }
      """
    expect outcome == printed(expected)
  })
}
