# Flares and Moving Dots

Links a night's sky alerts into flares that stay put and objects that move steadily, and lists the single detections that are left. Exposures in which nothing appeared refute false tracks, and bound when each flare began.

    stet build -o tmp/flares
    tmp/flares example/exposures.csv example/alerts.csv

In the example, two asteroids cross, a flare starts around a cloudy exposure, and three alerts that line up are refuted by later pictures. The whole output is in [example/report.txt](example/report.txt), and includes:

    Flare F1, score 18.9
      at           RA 149.940906, Dec 19.958310
      onset after  2027-01-08T03:20:00.000Z, when e2 saw nothing down to magnitude 20.9
      onset by     2027-01-08T04:00:00.000Z

| Option | Default | Meaning |
|-|-|-|
| `--max-speed N` | 300 | The fastest motion to look for, in arcseconds per hour. It limits a track's fitted speed, and not each noisy step between its detections |
| `--margin N` | 0.5 | How many magnitudes deeper than an object an empty exposure must reach to count |
| `--json` | | Print JSON, with every detection in full |

It exits with 2 for bad input or options, and says where and why. It exits with 3 if the output couldn't be written.

## Input
Both files are CSV with a header. Columns may come in any order, and others are ignored. List every exposure, including those with no alerts.

| Exposures | |
|-|-|
| `id` | Any text, once each |
| `time` | Mid-exposure, as `2027-01-08T03:00:00Z` or a Modified Julian Date |
| `ra`, `dec`, `width`, `height` | The center and size of the rectangle covered, in degrees on the sky |
| `angle` | Optional: which way the height runs, in degrees east from north (0) |
| `limit_mag` | The faintest magnitude that it could detect |

| Alerts | |
|-|-|
| `id`, `exposure` | The alert's own id, and its exposure's |
| `ra`, `dec`, `mag` | Where it was, in degrees, and how bright |
| `pos_err`, `mag_err` | Optional standard deviations, in arcseconds per axis (0.3) and magnitudes (0.1) |

`pos_err` runs from 0.0001 to 30, both included, and any other is bad input. If an error is unknown, leave its cell blank, and don't write 999.

For a camera with gaps between its chips, list each chip as an exposure, all with the same time. Give honest errors: if they're understated, objects lose detections to the singles.

## Reading the report
- A **score** is the natural logarithm of the odds against coincidence. Objects above 0 are reported, which lets through about one false one a night. Stray alerts too faint for any absence to count give more: about 3 in 30 exposures, and 10 in 500. Each further 2.3 makes that roughly ten times rarer. It assumes that stray alerts are spread evenly over an exposure.
- A track is **absent in** an exposure that should have shown it and had nothing there, and **hidden in** one that had some other light there.
- A flare's **onset** is when it became as bright as its first detection. It may have been glowing below the stated limit before then.
- A **flare** has detections from at least two different times. If its first and last are less than 300 seconds apart, it also needs an absence: at least one onset or fading bound, of any of its episodes, has to be known. Detections that fail this may join a track, and are otherwise singles. So a real, brief flare with no absence is left as singles. A mover that's too slow to show its motion can still be called a flare, as an asteroid in two quick snaps is if a later exposure finds their place empty. That exposure may be the very next snap, if its alert lies just too far off to match.

In simulations, 10,000 alerts in 30 exposures of a square degree take a second or two, and 50,000 take about two minutes. So does a night of 3,000 exposures with no stray alerts. Faint strays in many exposures are the worst case: 5,000 in 500 exposures take half a minute, and a night twice as long takes eight times that. A lower `--max-speed` is quicker.

## Limits
- All of a night's magnitudes are compared as one band. If it was taken through several filters, take the colors out first.
- An alert has no sign, so a dimming is read as a brightening of the same size.
- Any alert at the spot, however faint, rules out an absence. That exposure then can't refute a track or bound a flare there.
- Motion is judged on a flat map around the middle of the alerts, which stretches speeds by up to 3% and bends fast tracks. So very fast near-Earth objects, far from that middle, may be missed whatever `--max-speed` is: a steady 3,000 arcseconds an hour that's followed for 4 hours is lost at 2 degrees out.
- Set `--max-speed` a little above the fastest motion that you want. On the map, 295 arcseconds an hour is over 300 at 8 degrees out, and parallax can hide a long track that's within an arcsecond an hour or so of the limit.

## What's proved
The proofs begin with the rows as they were read, and end with the report before it's written as text or JSON. They cover every run that gets that far.

- Every alert is in the report exactly once: in a track, in one of a flare's episodes, or as a single. It keeps its own id, exposure, place and magnitude, and has its exposure's time.
- An object has at most one detection per exposure. A track has at least three detections, from three different times.
- A flare has detections from at least two different times. If they span less than 300 seconds, it has an onset or fading bound.
- An absence is an exposure that covered the spot, reached the margin beyond the object, and had no alert that matches the spot. That goes for all of the exposure's alerts, rounding included.
- If a spot is known to an arcsecond or better, no alert that's 121 arcseconds or more from it on the map matches it, whatever that alert's error.
- A track lists all of its absences and no others, judged on the path that's fitted to its own detections, at its faintest. The same goes for the exposures that it's hidden in. It has at least two detections for each absence.
- An episode's onset bound is the latest absence at the flare's place before its first detection, and its fading bound is the earliest after its last. Each is judged at the brightness of that detection, and is left open only if there's no such absence.
- A flare starts a new episode just where an absence between two detections was deep enough for both. No bound reaches back or forward over another episode.
- If the same rows are accepted in two orders, the linker is given the very same night.

In these, "covered", "matches" and "fitted" mean what the program's own geometry says, which is only tested. Nor do they say that any object is found: a report of nothing but singles would satisfy them.

## What's only tested
- The sky geometry, the fits, and the places, speeds and magnitudes that are reported for objects. Drawn nights are compared with a slow model that has its own trigonometry and its own fit, with several margins, turned fields and mixed errors, and across RA 0 and both poles.
- Reading the CSV, including that good input is accepted, and writing the text and the JSON.
- That blind, empty exposures change nothing.
- That the right objects are found. The search is a heuristic, and the scores are approximate. Drawn asteroids and flares, each alone on an uneven schedule, have to come out whole. A lone source in four exposures has to be a flare just when the rule above allows it. The search has to find every pattern of sightings in six exposures that makes an acceptable track, and noisy tracks that are just under any `--max-speed`. test/survey.py and slow/large.py compare its answers with simulated nights, and it hasn't been run on real survey data.
- That a run ends, and doesn't crash. The ranges of magnitudes, position errors and options, on which the proofs rely, are checked at run time as they're read.
