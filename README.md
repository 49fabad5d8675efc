# Flares and Moving Dots

A survey telescope issues an alert whenever a point of light differs from its reference picture. This command reads one night's alerts from a small patch of sky, and works out which of them belong together. It reports three things:

- A **track** is something that moves steadily, such as an asteroid.
- A **flare** is something that brightens and stays put.
- A **single** is an alert that belongs to neither.

Tracks and flares are called objects, and their alerts are called detections. The command also uses the exposures in which nothing appeared, to reject false tracks and to tell when each flare began. It has been tried on simulated nights, but not on real survey data.

## Linking a night
Build the command, and give it a table of exposures and a table of alerts. These lines run from the top of the project.

    stet build -o tmp/flares
    tmp/flares example/exposures.csv example/alerts.csv

In this example, two asteroids cross, and a flare starts around a cloudy exposure. Three other alerts line up, but they stay singles, because later pictures show nothing further along their line. The whole output is in [example/report.txt](example/report.txt). Here are one of its tracks and its flare:

    Track T1, score 55.6
      from         RA 150.082864, Dec 20.017202 at 2027-01-08T03:00:00.000Z
      moving       43.04 arcsec/h toward 27.7 deg
      magnitude    19.42
      alerts       a2 a6 a8 a11 a15 a18

    Flare F1, score 18.9
      at           RA 149.940906, Dec 19.958310
      onset after  2027-01-08T03:20:00.000Z, when e2 saw nothing down to magnitude 20.9
      onset by     2027-01-08T04:00:00.000Z
      peak         magnitude 17.38
      last seen    2027-01-08T05:00:00.000Z
      faded by     unknown, since no later exposure rules it out
      alerts       a10 a13 a17

## Reading the report
A **score** says how unlikely it is that an object's alerts fell together by chance. It's the natural logarithm of the odds against that, so each further 2.3 makes a coincidence roughly ten times rarer. Objects that score above 0 are reported, which lets through about one false one a night.

An **absence** is an exposure that should have shown an object, and didn't. It has to have covered the spot, had no alert there, and been sensitive enough. That means that its limit, the faintest magnitude that it could detect, was beyond the object by a **margin**, which is half a magnitude unless you change it. In the example, the cloudy exposure at 03:40 was too shallow to be an absence.

A track has detections from at least three different times. It's listed as **absent in** each of its absences, and as **hidden in** any exposure that should have shown it but had some other light at the spot, which the JSON calls a blend. A line with fewer than two detections for each absence is **refuted**, and isn't reported as a track.

A flare has detections from at least two different times. If they span less than five minutes, it also needs an absence to back it, since an asteroid may hardly move in that time.

An **episode** is one spell in which a flare was bright. Most flares have just one. A new one starts where absences show that the source went dark between two detections.

Each episode has two **bounds**. The line `onset after` gives the last absence before it, and `faded by` gives the first absence after it. A bound is unknown if there's no such absence, and a fading is also unknown if the next episode began first. The onset is when the flare became as bright as its first detection, so it may have been glowing below the stated limit before then.

## Input
Both files are CSV with a header. Columns may come in any order, and others are ignored. List every exposure, including those with no alerts.

| Exposure column | Meaning |
|-|-|
| `id` | Any text, once each |
| `time` | Mid-exposure, as `2027-01-08T03:00:00Z` or a Modified Julian Date |
| `ra`, `dec`, `width`, `height` | The center and size of the rectangle covered, in degrees on the sky |
| `angle` | Optional: which way the height runs, in degrees east from north. The default is 0 |
| `limit_mag` | The faintest magnitude that it could detect |
| `band` | Optional: the filter, as any text. `r` and `R` differ, and a blank cell is bad input |

| Alert column | Meaning |
|-|-|
| `id`, `exposure` | The alert's own id, and its exposure's |
| `ra`, `dec`, `mag` | Where it was, in degrees, and how bright |
| `pos_err`, `mag_err` | Optional: standard deviations, in arcseconds per axis and in magnitudes. The defaults are 0.3 and 0.1 |
| `reliability` | Only read with `--min-reliability`, which needs it: how likely the alert is to be real, from 0 to 1, or blank |

`pos_err` runs from 0.0001 to 30, both included, and any other is bad input. If an error is unknown, leave its cell blank, and don't write 999.

For a camera with gaps between its chips, list each chip as an exposure, all with the same time. Give honest errors: if they're understated, objects lose detections to the singles.

## Options
| Option | Default | Meaning |
|-|-|-|
| `--max-speed N` | 300 | The fastest motion to look for, in arcseconds per hour. It limits a track's fitted speed, and not each noisy step between its detections. A faster mover is left as singles |
| `--margin N` | 0.5 | How many magnitudes deeper than an object an empty exposure must reach to be an absence |
| `--colors LIST` | | How much fainter an asteroid is in each band than in some common one, from -10 to 10, as in `u=2.1,g=0.6,r=0`. See [Bands](#bands) |
| `--min-reliability N` | | Don't link alerts whose `reliability` is below N, from 0 to 1. See [Doubtful alerts](#doubtful-alerts) |
| `--json` | | Print JSON, with every detection in full |

The command exits with 2 for bad input or options, and says where and why. It exits with 3 if the output couldn't be written.

## What's proved
The compiler proves these rules when you run `stet prove`. They hold for every run that finishes, from the rows as they were read to the report before it's written as text or JSON. Some mention [doubtful alerts](#doubtful-alerts) or [bands](#bands), which are explained further down. If you use neither, then no alert is doubtful, and all of the exposures are in one band and are comparable.

Alerts and objects:
- Every alert is in the report exactly once: in a track, in one of a flare's episodes, or as a single. It keeps its own id, exposure, place and magnitude, and has its exposure's time and band.
- An alert that was read as doubtful is a single, and is in no track or flare.
- An object has at most one detection per exposure.
- The order of the rows makes no difference to what the search is given.

Absences:
- An absence is an exposure that covered the spot, reached the margin beyond the object, and had no alert that matches the spot, not even a doubtful one.
- An alert 121 arcseconds or more away on the map never rules out an absence, however large its error, if the spot is known to an arcsecond or better.

Tracks:
- A track has detections from at least three different times, and at least two detections for each absence. Its fitted speed on the map isn't over `--max-speed`.
- One that's seen in just two visits, as [the fine print](#tracks-in-two-visits) defines them, has no absence, and no detection within the margin of its exposure's limit.
- It lists all the exposures that it's absent or hidden in, and no others. Each is judged on the track's fitted path, at its faintest comparable detection, converted to that exposure's band. An exposure that's comparable with none of its detections is never listed.

Flares:
- A flare has detections from at least two different times. If they span less than 300 seconds, it has several episodes, or one of its detections has an absence that's earlier than all of them or later than all.
- An absence for one of its detections is judged at the flare's place, in that detection's band and at its brightness.
- A new episode starts exactly where, between two consecutive detections, there's an absence for the later one, and one for the earlier at the brightest that its episode has been so far in its band. No bound reaches over another episode.
- An episode's first detection in each band offers its latest earlier absence as a bound. The onset bound is the latest offer that comes before the whole episode, and is left open only if there's none. The fading bound is the mirror image, of the offers that are earlier than the next episode. No bound is in a band that the episode wasn't seen in.

What these don't say:
- **That the objects are the right ones.** A report of nothing but singles would satisfy them. So would one that calls a mover a string of flares, or joins two flares into a track. Both can happen, as [Limits](#limits) says.
- **That the source was really gone at an absence.** An alert matches only within 4 standard deviations. If the source's own alert is measured further off, that exposure counts as empty, and can split a flare or give it a false bound.
- **That the geometry is right.** "Covered", "matches" and "fitted" mean what the program works out, which is only tested.

## What's only tested
`stet test --scripts` tries the following on examples and on randomly drawn nights. None of it is proved.

- **The right objects are found.** The search is a heuristic, and the scores are approximate. Drawn asteroids and flares, each alone on an uneven schedule, have to come out whole. A lone source in four exposures has to be a flare just when the rule above allows it. The search has to find every pattern of sightings in six exposures that makes an acceptable track, in any mix of unrelated bands, and noisy tracks that are just under any `--max-speed`. test/survey.py compares its answers with simulated nights, and so does slow/large.py, which is run by hand.
- **The sky geometry and the fits are right,** and so are the places, speeds and magnitudes that are reported for objects. Drawn nights are compared with a slow model that has its own trigonometry and its own fit. They have several margins, turned fields, mixed errors, bands and colors, and they cross RA 0 and both poles.
- A track's brightness is steady among comparable bands.
- Of several absences at one time, the exposures' ids decide which is given as a bound.
- A mover that's over `--max-speed` is left as singles, and snaps, which are exposures taken seconds apart, give few false tracks.
- The tables and the options are read correctly, including which alerts are doubtful, and good input is accepted. The text and the JSON say what the report does.
- Empty exposures change nothing if they couldn't have seen anything, or are in an unrelated band that nothing was seen in.
- Apart from absences, the other alerts are linked and scored as if the doubtful ones weren't there. Reliabilities change nothing if no alert is doubtful. test/artifacts.py tries this on simulated nights.
- A night that's all in one band gives the same objects, scores and bounds as it does with no `band` column.
- A run doesn't take too long. test/faint.py compares nights of a few faint, fading or moving sources with a bright one.
- A run ends, and doesn't crash. The ranges of magnitudes, colors, position errors and options, on which the proofs rely, are checked at run time as they're read.

## Limits
These can give a false object:
- Two still sources under 2 arcseconds apart can become tracks. In 1,000 exposures, such a pair takes nearly a minute.
- A still source that drifts by one stated error over 500 exposures is usually called a track.
- On a night with a long gap, an asteroid on one side of it can be joined to a nearby flare on the other, as a false track.
- One faint detection, or vague doubtful alerts, can save a line that would be refuted. Any alert at the spot, however faint or doubtful, rules out an absence, so that exposure can't refute a track or bound a flare there.
- An asteroid that tumbles by a magnitude either way can be cut up. A mover whose line is refuted can come out as flares.
- A mover that's too slow to show its motion can be called a flare, as an asteroid in two quick snaps is if a later exposure finds their place empty. That exposure may be the very next snap, if its alert lies just too far off to match.
- A mover that's over `--max-speed` is left as singles if its line would be a track but for its speed. It can still come out as flares if it's seen in just two visits, or too briefly to show its motion, or if its line is refuted, or is lost between quick snaps in a crowded field.
- Alerts that are given twice under new ids double the objects.
- A score assumes that stray alerts are spread evenly over an exposure. Strays that are too faint for any absence give more false objects than usual: about 3 in 30 exposures, and 10 in 500.

These can misdescribe a flare:
- One badly placed alert can split a flare. With honest errors, about one flare in 20 was split in 360 exposures.
- A repeat flare is merged with the episode before it if it's first caught within the margin of the limit, since no absence counts for that detection.
- An alert has no sign, so a dimming is read as a brightening of the same size.

These can lose a real object:
- A brief flare with no absence is left as singles.
- An asteroid that's seen in [just two visits](#tracks-in-two-visits) is lost if it's faint or has an absence.
- Motion is judged on a flat map around the middle of the alerts, which stretches speeds by up to 3% and bends fast tracks. So very fast near-Earth objects, far from that middle, may be missed whatever `--max-speed` is: a steady 3,000 arcseconds an hour that's followed for 4 hours is lost at 2 degrees out.
- A track that's close to `--max-speed` may be missed, so set it a little above the fastest motion that you want. On the map, 295 arcseconds an hour is over 300 at 8 degrees out, and parallax can hide a long track that's within an arcsecond an hour or so of the limit.

These can make a run slow:
- Listing each visit as 64 chips takes about 20 times as long.
- Faint strays in many exposures can take minutes, as [Timings](#timings) shows.

## Doubtful alerts
Artifacts round a bright star come back in picture after picture, and can be linked into false flares and tracks. If the survey rates its alerts, give them a `reliability` column, and say how low a rating you'll accept.

    tmp/flares example/doubtful/exposures.csv example/doubtful/alerts.csv --min-reliability 0.5

In this example, three artifacts at one place would make a flare without the option. With it they're singles, and so is one of the asteroid's own alerts. The whole output is in [example/doubtful/report.txt](example/doubtful/report.txt).

- An alert is **doubtful** if its reliability is below N. One that's exactly at N, or blank, isn't. Without the option, the column is ignored, whatever it holds.
- A doubtful alert joins no track or flare. It's listed and counted among the singles, and looks like any other there.
- The other alerts are linked and scored as if it weren't in the file, so a track of three that loses one alert is no longer a track.
- The exception is that **it still rules out an absence at its own spot**, since the exposure did show something there. That exposure can't bound, split or back a flare, or refute a track. A track is listed as hidden in it, which costs the same score as an absence.
- It's still checked as input, and counts toward the middle of the alerts. So a great many on one side can move the map enough to change a score's last digit.

## Bands
If the night was taken through several filters, give the exposures a `band` column. An exposure's limit and its alerts' magnitudes are in its band. With no `band` column, all of a night's magnitudes are compared as one band.

    tmp/flares example/bands/exposures.csv example/bands/alerts.csv --colors u=2.1,g=0.6,r=0

There, an asteroid is 2.1 magnitudes fainter in u than in r, and a blue flare doesn't show in r at all. The whole output is in [example/bands/report.txt](example/bands/report.txt), and includes these lines:

    Track T1, score 46.6
      magnitude    20.10 in u, 18.00 in r, 18.61 in g

    Flare F1, score 21.7
      onset after  2027-01-08T03:00:00.000Z, when e1 saw nothing down to magnitude 21 in u
      onset by     2027-01-08T03:30:00.000Z
      peak         magnitude 17.8 in u, 19.1 in g

- Two bands are **comparable** if they're the same, or both are in `--colors`, and are otherwise unrelated. Magnitudes in comparable bands convert by the difference of the two colors. The option needs a `band` column, and ignores any band that no exposure has.
- A **track** has to keep a steady brightness only among comparable bands. An empty exposure counts against it only if it's comparable with one of its detections, and reaches the margin beyond the faintest of those, converted.
- A **flare** may be any color, so `--colors` never applies, and an exposure is an absence for a detection only in that detection's own band. A new episode starts where there's an absence for each of two consecutive detections, strictly between them. The earlier one is judged at the brightest that its episode has been so far in its band.
- Each band that an episode was seen in offers its latest absence before it was first seen there. The **onset** bound is the latest of those that's earlier than the whole episode, and the fading bound is the mirror image, if that's earlier than the next episode. The onset is then when the flare became as bright as its first detection in the bound's band.
- Reported magnitudes are never converted, and bands are listed in the order of their first detections. In JSON, every detection, absence, blend and bound has a `band`. A track has `mags` in place of `mag`, and an episode has `peak_mags` in place of `peak_mag`. Each is a list of `band` and `mag`.

Bands bring some limits of their own:
- An onset bound says only that the flare was below the stated limit in that one band. It may already have been bright in another, so the onset can be earlier than the bound. The same goes for a fading. A flare with no absence in any band that it was seen in has no bound, however deep the others are.
- Repeat flares are harder to tell apart, since a split needs an absence in the band of the detection on each side. Two flares with only another band's exposures between them come out as one episode.
- A flare's score takes its color for a change of brightness, so in a crowded field, one that's seen just twice is more often left as singles.
- Without `--colors`, any three alerts in a line in three unrelated bands can make a track, and fewer exposures can refute one. In simulations with several hundred stray alerts in each exposure, expect 0.1 to 0.6 false objects a night if each band is used at least twice, much as in one band. Six bands that are used once each gave 1.3, against 0.15 in one band and under 0.1 with `--colors`. A night of 30 bands, once each, gave 8.
- One list of colors serves for all asteroids, and a difference from it counts as tumbling. A wrong color can lose tracks, so leave out a band whose color you don't know. A band whose name has a comma or an `=` can't be listed.

## The fine print
### Brief flares
If a flare's first and last detections are less than 300 seconds apart, it needs absences that split it into episodes, or one for any of its detections, in that detection's band, that's earlier than all of them or later than all. Bounds are judged at its first and last detections, so if those are faint, both may still be unknown. Detections that fail this rule may join a track, and are otherwise singles.

### Episodes
A new episode starts between two detections if there's an absence there for the later one, and one for the earlier episode at its brightest so far. So an episode that fades to the limit is still told from the next, though when it had faded by may be unknown. One that flickers at the limit can have short episodes in its tail.

### Tracks in two visits
A track that's seen in just two visits has to have no absence, and every detection has to be at least the margin brighter than its own exposure's limit. A visit here is a run of detections that spans under 2 minutes, and the two are at least 5 minutes apart. The rule doesn't apply if the motion shows within the visits themselves, at 5 standard deviations in all.

A line joins any two places, so a flare's two snaps and a stray would make a track without this rule. The price is that an asteroid in just two visits is lost if it's faint or has an absence, and its snaps are then singles, or flares if an absence backs them. Two bright, still sources can also still be joined if no other exposure could refute the line, as on a night of only two visits. In simulations of six visits in paired snaps, with 100 flares and 20 strays an exposure, this cut false tracks from about 12 a night to under 0.1, and lost no asteroid that was seen in three visits.

### Timings
In simulations, 10,000 alerts in 30 exposures of a square degree take a second or two, and 50,000 take about half a minute. A few dozen sources in 3,000 exposures with no stray alerts take 5 to 20 seconds, even if they're faint or fading. Faint strays in many exposures are the worst case: 5,000 in 500 exposures take half a minute, and a night twice as long takes eight times that. A lower `--max-speed` is quicker, though a mover that's over it may still take as long as a track.

A night with bands takes about as long if `--colors` lists them. Without it, two or three bands take up to about one and a half times as long, and six about twice. Unrelated bands that are each used only once or twice are the exception, since hardly any exposure can then rule a line out: six bands in 12 exposures take up to four times as long, and 30 in 30 take 14 seconds in place of a fifth of one. Hundreds of such bands are impractical without `--colors`.

## Working on the code
src/main.stet reads the tables into a `Night`, and src/link.stet divides it up. There, src/search.stet proposes flares and tracks, src/judge.stet scores them, and src/contest.stet settles which gets each detection. The rules for the two kinds of object start in src/flare.stet and src/track.stet. src/report.stet describes the result, which src/summary.stet writes as text and src/report_json.stet as JSON.

A module's tests are beside it, and those that run the whole command are in src/main.tests and src/end_to_end/. The scripts in test/ run the built program on simulated nights, and share test/harness.py. [NOTES.md](NOTES.md) has the rules that must always hold, and the few that aren't given here.
