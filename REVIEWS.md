# Reviews

## 2027-01-09, at c052eed
Unless a case says otherwise, each exposure is 1 degree square at RA 150, Dec 0, with a limit of 21, and the errors and options are the defaults.

### Bugs, worst first

**1. On a night of paired snaps, real flares are lost to false tracks with high scores.**

Six exposures, e1 to e6, at 03:00:00, 03:00:17, 03:30:00, 03:30:17, 04:00:00 and 04:00:17, and these alerts:

    id,exposure,ra,dec,mag
    a1,e1,150,0,18
    a2,e2,150,0,18
    b1,e3,150,0.03,18
    b2,e4,150,0.03,18

- Right: two flares, 108 arcseconds apart. Neither moves between its snaps, and e5 and e6 are empty where a mover would be. With `--max-speed 100` the program finds both, at 14.2 each, and NOTES.md has a detection go "where it most raises the total score".
- Got: no flare, and one track of all four at 216 arcseconds an hour, "absent in e5 e6". It scores 25.2, against the flares' 28.4.
- It's common. I simulated five nights of six such visits, with 100 flares (peaks of 17 to 20.5, fading 2 to 8 magnitudes an hour), 20 strays an exposure, errors of 0.2 and no mover. They gave 5 to 19 false tracks each, and lost 10% to 33% of the flares. Most of the tracks that I looked at were a flare's two snaps and one stray. Others joined two flares, and scored up to 20. README.md promises about one false object a night. With the 12 exposures evenly spaced, the five nights gave one in all.

**2. A mover that's over `--max-speed` comes out as a string of false flares, with onset bounds.**

60 exposures, 10 seconds apart. Exposure i has one alert of magnitude 18, at RA 150 and Dec i/3600, so it moves 360 arcseconds an hour.

- Right: 60 singles, as the same mover gives at a slower cadence. It crosses 59 arcseconds in a straight line, and never stays put. README.md allows a false flare only for a mover "too slow to show its motion", and says of a fast one only that it's missed.
- Got: 30 flares, 29 of them with an onset bound. 3,000 such exposures of one noisy mover at 400 gave 1,154 flares.
- Lowering `--max-speed`, which README.md suggests for speed, does the same to an ordinary asteroid. At 36 arcseconds an hour in 60 exposures a minute apart, `--max-speed 30` gives 15 flares that score about 33.
- So does a mover that's refuted. One at 30 arcseconds an hour, seen in a random 60% of 300 exposures 10 seconds apart, gave 18 flares.

**3. Two sources that stay put, close together, are reported as two moving objects.**

20 exposures, 6 minutes apart. Each has the same two alerts of magnitude 18, at RA 150: one at Dec 0, and one at Dec 0.0003, which is 1.08 arcseconds away.

- Right: two flares of 20 detections. Every exposure is the same picture, so nothing moved.
- Got: no flare, and two tracks at 0.81 arcseconds an hour in opposite directions, scoring 290.9 each. Each has ten alerts of one source, and then ten of the other.
- With honest scatter of 0.3 in 30 exposures over 3 hours, an equal pair gave a track in 24 of 40 nights at 1.5 arcseconds apart, in 2 of 40 at 2, and in none at 2.5.

**4. Two close sources in many exposures take minutes.**

1,000 exposures, 10 seconds apart. Each has two still sources 1.5 arcseconds apart, of magnitudes 18 and 18.5, with honest scatter of 0.3.

- Right: a few seconds at most. The same 2,000 alerts take 0.3 s if the sources are 100 arcseconds apart.
- Got: 50 to 90 s, and 270 s with 1,500 exposures. The answers also have bug 3's false tracks.
- One source alone does it too, if its scatter is 0.4 and its stated error 0.3: 95 s in 3,000 exposures, against 1 s with honest errors.

**5. Listing each chip as an exposure, as README.md says to, turns seconds into minutes.**

30 visits to a square degree over 6 hours, with 500 movers, 500 flares and 40 strays a visit, which is 20,393 alerts. Each visit is listed as 8 by 8 chips that share its time.

- Right: about as long as with one exposure a visit, which is 6 s. The alerts and the sky that's covered are the same, and README.md gives no warning for chips.
- Got: 201 s, to find the same 967 objects. With half as many alerts, one exposure a visit takes 1 s, 64 chips take 33 s, and 196 chips take 100 s.

### For the owner to decide
These follow the rules as they're written, but could hurt a user.

- **One badly placed alert makes a false repeat flare.** A source of magnitude 18 is in seven exposures, and the fourth alert is 1.5 arcseconds off. The report has two episodes, and says that the fourth exposure "saw nothing down to magnitude 21". With honest errors, this split 7 of 40 steady sources in 500 exposures, and 7 of 600 in 30. README.md says only that understated errors lose detections to the singles.
- **Doubtful alerts can make a track that wouldn't otherwise be reported.** This is the open question in NOTES.md, and departs from the ticket's "as if it weren't in the file". Three good alerts in a line are refuted by four later empty exposures. Add to each of those an alert with reliability 0 and `pos_err` 30, 100 arcseconds off the line, and `--min-reliability 0.5` reports a track of score 12.7.
- **A tumbling asteroid is cut up.** One that swings a magnitude either way, in 200 exposures a minute apart, gave a track and 8 false flares. At 1.3 it gave two tracks, and at 0.8 it was whole.
- **Gaps that README.md already names, and that the report doesn't warn of.** An asteroid in two snaps, with a later empty exposure, is a flare. Alerts of magnitudes 22, 15 and 19, in a line in three unrelated bands, are a track. Two flares with only another band between them are one episode. A mover at 295 arcseconds an hour, 8 degrees out, is left as singles.

### Tried, and found nothing
- Files: a byte-order mark, CRLF, blank lines, stray quotes, Latin-1, control characters in ids, files that are empty, cut short, swapped or piped in, and a full disk.
- Times from the year 1 to 9999, with offsets and in odd forms, and options at and past their limits.
- 400 random small nights, with tied times, bands, colors and vague alerts, at RA 0 and both poles. None crashed, and no doubtful alert was linked. No answer changed with the order of the rows, with blind exposures or empty ones in an unrelated band, or with a minimum reliability that doubts nothing.
- Lone sources from 0 to 290 arcseconds an hour at three cadences, movers side by side, a mover that crosses a flare, and nights of paired snaps with only movers and strays.

## 2027-01-09, second review, at fdc2bb6
The code is the same as above, and so are the exposures, errors and options unless a case says otherwise. This review looked at sources that fade through the limit, uneven schedules, crossings and other kinds of survey.

### Bugs, worst first

**6. A bright, brief flare is left as singles if it's also caught faint at both ends.**

Nine exposures, e1 to e9, a minute apart from 03:00, and these alerts:

    id,exposure,ra,dec,mag
    a3,e3,150,0,20.6
    a4,e4,150,0,17
    a5,e5,150,0,15
    a6,e6,150,0,17
    a7,e7,150,0,20.6

- Right: a flare that peaks at 15. Four exposures, two on each side, are empty to 6 magnitudes below that. All five alerts together fail README.md's rule for flares under 300 seconds, since 20.6 is within the margin. But a4 to a6 meet it, with e2 and e8 as bounds, and NOTES.md leaves such a group as singles only "if chance explains it as well". With a3 and a7 deleted, or made doubtful, the program reports that flare, at 24.6.
- Got: "0 tracks, 0 flares and 5 single detections". Seeing more of the flare made it vanish.
- It's common at a quick cadence. I simulated 200 lone flares in 120 exposures 10 seconds apart, with peaks of 16 to 19, rising from the limit in 20 to 60 s and fading back in 60 to 200 s. 98 were left as singles, each with 10 to 29 alerts at one spot.

**7. A few ordinary faint or fading sources in many exposures take a quarter of an hour or more.**

1,000 exposures, 20 seconds apart. Each has the same ten alerts of magnitude 20.6, at RA 150 and Dec -0.45, -0.35 and so on to 0.45. There are no strays, and no two sources are closer than 360 arcseconds.

- Right: seconds. At magnitude 20.5, the same 10,000 alerts give the same ten flares in 1 s.
- Got: 950 s, and over a gigabyte of memory. With 500 exposures it's 60 s.
- Bright flares do it too, as they fade through the limit. These are simulated 6-hour nights of 30 flares (peaks of 17 to 20, fading 0.5 to 3 magnitudes an hour), with no strays or movers. README.md gives two minutes for "a night of 3,000 exposures with no stray alerts", and warns only of faint strays.

| Exposures | Alerts | Time | Without the fifth or so that are fainter than 20.5 |
|-|-|-|-|
| 2,000 | 16,015 | 975 s | 1.5 s |
| 3,000 | 24,076 | Stopped after 20 minutes | 4 s |

**8. On a night with a gap, an asteroid and a nearby flare are swapped for a false track and a false flare.**

20 exposures: ten a minute apart from 03:00, and ten from 07:00. An asteroid of magnitude 18 is in all of them, at RA 150 and Dec 0.00005 times the minutes since 03:00, which is 10.8 arcseconds an hour. A flare of magnitude 18 is in the last ten, at RA 150.005 and Dec 0. There's no noise, and the two are always over 45 arcseconds apart.

- Right: a track of 20 going north, and a flare of 10. With the flare at RA 150.02, the program reports just that, and the scores total 432.0.
- Got: a track going east at 4.5 arcseconds an hour, made of the asteroid's first ten alerts and the flare's ten. The asteroid's last ten are a flare, with an onset bound. They score 279.3 and 119.5, a total of 398.8, and neither is real.
- This is like bug 1, but it needs no quick snaps or strays, and it loses an asteroid that was seen in every exposure. One simulated night on such a schedule, with 100 movers, 100 flares and 20 strays an exposure, lost two asteroids this way. With the blocks' exposures 20 seconds apart, it had 23 false tracks, scoring up to 183, though most of those were bug 1's kind.

### For the owner to decide
These follow the rules as they're written, but could hurt a user.

- **Repeat flares are usually merged, in one band too, and the second onset is lost.** Take 20 exposures 10 minutes apart, with one source at 17, 19 and 20.6 in e2 to e4, and at 15, 17 and 19 in e17 to e19. The report has one episode that peaks at 15, with "onset by" 03:10. That flare began after 05:30, following 12 empty exposures. With 20.5 in place of 20.6 there are two episodes. A split needs an absence for the last faint detection, and a flare that's followed until it fades out rarely has one. Of 200 simulated pairs over three hours apart, 187 were merged at a cadence of a minute, 174 at 5 minutes and 89 at 15. README.md warns of merging only with bands.
- **A still source that drifts by one stated error is a track.** With honest scatter of 0.3 in 500 exposures, a drift of 0.3 arcseconds over the night, as refraction might give, made a track in 36 of 40 nights. The flare and its bounds are then gone. Nothing allows for an error that the alerts share.
- **One faint detection can save a refuted track.** Three alerts of magnitude 19 in a line are refuted by five later empty exposures. Make the third 20.6, with `mag_err` 0.4, and they're a track of magnitude 19.22 and score 19.7, with no absence listed.
- **Alerts that are given twice under new ids double the objects, with no warning.** A night of 39 objects gave 78.

### Tried, and found nothing
- 960 crossings of two movers, at 3 to 90 degrees and three cadences, with equal and unequal brightness, and with and without blends. Each gave two tracks, and none was swapped.
- Mosaics, dithered fields, fields 0.05 and 10 degrees wide, three bands at the same instant, long cloudy spells, and every exposure given twice.
- Position errors from 0.001 to 15, and mixed. At 5 and over, a sixth or more of the objects are missed or called flares, which such errors may fairly cause.
- `--max-speed` up to 100,000, `--margin 3`, 1,000 exposures of other fields, and 200,000 doubtful alerts. None took over 21 s, on a night that takes 1 s without them.
- Lines that end in CR alone, `nan` after a cell of two lines, and a margin with four decimals. Each is refused, with the right line or option.
