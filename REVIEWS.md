# Reviews

## 2027-01-09, at c052eed
Unless a case says otherwise, each exposure is 1 degree square at RA 150, Dec 0, with a limit of 21, and the errors and options are the defaults.

### Bugs, worst first

**1. On a night of paired snaps, real flares are lost to false tracks with high scores.**

Six exposures, e1 to e6, at 03:00:00, 03:00:17, 03:30:00, 03:30:17, 04:00:00 and 04:00:17, and these alerts:

    id,exposure,ra,dec,mag
    a1,e1,150,0,18
    a2,e2,150,0,18
    b1,e3,150,0.03,18
    b2,e4,150,0.03,18

- Right: two flares, 108 arcseconds apart. Neither moves between its snaps, and e5 and e6 are empty where a mover would be. With `--max-speed 100` the program finds both, at 14.2 each, and NOTES.md has a detection go "where it most raises the total score".
- Got: no flare, and one track of all four at 216 arcseconds an hour, "absent in e5 e6". It scores 25.2, against the flares' 28.4.
- It's common. I simulated five nights of six such visits, with 100 flares (peaks of 17 to 20.5, fading 2 to 8 magnitudes an hour), 20 strays an exposure, errors of 0.2 and no mover. They gave 5 to 19 false tracks each, and lost 10% to 33% of the flares. Most of the tracks that I looked at were a flare's two snaps and one stray. Others joined two flares, and scored up to 20. README.md promises about one false object a night. With the 12 exposures evenly spaced, the five nights gave one in all.

**2. A mover that's over `--max-speed` comes out as a string of false flares, with onset bounds.**

60 exposures, 10 seconds apart. Exposure i has one alert of magnitude 18, at RA 150 and Dec i/3600, so it moves 360 arcseconds an hour.

- Right: 60 singles, as the same mover gives at a slower cadence. It crosses 59 arcseconds in a straight line, and never stays put. README.md allows a false flare only for a mover "too slow to show its motion", and says of a fast one only that it's missed.
- Got: 30 flares, 29 of them with an onset bound. 3,000 such exposures of one noisy mover at 400 gave 1,154 flares.
- Lowering `--max-speed`, which README.md suggests for speed, does the same to an ordinary asteroid. At 36 arcseconds an hour in 60 exposures a minute apart, `--max-speed 30` gives 15 flares that score about 33.
- So does a mover that's refuted. One at 30 arcseconds an hour, seen in a random 60% of 300 exposures 10 seconds apart, gave 18 flares.

**3. Two sources that stay put, close together, are reported as two moving objects.**

20 exposures, 6 minutes apart. Each has the same two alerts of magnitude 18, at RA 150: one at Dec 0, and one at Dec 0.0003, which is 1.08 arcseconds away.

- Right: two flares of 20 detections. Every exposure is the same picture, so nothing moved.
- Got: no flare, and two tracks at 0.81 arcseconds an hour in opposite directions, scoring 290.9 each. Each has ten alerts of one source, and then ten of the other.
- With honest scatter of 0.3 in 30 exposures over 3 hours, an equal pair gave a track in 24 of 40 nights at 1.5 arcseconds apart, in 2 of 40 at 2, and in none at 2.5.

**4. Two close sources in many exposures take minutes.**

1,000 exposures, 10 seconds apart. Each has two still sources 1.5 arcseconds apart, of magnitudes 18 and 18.5, with honest scatter of 0.3.

- Right: a few seconds at most. The same 2,000 alerts take 0.3 s if the sources are 100 arcseconds apart.
- Got: 50 to 90 s, and 270 s with 1,500 exposures. The answers also have bug 3's false tracks.
- One source alone does it too, if its scatter is 0.4 and its stated error 0.3: 95 s in 3,000 exposures, against 1 s with honest errors.

**5. Listing each chip as an exposure, as README.md says to, turns seconds into minutes.**

30 visits to a square degree over 6 hours, with 500 movers, 500 flares and 40 strays a visit, which is 20,393 alerts. Each visit is listed as 8 by 8 chips that share its time.

- Right: about as long as with one exposure a visit, which is 6 s. The alerts and the sky that's covered are the same, and README.md gives no warning for chips.
- Got: 201 s, to find the same 967 objects. With half as many alerts, one exposure a visit takes 1 s, 64 chips take 33 s, and 196 chips take 100 s.

### For the owner to decide
These follow the rules as they're written, but could hurt a user.

- **One badly placed alert makes a false repeat flare.** A source of magnitude 18 is in seven exposures, and the fourth alert is 1.5 arcseconds off. The report has two episodes, and says that the fourth exposure "saw nothing down to magnitude 21". With honest errors, this split 7 of 40 steady sources in 500 exposures, and 7 of 600 in 30. README.md says only that understated errors lose detections to the singles.
- **Doubtful alerts can make a track that wouldn't otherwise be reported.** This is the open question in NOTES.md, and departs from the ticket's "as if it weren't in the file". Three good alerts in a line are refuted by four later empty exposures. Add to each of those an alert with reliability 0 and `pos_err` 30, 100 arcseconds off the line, and `--min-reliability 0.5` reports a track of score 12.7.
- **A tumbling asteroid is cut up.** One that swings a magnitude either way, in 200 exposures a minute apart, gave a track and 8 false flares. At 1.3 it gave two tracks, and at 0.8 it was whole.
- **Gaps that README.md already names, and that the report doesn't warn of.** An asteroid in two snaps, with a later empty exposure, is a flare. Alerts of magnitudes 22, 15 and 19, in a line in three unrelated bands, are a track. Two flares with only another band between them are one episode. A mover at 295 arcseconds an hour, 8 degrees out, is left as singles.

### Tried, and found nothing
- Files: a byte-order mark, CRLF, blank lines, stray quotes, Latin-1, control characters in ids, files that are empty, cut short, swapped or piped in, and a full disk.
- Times from the year 1 to 9999, with offsets and in odd forms, and options at and past their limits.
- 400 random small nights, with tied times, bands, colors and vague alerts, at RA 0 and both poles. None crashed, and no doubtful alert was linked. No answer changed with the order of the rows, with blind exposures or empty ones in an unrelated band, or with a minimum reliability that doubts nothing.
- Lone sources from 0 to 290 arcseconds an hour at three cadences, movers side by side, a mover that crosses a flare, and nights of paired snaps with only movers and strays.
