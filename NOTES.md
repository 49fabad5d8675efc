# Notes

## Open questions
None.

## Rules that must always hold
1. Every detection is reported once, with its own band and magnitude: in one object, or as a single.
2. An object has at most one detection per exposure.
3. A moving track has at least three detections.
4. An absence counts only if that exposure covered the spot, was sensitive enough, and showed nothing there, not even a doubtful alert.
5. A flare's onset lies between the last absence that counts and the episode's first detection. Each band that the episode was seen in offers its last absence before it was first seen there, which counts if it's earlier than the whole episode. With no such absence, the bound is left open and never guessed.
6. The answer doesn't depend on the order of the rows, or on an empty exposure that couldn't have seen anything.
7. Nothing is called a flare from one instant alone, or from under five minutes with no absence to back it. Absences that split it will do, and so will one for any of its detections, in that detection's band, that's earlier than all of them or later than all.
8. An empty exposure never counts against an object whose brightness in that band is unknown: for a flare, any band that its episode wasn't seen in, and for a track, any that's comparable with none of its detections.
9. No bound reaches over another episode. A fading is judged at an episode's last detection in each band, and an offer counts only if it's earlier than the next episode's first detection. With none, the bound is unknown.
10. A night that's all in one band gives the same objects, scores and bounds as it does with no `band` column.
11. No doubtful alert is ever part of a track or a flare. An alert is doubtful if its reliability is below `--min-reliability`.
12. Without `--min-reliability`, or with no doubtful alert, reliabilities change no answer.

## Other rules
- With no `band` column, all of a night's magnitudes are compared as one band.
- Two bands are comparable if they're the same, or both are in `--colors`. Colors never apply to a flare, and reported magnitudes are never converted.
- In `--colors`, spaces around a band or a value are ignored, and an entry with more than one `=` is refused. A band whose name has a comma or an `=` can't be given a color.
- An alert has no sign. Its magnitude is that of its difference from the reference picture.
- Any alert at the spot, however faint or doubtful, rules out an absence. That exposure doesn't bound, split or back a flare, and a track is hidden in it and not absent.
- A doubtful alert is checked like any other, and counts toward the middle of the alerts. Apart from that and from absences, the others are linked and scored as if it weren't in the file.
- Reliabilities aren't rounded before they're compared. Even `--min-reliability 0` needs the column, and checks its cells.
- Motion is judged on a flat map around the middle of the alerts. Very fast near-Earth objects, far from that middle, may be missed.
- Positions match within 4 standard deviations, and an exposure covers a spot only if all of that uncertainty lies inside it.
- A track's detections come from at least three different times, and its motion is at least 5 standard deviations from none.
- A track keeps a steady brightness among its detections in comparable bands, give or take its errors and 0.25 magnitudes of tumbling. A flare may change by any amount.
- An exposure is an absence for a track, or hides it, only if it reaches the margin beyond the faintest detection that's comparable with it, converted to its band.
- A long track may bend as much as parallax bends a main-belt asteroid, or less if it's slower than 6 arcseconds an hour. Its absences are judged along that bend, but the reported position and motion are those of the best straight line.
- Where objects want the same detection, it goes where it most raises the total score. A blend of two objects goes to one of them, and a track that goes without loses score but is not refuted.
- A mover that's over `--max-speed` competes for detections as a track would, unless it's seen in just two visits, and those that it wins are singles.
- A flare starts a new episode where, strictly between two consecutive detections, there's an absence for each in its own band. The earlier is judged at the brightest that its episode has been so far in that band, and the later at its own magnitude. Detections at one time are in the order of their exposures' ids. An episode may have just one detection.
- An exposure at the very time of a detection doesn't bound that detection's episode.
- A track is only looked for from two of its detections that have at most one exposure between them that should have shown it, and that are no further apart than `--max-speed` and their errors allow. Parallax gets no allowance there, so a long, sharp track with absences can be missed within an arcsecond an hour or so of the limit. The search gives a line up once it has more absences than detections, judged at its faintest so far.
- Nor is a track looked for from two detections if either belongs to a still source or a line of eight or more that was seen twice between them.
- For two detections in unrelated bands, the exposures that count in that way are those comparable with the first that come after it, and those comparable with the second that come before it. Such a pair's line is given up if it has two absences before it meets any alert in its own bands that isn't doubtful.
- A line that's seen in unrelated bands and has too many absences is tried again without the band, or the bands in `--colors`, whose absences most outweigh their detections. Its alerts in those bands are then left to other objects, or as singles.
- No track is looked for from an alert so vague that chance would put another of its exposure's alerts within its error.
- A group that meets every rule is still left as singles if chance explains it as well, as it may in a crowded field.
- The whole input is refused if an id repeats, if a column that's read is given twice, or if an alert names an unknown exposure, lies outside its exposure, or is over 10 degrees from the middle of the alerts, which is what "a small patch" is taken to mean.
- Magnitudes and colors are rounded to thousandths, and a Modified Julian Date is read as UTC.
