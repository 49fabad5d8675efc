# Notes

## Open questions
None.

## Rules that must always hold
1. Every detection is reported once, with its own band and magnitude: in one object, or as a single. A doubtful alert is always a single.
2. An object has at most one detection per exposure.
3. A moving track has at least three detections.
4. An absence counts only if that exposure covered the spot, was sensitive enough, and showed nothing there, not even a doubtful alert. It never counts against a track in a band that's comparable with none of the track's detections.
5. A bound on an episode is an absence in a band that the episode was seen in, and no other band counts against it. Each such band offers its last absence before the episode was first seen there, and its next after the episode was last seen there. An offer counts only if it's strictly earlier or later than the whole episode, and reaches over no other. The nearest one that counts is the bound. With none, the bound is left open and never guessed.
6. Nothing is called a flare from one instant alone, or from under five minutes with no absence to back it. Absences that split it will do, and so will one for any of its detections, in that detection's band, that's earlier than all of them or later than all.
7. The objects, scores and bounds don't depend on the order of the rows, on an empty exposure that couldn't have seen anything, or on whether a night's only band is named.

## Other rules
These are the ones that neither SPEC.md nor README.md gives.

Input:
- The whole input is refused if an id repeats, if a column that's read is given twice, or if an alert names an unknown exposure, lies outside its exposure, or is over 10 degrees from the middle of the alerts, which is what "a small patch" is taken to mean.
- Magnitudes and colors are rounded to thousandths, and reliabilities aren't rounded. A Modified Julian Date is read as UTC.
- In `--colors`, spaces around a band or a value are ignored, and an entry with more than one `=` is refused.
- Even `--min-reliability 0` needs the `reliability` column, and checks its cells.

Objects:
- An exposure covers a spot only if the spot lies inside it by 4 standard deviations of its position.
- A track's motion is at least 5 standard deviations from none.
- A track's brightness is steady if it keeps within its errors and 0.25 magnitudes of tumbling, at 4 standard deviations. A flare may change by any amount.
- A long track may bend as much as parallax bends a main-belt asteroid, or less if it's slower than 6 arcseconds an hour. Its absences are judged along that bend, but the reported position and motion are those of the best straight line.
- An episode may have just one detection. Detections at one time are in the order of their exposures' ids.
- Where objects want the same detection, it goes where it most raises the total score. A blend of two objects goes to one of them, and a track that goes without loses score but is not refuted.
- A mover that's over `--max-speed` competes for detections as a track would, unless it's seen in just two visits, and those that it wins are singles.
- A group that meets every rule is still left as singles if chance explains it as well, as it may in a crowded field.

The search for tracks:
- A track is only looked for from two of its detections that have at most one exposure between them that should have shown it, and that are no further apart than `--max-speed` and their errors allow. Parallax gets no allowance there.
- For two detections in unrelated bands, the exposures that count in that way are those comparable with the first that come after it, and those comparable with the second that come before it. Such a pair's line is given up if it has two absences before it meets any alert in its own bands that isn't doubtful.
- No track is looked for from two detections if either belongs to a still source or a line of eight or more that was seen twice between them, or if either is so vague that chance would put another of its exposure's alerts within its error.
- A line is given up once it has more absences than detections, judged at its faintest so far.
- A line that's seen in unrelated bands and has too many absences is tried again without the band, or the bands in `--colors`, whose absences most outweigh their detections. Its alerts in those bands are then left to other objects, or as singles.
