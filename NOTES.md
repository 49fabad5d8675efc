# Notes

## Open questions
- **Is a night taken through one filter?** The spec names no bands, so all magnitudes are compared as they stand. A night in several filters needs its colors taken out first.
- **Can an alert be a dimming?** An alert's magnitude is read as that of the difference from the reference picture, and has no sign.
- **Does a detection "too faint to be it" leave an absence?** Here it doesn't. The spec speaks of images where nothing appeared, so any alert at the spot keeps that exposure from counting.

## Rules that must always hold
1. Every detection is reported once: in one object, or as a single.
2. An object has at most one detection per exposure.
3. A moving track has at least three detections.
4. An absence counts only if that exposure covered the spot, was sensitive enough, and showed nothing there.
5. A flare's onset lies between the last absence that counts and the episode's first detection. With no such absence, the bound is left open and never guessed.
6. The answer doesn't depend on the order of the rows, or on an empty exposure that couldn't have seen anything.
