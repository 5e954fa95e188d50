# Notes

## Open questions about the spec
- **How many neighbors are "enough"?** Three, unless `--min-support` says otherwise. They must also
  be a majority, so that a station isn't blamed for a step that half of its area shares.
- **What makes neighbors "distinct"?** Their ids. One record that's supplied under two ids counts
  as two neighbors.
- **Is a known equipment change enough for an adjustment?** No. It needs the same support as any
  other break.
- **What if all but a few stations step together?** Differences can't tell that from the few
  stepping the other way, so the few are adjusted, unless the others have known changes then.

## Rules that must always hold
1. My station is adjusted only when enough distinct neighbors agree on the break and its direction.
2. Readings from my station's last break on stay exactly as recorded.
3. Missing months stay missing, and no reading is lost.
4. A step shared by every station is never removed.
5. The log explains every change: a reading moves by the sizes of its station's later breaks, and
   by nothing else.
6. One station's jump is blamed on that station, and not on its neighbors.
7. My input files are never overwritten, and I never get adjusted records without their log.
