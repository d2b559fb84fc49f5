# Notes

## Open questions about the spec
- **What is a "swapped pair"?** It's taken to mean that a sample's two tags are in each other's
  columns. Two samples that have traded both tags look like a healthy run, so no monitor of tags
  can notice that.
- **How close is close?** A read's distance from a sample is the number of wrong letters in both
  tags together. One is allowed, unless `--mismatches` says otherwise. A read that's too far from
  every sample is unknown, even if it's equally far from two.
- **What is "enough", and how long is the run?** The spec gives neither, so the technician does.
- **What if the lab's own sheet gives two samples the same pair?** It's refused at the start, with
  both lines named. So a sheet that reuses tags in several lanes has to be split by lane.

## Rules that must always hold
1. Every read is counted once, as assigned, ambiguous or unknown.
2. A read goes only to the sample that it's closest to. One that's equally close to two samples is
   given to neither.
3. No correction that I'm offered, and no sheet that I save, gives two samples the same pair of tags.
4. A preview changes nothing, and its counts are the ones I'd get from the corrected sheet.
5. Saving never harms my original sheet or my reads, and the repaired sheet differs only in its tags.
6. I'm never told that a sample has enough reads when it hasn't, or that it's on track when its
   projection falls short.
