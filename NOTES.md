# Notes

## Open questions about the spec
- **Should a shift be offered when only part of the sheet can be shifted?** `[` and `]` need an
  offer to start from. Where samples share tags, a slip in part of one column gets none if shifting
  all of it fails the checks. Nor can a slip in both columns be put right if the end that stays put
  is partway down, as when a spare pair was inserted there.
- **Should the list of trades be cut short?** Every one that fits is offered. Two plates that have
  each other's second tags get thousands, which takes time and memory (README.md has figures). And a
  few can fit by chance, below the right correction, when a whole column is reverse-complemented.

## Rules that must always hold
1. Every read is counted once, as assigned, ambiguous or unknown.
2. A read goes only to the sample that it's closest to. One that's equally close to two samples is
   given to neither.
3. No correction that I'm offered, and no sheet that I save, gives two samples the same pair of tags.
4. A preview changes nothing, and its counts are the ones I'd get from the corrected sheet.
5. Saving never harms my original sheet or my reads, and the repaired sheet differs only in its tags.
6. I'm never told that a sample has enough reads when it hasn't, or that it's on track when its
   projection falls short.
7. A correction keeps on the sheet the pair of every sample that has reads, both when it's suggested
   and at the moment when it's applied. It's marked "unsure" if it hands such a pair to another
   sample.
8. Whatever range I choose for a shift, the rows outside it keep their tags.

## Other rules that a user would notice
**The sheet**
- A tag is 1 to 21 of the letters A, C, G and T, and every sample needs two. Lengths may differ.
- Two pairs count as the same if, in both tags, one is the start of the other.
- A sheet that gives two samples the same pair is refused at the start, with both lines named.
- The sheet is UTF-8, separated by commas, semicolons or tabs, and is read once, at the start.
- The samples have to be in one table. A sheet with a pair of tags above it or in a later section is
  refused, with the line named, even if a later table only repeats the first.

**The reads**
- A read's distance from a sample is the number of wrong letters in both tags together. One that's
  too far from every sample is unknown, even if it's equally far from two.
- A read's letters past the end of a sample's tag are ignored. An N or a missing letter is wrong.
- A title's tags are those in its word like `1:N:0:ACGT+TTAG`. If it has no such word, they're the
  first pair that ends a word after the read's name, as in `BC:Z:ACGT+TTAG`.
- A read whose tags can't be found is still counted, as one whose letters are all missing.
- A read is counted once the line with its tags has its line break. Until then the screen says
  "file ends mid-read", as it does for gzip that's incomplete.
- Reading stops for good, says why and keeps its counts if the FASTQ loses its four-line rhythm, the
  gzip is damaged, or the file is replaced or gets shorter. After a disk error it tries again.
- It stops too if the first line is neither a FASTQ title nor a pair, or a title comes among pairs.
- A file that's written again in place counts as replaced, if the last 1 KB that was read differs.
  If that matches, the old counts stand.
- The reads have to be in a regular file that already exists, and not a pipe.

**Outlooks**
- A sample is "uncertain" while two standard deviations of its count could put it on either side of
  what it needs.
- One that will fall short is "empty" if it has less than a tenth of an even share of the reads.
- Once the run has its planned reads, a projection is just the count.

**Corrections**
- A "swapped pair" is a sample's two tags in each other's columns, or one tag that two samples have
  traded.
- A sample "has reads" once it has a tenth of an even share, or is "enough" or "on track". A first
  read won't do, since a mislabeled sample picks up a few strays.
- Corrections are sought for the other samples. The evidence is unknown pairs with at least 3 reads,
  and enough for a sample to have reads. Pairs that only differ past a short tag are added up.
- Samples that are "enough" or "on track" with less than that tenth are counted beside the
  corrections, with as many names as fit. The screen says that they weren't checked and that a
  higher `--need` would check them, and never "Nothing to correct so far". It fits at 80 by 24.
- Only the commonest unassigned pairs are listed and studied: 2,000, and ten more for each sample.
- A correction is only offered if it fills a sample that has no reads, and leaves most of the
  samples that it changes with reads.
- Swapping, reversing and complementing are tried in every combination, on the whole sheet and on
  just the samples that they'd fill.
- One column is shifted over the whole sheet or a stretch of empty samples. Both columns together
  are only offered over the whole sheet, since the tags can't show where such a slip began.
- The row that a shift vacates takes its tag from a pair that fits: one with reads that the shift
  would push off the sheet, or else the commonest unknown one. Failing those, it keeps its own.
- Any two empty samples are offered a trade of one tag, if it fills both. It changes only their
  rows, and is offered for each column, since the tags can't tell which was traded.
- A shift or a trade is always marked "unsure".
- A trade comes before any other correction that gains no more reads. Two corrections that give the
  same sheet are listed once, as the trade if one of them is.
- In a shift's preview, `[` and `]` move the vacated row to the nearest row above or below from
  which the shift passes every correction's checks, by the counts at that key. With no such row,
  nothing changes. The other end stays put, and the range has two rows or more.
- Arriving reads never move a chosen range. It's applied as one correction, and Esc forgets it.
- The list shows the reads gained from the common pairs alone. The preview counts every read.
- A preview stays open, with live counts, even if its correction is no longer suggested. While
  applying it would break rule 7, it names the first sample that's at stake, and `a` does nothing.
  Undoing is never refused.

**Saving**
- An `--out` that's a folder is refused at the start. One in a missing folder only fails when it's
  saved, and can be tried again once the folder has been made.
- Only applied corrections are saved. Columns that name a tag, such as `I7_Index_ID`, aren't changed.
- It asks before replacing a file that this session didn't save, or that has been edited since, and
  before `q` drops unsaved corrections. Ctrl-C and signals quit without asking.
