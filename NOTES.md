# Notes

## Open questions about the spec
None.

## Rules that must always hold
1. Every read is counted once, as assigned, ambiguous or unknown.
2. A read goes only to the sample that it's closest to. One that's equally close to two samples is
   given to neither.
3. No correction that I'm offered, and no sheet that I preview or save, gives two samples the same
   pair of tags.
4. A preview changes nothing, and its counts are the ones I'd get from the corrected sheet.
5. Saving never harms my original sheet or my reads, and the repaired sheet differs only in its
   tags.
6. I'm never told that a sample has enough reads when it hasn't, or that it's on track when its
   projection falls short.
7. A correction keeps on the sheet the pair of every sample that has reads, both when it's suggested
   and at the moment when it's applied. It's marked "unsure" if it hands such a pair to another
   sample. That goes for a change by hand and for a cut too.
8. Whatever range I choose for a shift, the rows outside it keep their tags.
9. A change by hand alters only the samples that I edited and those they exchanged with, and each
   gets exactly the pair that was entered or exchanged.
10. Cutting only takes letters off the ends of tags, and never one that the run had read when I
    pressed `c`, or when the rewrite with that cut was offered.
11. Undoing a cut gives back every letter.
12. A rewrite that drops the pair of a sample with three reads or more, without filling it, is
    always "unsure".

## Other rules that a user would notice
These are the ones that neither SPEC.md nor README.md gives.

**The sheet**
- A tag is 1 to 21 of the letters A, C, G and T, and every sample needs two. Lengths may differ.
- The sheet is UTF-8, separated by commas, semicolons or tabs.
- One that gives two samples the same pair is refused at the start, with both lines named.
- A second table is a pair of tags above the first, among its headings or in a later section, even
  if it only repeats the first. Any two cells of 6 to 21 of the letters A, C, G and T count as a
  pair, and so do shorter ones in the tags' columns.
- A table alongside is noticed by its headings in any row of the first. Under one of that table's
  own headings, `I7` and `I5` are taken for wells. Either refusal names the first line at fault.

**The reads**
- They have to be in a regular file that already exists, and not a pipe. It's still followed if it's
  renamed, until another file takes its name.
- A read's letters past the end of a sample's tag are ignored. An N or a missing letter is wrong.
- A title's tags are those in its word like `1:N:0:ACGT+TTAG`. If it has no such word, they're the
  first pair that ends a word after the read's name, as in `BC:Z:ACGT+TTAG`. A tab separates words
  just as a space does.
- A read is counted once the line with its tags has its line break. Until then the screen says
  "file ends mid-read", as it does for gzip that's incomplete.
- Reading stops for good, says why and keeps its counts if:
  - the first line is neither a FASTQ title nor a pair, or a title comes among pairs
  - the FASTQ loses its four-line rhythm
  - the gzip is found to be damaged, which between two members may only be once the file grows
  - the file is replaced, gets shorter, or differs in the last 1 KB that was read.
- After a disk error it tries again.

**Outlooks**
- A sample is "uncertain" while two standard deviations of its count could put it on either side of
  what it needs.
- Once the run has its planned reads, a projection is just the count.

**What's offered**
- Only the commonest unassigned pairs are listed and studied: 2,000, and ten more for each sample.
- The evidence is unknown pairs with at least 3 reads, and enough for a sample to have reads. Pairs
  that only differ past a short tag are added up.
- A correction is only offered if it fills a sample that has no reads, and leaves most of the
  samples that it changes with reads. With rules 3 and 7, these are "the checks".
- A rewrite with a cut is offered if it passes the checks, and fills more samples than either step
  would alone. A step that would give two samples the same pair fills none. Rule 12 goes for it too,
  and it never takes the place of an offer without a cut.
- One column is shifted over the whole sheet or a stretch of empty samples. Both columns together
  are only offered over the whole sheet, since the tags can't show where such a slip began.
- The row that a shift vacates takes its tag from a pair that fits: one with reads that the shift
  would push off the sheet, or else the commonest unknown one. Failing those, it keeps its own.
- A trade fits two empty samples if it fills both, and is offered for each column, since the tags
  can't tell which was traded. Ties for the 50 go to the earlier upper row, and then the earlier
  lower row. A trade that's past the 50 doesn't come back as a shift or a rewrite.
- A trade comes before any other correction that gains no more reads, except a rewrite that has to
  be listed before the whole sheet's. Two corrections that give the same sheet are listed once, as
  the trade if one of them is.
- The list shows the reads gained from the common pairs alone. When it's reordered, the selection
  stays with its correction.

**Previews**
- A preview stays open, with live counts of every read, even if its correction is no longer
  suggested. While applying it would break rule 7, it names the first sample that's at stake.
- A rewrite's preview says how many pairs rule 12 is about, by the latest counts. An open one can
  turn "unsure" by that rule, or because the whole sheet's rewrite has come to be offered and hands
  over reads. It can still be applied.
- `[` and `]` move the row that a shift vacates to the nearest one from which it passes the checks,
  by the counts at that key. With no such row, nothing changes. The range has two rows or more. It's
  applied as one correction, and Esc forgets it.

**Changes by hand**
- In the editor every letter is text. A pair may be in either case, and has no spaces. It's checked
  against the sheet with the pending changes. If it's refused, the text stays, with the reason until
  it's changed, and that names any sample whose pair it counts as.
- A candidate is unknown to the sheet in force, and has at least 3 reads and a tenth of an even
  share. It has no N, no absent tag and no tag of one repeated letter.
- The editor lists those that the pending changes wouldn't assign: nearest to the sample's pending
  pair first, then commonest, then alphabetically. Their reads are as of when `e` was pressed.
- Down and Up copy a candidate into the field, and stop at the list's ends. The first Down takes the
  first, and Up does nothing before that.
- The preview is titled "by hand". Any sample may be changed, and the change needn't gain reads. If
  the changes come to nothing, the preview closes. While they would break rule 7, `e` still works.

**Cutting the tags**
- An N counts as a letter that was read, and the two columns may be cut to different lengths.
- The preview's title has "cut the tags", and it isn't "unsure". It needn't gain reads, and later
  corrections start from the cut tags.
- A refusal gives the first reason that applies, in README.md's order, and names the samples. If one
  has reads, it points to `--mismatches 0`. The reason stays until the next key, though arriving
  reads may change it or remove it.

**The screen**
- When samples are empty and nothing is suggested, it points to `c` if that would open a preview.
  Failing that, it gives the number of any candidates and points to `e`. Only otherwise does it say
  "They may have failed".
- Samples that weren't checked are counted beside the corrections, with as many names as fit. The
  screen says that a higher `--need` would check them, and never "Nothing to correct so far".
- At 80 by 24 there's room for that warning, for the editor, for all that's said about cutting, and
  for the help for their keys. A title that ends in "then cut" is shown whole: it wraps in the list,
  and in a preview too if it's too long for the border.

**Saving**
- An `--out` that's a folder is refused at the start. One in a missing folder only fails when it's
  saved, and can be tried again once the folder has been made.
- Only applied corrections are saved. Columns that name a tag, such as `I7_Index_ID`, aren't
  changed.
- It asks before replacing a file that this session didn't save, or that has been edited since, and
  before `q` drops unsaved corrections. Ctrl-C and signals quit without asking.
