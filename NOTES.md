# Notes

## Open questions about the spec
None.

## Rules that must always hold
1. Every read is counted once, as assigned, ambiguous or unknown.
2. A read goes only to the sample that it's closest to. One that's equally close to two samples is
   given to neither.
3. No correction that I'm offered, and no sheet that I preview or save, gives two samples the same
   pair of tags.
4. A preview changes nothing, and its counts are the ones I'd get from the corrected sheet.
5. Saving never harms my original sheet or my reads, and the repaired sheet differs only in its
   tags.
6. I'm never told that a sample has enough reads when it hasn't, or that it's on track when its
   projection falls short.
7. A correction keeps on the sheet the pair of every sample that has reads, both when it's suggested
   and at the moment when it's applied. It's marked "unsure" if it hands such a pair to another
   sample. That goes for a change by hand and for a cut too.
8. Whatever range I choose for a shift, the rows outside it keep their tags.
9. A change by hand alters only the samples that I edited and those they exchanged with, and each
   gets exactly the pair that was entered or exchanged.
10. Cutting only takes letters off the ends of tags, and never one that the run had read when I
    pressed `c`, or when the rewrite with that cut was offered.
11. Undoing a cut gives back every letter.
12. A rewrite that drops the pair of a sample with three reads or more, without filling it, is
    always "unsure". A "rewrite" is any mix of swapping, reversing and complementing.

## Other rules that a user would notice
**The sheet**
- A tag is 1 to 21 of the letters A, C, G and T, and every sample needs two. Lengths may differ.
- Two pairs count as the same if, in both tags, one is the start of the other.
- A sheet that gives two samples the same pair is refused at the start, with both lines named.
- The sheet is UTF-8, separated by commas, semicolons or tabs, and is read once, at the start.
- The samples have to be in one table. A sheet with a pair of tags above it, among its headings or
  in a later section is refused, even if a later table only repeats the first. Any two cells of 6 to
  21 of the letters A, C, G and T count as a pair, and so do shorter ones in the tags' columns.
- It's refused too if both tag columns are headed again beside the table, in any of its rows. Under
  one of the table's own headings, `I7` and `I5` are taken for wells.
- Either refusal names the first line at fault.

**The reads**
- A read's distance from a sample is the number of wrong letters in both tags together. One that's
  too far from every sample is unknown, even if it's equally far from two.
- A read's letters past the end of a sample's tag are ignored. An N or a missing letter is wrong.
- A title's tags are those in its word like `1:N:0:ACGT+TTAG`. If it has no such word, they're the
  first pair that ends a word after the read's name, as in `BC:Z:ACGT+TTAG`. A tab separates words
  just as a space does.
- A read whose tags can't be found is still counted, as one whose letters are all missing.
- A read is counted once the line with its tags has its line break. Until then the screen says
  "file ends mid-read", as it does for gzip that's incomplete.
- Reading stops for good, says why and keeps its counts if the FASTQ loses its four-line rhythm, the
  gzip is found to be damaged, or the file is replaced or gets shorter. Damage between two gzip
  members may only be found once the file grows. After a disk error it tries again.
- It stops too if the first line is neither a FASTQ title nor a pair, or a title comes among pairs.
- A file that's written again in place counts as replaced, if the last 1 KB that was read differs.
  If that matches, the old counts stand.
- The reads have to be in a regular file that already exists, and not a pipe.

**Outlooks**
- A sample is "uncertain" while two standard deviations of its count could put it on either side of
  what it needs.
- One that will fall short is "empty" if it has less than a tenth of an even share of the reads.
- Once the run has its planned reads, a projection is just the count.

**Corrections**
- A "swapped pair" is a sample's two tags in each other's columns, or one tag that two samples have
  traded.
- A sample "has reads" once it has a tenth of an even share, or is "enough" or "on track". A first
  read won't do, since a mislabeled sample picks up a few strays.
- Corrections are sought for the other samples. The evidence is unknown pairs with at least 3 reads,
  and enough for a sample to have reads. Pairs that only differ past a short tag are added up.
- Samples that are "enough" or "on track" with less than that tenth are counted beside the
  corrections, with as many names as fit. The screen says that they weren't checked and that a
  higher `--need` would check them, and never "Nothing to correct so far". It fits at 80 by 24.
- Only the commonest unassigned pairs are listed and studied: 2,000, and ten more for each sample.
- A correction is only offered if it fills a sample that has no reads, and leaves most of the
  samples that it changes with reads.
- Swapping, reversing and complementing are tried in every combination, on the whole sheet and on
  just the samples that they'd fill.
- If rule 12 makes a rewrite of the whole sheet "unsure", the same rewrite of just the samples that
  it'd fill is listed before it, so long as that passes every correction's checks.
- If a rewrite of the whole sheet is offered and hands a pair that has reads to another sample, the
  same rewrite of fewer samples is "unsure" too. It's listed after it, unless the line above
  applies.
- A rewrite's preview says how many pairs rule 12 is about, by the latest counts. An open one can
  turn "unsure" by that rule or the line above, and can still be applied.
- Each rewrite of the whole sheet is also tried with a cut to the read lengths after it. That's
  offered as one correction, whose title ends in "then cut", if it passes every correction's checks
  and fills more samples than either step would alone. A step that would give two samples the same
  pair fills none. Rule 12 goes for it too, and it never takes the place of an offer without a cut.
- That title is shown whole at 80 by 24. It wraps in the list, and in a preview too if it's too long
  for the border.
- One column is shifted over the whole sheet or a stretch of empty samples. Both columns together
  are only offered over the whole sheet, since the tags can't show where such a slip began.
- The row that a shift vacates takes its tag from a pair that fits: one with reads that the shift
  would push off the sheet, or else the commonest unknown one. Failing those, it keeps its own.
- A trade of one tag fits two empty samples if it fills both. It changes only their rows, and is
  offered for each column, since the tags can't tell which was traded.
- Trades are listed for just the 50 pairs of samples that gain most reads. Ties go to the earlier
  upper row, and then the earlier lower row. The screen says when more fit.
- A shift or a trade is always marked "unsure".
- A trade comes before any other correction that gains no more reads, except a rewrite that has to
  be listed before the whole sheet's. Two corrections that give the same sheet are listed once, as
  the trade if one of them is. A trade that's past the 50 doesn't come back as a shift or a rewrite.
- In a shift's preview, `[` and `]` move the vacated row to the nearest row above or below from
  which the shift passes every correction's checks, by the counts at that key. With no such row,
  nothing changes. The other end stays put, and the range has two rows or more.
- Arriving reads never move a chosen range. It's applied as one correction, and Esc forgets it.
- The list shows the reads gained from the common pairs alone. The preview counts every read.
- A preview stays open, with live counts, even if its correction is no longer suggested. While
  applying it would break rule 7, it names the first sample that's at stake, and `a` does nothing.
  Undoing is never refused.

**Changes by hand**
- `e` edits the selected sample, in the table of samples or in a preview by hand. In the editor
  every letter is text, Ctrl-U clears the whole field, and Esc goes back one screen.
- A pair is `FIRST+SECOND`, in either case and with no spaces. Each tag is one or more of A, C, G
  and T, no longer than the longest on the lab's sheet. Anything else is refused, and the text
  stays, with the reason until it's changed.
- If another sample has exactly that pair, the two exchange pairs. A pair that otherwise counts as
  the same as another sample's is refused, naming that sample. Both go by the pending sheet.
- A "candidate" is a pair that's unknown to the sheet in force, with at least 3 reads and a tenth of
  an even share, unless it has an N, an absent tag or a tag of one repeated letter.
- The editor lists up to five that the pending changes wouldn't assign: nearest to the sample's
  pending pair first, then commonest, then alphabetically. The list and its reads are as they were
  when `e` was pressed. Arriving reads never change the editor.
- Down and Up copy a candidate into the field, and stop at the list's ends. The first Down takes the
  first, and Up does nothing before that.
- When samples are empty, nothing is suggested and there are candidates, the screen gives their
  number and points to `e`, instead of "They may have failed", unless it points to `c`.
- The preview is titled "by hand", and is always "unsure". Any sample may be changed, and the change
  needn't gain reads. Changes add up, and are applied and undone as one correction.
- If the changes come to nothing, the preview closes. Esc in the preview drops them all. While they
  would break rule 7, `a` does nothing, but `e` still works.
- All of this, with the help for its keys, fits at 80 by 24.

**Cutting the tags**
- A column's "read length" is the most letters that any read so far has had for that tag. An N
  counts as a letter. The two columns may differ.
- `c`, in either table, previews the sheet in force with each tag cut to its column's read length. A
  tag keeps its first letters, and one that's no longer than that stays as it is.
- The preview's title has "cut the tags", and it isn't "unsure". It needn't gain reads, and arriving
  reads never change its tags. It's applied, saved and undone as one correction, and later
  corrections start from the cut tags.
- `c` changes nothing and says why if a column has had no letters, if no tag is longer than was
  read, if two samples' cut pairs would count as the same (rule 3), or if it would cut a tag of a
  sample that has reads (rule 7). The first of those that applies is given, with the samples named.
- So a run that's one letter short, whose samples have reads despite that letter, is cut with
  `--mismatches 0`. The refusal says so.
- That reason stays until the next key. Arriving reads may change it, or remove it.
- When samples are empty, nothing is suggested and `c` would open a preview, the screen says that
  the run read fewer letters than the sheet has. It points to `c`, instead of to `e` or "They may
  have failed".
- All of this, with the help for its keys, fits at 80 by 24.

**Saving**
- An `--out` that's a folder is refused at the start. One in a missing folder only fails when it's
  saved, and can be tried again once the folder has been made.
- Only applied corrections are saved. Columns that name a tag, such as `I7_Index_ID`, aren't
  changed.
- It asks before replacing a file that this session didn't save, or that has been edited since, and
  before `q` drops unsaved corrections. Ctrl-C and signals quit without asking.
