# Reviews

## 2027-01-09, at 94157e0
I drove the built program on a pseudo-terminal, at 80 by 24 and at tiny sizes. I tried 25 layouts of
the sheet, a dozen kinds of title, gzip that grows or is damaged, odd options and file names, links
and a pipe as `--out`, keys during a question, and five mistakes on sheets of about 1,500 and of
9,216 samples. In 100 sessions of random keys and arriving reads, the counts on the screen always
matched a plain model of the saved sheet. Nothing panicked, and no input was harmed.

Unless it says otherwise, a case uses `--run-reads 1M --need 20k` and these pairs: Oat
AACCGTCA+CTGAAGTC, Rye GATCCATG+TCAGGACA, Teff CCATTGAC+GGTACATC and Corn TGGACTAG+ACCTTCGA.

### Bugs, worst first
**1. Tags that follow a tab in a title aren't found, so a healthy run is said to have failed.**
- Input: a sheet of Oat, Rye and Teff, and 100 FASTQ reads of each, with titles like
  `@r1<TAB>BC:Z:AACCGTCA+CTGAAGTC`. SAM's fields are usually copied into FASTQ with tabs.
- Right: 300 assigned. NOTES.md takes "the first pair that ends a word after the read's name, as in
  `BC:Z:ACGT+TTAG`". The same file with a space works, and so does a tab before `1:N:0:…`.
- Seen: 300 unknown, 3 empty, and "No labeling mistake fits the empty samples. They may have
  failed."

**2. A second plate beside the first is passed over, and a saved sheet can then repeat a pair.**
- Input: this sheet, with 100 reads each of Rye, Teff and Corn, in that order. Press `p`, `a`, `s`.

      Sample_ID,index,index2,,Sample_ID,index,index2
      Oat,AACCGTCA,CTGAAGTC,,Teff,CCATTGAC,GGTACATC
      Rye,GATCCATG,TCAGGACA,,Corn,TGGACTAG,ACCTTCGA

- Right: the sheet is refused, as it is when the second table is above or below the first. README.md
  takes just one table and says that no sample is passed over, and SPEC.md and rule 3 forbid a
  correction that gives two samples the same pair.
- Seen: it starts with Oat and Rye alone, and offers "move both tags up one row". In the saved file
  Rye and Teff both have CCATTGAC+GGTACATC. If it's Teff that has no reads, and not Oat, the screen
  says "2 on track" and "Nothing to correct so far."

**3. On a large sheet, one press of `]` can freeze the program for minutes.**
- Input: 9,216 samples with random 10-letter tags, and `--run-reads 100M --need 5k`. Only the first
  384 are in the run, with 100 reads each. Samples 382 to 384 are listed with the second tag of the
  sample above, and 381 with an unrelated one. Preview "4 samples: move the second tags up one row",
  and press `]` three times.
- Right: the third press changes nothing, since no later row passes, and takes a moment, as the
  first two do (under 0.5 s).
- Seen: it takes about 230 s. Meanwhile nothing is drawn, and Ctrl-C waits its turn. With 4,608
  samples it takes about 22 s. If the samples after 384 are in the run, but listed with their second
  tags reverse-complemented, it takes 95 s with 4,608 samples and 2 s with 1,536.

**4. Gzip that's damaged between two members can be shown as merely unfinished.**
- Input: a gzip member with 100 of Oat's pair, 4,096 zero bytes, and the same member again. Or three
  members, with the first two bytes of the second overwritten.
- Right: "stopped", and "the gzip data is damaged", as NOTES.md says.
- Seen: 100 reads and "file ends mid-read", as if the rest were still to come. The damage is only
  reported if the file grows again, which a finished run's doesn't.

### For the owner to decide
I saw each of these. Most follow from a rule or a limit that's written down, but could hurt a user.
- **`q` in a preview by hand quits at once,** and every pair that was typed is lost. It only asks
  about corrections that were applied, and `q` is next to `a`. One Esc drops them all too.
- **Mending a whole column can leave some rows wrong, without a word.** A tag that's nearly its own
  reverse complement gets its reads anyway, so rule 7 keeps it. With 96 random 8-letter pairs, every
  second tag reverse-complemented and `--mismatches 2`, the saved sheet kept two wrong tags, under
  "Nothing to correct so far". With 7-letter tags it happens by default: ACGTCGT for ACGACGT.
- **"Saved" stays after the saved file is deleted.** `s` then does nothing, and `q` doesn't ask.
- **Edits to the lab's sheet during a session are left out of the repaired one,** with no warning.
- **"Enough" can be wrong.** 100 molecules in an interleaved file meet `--need 200`, and reads that
  all failed the filter (`1:Y:`) meet it too.
- **Other titles also end in "They may have failed":** a run that only read the first tag
  (`1:N:0:AACCGTCA`), and `1:N:0:3 BC:Z:…`. For the former, `c` says that no letters of the *first*
  tags have been read. Only the table of unassigned tags says that no tags were found. And in
  `RX:Z:… BC:Z:…`, the molecule's barcodes are taken for the tags.
- **One read or one sample can block a cut for the whole sheet.** One full-length read among 60,000
  short ones does, and so does one sample whose tag is just a letter too long. The screen then
  points to `e` for each sample. The second case belongs with the open question in NOTES.md.
- **A column that's both reverse-complemented and read short gets misleading offers.** With 96
  samples, the screen pointed to `c`, which left 95 empty. It then offered corrections that fit by
  chance, and one of them, "P20: complement the second tag", wasn't marked "unsure".
- **A shift saved a lost 10-letter pair as its first 8 letters,** on a sheet of several lengths.
- **The selection keeps its position, and not its sample,** when arriving reads reorder the table.
  With Teff selected, 100 reads of Rye moved it to Corn, and `e` then opened Corn.
- **Long names can't be told apart at 80 columns.** With 10-letter tags and `--run-reads 10B`, three
  samples were all listed as `Arabidopsis_Col0_leaf…`, and the table doesn't number them.
- **A file that's rewritten in place keeps its old counts** if its last 1 KB is the same. Oat stayed
  "on track" after all of its reads had been overwritten with Teff's.

## 2027-01-09, second review, at 0095e4e
The code is as it was for the review above, whose findings I don't repeat. I drove the built program
on a pseudo-terminal at 80 by 24, with the same options and pairs unless a case says otherwise.

I made 452 runs from known answers, with seven plate designs, swaps, reverse complements, shifts,
trades, failed samples, misread letters, hopped tags and no-signal reads, and kept applying the
first offer. 402 ended with the true tags for every sample that hadn't failed. In 48 others the
offers were "unsure" shifts or trades, or there were none. In the last two, one of which is a gap
below, it was a swap. I also tried 21 more sheets, 23 kinds of reads file (BGZF, wrong checksums,
torn records), a full disk, a moved run folder, pastes, a hangup, and six patterns of empty samples
on sheets of up to 9,216. Nothing panicked.

### Bugs, worst first
**1. A table above or below the first is passed over if its layout differs, and a saved sheet can
then repeat a pair.** This is like bug 2 above, but in the places that NOTES.md says are checked.
- Input: this sheet, whose second table has `Sample ID` with a space, and 100 reads each of Rye and
  Teff. Press `p`, `a`, `s`.

      [Data]
      Sample_ID,index,index2
      Oat,AACCGTCA,CTGAAGTC
      Rye,GATCCATG,TCAGGACA
      [Plate2]
      Lane,Sample ID,index,index2
      1,Teff,CCATTGAC,GGTACATC

- Right: it's refused, naming line 7, as it is with `Sample_ID` there. NOTES.md: "A sheet with a
  pair of tags above it or in a later section is refused". SPEC.md and rule 3 forbid the offer.
- Seen: it starts without Teff, and offers "move both tags up one row". In the saved file Rye and
  Teff both have CCATTGAC+GGTACATC. If it's Teff that has no reads, and not Oat, the screen says
  "Nothing to correct so far." Teff is also passed over if its table comes first, or is headed
  `Lane,Sample_ID,I7_Index,I5_Index`.

**2. The only correction offered can break the right tags of thinly pooled samples, and empty them.**
- Input: Oat and Rye listed with their two tags swapped, and Teff listed rightly. There are 1,000
  reads each of Oat and Rye, and 40 flawless ones of Teff, which is "uncertain" with 19,607
  projected of the 20,000 that it needs. Press `p`, `a`, `s`.
- Right: "2 samples: swap the two tags" is offered, at least as a choice, as it is when Teff has 60
  reads. NOTES.md tries a swap "on just the samples that they'd fill". That gains the same 2,000
  reads and loses none, and no read has Teff's pair swapped. Rule 7 doesn't protect Teff, but no
  owner would want the harmless correction hidden behind the harmful one.
- Seen: just "All 3 samples: swap the two tags", which isn't "unsure". The preview does show Teff's
  loss. The saved sheet has Teff as GGTACATC+CCATTGAC, with no reads, under "They may have failed."
  With `--run-reads 20M`, 56 samples of 1,000 reads whose second tags are reverse-complemented and
  40 right ones of 50 reads, the only offer is for "All 96 samples", and it empties all 40.

**3. A sheet with a line break in any heading is refused, for a reason that's false.**
- Input: a fourth heading on two lines, quoted as a spreadsheet saves it.

      Sample_ID,index,index2,"Conc
      (ng/ul)"
      Oat,AACCGTCA,CTGAAGTC,1

- Right: it's read. It's valid CSV, and README.md allows other columns. The same heading on one line
  works, and so does a line break in a sample's cell.
- Seen: it exits with "no row has the headings Sample_ID, index and index2". A sheet whose lines all
  end in a lone CR gets that message too, though one such line among others gets the true reason.

### For the owner to decide
- **The first offer for swapped columns can leave samples with each other's reads.** Where both
  columns use one set of tags, A+B and B+A may both be samples. The first offer then swaps only the
  empty ones, isn't "unsure", and ends in "Nothing to correct so far". The right one, for the whole
  sheet, is second and "unsure". On one plate of 24, six samples were saved with another's pair.
- **No-signal reads can be offered as a sample's.** A right sheet of 96 had its last sample fail.
  The others had 1,000 reads each, beside 5,000 of GGGGGGGG+AGATCTCG and 110 of GGGGGGGT+AGATCTCG.
  The one offer shifts every sample, gives the first that last pair, and previews "96 on track". It's
  "unsure". A tag of one letter is ruled out as a fault, but a misreading of it isn't.
- **On a shared run, a mistyped sample has no candidates.** With three samples on the sheet among 96
  in the run, 100 reads each, a pair two letters from Rye's listed one is below a tenth of an even
  share. So the screen says "They may have failed", and the editor "No candidates to pick from".
- **Samples that are empty because their reads are ambiguous "may have failed" too.** I saw it with
  two pairs one letter apart, and 100 reads that had a third letter there.
- **Long names hide which trade is which at 80 columns.** For `Arabidopsis_Col0_leaf_rep1` and
  `…rep2`, the two trades' rows are the same, and the preview's title ends at "trade t…". They give
  the reads to opposite samples, and only the preview's tags tell them apart.
- **Ditto marks swallow a sample.** If two rows in a row end in a lone `"`, CSV takes the second row
  for part of a cell. Teff was left off the screen that way, with no warning.
- **Many short stretches of empty samples are costly on a very large sheet.** With two neighbors'
  second tags traded in every four rows, 1,536 samples took 80 MB. 9,216 took 2.9 GB, and a key
  waited 9 s. README.md calls two plates with each other's second tags the worst case for trades.
