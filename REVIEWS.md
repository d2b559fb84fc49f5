# Reviews

## 2027-01-09, at 94157e0
I drove the built program on a pseudo-terminal, at 80 by 24 and at tiny sizes. I tried 25 layouts of
the sheet, a dozen kinds of title, gzip that grows or is damaged, odd options and file names, links
and a pipe as `--out`, keys during a question, and five mistakes on sheets of about 1,500 and of
9,216 samples. In 100 sessions of random keys and arriving reads, the counts on the screen always
matched a plain model of the saved sheet. Nothing panicked, and no input was harmed.

Unless it says otherwise, a case uses `--run-reads 1M --need 20k` and these pairs: Oat
AACCGTCA+CTGAAGTC, Rye GATCCATG+TCAGGACA, Teff CCATTGAC+GGTACATC and Corn TGGACTAG+ACCTTCGA.

### Bugs, worst first
**1. Tags that follow a tab in a title aren't found, so a healthy run is said to have failed.**
- Input: a sheet of Oat, Rye and Teff, and 100 FASTQ reads of each, with titles like
  `@r1<TAB>BC:Z:AACCGTCA+CTGAAGTC`. SAM's fields are usually copied into FASTQ with tabs.
- Right: 300 assigned. NOTES.md takes "the first pair that ends a word after the read's name, as in
  `BC:Z:ACGT+TTAG`". The same file with a space works, and so does a tab before `1:N:0:…`.
- Seen: 300 unknown, 3 empty, and "No labeling mistake fits the empty samples. They may have
  failed."

**2. A second plate beside the first is passed over, and a saved sheet can then repeat a pair.**
- Input: this sheet, with 100 reads each of Rye, Teff and Corn, in that order. Press `p`, `a`, `s`.

      Sample_ID,index,index2,,Sample_ID,index,index2
      Oat,AACCGTCA,CTGAAGTC,,Teff,CCATTGAC,GGTACATC
      Rye,GATCCATG,TCAGGACA,,Corn,TGGACTAG,ACCTTCGA

- Right: the sheet is refused, as it is when the second table is above or below the first. README.md
  takes just one table and says that no sample is passed over, and SPEC.md and rule 3 forbid a
  correction that gives two samples the same pair.
- Seen: it starts with Oat and Rye alone, and offers "move both tags up one row". In the saved file
  Rye and Teff both have CCATTGAC+GGTACATC. If it's Teff that has no reads, and not Oat, the screen
  says "2 on track" and "Nothing to correct so far."

**3. On a large sheet, one press of `]` can freeze the program for minutes.**
- Input: 9,216 samples with random 10-letter tags, and `--run-reads 100M --need 5k`. Only the first
  384 are in the run, with 100 reads each. Samples 382 to 384 are listed with the second tag of the
  sample above, and 381 with an unrelated one. Preview "4 samples: move the second tags up one row",
  and press `]` three times.
- Right: the third press changes nothing, since no later row passes, and takes a moment, as the
  first two do (under 0.5 s).
- Seen: it takes about 230 s. Meanwhile nothing is drawn, and Ctrl-C waits its turn. With 4,608
  samples it takes about 22 s. If the samples after 384 are in the run, but listed with their second
  tags reverse-complemented, it takes 95 s with 4,608 samples and 2 s with 1,536.

**4. Gzip that's damaged between two members can be shown as merely unfinished.**
- Input: a gzip member with 100 of Oat's pair, 4,096 zero bytes, and the same member again. Or three
  members, with the first two bytes of the second overwritten.
- Right: "stopped", and "the gzip data is damaged", as NOTES.md says.
- Seen: 100 reads and "file ends mid-read", as if the rest were still to come. The damage is only
  reported if the file grows again, which a finished run's doesn't.

### For the owner to decide
I saw each of these. Most follow from a rule or a limit that's written down, but could hurt a user.
- **`q` in a preview by hand quits at once,** and every pair that was typed is lost. It only asks
  about corrections that were applied, and `q` is next to `a`. One Esc drops them all too.
- **Mending a whole column can leave some rows wrong, without a word.** A tag that's nearly its own
  reverse complement gets its reads anyway, so rule 7 keeps it. With 96 random 8-letter pairs, every
  second tag reverse-complemented and `--mismatches 2`, the saved sheet kept two wrong tags, under
  "Nothing to correct so far". With 7-letter tags it happens by default: ACGTCGT for ACGACGT.
- **"Saved" stays after the saved file is deleted.** `s` then does nothing, and `q` doesn't ask.
- **Edits to the lab's sheet during a session are left out of the repaired one,** with no warning.
- **"Enough" can be wrong.** 100 molecules in an interleaved file meet `--need 200`, and reads that
  all failed the filter (`1:Y:`) meet it too.
- **Other titles also end in "They may have failed":** a run that only read the first tag
  (`1:N:0:AACCGTCA`), and `1:N:0:3 BC:Z:…`. For the former, `c` says that no letters of the *first*
  tags have been read. Only the table of unassigned tags says that no tags were found. And in
  `RX:Z:… BC:Z:…`, the molecule's barcodes are taken for the tags.
- **One read or one sample can block a cut for the whole sheet.** One full-length read among 60,000
  short ones does, and so does one sample whose tag is just a letter too long. The screen then
  points to `e` for each sample. The second case belongs with the open question in NOTES.md.
- **A column that's both reverse-complemented and read short gets misleading offers.** With 96
  samples, the screen pointed to `c`, which left 95 empty. It then offered corrections that fit by
  chance, and one of them, "P20: complement the second tag", wasn't marked "unsure".
- **A shift saved a lost 10-letter pair as its first 8 letters,** on a sheet of several lengths.
- **The selection keeps its position, and not its sample,** when arriving reads reorder the table.
  With Teff selected, 100 reads of Rye moved it to Corn, and `e` then opened Corn.
- **Long names can't be told apart at 80 columns.** With 10-letter tags and `--run-reads 10B`, three
  samples were all listed as `Arabidopsis_Col0_leaf…`, and the table doesn't number them.
- **A file that's rewritten in place keeps its old counts** if its last 1 KB is the same. Oat stayed
  "on track" after all of its reads had been overwritten with Teff's.
