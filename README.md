# Samples Missing From the Run

This is a full-screen terminal monitor for a DNA sequencing run. A lab mixes many samples in one
run, marks each with a *pair* of short DNA *tags*, and lists those pairs on a sample *sheet*. If the
sheet has a mistake, a sample seems to get no reads.

The monitor follows the file of reads as it grows, sorts them among the samples, and projects which
samples will get enough. When a sample is empty, it looks among the unassigned reads for a mistake
that would explain it. You can preview a correction, apply it and save a repaired sheet. Your own
sheet and reads are never changed.

## Try it
These commands build the monitor, start a pretend sequencer that runs for a minute, and watch it:

    stet build
    python3 demo/pretend_run.py tmp/demo &
    sleep 1
    tmp/main tmp/demo/sheet.csv tmp/demo/reads.fastq --run-reads 600k --need 15k --out tmp/demo/repaired.csv

1. Ten samples are empty, and some corrections are suggested below the table.
2. Press `p` to preview the first correction, and `a` to apply it. Do that three times in all, and
   the only empty sample left is the one that really failed.
3. Press `s` to save, and the screen says "Saved tmp/demo/repaired.csv". If that file is left from
   an earlier try, it asks first, and `y` replaces it.
4. Press `q` to quit. This then shows the nine rows that were repaired:

       diff tmp/demo/sheet.csv tmp/demo/repaired.csv

## Watching your own run

    tmp/main SHEET READS --run-reads N --need N [--mismatches N] [--out FILE]

- `SHEET` is a CSV file with the columns `Sample_ID`, `index` and `index2` (or `sample`, `i7` and
  `i5`). It may have other columns, and Illumina's other sections, but just one table of samples.
  Each heading has to be on one line.
- `READS` is a FASTQ file whose titles end like `1:N:0:ACGTACGT+TTAGGCAT`, or else a file with one
  such pair to a line. It may be gzipped, and may still be growing.
- `--run-reads` is how many reads the whole run should yield, and `--need` is how many are enough
  for one sample. Either may end in k, M, or G or B for billions.
- `--mismatches` is how many letters of a read's two tags may be wrong in all. The default is 1.
- `--out` is where to save. For plate7.csv, the default is plate7.repaired.csv in the working
  folder.

A read is *assigned* to the sample whose pair is closest to its own. It's *unknown* if every sample
is more than `--mismatches` letters away, and otherwise *ambiguous* if two are equally close.

The table shows each sample as "enough", "on track", "uncertain", "short" or "empty". An *even
share* is the reads so far, divided by the number of samples. A sample *has reads* if it's "enough"
or "on track", or has a tenth of an even share. Fewer reads than that may have come by chance, so
corrections are sought for all the other samples. If `--need` is so low that a sample is "enough" or
"on track" with less than that tenth, the screen names it as not checked for mistakes.

| Key | What it does |
|-|-|
| `t` | Switches between the samples and the commonest unassigned tags |
| `o` | Lists the samples worst first, or in the sheet's order |
| arrows, Tab | Move within a list, and between the table and the corrections |
| `p` or Enter | Previews the selected correction. Then `a` applies it, and Esc goes back |
| `[`, `]` | In the preview of a shift, move the row at which the slip began up or down the sheet |
| `e` | Edits the selected sample's pair, in the table of samples or in a preview by hand |
| `c` | Previews cutting every tag to the letters that were read, in either table |
| `u` | Previews undoing the last correction |
| `s` | Saves the repaired sheet |
| `q` | Quits |

## Suggested corrections
The monitor looks for three kinds of mistake.

- A *rewrite* is any mix of swapping a sample's two tags, reversing them and complementing them.
  Each is tried on the whole sheet, and on just the empty samples that it would fill.
- A *shift* moves one column of tags, or both, up or down by one row.
- A *trade* exchanges one tag between two samples. Trades are listed for just the 50 pairs of
  samples that gain most reads, and the screen says when more fit.

A correction is marked "unsure" when the tags alone can't prove it, so check it against the lab's
plate map. Shifts, trades and changes by hand are always "unsure". A rewrite is "unsure" in two
cases.

- It would drop the pair of a sample with three reads or more, and not fill that sample, which may
  be listed rightly and just thinly pooled. The same rewrite of just the samples that it would fill
  is then listed before it, if that passes the same checks.
- It would hand one sample's reads to another. The same rewrite of fewer samples is then "unsure"
  too, and is listed after it, unless the first case also applies.

## Giving a sample its tags by hand
When the plate map has the answer, select the sample and press `e`. Type its pair as `FIRST+SECOND`,
or press Down and Up to pick one of the five nearest *candidates*, which are common unknown pairs
that don't look like sequencing faults. Left, Right and Backspace edit, Ctrl-U clears the field,
Enter previews and Esc goes back. If another sample has exactly that pair, the two exchange pairs.

In the preview, `e` edits another sample, and the changes add up. `a` applies them as one
correction, and Esc drops them all.

The pair of a sample that has reads has to stay on the sheet, so `a` does nothing until you've given
that pair to some sample. Mending a one-letter typo therefore takes `--mismatches 0`, since by
default the sample gets its reads despite the typo.

## When the run read fewer letters than the sheet has
A run that read 8 letters of each 10-letter tag leaves every sample empty, and the screen points to
`c`. That previews the sheet with each tag cut to the most letters that any read so far has had in
its column. It's applied, saved and undone like any other correction. If the tags can't be cut, the
screen says why.

If the sheet's tags are also listed backward or swapped, `c` would keep the wrong letters. The
monitor then suggests the rewrite and the cut as one correction, such as "reverse-complement the
second tag, then cut". One undo gives back every letter.

Two samples that only differ in unread letters can't be told apart, so one of them has to be given
another pair by hand first. The pair of a sample that has reads is never cut. So cutting just one
letter takes `--mismatches 0`, since by default the samples get their reads despite that letter.

## What's proved
`stet prove` proves these rules for every input. They're about the samples and the reads that the
program found in your files. Finding those is only tested, and so are the keys and the screen. A
read whose tags weren't found counts as one with no letters.

- **Counting.** Each read is counted once, as assigned, ambiguous or unknown. Whatever has been
  previewed, applied or undone, the counts are what the sheet in force gives for all the reads so
  far. A finished preview's counts are what its own sheet gives.
- **Sorting.** A read goes to a sample just when that sample is within the allowed mismatches and
  closer than every other. So one that's equally close to two goes to neither, and one with no wrong
  letter always reaches its sample. Counting a tag's wrong letters is proved. Telling which letter
  is which, and adding the two tags' counts, are only tested.
- **Sheets.** No sheet that's in force, previewed or offered gives two samples the same pair of
  tags. A tag counts as the same as a longer one that starts with it. (Each proposed sheet is
  checked, and dropped if it fails.) No sample is ever added, dropped or renamed.
- **Corrections.** A correction is only suggested or applied if the pair of each sample that has
  reads stays on the sheet, and stays its own unless the correction is "unsure". That goes for cuts
  and changes by hand too. (It's checked each time.) Nothing else stops a finished preview from
  being applied, and undoing is never refused. It's the pair that's kept, and not the count: a
  sample can lose any read that has a wrong letter, even all that it has, so look at the preview.
- **Thinly pooled samples.** A suggestion that drops the pair of a sample with three reads or more
  is marked "unsure", or else gives that sample reads that are unassigned now. That those are enough
  to fill it is only tested, and so is the warning in a preview that's left open.
- **Shifts and trades.** A shift changes no row outside its range, and a trade changes none but its
  two. Choosing a range only moves the end where the slip began, in the direction that you asked.
- **Changes by hand.** The sample that's being edited gets exactly the pair that you entered. Any
  sample that had that pair gets the old one in exchange, and no other changes. An entry is refused
  just if it isn't two tags of A, C, G and T, if a tag is longer than the lab's longest, or if it
  counts as the same as another sample's pair without being exactly that pair.
- **Cutting.** Each tag keeps its first letters, up to the most that any read so far has had in its
  column. So no letter that has been read is cut off. A cut is refused, and changes nothing, if a
  column has had no letters, no tag would change, two samples would have the same pair, or it would
  shorten a tag of a sample that has reads. That it goes ahead in every other case is only tested.
- **A rewrite with a cut.** Each tag is rewritten, and then keeps its first letters up to its
  column's read length. So it loses no letter that had been read when it was suggested. What each
  rewrite does to the letters, and when it's suggested, are only tested.
- **Previewing and undoing.** A preview leaves the sheet in force and its counts alone. Arriving
  reads never change a preview's tags, or the editor. Applying a preview puts just its sheet and its
  counts in force, and nothing else changes the sheet. Undoing gives back, letter for letter, the
  sheet from before the last correction, and in the end the lab's own.
- **Outlooks.** Until the run has its planned reads, a projection is the sample's share so far of
  that plan, rounded down. A sample is "enough" just when it has the reads that it needs. It's only
  "on track" if its projection is enough, and only "short" or "empty" if that isn't. Of those two,
  it's "empty" just when it has no reads or less than a tenth of an even share.

## What's checked at each save
- The text reads back as the sheet in force. It differs from the lab's file, as that was at the
  start, only in the letters of its samples' tags. If not, that's a bug, and the program panics
  without saving.
- A file that would be replaced isn't the sheet or the reads, by any name.

It's proved that the program writes no file without the first check, replaces none without the
second, and only takes a sheet for saved once it has been written. That the first check catches a
wrong text is only tested.

## What's only tested
`stet test --scripts` tries these on examples and on generated inputs, but nothing proves them.

- **The files.** Tests cover reading the options and the sheet, and noticing a second table in it.
  They check that each read's tags are found once, as the file grows or the disk fails, and that a
  replaced file is noticed. They also check that a save goes through, and when it asks first.
- **The suggestions.** Tests cover which corrections are found, if any, their order, and that each
  changes the tags as its title says. That includes which 50 pairs of samples have their trades
  listed, and that a rewrite of some samples is "unsure" when that of the whole sheet would hand
  over reads. Even a correction that isn't "unsure" can fit the reads by chance, and only the plate
  map can confirm it.
- **Your own changes.** Tests check that `[` and `]` stop at the nearest row that passes the checks,
  that the editor opens on the selected sample, and that a preview finishes. They cover which pairs
  are candidates, which of those the editor lists, and which reason is given for refusing a cut.
- **The screen.** Tests cover what each key does and all that the screen shows. That includes where
  "uncertain" begins, which samples are named as not checked, and when the screen points to `c`.

## Limits
Three of these are known bugs, and are marked so.

### The sheet
- **Bug:** a sheet with a line break inside a heading is refused, though it's valid CSV. The message
  wrongly says that no row has the headings, as it does if every line ends in a lone CR.
- A second table above or below the first is noticed by its tags, and the sheet is refused. But a
  sample's other columns may hold tags, so a table alongside is only noticed by its headings:
  `index` or `i7`, and `index2` or `i5`. Under any others, its samples are passed over.
- If two rows end in a lone `"`, as a ditto mark, CSV takes the second for part of a cell. Its
  sample is left out, with no warning.
- A sheet that reuses pairs must be split by lane.
- Rows with one name aren't added up, so a sample can be "short" in both of its rows and have
  enough.

### The reads
- **Bug:** gzip that's damaged between two members can be shown as "file ends mid-read", as if the
  rest were still to come. The damage is only reported if the file grows again.
- Every FASTQ record is a read, even one that failed the sequencer's filter (`1:Y:`) or is the
  second of a pair (`2:N:`). So an interleaved file counts each molecule twice, and "enough" can
  mislead.
- No tags are found in a title that has only one, as in `1:N:0:AACCGTCA`, or in one like
  `1:N:0:3 BC:Z:…`. For the former, `c` wrongly blames the first tags. In `RX:Z:… BC:Z:…`, the
  molecule's own barcodes are taken for the tags.
- A last pair with no line break isn't counted, since more letters may follow.
- A file that's written again in place keeps its old counts if the last 1 KB that was read is the
  same.

### Mistakes that are missed
- "They may have failed" is also shown when the reads' tags weren't found, which `t` reveals, and
  when the empty samples' reads are ambiguous.
- Two samples that traded both tags can't be noticed, since the run looks healthy.
- Where a rewrite turns one sample's pair into another's, as swapping does for A+B and B+A, the tags
  can't show whether those two are listed rightly or have each other's reads. Nothing warns of it
  unless some sample is empty and the rewrite of the whole sheet is offered.
- A tag that's nearly its own reverse complement gets its reads though it's listed backward, so it
  stays wrong when the rest of its column is mended. By default, ACGTCGT is kept for ACGACGT.
- A slip may get no offer where samples share tags and only part of one column has slipped, or where
  a spare pair was inserted partway down. It has to be put right by hand.
- If most of a run belongs to other labs, a mistyped sample's pair can be too rare to be a
  candidate.
- A candidate isn't trimmed to the sample's own lengths. So on a sheet of several lengths it can
  have letters past a short tag, which have to be deleted in the field. If those letters vary, its
  reads are spread over several pairs, and each may be too rare to be a candidate.

### Corrections that can mislead
- A tag of one repeated letter is known to mean no signal, but a misreading of it, such as GGGGGGGT,
  isn't. So if the first or last sample has failed, an "unsure" shift may give a sample those reads.
- A tag that a shift lost takes the length of the one listed in its row. So on a sheet of several
  lengths, a 10-letter tag can be saved as its first 8.
- A rewrite with a cut is only tried on the whole sheet. So where just some rows are listed backward
  and the run read short, no offer mends them all. If most rows are backward, the offer turns the
  others too, and needn't be "unsure". If few are, `c` keeps the wrong end of their tags. Either way
  the rows that are left empty have to be given by hand.
- One full-length read can block a cut of the whole sheet. So can one sample that has reads because
  its tag is just a letter too long. The screen then points to `e` and not to `c`.

### The screen and saving
- When arriving reads reorder the table, the selection keeps its position and not its sample. So
  check the name after pressing `e`.
- At 80 columns, long names can be truncated until they look alike. They can also hide which column
  a trade is of, and then only the preview's tags tell the two trades apart.
- `q` only asks about corrections that were applied. In a preview by hand it drops what was typed,
  without a warning, as Esc does.
- The sheet is read once, at the start. Later edits to it are left out of the repaired one, with no
  warning.
- "Saved" stays on the screen if the saved file is deleted. `s` then does nothing, and `q` doesn't
  ask.

### Very large runs and sheets
- **Bug:** on a huge sheet, one press of `]` can freeze the program, Ctrl-C included, if no later
  row passes the checks. That took about 25 seconds with 4,608 samples, and 4 minutes with 9,216.
- Memory grows with the number of different pairs. 100 million reads of 384 samples, a tenth of them
  random noise, took 34 s to read, 16 s to preview and 640 MB.
- Many short stretches of empty samples are costly to study. With a trade in every four rows, 1,536
  samples took 80 MB. 9,216 took 2.9 GB, and a key waited 9 s. Two plates of 384 that have each
  other's second tags fit far more trades, but take only 0.1 s and 6 MB.
