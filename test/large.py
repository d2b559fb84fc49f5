#!/usr/bin/env python3
"""Runs a large gzipped run through the built program, and checks its counts against a plain model.

All 1,536 samples have their second tags listed as reverse complements, and a tenth of the reads
are noise.
"""
import collections
import gzip
import random
import time
from pathlib import Path

from monitor import Monitor

SAMPLES, READS = 1536, 2_000_000
random.seed(1)


def random_tag():
    return "".join(random.choices("ACGT", k=10))


def one_letter_off(pair):
    return [
        pair[:at] + letter + pair[at + 1 :]
        for at, right in enumerate(pair)
        for letter in "ACGTN"
        if right not in ("+", letter)
    ]


def sheet_text(pairs):
    rows = [f"Plant-{row},{pair.replace('+', ',')}\n" for row, pair in enumerate(pairs)]
    return "[Data]\nSample_ID,index,index2\n" + "".join(rows)


def expected_line(pairs, reads):
    exact = set(pairs)
    near = collections.Counter(off for pair in pairs for off in one_letter_off(pair))
    counts = {"assigned": 0, "ambiguous": 0, "unknown": 0}
    for read in reads:
        matches = 1 if read in exact else near[read]
        counts["unknown" if matches == 0 else "assigned" if matches == 1 else "ambiguous"] += 1
    return " ".join(f"{n:,} ({n / len(reads):.1%}) {verdict}" for verdict, n in counts.items())


true_pairs = [f"{random_tag()}+{random_tag()}" for _ in range(SAMPLES - 2)]
true_pairs += ["AACCGGTTAC+ACGTTGCAAT", "AACCGGTTCA+ACGTTGCAAT"]  # These two can tie.
complements = str.maketrans("ACGT", "TGCA")
listed = [pair[:11] + pair[11:][::-1].translate(complements) for pair in true_pairs]

# A tag may be its own reverse complement.
mislabeled = sum(wrong != right for wrong, right in zip(listed, true_pairs))

misread = [off for pair in true_pairs for off in one_letter_off(pair)]
reads = random.choices(true_pairs, k=READS * 8 // 10) + random.choices(misread, k=READS // 10)
reads += [f"{random_tag()}+{random_tag()}" for _ in range(READS // 10)]
random.shuffle(reads)

Path("sheet.csv").write_text(sheet_text(listed))
with gzip.open("reads.fastq.gz", "wt", compresslevel=1) as file:
    file.write("".join(f"@read 1:N:0:{read}\nGATTACA\n+\nIIIIIII\n" for read in reads))

before, after = expected_line(listed, reads), expected_line(true_pairs, reads)
start = time.monotonic()
with Monitor("sheet.csv", "reads.fastq.gz", "--run-reads", "1G", "--need", "300k") as monitor:
    monitor.wait_for(before, seconds=120)
    monitor.wait_for(f"{mislabeled} samples: reverse-complement the second tag")
    monitor.press("p")
    monitor.wait_for(after, seconds=120)
    monitor.press("as")
    monitor.wait_for("Saved")
    monitor.quit()

print(f"{time.monotonic() - start:.1f} s")
assert Path("sheet.repaired.csv").read_text() == sheet_text(true_pairs)
