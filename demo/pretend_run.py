"""A pretend sequencer, for trying the monitor.

It writes sheet.csv in the folder that it's given, and then adds 600,000 reads to reads.fastq there,
over a minute. The sheet has three labeling mistakes, and one sample has really failed.
"""
import random
import sys
import time
from pathlib import Path

PLANTS = "Barley Oat Rye Teff Millet Sorghum Spelt Quinoa".split()
NAMES = [f"{plant}-{number}" for plant in PLANTS for number in (1, 2, 3)]
random.seed(7)


def random_tag():
    return "".join(random.choices("ACGT", k=8))


def misread(tag):
    return "".join(random.choice("ACGTN") if random.random() < 0.008 else each for each in tag)


true_pairs = [[random_tag(), random_tag()] for _ in NAMES]
shares = [random.uniform(0.7, 1.5) for _ in NAMES]
shares[7], shares[13], shares[22] = 0.3, 0.56, 0

# Two samples are so alike that one wrong letter can put a read halfway between them.
true_pairs[10] = [true_pairs[9][0][:7] + "A", true_pairs[9][1][:7] + "A"]
true_pairs[9] = [true_pairs[9][0][:7] + "C", true_pairs[9][1][:7] + "C"]

listed = [list(pair) for pair in true_pairs]
listed[1].reverse()
for row in (3, 4, 5):
    listed[row][1] = listed[row][1][::-1].translate(str.maketrans("ACGT", "TGCA"))
for row in range(15, 20):
    listed[row][1] = true_pairs[row + 1][1] if row < 19 else random_tag()

folder = Path(sys.argv[1])
folder.mkdir(parents=True, exist_ok=True)
rows = [f"{name},{first},{second}\n" for name, (first, second) in zip(NAMES, listed)]
(folder / "sheet.csv").write_text("Sample_ID,index,index2\n" + "".join(rows))

# A real run also has control reads, which carry no tags.
sources, weights = true_pairs + [["GGGGGGGG", "AGATCTCG"]], shares + [0.4]
with open(folder / "reads.fastq", "w") as reads:
    for batch in range(600):
        for number, (first, second) in enumerate(random.choices(sources, weights, k=1000)):
            title = f"@DEMO:{batch}:{number} 1:N:0:{misread(first)}+{misread(second)}"
            reads.write(f"{title}\nGATTACA\n+\nIIIIIII\n")
        reads.flush()
        time.sleep(0.1)
