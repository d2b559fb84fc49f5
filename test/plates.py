#!/usr/bin/env python3
"""Has the built program repair large sheets that have a slip, typos, long tags or many trades."""
import random
import resource
from pathlib import Path

from monitor import Monitor

SAMPLES = 1536
random.seed(1)


def random_tags(count):
    return ["".join(random.choices("ACGT", k=12)) for _ in range(count)]


def sheet_text(pairs):
    rows = [f"Plant-{row},{first},{second}\n" for row, (first, second) in enumerate(pairs)]
    return "Sample_ID,index,index2\n" + "".join(rows)


def repaired(listed, sequenced, offer, keys, preview):
    """Presses `keys` to preview a correction, and returns what's saved once it's applied."""
    Path("sheet.repaired.csv").unlink(missing_ok=True)
    Path("sheet.csv").write_text(sheet_text(listed))
    Path("reads").write_text("".join(f"{first}+{second}\n" for first, second in sequenced) * 20)
    with Monitor("sheet.csv", "reads", "--run-reads", "1G", "--need", "100k") as monitor:
        monitor.wait_for(f"{20 * len(sequenced):,} of")
        monitor.wait_for(offer)
        monitor.press(keys)
        monitor.wait_for(preview)
        monitor.press("as")
        monitor.wait_for("Saved")
        monitor.quit()
    return Path("sheet.repaired.csv").read_text()


def check_a_trade(listed, sequenced, offers):
    """The trades all gain as much, so any may be selected. It has to fill two rows, and no more."""
    saved = repaired(listed, sequenced, f"{offers} suggested corrections", "p", "Samples would be")
    pairs = [tuple(line.split(",")[1:]) for line in saved.splitlines()[1:]]
    a, b = [row for row, pair in enumerate(listed) if pairs[row] != pair]
    crossed = {(listed[a][0], listed[b][1]), (listed[b][0], listed[a][1])}
    assert {pairs[a], pairs[b]} == crossed <= set(sequenced)


firsts, seconds = random_tags(SAMPLES), random_tags(SAMPLES)
right = list(zip(firsts, seconds))

slipped = right[:100] + right[101:] + [tuple(random_tags(2))]
chosen = "(samples 101 to 1536) │ │ 30,720 (100.0%) assigned"
assert repaired(slipped, right, "move both tags down", "p" + "]" * 100, chosen) == sheet_text(right)

# Every first tag has two wrong letters, so there are as many candidates as samples. The first
# sample is given the nearest of them, or else a pair that's typed.
next_letter = str.maketrans("ACGT", "CGTA")
mistyped = [(first[:2].translate(next_letter) + first[2:], second) for first, second in right]
picking, typing = "e\x1b[B\r", "e\x15" + "+".join(right[-1]).lower() + "\r"
for keys, given in [(picking, right[0]), (typing, right[-1])]:
    saved = repaired(mistyped, right, "include 1,536 candidates", keys, "20 (0.1%) assigned")
    assert saved == sheet_text([given] + mistyped[1:])

# The run read only 10 letters of each first tag, and 8 of each second.
short = [(first[:10], second[:8]) for first, second in right]
assert repaired(right, short, "Press c to cut", "c", "30,720 (100.0%) assigned") == sheet_text(short)

# The second tags are listed backward as well.
backward = [(first, second[::-1]) for first, second in right]
offer = "All 1536 samples: reverse the second tag, then cut"
assert repaired(backward, short, offer, "p", "30,720 (100.0%) assigned") == sheet_text(short)

# With one column upside down, each sample has traded a tag with the one opposite it.
check_a_trade(list(zip(firsts, reversed(seconds))), right, offers=2 * 50)


def plate(first_set, second_set):
    return [(a, b) for a in firsts[first_set::2][:24] for b in seconds[second_set::2][:16]]


# Two plates of 384 wells have each other's second tags, so any sample of one can trade with any of
# the other. Two shifts also fit the rows at which the plates meet.
check_a_trade(plate(0, 0) + plate(1, 1), plate(0, 1) + plate(1, 0), offers=2 * 50 + 2)

# Listing all of those trades took 3.9 GB.
assert resource.getrusage(resource.RUSAGE_CHILDREN).ru_maxrss < 100_000
