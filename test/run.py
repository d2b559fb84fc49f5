#!/usr/bin/env python3
"""Has the built program follow a file that grows, and repair its sheet."""
import tempfile
from pathlib import Path

from monitor import Monitor

Path("sheet.csv").write_text("Sample_ID,index,index2\nOat,AACC,CTGA\nRye,GATC,TCAG\n")

# Labs often link to their reads, and the program's limits have to let it follow such a link.
elsewhere = tempfile.TemporaryDirectory()
Path("reads").symlink_to(Path(elsewhere.name, "reads"))
Path("reads").write_text("AACC+CTGA\n" * 100)

with Monitor("sheet.csv", "reads", "--run-reads", "1k", "--need", "300") as monitor:
    monitor.wait_for("100 of 1,000 reads")
    with open("reads", "a") as reads:
        reads.write("TCAG+GATC\n" * 100)
    monitor.wait_for("100 (50.0%) unknown")
    monitor.wait_for("Rye: swap the two tags")
    monitor.press("p")
    monitor.wait_for("200 (100.0%) assigned")
    monitor.press("as")
    monitor.wait_for("Saved")
    repaired = Path("sheet.repaired.csv").read_text()
    assert repaired == "Sample_ID,index,index2\nOat,AACC,CTGA\nRye,TCAG,GATC\n", repaired

    # The limits have to let it read what it saved, or it would ask before each later save.
    monitor.press("u")
    monitor.wait_for("100 (50.0%) unknown")
    monitor.press("a")
    monitor.wait_for("0 corrections applied")
    monitor.press("s")
    monitor.wait_for("Saved")
    assert Path("sheet.repaired.csv").read_text() == Path("sheet.csv").read_text()
    monitor.quit()
