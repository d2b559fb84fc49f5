// These tests run the real main on a fake terminal. Time is simulated, so waiting takes no time.
import sockets { FakeSignals }
import system { FakeDisk, FakeEnv, FakeLog, FakeStdin, FakeStdout }
import tasks
import unix { FakeTerminal }
import extra/tui
import ./helpers { csv_of, w1, w1_swapped, w2 }

const sheet_text = "Sample_ID,index,index2\nOat,AACC,CTGA\nRye,GATC,TCAG\n"

fn disk_with_run() -> FakeDisk {
  var disk = FakeDisk.new()
  disk.write_file("sheet.csv", sheet_text)
  disk.write_file("reads", "AACC+CTGA\n".repeat(100))
  disk
}

with Env = FakeEnv {
  vars: Map(),
  arguments: ["sheet.csv", "reads", "--run-reads", "1.5k", "--need", "300"],
},
  Fs, Disk, FileInfo, FileControl = disk_with_run(),
  Log = FakeLog.new(),
  Signals = FakeSignals.new(),
  Stdin = FakeStdin { input: [], stays_open: true },
  Stdout, Console = FakeStdout.new(),
  Terminal = FakeTerminal.new()

// What the terminal shows now.
fn screen_text() -> Text {
  var pane = tui.Pane.new(80, 24, 0)
  _ = pane.push(Stdout.out)
  pane.frame(0).text()
}

fn logged(text: Str) -> Bool { Log.lines.any(line => line.contains(text)) }

test "reads are counted as they arrive, and q puts the terminal back" {
  run_as_written()  // If the q were lost, the program would rightly keep running.
  Stdin.after(3s, "q")
  (code, _) = tasks.all(
    () => main(),
    () => {
      _ = tasks.sleep(1s)
      expect screen_text().contains("100 of 1,500 reads")
      io.open_to_write("reads").add("GATC+TCAG\n".repeat(50))
      _ = tasks.sleep(1s)
      expect screen_text().contains("150 (100.0%) assigned")
    },
  )
  expect code == 0 and Terminal.mode is :normal
}

test "the options decide how reads are sorted, and what's enough" {
  run_as_written()
  (mismatches, assigned) = each(("", 110), ("0", 100), ("2", 111))
  if not mismatches.is_empty() { Env.arguments += ["--mismatches", mismatches] }
  io.open_to_write("reads").add("AACC+CTGT\n".repeat(10) + "AACG+CTGT\n")
  Stdin.after(2s, "q")
  _ = tasks.all(
    () => main(),
    () => {
      _ = tasks.sleep(1s)
      expect screen_text().lines()[1].starts_with("{assigned} (")
      expect screen_text().contains("Samples need 300 reads")
    },
  )
}

test "a correction is previewed, applied and saved beside an untouched sheet" {
  run_as_written()
  io.open_to_write("reads").add("TCAG+GATC\n".repeat(100))
  for second, key in ["p", "a", "s", "q"] { Stdin.after(1s * (second + 1), key) }
  expect main() == 0
  expect io.read_text("sheet.repaired.csv") == sheet_text.replace("GATC,TCAG", "TCAG,GATC")
  expect io.read_text("sheet.csv") == sheet_text
}

const planned_run: List<Text> = ["sheet.csv", "reads", "--run-reads", "1M", "--need", "20k"]

test "a save in a missing folder fails, and goes through once the folder has been made" {
  run_as_written()
  io.save("sheet.csv", csv_of([("Oat", w1_swapped), ("Rye", w2)]))
  io.save("reads", "{w1}\n{w2}\n".repeat(100))
  Env.arguments = planned_run + ["--out", "new/o.csv"]
  for (time, key) in [(1s, "p"), (2s, "a"), (3s, "s"), (5s, "s"), (7s, "q")] {
    Stdin.after(time, key)
  }

  _ = tasks.all(
    () => main(),
    () => {
      _ = tasks.sleep(4s)
      expect screen_text().contains("Not saved")
      io.make_folders("new")
      _ = tasks.sleep(2s)
      expect screen_text().contains("Saved new/o.csv")
    },
  )
  expect io.read_text("new/o.csv") == csv_of([("Oat", w1), ("Rye", w2)])
}

test "a renamed file of reads is followed, until another file takes its old name" {
  run_as_written()
  io.save("sheet.csv", csv_of([("Oat", w1), ("Rye", w2)]))
  io.save("reads", "{w1}\n".repeat(100))
  Env.arguments = planned_run
  Stdin.after(4s, "q")
  _ = tasks.all(
    () => main(),
    () => {
      _ = tasks.sleep(1s)
      io.rename("reads", "moved")
      io.open_to_write("moved").add("{w2}\n".repeat(50))
      _ = tasks.sleep(1s)
      expect screen_text().starts_with("150 of 1,000,000 reads")

      io.save("reads", "{w2}\n".repeat(500))
      _ = tasks.sleep(1s)
      expect screen_text().contains("Can't read on: the file was replaced or cut short")
      expect screen_text().starts_with("150 of 1,000,000 reads")
    },
  )
}

test "it won't start if saving would replace an input" {
  run_as_written()
  Env.arguments += ["--out", each("sheet.csv", "./reads")]
  expect main() == 1 and logged("choose another --out")
}

test "it won't start if --out is a folder" {
  run_as_written()
  io.make_folders("results")
  Env.arguments += ["--out", each("results", "results/", ".", "not_yet/")]
  Stdin.after(1s, "q")
  expect main() == 1 and logged("--out is a folder")
}

test "Ctrl-C isn't a success" {
  run_as_written()
  Stdin.after(1s, "\x03")
  expect main() == 130
}

test "the terminal is put back after SIGTERM" {
  run_as_written()  // If the signal were lost, the program would rightly keep running.
  Signals.after(1s, :term)
  _ = main()
  expect Terminal.mode is :normal and Signals.exit_signal == :term
}

test "it says so if there's no terminal" {
  Terminal.attached = false
  expect main() == 1 and logged("can't use the terminal")
}

test "it says what's wrong with the sheet" {
  run_as_written()
  io.save("sheet.csv", sheet_text + "Rice,AACC,CTGA\n")
  expect main() == 1 and logged("can't use the sheet: lines 2 and 4 give two samples")
}

test "it says so if the reads are missing" {
  run_as_written()
  io.remove("reads")
  expect main() == 1 and logged("can't follow the reads")
}

test "a number of reads may have a unit, and must be positive" {
  expect ReadCount.read(each("1500000", "1500k", "1.5M", "1.5m"))?.count == 1_500_000
  expect ReadCount.read(each("0", "-5", "0.5", "many", "99999999G")) is none
}

test "10B is ten billion reads, as on a flow cell's label" {
  expect ReadCount.read("10B")?.count == 10_000_000_000
}

// Gb, for one, is how a run's yield is given in bases.
test "a unit of one or two letters is refused, unless it's a thousand, a million or a billion" {
  letters = "abcdefghijklmnopqrstuvwxyz"
  (first, second) = (each(0..letters.size), each("", "b", "i", "p"))
  unit = letters[first..first + 1] + second
  expected: Int? = match unit {
    "k" => 2500
    "m" => 2_500_000
    "g" | "b" => 2_500_000_000
    else => none
  }

  expect ReadCount.read("2.5" + each(unit, unit.upper_ascii()))?.count == expected
}
