// missing-samples SHEET READS --run-reads N --need N
//
// Follows a sequencing run on the terminal until the user quits.
import cli
import io
import screen_io { ScreenIo }
import settings
import terminal
import extra/term_ui as ui
import ./app { App }
import ./destination { Destination }
import ./feed { Feed }
import ./forecast { Plan }
import ./sheet_file { SheetFile }
import ./view

// The only way to change a file is through `view.save`, so its claims cover all that's written.
claim never uses files except [files.read, Destination.save]
claim never uses Destination.save except [view.save]
claim never uses App.mark_saved except [view.save]

// Sorts a sequencing run's reads among the samples in SHEET, as they arrive in READS.
data Options {
  sheet: cli.File,  // CSV, with the columns Sample_ID, index and index2
  reads: cli.File,  // FASTQ, or a pair such as ACGT+TTAG on each line; it may be gzipped
  run_reads: ReadCount,  // how many reads the whole run should yield, such as 25M
  need: ReadCount,  // how many reads are enough for one sample, such as 200k
  out: cli.File?,  // where to save the repaired sheet, in place of NAME.repaired.csv in this folder
  mismatches: Size = 1,  // how many letters may be wrong, in both tags together
}

Options is cli.Cli {
  sheet as "SHEET", reads as "READS", run_reads as "--run-reads N", need as "--need N"
}

data ReadCount { count: Size }

ReadCount is Shown {
  fn text(self) -> Text { "{@count}" }
}

ReadCount is FromText {
  misfit = "must be a number of reads, such as 5000, 200k or 1.5M"

  fn read(text: Str) -> ReadCount? {
    number = text.trim_end_chars(letters)
    unit = try size_unit(text[number.size..].upper_ascii())
    count = try Size.of(try settings.SizeBase.decimal.parse_size("{number}{unit}"))
    if count > 0 { ReadCount { count } } else { none }
  }
}

const letters = ascii_set_where(c => c is 'a'..='z' | 'A'..='Z')

// To `parse_size`, B is bytes. To a lab it's billions, and Gb is bases and not reads.
table size_unit(unit: Str) -> Str? {
  ""         => ""
  "K"        => "K"
  "M"        => "M"
  "G" or "B" => "G"
  else       => none
}

// How long the program has to finish after a signal such as SIGTERM.
const time_to_stop = 5s

// How often to look for new reads, and how long to work on them before attending to the screen.
const poll_interval = 250ms
const work_time = 40ms

// After a study, the next waits at least this long, and this many times as long as it took.
const study_interval = 500ms
const rest_per_study = 5

type Failure { message: LogLine }

fn load_sheet(path: Path) -> SheetFile {
  SheetFile.parse(io.read_text(path)) catch e {
    fail Failure { message: "can't use the sheet: {e}" }
  }
}

// A bad choice is refused now, and not once there are corrections to lose.
fn choose_destination(options: Options) -> Destination {
  path = options.out?.path() else destination.default_path(options.sheet.text())
  out = Destination.new(path, options.sheet.path(), options.reads.path())
  (is_an_input, found) = (out.is_an_input(), io.stat(out.path)) catch e {
    fail Failure { message: "can't save there: {e}" }
  }

  if found?.kind == :folder or out.path.display().ends_with("/") {
    fail Failure { message: "--out is a folder, so name a file in it" }
  }

  if is_an_input {
    fail Failure { message: "saving would replace the sheet or the reads, so choose another --out" }
  }

  out
}

fn is_busy(state: App, source: Feed) -> Bool { source.status is :reading or state.is_recounting() }

fn work_for_a_while(edit state: App, edit source: Feed) {
  deadline = Clock.monotonic() + work_time
  loop {
    source.step(seen => state.add_read(seen))
    state.recount_some()
    if not is_busy(state, source) or Clock.monotonic() >= deadline { break }
  }

  state.feed_status = source.status
}

fn study_when_due(edit state: App, edit due: MonotonicTime) {
  start = Clock.monotonic()
  if start < due or not state.needs_study() { return }

  state.study()
  end = Clock.monotonic()
  due = end + max(study_interval, (end - start) * rest_per_study)
}

fn monitor(options: Options) -> ui.Ending {
  plan = Plan { run_reads: options.run_reads.count, needed_reads: options.need.count }
  var state = App.new(load_sheet(options.sheet.path()), plan, options.mismatches)
  var source = Feed.open(options.reads.path()) catch e {
    fail Failure { message: "can't follow the reads: {e}" }
  }

  out = choose_destination(options)
  var next_study = Clock.monotonic()

  // `ui.run` would copy the state at every event, and it can hold millions of pairs.
  (ending, received) = terminal.full_screen(time_to_stop, screen => with ScreenIo = screen.io() {
    ui.run_without_undo((edit provider) => with ui.View = edit provider {
      if ui.every("work", if is_busy(state, source) { 1ms } else { poll_interval }) {
        work_for_a_while(edit state, edit source)
        study_when_due(edit state, edit next_study)
      }

      view.show(edit state, out)
    })
  }) catch e {
    fail Failure { message: "can't use the terminal: {e}" }
  }

  // If a signal stopped the program, it exits by that signal once main has returned.
  if received is some(signal) { Signals.exit_with_signal(signal) }
  ending
}

fn main() -> u8 {
  options = cli.read<Options>("missing-samples") catch e { return cli.report(e) }
  ending = monitor(options) catch failure {
    return io.report(1, "missing-samples: {failure.message}")
  }

  match ending {
    :quit => 0
    :interrupted => 130  // as a shell reports Ctrl-C
  }
}
