// A Session runs the view with no terminal.
import ./forecast { Plan }
import ./helpers { pair }
import ./sheet_file { SheetFile }

const sheet_text = """
  Sample_ID,index,index2
  Oat,AACCGT,CTGATC
  Rye,GATCCA,TCAGGA
  Rice,TTGACG,AGCTAC
  Teff,TTGACC,AGCTAG
  """

type Screen { app: App, session: ui.Session = ui.Session.new((80, 24)) }

fn screen_with(reads: [(Str, Size)]) -> Screen {
  plan = Plan { run_reads: 100_000, needed_reads: 10_000 }
  var screen = Screen { app: App.new(SheetFile.parse(sheet_text), plan, 1) }
  for (text, count) in reads {
    for _ in 0..count { screen.app.add_read(pair(text)) }
  }

  screen.app.study()
  screen
}

// Returns the lines on the screen after these keys, without borders and with single spaces.
fn Screen.after(edit self, keys: Str) -> List<Text> {
  @session.send_keys(keys)
  frame = @session.render((edit provider) => with ui.View = edit provider { show(edit @app) })
  frame.text().lines().map(line => line.replace("│", " ").words().list().join(" "))
}

fn mentions(lines: [Text], text: Str) -> Bool { lines.any(line => line.contains(text)) }

// Rye's second tag is listed reversed and complemented, and Rice's and Teff's are alike.
const troubled_run: [(Str, Size); 5] = [
  ("AACCGTAT+CTGATCGG", 400),
  ("GATCCA+TCCTGA", 300),
  ("TTGACG+AGCTAC", 50),
  ("TTGACC+AGCTAG", 240),
  ("TTGACG+AGCTAG", 10),
]

test "the screen shows the counts, and the worst samples first" {
  var screen = screen_with(troubled_run)
  lines = screen.after("")
  expect lines[0].starts_with("1,000 of 100,000 reads")
  expect lines[1] == "690 (69.0%) assigned 10 (1.0%) ambiguous 300 (30.0%) unknown"
  expect lines[2].contains("Samples need 10,000 reads: 1 empty, 1 short, 2 on track")
  expect lines[4..8] == [
    "Rye GATCCA+TCAGGA 0 0 empty",
    "Rice TTGACG+AGCTAC 50 5,000 short",
    "Oat AACCGT+CTGATC 400 40,000 on track",
    "Teff TTGACC+AGCTAG 240 24,000 on track",
  ]
}

test "o lists the samples in the sheet's order" {
  var screen = screen_with(troubled_run)
  expect screen.after("o")[4].starts_with("Oat")
  expect screen.after("o")[4].starts_with("Rye")
}

test "before any reads, every sample is uncertain" {
  var screen = screen_with([])
  expect mentions(screen.after(""), "4 uncertain")
}

test "the screen says why reading has stopped" {
  var screen = screen_with([])
  screen.app.feed_status = :stopped("the gzip data is damaged")
  expect mentions(screen.after(""), "Can't read on: the gzip data is damaged")
}

test "t lists the commonest unassigned tags, however far the reads run past them" {
  var screen =
    screen_with([("TTGACG+AGCTAG", 2), ("GGGGGGA+CCCCCCA", 2), ("GGGGGGT+CCCCCC", 5), ("+", 1)])
  expect screen.after("t")[4..7] == [
    "GGGGGG+CCCCCC 7 70.0% unknown",
    "TTGACG+AGCTAG 2 20.0% equally close to Rice and Teff",
    "+ 1 10.0% reads whose tags couldn't be found",
  ]
  expect mentions(screen.after("t"), "Projected")
}

test "a correction is suggested, and explains its stray" {
  var screen = screen_with(troubled_run)
  expect screen.after("").has("Rye: reverse-complement the second tag +300 reads")
  expect screen.after("t")[4]
    == "GATCCA+TCCTGA 300 30.0% Rye, if you reverse-complement the second tag"
}

test "it says so if no mistake explains an empty sample" {
  var screen = screen_with([("AACCGT+CTGATC", 500)])
  expect mentions(screen.after(""), "No labeling mistake fits the empty samples")
}

// Oat's tags are listed swapped too.
const two_mistakes: [(Str, Size); 4] = [
  ("GATCCA+TCCTGA", 300),
  ("CTGATC+AACCGT", 200),
  ("TTGACG+AGCTAC", 250),
  ("TTGACC+AGCTAG", 250),
]

test "the selection stays on its correction when the list is reordered" {
  var screen = screen_with(two_mistakes)
  _ = screen.after("\t\x1b[B")
  expect screen.app.suggestions[screen.app.selected_suggestion].describe()
    == "Oat: swap the two tags"

  for _ in 0..200 { screen.app.add_read(pair("CTGATC+AACCGT")) }
  screen.app.study()
  expect screen.app.selected_suggestion == 0
  expect screen.app.suggestions[0].describe() == "Oat: swap the two tags"
}
