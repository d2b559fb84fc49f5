import system { FakeDisk }
import ./helpers { pair }

with Fs, Disk, FileInfo, FileControl = FakeDisk.new()

fn feed_of(bytes: [u8]) -> Feed {
  io.save("reads", bytes)
  Feed.open("reads")
}

fn append(bytes: [u8]) { io.open_to_write("reads").add(bytes) }

// Returns the reads that have arrived since the last call.
fn Feed.drain(edit self) -> List<Pair> {
  var found = List<Pair>()
  loop {
    @step(one => found.push(one))
    if @status is not :reading { return found }
  }
}

fn packed(text: Str) -> List<u8> { gzip.compress(text, :gzip) }

test "reads are found once as the file grows" {
  var feed = feed_of("")
  expect feed.drain() == [] and feed.status is :caught_up
  append("AA+CC\nGG+T")
  expect feed.drain() == [pair("AA+CC")] and feed.status is :unfinished
  append("T\n")
  expect feed.drain() == [pair("GG+TT")] and feed.status is :caught_up
  expect feed.drain() == []
}

test "gzip is followed a byte at a time, from one member to the next" {
  var feed = feed_of(""), found = List<Pair>()
  for byte in packed("AA+CC\nGG") + packed("+TT\n") {
    append([byte])
    found += feed.drain()
  }

  expect found == [pair("AA+CC"), pair("GG+TT")] and feed.status is :caught_up
}

test "gzip that unpacks to many pieces is read to its end" {
  var feed = feed_of(packed("AA+CC\n".repeat(100_000)))
  expect feed.drain().size == 100_000 and feed.status is :caught_up
}

test "gzip that's cut short or damaged isn't taken for whole" {
  var bytes = packed("AA+CC\n")
  var short = feed_of(bytes[..bytes.size - 1])
  _ = short.drain()
  expect short.status is :unfinished

  bytes[bytes.size - 5] ^= 1
  var damaged = feed_of(bytes)
  _ = damaged.drain()
  expect damaged.status == :stopped("the gzip data is damaged")
}

test "a file that's replaced or cut short isn't counted again" {
  var feed = feed_of("AA+CC\n")
  expect feed.drain().size == 1
  if each(true, false) {
    io.save("reads", "AA+CC\nAA+CC\n")
  } else {
    io.open_to_write("reads").resize(0)
  }

  expect feed.drain() == [] and feed.status == :stopped("the file was replaced or cut short")

  append("GG+TT\nGG+TT\n")
  expect feed.drain() == []
}

test "a file that's written again in place, and has outgrown the old one, isn't counted on" {
  count = each(1, 100_000)
  var feed = feed_of("AA+CC\n".repeat(count))
  expect feed.drain().size == count
  io.open_to_write("reads").resize(0)
  append("GG+TT\n".repeat(count + 1))
  expect feed.drain() == [] and feed.status == :stopped("the file was replaced or cut short")
}

test "whatever the disk does while the file grows, each read is found once" {
  is_packed = each(false, true)
  var feed = feed_of(""), found = List<Pair>()
  pieces = ["@a 1:AA+CC\nGA\n+\nII\n@b 1:G", "", "G+TT\nGA\n+\n@I\n@c 1:AC+GT\n"]
  faulty = each(0..pieces.size)
  for at, piece in pieces {
    append(if is_packed { packed(piece) } else { copy piece.bytes })
    found += if at == faulty { simulate(() => feed.drain()) } else { feed.drain() }
  }

  found += feed.drain()
  expect found == [pair("AA+CC"), pair("GG+TT"), pair("AC+GT")] and feed.status is :caught_up
}

test "a failed read is tried again, and loses nothing" {
  var feed = feed_of("AA+CC\n")
  Disk.read_at_yielding.answer_next(:failed(:busy))
  expect feed.drain() == [] and feed.status is :retrying(_)
  expect feed.drain() == [pair("AA+CC")] and feed.status is :caught_up
}

test "the reads before a misaligned line are kept" {
  var feed = feed_of("@a 1:AA+CC\nGA\n+\nII\nGA\n")
  expect feed.drain() == [pair("AA+CC")]
  expect feed.status == :stopped("line 5 doesn't fit FASTQ's four lines to a read")
}

test "a file that isn't reads isn't counted, and the status says why" {
  var feed = feed_of("\nSample_ID,index,index2\nOat,AA,CC\n")
  expect feed.drain() == []
  expect feed.status == :stopped("line 2 shows that the file isn't FASTQ, or one pair to a line")
}

test "a folder is refused" {
  io.make_folders("reads")
  expect Feed.open("reads") fails io.Error { reason: :not_file, .. }
}
