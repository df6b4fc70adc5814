import system { FakeDisk }
import ./samples
import ./snapshots { LastSeen, Unsettled }
import ./stamps

with Fs, Disk, FileInfo, FileControl = FakeDisk.new()

test "a file that has changed since its settling time began isn't read" {
  io.save("a", samples.text())
  seen = ZoneSeen { source: LastSeen { stamp: stamps.of_path("a"), is_unclosed: false } }
  _ = load(".", "a", "example.com", seen)

  io.save("a", samples.text("b TXT 1"))
  expect load(".", "a", "example.com", seen) fails Unsettled { included: none }
}

test "where Linux won't say who has a file open, a write with no close holds it back" {
  io.save("a", samples.text())
  Fs.user = 1000
  expect io.is_open_for_writing("a") is none

  stamp = stamps.of_path("a")
  _ = load(".", "a", "example.com", ZoneSeen { source: LastSeen { stamp, is_unclosed: false } })
  expect load(".", "a", "example.com", ZoneSeen {
    source: LastSeen { stamp, is_unclosed: true },
  }) fails Unsettled { included: none }
}

test "an included file isn't read unless it's as the watcher saw it, and closed" {
  io.save("a", samples.text("$INCLUDE b"))
  io.save("b", "b TXT 1\n")
  Fs.user = 1000
  var seen = ZoneSeen { source: LastSeen { stamp: stamps.of_path("a"), is_unclosed: false } }
  seen.included["b"] = LastSeen { stamp: stamps.of_path("b"), is_unclosed: false }
  _ = load(".", "a", "example.com", seen)

  Fs.user = 0
  match each("unknown", "unclosed", "saved", "removed") {
    "unknown" => seen.included.clear()
    "unclosed" => seen.included["b"].is_unclosed = true
    "saved" => io.save("b", "b TXT 22\n")
    else => io.remove("b")
  }

  Fs.user = 1000
  expect load(".", "a", "example.com", seen) fails Unsettled { included: some("b") }
}

// A classless reverse zone (RFC 2317) has a slash, which a file's name can't.
expect origin_of(`0\04725.2.0.192.in-addr.arpa`) == "0/25.2.0.192.in-addr.arpa."
