import system { FakeDisk }
import ./samples
import ./zones { Record }

with Fs, Disk, FileInfo, FileControl = FakeDisk.new()

// No file is known to give such a record, so this goes in by way of a ledger's JSON.
fn ledger_with(value: Str) -> Ledger {
  var version = samples.version()
  version.zone.records.add(Record { name: "a.example.com.", kind: 16, ttl: 60, value })
  json.decode<Ledger>(json.encode(Saved { version }))
}

data Saved is json.Json { version: Version }

test "a record that wouldn't read back as itself leaves the copy and the ledger as they were" {
  folder = Published.new("out")
  _lock = folder.lock()
  var good = ledger_with(`"fine"`)
  folder.install("example.com", edit good, 0s)

  var bad = ledger_with(each("unquoted", `"unclosed`, "\"one\"\nb 60 TXT two"))
  expect folder.install("example.com", edit bad, 0s) fails Misspelled {}
  expect folder.ledger("example.com") == good and folder.in_service("example.com") == good.version
}
