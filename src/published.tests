import system { FakeDisk }
import ./samples
import ./zones { Record }

with Fs, Disk, FileInfo, FileControl = FakeDisk.new()

// No file is known to give such a record, so this goes in by way of a ledger's JSON.
fn ledger_with(value: Str) -> Ledger {
  var version = samples.version()
  version.zone.records.add(Record { name: "a.example.com.", kind: 16, ttl: 60, value })
  json.decode<Ledger>(json.encode(Saved { version }))
}

data Saved is json.Json { version: Version }

test "a record that wouldn't read back as itself leaves the copy and the ledger as they were" {
  folder = Published.open_or_create("out")
  _lock = folder.lock()
  var good = ledger_with(`"fine"`)
  folder.install("example.com", edit good)

  var bad = ledger_with(each("unquoted", `"unclosed`, "\"one\"\nb 60 TXT two"))
  expect folder.install("example.com", edit bad) fails Misspelled {}
  expect folder.ledger("example.com") == good and folder.in_service("example.com") == good.version
}

test "whatever has taken its name, a folder's own files are read and written" {
  folder = Published.open_or_create("out")
  var ledger = ledger_with(`"one"`)
  folder.install("example.com", edit ledger)

  io.rename("out", "old")
  is_replaced = each(false, true)
  if is_replaced { io.make_folders("out") }
  expect folder.zones_with_ledger() == ["example.com"] and folder.is_in_step("example.com", ledger)

  io.remove_tree("old/.ledgers")
  ledger = ledger_with(`"two"`)
  folder.install("example.com", edit ledger)
  expect Published.open("old").ledger("example.com") == ledger
  expect if is_replaced { io.list_names("out").is_empty() } else { not io.exists("out") }
}

test "links within the folder are followed" {
  folder = Published.open_or_create("out")
  var ledger = ledger_with(`"one"`)
  folder.install("example.com", edit ledger)
  for name in [".ledgers", "example.com.zone"] {
    io.rename("out/{name}", "out/real{name}")
    file_details.make_symlink(system.any_path("real{name}"), "out/{name}")
  }

  _lock = folder.lock()
  expect folder.zones_with_ledger() == ["example.com"] and folder.is_in_step("example.com", ledger)
  ledger = ledger_with(`"two"`)
  folder.save_ledger("example.com", ledger)
  expect folder.ledger("example.com") == ledger
}
