import ./samples

const today = Date { year: 2027, month: 1, day: 8 }

fn sound(records: Str) -> Sound { checks.check(samples.text(records), samples.origin) }

fn numbered(serial: u32, records: Str) -> Version { Version { ..samples.version(records), serial } }

fn installed(serial: u32, records: Str) -> Ledger {
  Ledger { version: numbered(serial, records), is_installed: true }
}

test "the first copy has the serial after the engineer's" {
  expect plan(none, none, sound("a TXT 1"), today)?.version == numbered(42, "a TXT 1")
}

test "only a change of meaning raises the serial" {
  was = installed(70, "a TXT 1\nb TXT 2")
  expect plan(was, was.version, sound("B txt 2 ; moved\na TXT 1"), today) is none
  expect plan(was, was.version, none, today) is none

  changed = each("a TXT 1", "a TXT 1\nb TXT 3", "a TXT 1\nb 60 TXT 2", "a TXT 1\nb TXT 2\nb TXT 3")
  expect plan(was, was.version, sound(changed), today)?.version == numbered(71, changed)
}

test "a lost or stale copy is written again under the same serial" {
  was = installed(70, "a TXT 1")
  found: Version? = each(none, numbered(69, "a TXT 0"))
  expect plan(was, found, sound("a TXT 1"), today)?.version == was.version
  expect plan(was, found, sound("a TXT 0"), today)?.version == numbered(71, "a TXT 0")
}

test "a lost ledger is made again from the copy" {
  found = numbered(70, "a TXT 1")
  expect plan(none, found, sound("a TXT 1"), today)?.version == found
  expect plan(none, found, sound("a TXT 2"), today)?.version == numbered(71, "a TXT 2")
}

test "a copy that was edited by hand is followed by a higher serial" {
  serial: u32 = each(70, 90)
  records = each("a TXT 1", "a TXT urgent")
  next = plan(installed(70, "a TXT 1"), numbered(serial, "a TXT urgent"), sound(records), today)
  expect next?.version == numbered(serial + 1, records)
}

test "a change is refused if no serial would be higher for every secondary" {
  was = installed(1 << 31, "a TXT 1")
  expect plan(was, numbered(1, "a TXT 1"), sound("a TXT 2"), today) fails NoHigherSerial { .. }
}
