import ./samples

const today = Date { year: 2027, month: 1, day: 8 }

fn sound(records: Str) -> Sound { checks.check(samples.text(records), samples.origin) }

fn numbered(serial: u32, records: Str) -> Version { Version { ..samples.version(records), serial } }

fn installed(serial: u32, records: Str) -> Ledger {
  Ledger { version: numbered(serial, records), is_installed: true }
}

test "the first copy has the serial after the engineer's" {
  expect plan(none, none, sound("a TXT 1"), today)?.version == numbered(42, "a TXT 1")
}

test "only a change of meaning raises the serial" {
  was = installed(70, "a TXT 1\nb TXT 2")
  expect plan(was, was.version, sound("B txt 2 ; moved\na TXT 1"), today) is none
  expect plan(was, was.version, none, today) is none

  changed = each("a TXT 1", "a TXT 1\nb TXT 3", "a TXT 1\nb 60 TXT 2", "a TXT 1\nb TXT 2\nb TXT 3")
  expect plan(was, was.version, sound(changed), today)?.version == numbered(71, changed)
}

test "a lost or stale copy is written again under the same serial" {
  was = installed(70, "a TXT 1")
  found: Version? = each(none, numbered(69, "a TXT 0"))
  expect plan(was, found, sound("a TXT 1"), today)?.version == was.version
  expect plan(was, found, sound("a TXT 0"), today)?.version == numbered(71, "a TXT 0")
}

test "a lost ledger is made again from the copy" {
  found = numbered(70, "a TXT 1")
  expect plan(none, found, sound("a TXT 1"), today)?.version == found
  expect plan(none, found, sound("a TXT 2"), today)?.version == numbered(71, "a TXT 2")
}

test "a copy that was edited by hand is followed by a higher serial" {
  serial: u32 = each(70, 90)
  records = each("a TXT 1", "a TXT urgent")
  next = plan(installed(70, "a TXT 1"), numbered(serial, "a TXT urgent"), sound(records), today)
  expect next?.version == numbered(serial + 1, records)
}

test "a record that's put back over an edited or stale copy doesn't hold up the all-clear" {
  was = installed(70, "a 1w TXT 1")
  var undone = plan(was, numbered(each(69, 70, 90), "a 5m TXT urgent"), sound("a 1w TXT 1"), today)
    else panic("the copy has to be replaced")
  undone.confirm(start)
  expect undone.expiry(start) == :at(start + 5m)

  var adopted = plan(
    installed(70, "a 5m TXT 2"),
    numbered(69, "a 1w TXT 1"),
    sound("a 1w TXT 1"),
    today,
  ) else panic("the serial has to rise")
  adopted.confirm(start)
  expect adopted.expiry(start) == :at(start + 5m)
}

test "a change is refused if no serial would be higher for every secondary" {
  was = installed(1 << 31, "a TXT 1")
  expect plan(was, numbered(1, "a TXT 1"), sound("a TXT 2"), today) fails NoHigherSerial { .. }
}

test "so is one after the copy was set too far ahead for a secondary that missed the edit" {
  was = installed(70, "a TXT 1")
  edited = numbered(70 + each((1 << 31) - 1, 1 << 31), "a TXT 1")
  expect plan(was, edited, sound("a TXT 2"), today) fails NoHigherSerial { .. }

  farthest = numbered(68 + (1 << 31), "a TXT 1")
  expect plan(was, farthest, sound("a TXT 2"), today)?.version.serial == 69 + (1 << 31)
}

fn sound_with_serial(serial: u32, records: Str) -> Sound {
  checks.check(samples.text(records).replace(" 41 ", " {serial} "), samples.origin)
}

test "the source's serial counts just if it's the largest, and isn't too far ahead" {
  half = 1 << 31
  (in_ledger, in_copy, in_source, expected) = each(
    (70, 70, 69, 71),
    (70, 70, 70, 71),
    (70, 70, 71, 72),
    (70, 90, 80, 91),
    (90, 70, 80, 91),
    (70, 90, 95, 96),
    (70, 70, 68 + half, 69 + half),
    (70, 70, 69 + half, 71),
    (70, 90, 69 + half, 91),  // It's too far for a secondary that missed the copy's edit.
    (90, 70, 69 + half, 91),  // It's too far for one that has the stale copy.
    (70, 70, 2026123107, 2027010800),
    (70, 70, 2027010805, 2027010806),
    (4294967290, 4294967290, 4294967295, 0),
    (4294967290, 4294967290, 50, 4294967291),  // It's ahead, but a smaller number.
    (3, 3, 4294967295, 4),
  )
  was = installed(u32(in_ledger), "a TXT 1")
  found = numbered(u32(in_copy), "a TXT 1")
  expect plan(was, found, sound_with_serial(u32(in_source), "a TXT 2"), today)?.version
    == numbered(u32(expected), "a TXT 2")
}

test "whatever serial the source has, a change raises the serial and nothing else does" (
  held: u32,
  in_source: u32,
) {
  was = installed(held, "a TXT 1")
  saved: Ledger? = each(was, none)
  found: Version? = if saved is none { was.version } else { each(was.version, none) }
  same = plan(saved, found, sound_with_serial(in_source, "a TXT 1"), today)
  expect (same?.version else was.version) == was.version

  changed = plan(saved, found, sound_with_serial(in_source, "a TXT 2"), today)
  expect changed is some(next) and serials.is_after(next.version.serial, held)
}

const start = Moment.from_seconds(1_800_000_000)

fn Ledger.publish(edit self, records: Str, now: Moment, lag: Duration = 0s) {
  self = plan(self, @version, sound(records), today, lag: lag) else panic("nothing changed")
  @confirm(now)
}

test "lowering a TTL just before a change doesn't hurry the old answer" {
  var ledger = installed(70, "a 1d TXT 1")
  ledger.publish("a 5m TXT 1", start)
  ledger.publish("a 5m TXT 2", start + 10m)
  expect ledger.lingering.map(entry => entry.expires) == [start + 24h, start + 15m]
  expect ledger.expiry(start + 24h - 1ms) == :at(start + 24h)
  expect ledger.expiry(start + 24h) == :passed
}

test "lowering it a day ahead does, and the servers' lag is added" {
  var ledger = installed(70, "a 1d TXT 1")
  ledger.publish("a 5m TXT 1", start)
  ledger.publish("a 5m TXT 2", start + 24h, lag: 1m)
  expect ledger.lingering.map(entry => entry.expires) == [start + 24h + 6m]
}

test "a publication that's tried again notes each answer once, and has no expiry meanwhile" {
  was = installed(70, "a TXT 1")
  first = plan(was, was.version, sound("a TXT 2"), today)
  expect plan(first, was.version, sound("a TXT 2"), today) == first
  expect first?.expiry(start) == :unknown
}

test "a remade ledger waits for the longest TTL that was found, whatever the save does to it" {
  (soa_ttl, ttl, longest) = each(("1h", "1d", 24h), ("2d", "1d", 48h), ("5m", "5m", 1h))
  text = samples.text("a {ttl} TXT 1").replace("@ SOA", "@ {soa_ttl} SOA")
  found = checks.check(text, samples.origin).version
  var ledger = plan(none, found, sound(each("a 5m TXT 1", "a 1w TXT 1")), today, lag: 1m)
    else panic("the ledger has to be made")
  ledger.confirm(start)
  expect ledger.expiry(start) == :at(start + 1m + longest)
  expect ledger.lingering
      .filter(entry => entry.answer.content is :forgotten)
      .map(entry => entry.expires)
    == [start + 1m + longest]
}

fn planned_with_reload(was: Ledger, in_service: Version, records: Str) -> Ledger {
  plan(was, in_service, sound(records), today, reloads: true) else panic("nothing changed")
}

test "old answers start to expire when the reload succeeds, however long that takes" {
  was = installed(70, "a 5m TXT 1")
  var ledger = planned_with_reload(was, was.version, "a TXT 2")
  ledger.confirm(start)
  expect ledger.expiry(start + 24h) == :awaits_reload

  ledger.note_reload(is_own: true, start + 24h, 1m)
  expect ledger.expiry(start + 24h) == :at(start + 24h + 6m) and ledger.reload is :not_needed
}

test "a reload is due only once its copy is in place, and stays so if the next never is" {
  was = installed(70, "a TXT 1")
  first = planned_with_reload(was, was.version, "a TXT 2")
  expect not first.is_reload_due(was.version) and first.is_reload_due(first.version)
  expect not planned_with_reload(first, was.version, "a TXT 3").is_reload_due(was.version)

  var second = planned_with_reload(first, first.version, "a TXT 3")
  expect second.is_reload_due(first.version)
  second.note_reload(is_own: false, start, 0s)
  expect not second.is_reload_due(first.version) and second.is_reload_due(second.version)
}
