// The folder that the name server reads. Beside the copies, .ledgers/ has a ledger for each zone.
import io
import json
import ./ledgers { Ledger }
import ./sources
import ./zone_file
import ./zones { Version }

pub type Published { top: Path }

// The keeper can't tell what this file stands for, and so won't replace it.
pub data Untrusted { path: Text, reason: Text }

pub Untrusted is Shown {
  fn text(self) -> Text { "mend or remove {@path}: {@reason}" }
}

// Only a bug in reading or writing records can cause this.
pub data Misspelled {}

pub Misspelled is Shown {
  fn text(self) -> Text {
    "the copy wouldn't read back as the same records, so it wasn't published"
  }
}

pub fn Published.new(top: Path) -> Published { Published { top } }

fn Published.ledger_folder(self) -> Path { "{@top}/.ledgers" }
fn Published.ledger_file(self, zone: Str) -> Path { "{@ledger_folder()}/{zone}.json" }
fn Published.copy_file(self, zone: Str) -> Path { "{@top}/{sources.file_name(zone)}" }

// Makes the folder if it's missing. Fails with :busy if another keeper is publishing there.
pub fn Published.lock(self) -> io.Lock {
  claim never uses files except [io.make_folders, io.lock, io.sync]

  io.make_folders(@ledger_folder())
  lock = io.lock("{@top}/", 0s)

  // A keeper that was killed may have left a ledger that's visible, but not yet on the disk.
  io.sync(@ledger_folder())
  lock
}

pub fn Published.stat(self) -> io.Stat? { io.stat(@top) }

// The lock stays with its folder, so it keeps nobody out of another that has taken the name.
pub fn Published.fail_if_replaced(self, locked: io.Stat?) {
  // A disk that can't be read may recover, and meanwhile each zone reports its own failure.
  found = @stat() catch _ { return }
  now = found else fail io.error(@top, :missing)
  if not (locked is some(was) and was.is_same_file(now)) { fail io.error(@top, :changed) }
}

// Returns the zones that have a ledger.
pub fn Published.zones(self) -> List<Text> {
  names = io.list_names(@ledger_folder()) catch io.Error { reason: :missing, .. } { return [] }
  names.filter_map(name => name.strip_suffix(".json").map(zone => "{zone}"))
}

// Returns the zones that have a ledger or a copy, in order. Fails if the folder has neither a copy
// nor .ledgers, since then it's probably the wrong one.
pub fn Published.all_zones(self) -> List<Text> {
  var zones = Set.of(@zones())
  for name in io.list_names(@top) {
    zone = sources.zone_of(name) else continue
    if not zones.has(zone) and @may_have_copy(zone) { zones.add(zone) }
  }

  if zones.is_empty() { _ = io.Folder.open_to_read(@ledger_folder()) }
  zones.into_list().sorted()
}

// The name server's folder may also hold zones that aren't the keeper's.
fn Published.may_have_copy(self, zone: Str) -> Bool {
  text = io.read(@copy_file(zone)) catch e {
    return e.reason is not :missing | :is_folder | :not_file
  }

  text.starts_with(zone_file.header)
}

fn read_if_present(path: Path) -> List<u8>? {
  // A file that can't be read is never taken for a missing one.
  claim if succeeds and result is none { io.read failed io.Error { reason: :missing, .. } }
  claim if succeeds and result is some(bytes) {
    last io.read(from, _) returned contents and from == path and contents == bytes
  }

  io.read(path) catch io.Error { reason: :missing, .. } { return none }
}

pub fn Published.ledger(self, zone: Str) -> Ledger? {
  // A ledger reads back as it was saved.
  claim if succeeds {
    last read_if_present(path) returned found
      and path == @ledger_file(zone)
      and if found is some(bytes) {
        result is not none and every saved: Ledger {
          if json.spells(bytes, saved) { result == saved }
        }
      } else {
        result is none
      }
  }

  path = @ledger_file(zone)
  saved = try read_if_present(path)
  json.decode_saved<Ledger>(saved) catch e {
    fail Untrusted { path: path.display(), reason: "it's damaged ({e})" }
  }
}

pub fn Published.in_service(self, zone: Str) -> Version? {
  claim if succeeds {
    last read_if_present(path) returned found
      and path == @copy_file(zone)
      and if found is some(text) {
        result is some(version) and read_copy(text, zone) == version
      } else {
        result is none
      }
  }

  path = @copy_file(zone)
  text = try read_if_present(path)
  version = read_copy(text, zone) catch broken {
    fail Untrusted { path: path.display(), reason: "it's damaged ({broken.problems[0].message})" }
  }

  version else fail Untrusted { path: path.display(), reason: "zonekeeper didn't write it" }
}

// Returns none if the text is somebody's own work.
fn read_copy(text: [u8], zone: Str) -> Version? {
  if not text.starts_with(zone_file.header) { return none }
  file = zone_file.parse(text, sources.origin_of(zone), is_copy: true)
  take file.version
}

// A copy that read back as anything else would stop its zone, or get a new serial at each save.
fn write_copy(version: Version, zone: Str) -> Text {
  text = zone_file.render(version)
  read_back = read_copy(text, zone) catch _ { none }
  if read_back != version { fail Misspelled {} }
  text
}

// Returns true if the ledger describes the copy that's in service.
pub fn Published.is_in_step(self, zone: Str, ledger: Ledger) -> Bool {
  claim if succeeds and result {
    ledger.is_installed
      and last Published.in_service(_, name) returned served
      and name == zone
      and served == ledger.version
  }

  ledger.is_installed and @in_service(zone) == ledger.version
}

// Puts the ledger's version in service. After a crash at any point, the next run finishes the work.
pub fn Published.install(self, zone: Str, edit ledger: Ledger, lag: Duration) {
  // The copy reads back as the ledger's version, and the whole ledger is on record before it.
  claim before Published.save_copy(folder, name, text) {
    folder == self
      and name == zone
      and read_copy(text, zone) == (old ledger).version
      and last Published.save_ledger(_, _, saved) returned _
      and identical(saved, old ledger)
  }

  // Old answers are given out until the copy is in place, so their lifetimes count from after that.
  claim before Clock.now { Published.save_copy returned _ }
  claim before Ledger.confirm(confirmed, now, used_lag) {
    identical(confirmed, old ledger) and used_lag == lag and last Clock.now returned now
  }

  // What's saved is the ledger as it was given, or else as it is once the copy is in place.
  claim before Published.save_ledger(folder, name, saved) {
    folder == self
      and name == zone
      and (identical(saved, old ledger)
        or (last Clock.now returned now and ledgers.is_confirmed(saved, old ledger, now, lag)))
  }

  claim never uses files except [Published.save_ledger, Published.save_copy]
  claim if succeeds {
    Published.save_copy returned _
      and ledger.is_installed
      and last Published.save_ledger(_, _, saved) returned _
      and identical(saved, ledger)
  }

  text = write_copy(ledger.version, zone)
  @save_ledger(zone, ledger)
  @save_copy(zone, text)
  ledger.confirm(Clock.now(), lag)
  @save_ledger(zone, ledger)
}

pub fn Published.save_ledger(self, zone: Str, ledger: Ledger) {
  claim before io.save(path, bytes, durable) {
    path == @ledger_file(zone) and json.spells(bytes, ledger) and durable
  }

  claim if succeeds { io.save returned _ }
  claim never uses files except [files.read, io.make_folders, io.save]

  if not io.exists(@ledger_folder()) { io.make_folders(@ledger_folder()) }
  io.save(@ledger_file(zone), json.encode(ledger))
}

fn Published.save_copy(self, zone: Str, text: Str) {
  claim before io.save(path, bytes, durable) {
    path == @copy_file(zone) and bytes == text and durable
  }

  claim if succeeds { io.save returned _ }
  claim never uses files except [io.save]

  io.save(@copy_file(zone), text)
}
