// The folder that the name server reads. Beside the copies, .ledgers/ has a ledger for each zone.
import file_details
import io
import json
import ./ledgers { Ledger }
import ./sources
import ./stamps { FileId }
import ./zone_file
import ./zones { Version }

// The folder is held open and its files are reached through that, so whatever becomes of its name,
// they're never mixed up with another folder's.
pub type Published { top: Path, folder: io.Folder, opened: io.Stat? }

// The keeper can't tell what this file stands for, and so won't replace it.
pub data Untrusted { path: Text, reason: Text }

pub Untrusted is Shown {
  fn text(self) -> Text { "mend or remove {@path}: {@reason}" }
}

// Only a bug in reading or writing records can cause this.
pub data Misspelled {}

pub Misspelled is Shown {
  fn text(self) -> Text {
    "the copy wouldn't read back as the same records, so it wasn't published"
  }
}

pub fn Published.open(top: Path) -> Published { Published.of(top, io.Folder.open_to_read(top)) }

pub fn Published.open_or_create(top: Path) -> Published {
  // Making a folder syncs even if it's there, which would leave time for it to be replaced.
  folder = io.Folder.open_to_edit(top) catch io.Error { reason: :missing, .. } {
    io.Folder.open_or_create(top)
  }

  Published.of(top, folder)
}

fn Published.of(top: Path, take folder: io.Folder) -> Published {
  Published { top, opened: folder.stat(), folder }
}

const ledger_folder = ".ledgers"

fn ledger_file(zone: Str, folder: Str = ledger_folder) -> Text { "{folder}/{zone}.json" }

// An open folder follows no link, so this returns the name in it that `name` leads to.
fn Published.follow(self, name: Str) -> Text {
  is_linked = (@folder.stat(name)?.kind == :link) catch io.Error { reason: :link, .. } { true }
  if not is_linked { return name }
  file_details.resolve_inside_text(@top, name, :follow) catch e {
    fail @folder.error(name, e.reason)
  }
}

// Fails with :busy if another keeper is publishing there.
pub fn Published.lock(self) -> io.Lock {
  claim never uses files except [files.read, io.Folder.make_folders, io.Folder.lock, io.Folder.sync]

  ledgers_name = @follow(ledger_folder)
  @folder.make_folders(ledgers_name)
  lock = @folder.lock(0s)

  // A keeper that was killed may have left a ledger that's visible, but not yet on the disk.
  @folder.sync(ledgers_name)
  lock
}

// Identifies the folder that's held open, whatever has its name now.
pub fn Published.folder_id(self) -> FileId? { @opened.map(own => (own.device, own.inode)) }

// Fails unless this is still the folder that the name server finds under its name, and so also if
// the disk won't say. It guards one publication or reload, which mustn't go ahead in doubt.
pub fn Published.fail_unless_known_in_place(self) {
  claim if succeeds {
    last io.stat(path) returned some(found)
      and path == @top
      and @opened is some(own)
      and own.is_same_file(found)
  }

  found = io.stat(@top) else fail io.error(@top, :missing)
  if not (@opened is some(own) and own.is_same_file(found)) { fail io.error(@top, :changed) }
}

// Fails only if the folder has certainly been moved, removed or replaced, since this failure ends
// the whole run.
pub fn Published.fail_if_known_gone(self) {
  // A disk that can't be read may recover, and meanwhile each zone reports its own failure.
  @fail_unless_known_in_place() catch e {
    if e.reason is :missing | :changed { fail e }
  }
}

pub fn Published.zones_with_ledger(self) -> List<Text> {
  names = @folder.list_names(@follow(ledger_folder)) catch io.Error { reason: :missing, .. } {
    return []
  }

  names.filter_map(name => name.strip_suffix(".json").map(zone => "{zone}"))
}

// Returns them in order. A file that the keeper didn't write is no copy. Fails if the folder has
// neither a copy nor .ledgers, since then it's probably the wrong one.
pub fn Published.zones_with_ledger_or_copy(self) -> List<Text> {
  var zones = Set.of(@zones_with_ledger())
  for zone in @zones_named_by_any_file() {
    if not zones.has(zone) and @may_have_copy(zone) { zones.add(zone) }
  }

  if zones.is_empty() { _ = @folder.subfolder(@follow(ledger_folder)) }
  zones.into_list().sorted()
}

// Returns each zone that a file beside the ledgers' folder is named for, whoever wrote it.
pub fn Published.zones_named_by_any_file(self) -> List<Text> {
  @folder.list_names().filter_map(name => sources.zone_of(name).map(zone => "{zone}"))
}

// Returns true if there's anything where the zone's copy or its ledger belongs.
pub fn Published.has_history(self, zone: Str) -> Bool {
  @folder.exists(sources.file_name(zone)) or @has_ledger(zone)
}

// Returns the path of the zone's copy, or else of its ledger, for a message.
pub fn Published.history_path(self, zone: Str) -> Text? {
  if @may_have_copy(zone) { return @folder.name_of(sources.file_name(zone)) }
  if @has_ledger(zone) { @folder.name_of(ledger_file(zone)) } else { none }
}

fn Published.has_ledger(self, zone: Str) -> Bool {
  @folder.exists(ledger_file(zone, @follow(ledger_folder)))
}

// The name server's folder may also hold zones that aren't the keeper's.
fn Published.may_have_copy(self, zone: Str) -> Bool {
  text = @folder.read(@follow(sources.file_name(zone))) catch e {
    return e.reason is not :missing | :is_folder | :not_file
  }

  text.starts_with(zone_file.header)
}

fn Published.read_if_present(self, name: Str) -> List<u8>? {
  claim before io.Folder.read(folder, path, _) {
    identical(folder, @folder) and last Published.follow(_, given) returned path and given == name
  }

  // A file that can't be read is never taken for a missing one.
  claim if succeeds and result is none { io.Folder.read failed io.Error { reason: :missing, .. } }
  claim if succeeds and result is some(bytes) {
    last io.Folder.read returned contents and contents == bytes
  }

  path = @follow(name)
  @folder.read(path) catch io.Error { reason: :missing, .. } { return none }
}

pub fn Published.ledger(self, zone: Str) -> Ledger? {
  // A ledger reads back as it was saved.
  claim if succeeds {
    last Published.read_if_present(_, path) returned found
      and path == ledger_file(zone)
      and if found is some(bytes) {
        result is not none and every saved: Ledger {
          if json.spells(bytes, saved) { result == saved }
        }
      } else {
        result is none
      }
  }

  path = ledger_file(zone)
  saved = try @read_if_present(path)
  json.decode_saved<Ledger>(saved) catch e {
    fail Untrusted { path: @folder.name_of(path), reason: "it's damaged ({e})" }
  }
}

pub fn Published.in_service(self, zone: Str) -> Version? {
  claim if succeeds {
    last Published.read_if_present(_, path) returned found
      and path == sources.file_name(zone)
      and if found is some(text) {
        result is some(version) and read_copy(text, zone) == version
      } else {
        result is none
      }
  }

  path = sources.file_name(zone)
  text = try @read_if_present(path)
  version = read_copy(text, zone) catch broken {
    fail Untrusted {
      path: @folder.name_of(path),
      reason: "it's damaged ({broken.problems[0].message})",
    }
  }

  version else fail Untrusted { path: @folder.name_of(path), reason: "zonekeeper didn't write it" }
}

// Returns none if the text is somebody's own work.
fn read_copy(text: [u8], zone: Str) -> Version? {
  if not text.starts_with(zone_file.header) { return none }
  file = zone_file.parse(text, sources.origin_of(zone), is_copy: true)
  take file.version
}

// A copy that read back as anything else would stop its zone, or get a new serial at each save.
fn write_copy(version: Version, zone: Str) -> Text {
  text = zone_file.render(version)
  read_back = read_copy(text, zone) catch _ { none }
  if read_back != version { fail Misspelled {} }
  text
}

// Returns true if the ledger describes the copy that's in service.
pub fn Published.is_in_step(self, zone: Str, ledger: Ledger) -> Bool {
  claim if succeeds and result {
    ledger.is_installed
      and last Published.in_service(_, name) returned served
      and name == zone
      and served == ledger.version
  }

  ledger.is_installed and @in_service(zone) == ledger.version
}

// Puts the ledger's version in service. After a crash at any point, the next run finishes the work.
pub fn Published.install(self, zone: Str, edit ledger: Ledger) {
  // The copy reads back as the ledger's version, and the whole ledger is on record before it.
  claim before Published.save_copy(folder, name, text) {
    identical(folder, self)
      and name == zone
      and read_copy(text, zone) == (old ledger).version
      and last Published.save_ledger(_, _, saved) returned _
      and identical(saved, old ledger)
  }

  // Old answers are given out until the copy is in place, so their lifetimes count from after that.
  claim before Clock.now { Published.save_copy returned _ }
  claim before Ledger.confirm(confirmed, now) {
    identical(confirmed, old ledger) and last Clock.now returned now
  }

  // What's saved is the ledger as it was given, or else as it is once the copy is in place.
  claim before Published.save_ledger(folder, name, saved) {
    identical(folder, self)
      and name == zone
      and (identical(saved, old ledger)
        or (last Clock.now returned now and ledgers.is_confirmed(saved, old ledger, now)))
  }

  claim never uses files except [Published.save_ledger, Published.save_copy]
  claim if succeeds {
    Published.save_copy returned _
      and ledger.is_installed
      and last Published.save_ledger(_, _, saved) returned _
      and identical(saved, ledger)
  }

  text = write_copy(ledger.version, zone)
  @save_ledger(zone, ledger)
  @save_copy(zone, text)
  ledger.confirm(Clock.now())
  @save_ledger(zone, ledger)
}

pub fn Published.save_ledger(self, zone: Str, ledger: Ledger) {
  claim before io.Folder.save(folder, path, bytes, _, durable) {
    identical(folder, @folder)
      and last Published.follow(_, given) returned followed
      and given == ledger_folder
      and path == ledger_file(zone, followed)
      and json.spells(bytes, ledger)
      and durable
  }

  claim if succeeds { io.Folder.save returned _ }
  claim never uses files except [files.read, io.Folder.make_folders, io.Folder.save]

  ledgers_name = @follow(ledger_folder)
  if not @folder.exists(ledgers_name) { @folder.make_folders(ledgers_name) }
  @folder.save(ledger_file(zone, ledgers_name), json.encode(ledger))
}

fn Published.save_copy(self, zone: Str, text: Str) {
  claim before io.Folder.save(folder, path, bytes, _, durable) {
    identical(folder, @folder) and path == sources.file_name(zone) and bytes == text and durable
  }

  claim if succeeds { io.Folder.save returned _ }
  claim never uses files except [io.Folder.save]

  @folder.save(sources.file_name(zone), text)
}
