// These tests hand the watcher events that a real run seldom gets, or only gets as another user.
// end_to_end/watch_command.tests has the whole command.
import file_details
import system { FakeDisk }
import ./published { Published }
import ./samples

with Fs, Disk, FileInfo, FileControl = FakeDisk.new()

const source = "example.com.zone"

fn new_keeper() -> Keeper {
  Keeper { sources: "zones", published: Published.open_or_create("out"), lag: 0s }
}

fn new_watcher(zone_keeper: Keeper) -> Watcher {
  Watcher { keeper: zone_keeper, settle: 0s, next_sweep: Clock.monotonic() }
}

// How a zone's source leads to the file that the engineer saves.
type Route = same_name | link | two_links | absolute_link | hard_link

// Returns the name that the file is saved by.
fn make_source(route: Route) -> Str {
  io.make_folders("zones")
  io.make_folders("out/.ledgers")
  name = if route is :same_name { source } else { "shared" }
  io.save("zones/{name}", samples.text())
  match route {
    :same_name => {}
    :link => file_details.make_symlink("shared", "zones/{source}")
    :two_links => {
      file_details.make_symlink("shared", "zones/between")
      file_details.make_symlink("between", "zones/{source}")
    }
    :absolute_link => file_details.make_symlink("/here/zones/shared", "zones/{source}")
    :hard_link => file_details.make_hard_link("zones/shared", "zones/{source}")
  }

  name
}

// Linux won't tell this user who has the engineers' files open.
fn become_stranger() { Fs.user = 1000 }

fn Watcher.receive(edit self, kind: unix.ChangeKind, name: Str) {
  @handle([unix.Change { id: 1, kind, name: copy name.bytes }])
  @sweep()
  @refresh_settled()
}

fn is_published() -> Bool { io.exists("out/{source}") }

test "however a source leads to its file, it's published only once that's closed" {
  name = make_source(each(Route.all))
  var writer: io.File? = io.open_to_write("zones/{name}")
  zone_keeper = new_keeper()
  var watcher = new_watcher(zone_keeper)

  // The file's owner needs no event, as when the write began before the watch.
  if each(true, false) {
    become_stranger()
    watcher.receive(:written, name)
  }

  watcher.receive(:metadata_changed, name)
  expect not is_published()

  _ = writer.take()
  watcher.receive(:closed_after_write, name)
  expect is_published()
}

test "a write holds its file back until it's closed, or its close may have been lost" {
  name = make_source(:same_name)
  become_stranger()
  zone_keeper = new_keeper()
  var watcher = new_watcher(zone_keeper)
  watcher.receive(:written, name)
  watcher.receive(:metadata_changed, name)
  expect not is_published()

  watcher.receive(each(:closed_after_write, :events_lost), name)
  expect is_published()
}

test "a write to another file, such as an editor's own, holds nothing back" {
  _ = make_source(each(Route.all))
  io.save("zones/.swap", "")
  become_stranger()
  zone_keeper = new_keeper()
  var watcher = new_watcher(zone_keeper)
  watcher.receive(:written, ".swap")
  expect is_published()
}

// Gives the zone an included file, which a stranger has seen a write to and no close.
fn watcher_with_unclosed_include(zone_keeper: Keeper) -> Watcher {
  _ = make_source(:same_name)
  io.make_folders("zones/common")
  io.save("zones/common/a.inc", "a TXT 1\n")
  io.save("zones/{source}", samples.text("$INCLUDE common/a.inc"))
  become_stranger()
  var watcher = new_watcher(zone_keeper)
  watcher.receive(:written, "common/a.inc")
  expect not is_published()
  watcher
}

test "a write to an included file holds its zone back, though it came before the file was known" {
  zone_keeper = new_keeper()
  var watcher = watcher_with_unclosed_include(zone_keeper)
  watcher.receive(each(:closed_after_write, :events_lost), "common/a.inc")
  expect is_published()
}

test "a write is forgotten when its folder moves, since its close won't come under that name" {
  zone_keeper = new_keeper()
  var watcher = watcher_with_unclosed_include(zone_keeper)
  watcher.handle([
    unix.Change { id: 1, kind: :moved_away, is_folder: true, name: copy "common".bytes },
  ])
  watcher.refresh_settled()
  expect is_published()
}

test "the sweep finds a save of an included file that had no event" {
  _ = make_source(:same_name)
  io.save("zones/{source}", samples.text("$INCLUDE a.inc"))
  zone_keeper = new_keeper()
  var watcher = new_watcher(zone_keeper)
  watcher.receive(:closed_after_write, source)
  expect not is_published()

  io.save("zones/a.inc", "a TXT 1\n")
  watcher.sweep()
  watcher.refresh_settled()
  expect is_published()
}
