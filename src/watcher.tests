// These tests hand the watcher events that a real run seldom gets, or only gets as another user.
import file_details
import system { FakeDisk }
import ./published { Published }
import ./samples

with Fs, Disk, FileInfo, FileControl = FakeDisk.new()

// Linux won't say who has a link open, so the watcher has only the events to go by.
fn watcher_in_mid_write() -> Watcher {
  io.make_folders("zones")
  io.make_folders("out/.ledgers")
  io.save("zones/shared", samples.text())
  file_details.make_symlink("shared", "zones/example.com.zone")

  zone_keeper = Keeper { sources: "zones", published: Published.new("out"), lag: 0s }
  var watcher = Watcher { keeper: zone_keeper, settle: 0s, next_sweep: Clock.monotonic() }
  watcher.receive(:written)
  watcher
}

fn Watcher.receive(edit self, kind: unix.ChangeKind) {
  @handle(unix.Change { id: 1, kind, name: copy "example.com.zone".bytes })
  @refresh_settled()
}

test "a write holds its file back until it's closed, or its close may have been lost" {
  var watcher = watcher_in_mid_write()
  watcher.receive(:metadata_changed)
  expect not io.exists("out/example.com.zone")

  watcher.receive(each(:closed_after_write, :events_lost))
  expect io.exists("out/example.com.zone")
}
