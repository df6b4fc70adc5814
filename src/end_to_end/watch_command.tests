// These tests run the watch command on a simulated machine. test/watch.sh uses a real one.
import file_details
import io
import server/scenarios {
  HostProcess, main_host, move_clock, power_loss, read_file, remove_file, run_command,
  set_disk_fault, start_command, wait, write_file,
}
import system
import ./machine { is_served, ledger, published_copy, save, source, with_tool }
import ../samples
import ../zone_file

with scenarios

// Starts a watcher, and lets it publish "a TXT 1" as serial 42.
fn with_watcher(scene: fn(HostProcess)) {
  with_tool("a TXT 1", () => {
    process = start_watcher()
    expect is_served(42, "a TXT 1")
    scene(process)
  })
}

fn start_watcher() -> HostProcess {
  process = start_command("watch zones out")
  wait(2s)
  process
}

fn save_and_wait(records: Str, pause: Duration = 2s) {
  save(records)
  wait(pause)
}

test "each save that changes the meaning is published, and no other" {
  with_watcher(process => {
    save_and_wait("A txt 1 ; the same")
    save_and_wait("a TXT (")
    remove_file(source)
    wait(2s)
    expect is_served(42, "a TXT 1")
    expect process.stderr() == "example.com.zone:5: '(' is never closed\n"

    save_and_wait("a TXT 2")
    expect is_served(43, "a TXT 2")
  })
}

test "a save that was cut short waits for the rest" {
  with_watcher(process => {
    write_file(source, samples.text("a TXT 23").trim_suffix("3\n"))
    wait(2s)
    expect is_served(42, "a TXT 1")
    expect process.stderr().starts_with("example.com.zone:5: the last line has no newline")

    save_and_wait("a TXT 23")
    expect is_served(43, "a TXT 23")
  })
}

test "a burst of saves is published once, when it has settled" {
  with_watcher(_ => {
    for number in 2..=9 { save_and_wait("a TXT {number}", pause: 800ms) }
    expect is_served(42, "a TXT 1")
    wait(400ms)
    expect is_served(43, "a TXT 9")
  })
}

test "editors' own files and subfolders are ignored, and an idle watcher says nothing" {
  with_watcher(process => {
    for name in [".#example.com.zone", "example.com.zone~"] { write_file("zones/{name}", "junk") }

    folder = each("old", "old.zone", ".old.zone", ".ledgers")
    write_file("zones/{folder}/example.com.zone", "junk")
    if each(false, true) {
      main_host()
        .run_function(() => file_details.make_symlink(system.any_path(folder), "zones/link.zone"))
    }

    wait(1m)
    expect process.stdout() == "example.com: published serial 42 (4 records)\n"
    expect process.stderr() == ""
  })
}

// Writes over a file as `cp -p` does, from one with the same size and time.
fn overwrite_keeping_time(path: Path, text: Str) {
  main_host().run_function(() => {
    was = file_details.metadata(path, follow: true) else panic("it's there")
    io.open_to_write(path).write_at(0, text)
    file_details.set_times(path, was.modified, was.accessed)
  })
}

test "a save behind a link is published, though it keeps the file's size and time" {
  with_watcher(_ => {
    main_host().run_function(() => {
      io.rename("zones/example.com.zone", "zones/live.db")
      file_details.make_symlink("live.db", "zones/example.com.zone")
    })

    wait(2s + 1s * each(0..10))
    overwrite_keeping_time("zones/live.db", samples.text("a TXT 2"))
    wait(10s)
    expect is_served(43, "a TXT 2")
  })
}

// How the zone leads to zones/live.db.
type Route = link | two_links | hard_link | included | included_by_link

fn Route.text(self, number: Int) -> Text {
  records = "a TXT {number}"
  if self is :included | :included_by_link { "{records}\n" } else { samples.text(records) }
}

// The file's other name is outside the sources, so a write by that has no event, as over NFS.
fn lead_by(route: Route) {
  write_file("zones/live.db", route.text(1))
  remove_file(source)
  main_host().run_function(() => {
    path: Path = "zones/example.com.zone"
    file_details.make_hard_link("zones/live.db", "elsewhere.db")
    file_details.make_symlink("live.db", "zones/between")
    match route {
      :link => file_details.make_symlink("live.db", path)
      :two_links => file_details.make_symlink("between", path)
      :hard_link => file_details.make_hard_link("zones/live.db", path)
      :included => io.save(path, samples.text("$INCLUDE live.db"))
      :included_by_link => io.save(path, samples.text("$INCLUDE between"))
    }
  })
}

test "however a zone leads to a file, a change is found without its size or time to go by" {
  with_watcher(process => {
    route = each(Route.all)
    lead_by(route)
    wait(2s + 1s * each(0..10))
    has_event = each(true, false)
    for number in 2..=3 {
      path: Path = if has_event { "zones/live.db" } else { "elsewhere.db" }
      overwrite_keeping_time(path, route.text(number))
      wait(if has_event { 1100ms } else { 11_100ms })  // That's a sweep, and the settling time.
      expect is_served(u32(41 + number), "a TXT {number}")
    }

    printed = process.stdout()
    wait(30s)
    expect process.stdout() == printed and process.stderr() == ""
  })
}

test "a burst of saves that keep the size and time is published once, when it has settled" {
  with_watcher(_ => {
    route = each(Route.all)
    lead_by(route)
    path: Path = if each(true, false) { "zones/live.db" } else { "elsewhere.db" }
    for round in 0..30 {
      wait(800ms)
      overwrite_keeping_time(path, route.text(2 + round % 8))
    }

    expect is_served(42, "a TXT 1")
    wait(3s)
    expect is_served(43, "a TXT 7")
  })
}

test "a save that meets a full disk is published once there's room" {
  with_watcher(process => {
    save_and_wait("a TXT 2", pause: 100ms)
    set_disk_fault(:full)
    wait(100s)
    expect is_served(42, "a TXT 1") and process.stderr().contains("example.com: failed")
    set_disk_fault(:ok)
    wait(31s)
    expect is_served(43, "a TXT 2")
  })
}

test "only one keeper runs, and the next one picks up what was saved in between" {
  with_watcher(process => {
    expect run_command("publish zones out").exit_code == 2
    process.signal(:term)
    expect process.wait_for_exit(1s) == 143

    save_and_wait("a TXT 2")
    _ = start_watcher()
    expect is_served(43, "a TXT 2")
  })
}

test "a watcher doesn't publish beside another once its folder has been made anew" {
  with_watcher(first => {
    main_host().run_function(() => io.rename("out", "old"))
    _ = start_watcher()
    save_and_wait("a TXT 2")
    expect first.exit_code() == 2
  })
}

test "a watcher makes the ledgers again if their folder is removed" {
  with_watcher(_ => {
    main_host().run_function(() => io.remove_tree("out/.ledgers"))
    save_and_wait("a TXT 2")
    expect is_served(43, "a TXT 2")
  })
}

type Upheaval = removed | moved | replaced

test "whatever becomes of its files, a watcher goes on as the only keeper, or else exits" {
  with_watcher(process => {
    name = each("", "/.ledgers", "/.ledgers/example.com.json", "/example.com.zone")
    upheaval = each(Upheaval.all)
    main_host().run_function(() => {
      path = system.any_path("out{name}")
      is_folder = io.stat(path)?.kind == :folder
      if upheaval is :removed { return io.remove_tree(path) }
      io.rename(path, "aside")
      if upheaval is :replaced {
        if is_folder { io.make_folders(path) } else { io.copy_file("aside", path) }
      }
    })

    wait(11s)  // A sweep comes first.
    save_and_wait("a TXT 2")
    if name == "" {
      expect process.exit_code() == 2 and read_file(published_copy) is none
    } else {
      expect is_served(43, "a TXT 2") and run_command("publish zones out").exit_code == 2
      expect not process.stderr().contains("no such file")
    }
  })
}

fn all_clears(process: HostProcess) -> Int {
  process.stdout().count("example.com: every old answer should have expired")
}

test "the all-clear comes once, when the longest-lived old answer has expired" {
  with_watcher(process => {
    // This is published after a second, and the answer before it had an hour.
    save_and_wait("a 5 TXT 1")
    save_and_wait("a 5 TXT 2")
    move_clock(59m)
    wait(56s)
    expect all_clears(process) == 0
    wait(2s)
    expect all_clears(process) == 1

    save_and_wait("a 5 TXT 2 ; a comment")
    process.signal(:kill)
    expect all_clears(process) == 1 and all_clears(start_watcher()) == 0
  })
}

test "the all-clear outlasts a power cut" {
  with_watcher(_ => {
    save_and_wait("a TXT 2")
    power_loss()
    minutes_down = each(30, 90)
    move_clock(1m * minutes_down)
    process = start_watcher()
    expect all_clears(process) == if minutes_down > 60 { 1 } else { 0 }

    move_clock(30m)
    wait(11s)
    expect all_clears(process) == 1
  })
}

test "after a ledger is lost, the all-clear waits for the copy's longest TTL, across a restart" {
  with_watcher(first => {
    remove_file(ledger)
    save_and_wait("a TXT 1\nb TXT 2")  // Its own old answer lasts 10m, and the copy's TTLs are 1h.
    move_clock(30m)
    wait(11s)
    first.signal(:kill)
    second = start_watcher()
    move_clock(29m)
    wait(40s)
    expect all_clears(first) == 0 and all_clears(second) == 0
    wait(10s)
    expect all_clears(second) == 1
  })
}

test "there's no all-clear while the copy isn't the one that was published" {
  with_watcher(process => {
    save_and_wait("a TXT 2")
    write_file(published_copy, zone_file.render(samples.version("a TXT 1")))
    move_clock(2h)
    wait(11s)
    expect all_clears(process) == 0 and process.stdout().contains("no expiry is known")
  })
}

test "the all-clear comes once a missing copy has been put back" {
  with_watcher(process => {
    save_and_wait("a TXT 2")
    remove_file(published_copy)
    move_clock(2h)
    wait(11s)
    save_and_wait("a TXT 2")
    expect all_clears(process) == 1
  })
}

test "whatever happens meanwhile, the last word on old answers is one all-clear" {
  with_watcher(first => {
    save_and_wait("a TXT 2")
    restarts = each(false, true)
    if restarts { first.signal(:kill) }

    match each("kept", "removed", "stale") {
      "removed" => remove_file(published_copy)
      "stale" =>
        write_file(published_copy, zone_file.render(samples.version(each("a TXT 1", "a TXT 2"))))
      else => {}
    }

    move_clock(each(0s, 2h))
    wait(11s)
    save_and_wait(each("a TXT 2", "a TXT 3"))
    process = if restarts { start_watcher() } else { first }
    move_clock(2h)
    wait(11s)
    last_words =
      process.stdout().lines().filter(line => not line.contains("no change")).last_items(2)
    expect last_words.map(line => line.ends_with("should have expired")) is [false, true] | [true]
  })
}
