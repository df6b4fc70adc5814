// These tests take the published folder from under a running keeper.
import exec { Script }
import file_details
import io
import system
import server/scenarios {
  HostProcess, main_host, read_file, run_command, set_disk_fault, start_command, wait, write_file,
}
import ./machine { reloads, set_command, with_tool, write }
import ../samples

with scenarios

const zones: [Str] = ["a", "b", "c"]

fn save_all(number: Int) {
  for zone in zones { write("{zone}.zone", samples.text("www TXT {number}")) }
}

// Each zone is at 44 and has been edited, and backup/ has it at 42.
fn with_zones(scene: fn()) {
  with_tool(() => {
    for number in 1..=3 {
      save_all(number)
      if number == 1 { _ = run_command("publish zones backup") }
      _ = run_command("publish zones out")
    }

    save_all(4)
    scene()
  })
}

test "once the folder is moved during a reload, no other zone is published" {
  with_zones(() => {
    set_command(Script { steps: [:sleep(3s)] })
    process = start_command("{each("publish", "watch")} zones out --reload 'sleep 3'")
    wait(2s)
    is_restored = each(false, true)
    restored: Text? = if is_restored { read_file("backup/b.zone") } else { none }
    main_host().run_function(() => {
      io.rename("out", "old")
      if is_restored { io.rename("backup", "out") }
    })

    expect process.wait_for_exit(3s) == 2 and reloads() == ["a"]
    expect process.stderr().lines().last() is some(line) and line.starts_with("zonekeeper: out: ")
    expect read_file("out/b.zone") == restored
    expect run_command("status old b").stdout.starts_with("b: serial 44 is in service\n")
  })
}

type Upheaval = moved | removed | emptied | restored | linked_to_backup | replaced_by_file

// Returns each file and folder at `name`, with what it holds.
fn tree(name: Str) -> List<(Text, Text?)> {
  path = system.any_path(name)
  entries = main_host().run_function(() => {
    if io.stat(path)?.kind == :folder { io.walk(path, _ => true) } else { [] }
  })

  [("", read_file(name))] + entries.map(entry => (entry.name, read_file("{name}/{entry.name}")))
}

fn upheave(upheaval: Upheaval) {
  main_host().run_function(() => {
    if upheaval is :removed { return io.remove_tree("out", durable: false) }
    io.rename("out", "old", durable: false)
    match upheaval {
      :moved | :removed => {}
      :emptied => io.make_folders("out", durable: false)
      :restored => io.rename("backup", "out", durable: false)
      :linked_to_backup => file_details.make_symlink("backup", "out")
      :replaced_by_file => io.save("out", "", durable: false)
    }
  })
}

// What the keeper has to do for each zone, and how long its whole run takes on a slow disk.
table Work           | seconds: Int {
  publish            | 20
  publish_and_reload | 29
  retry_reload       | 11
}

// Each sync and each reload takes a second, so there's a moment between any two of a zone's steps.
fn start_slowly(command: Str, work: Work) -> HostProcess {
  if work is :retry_reload {
    set_command(Script { code: 1 })
    _ = run_command("publish zones out --reload false")
  }

  set_command(Script { steps: [:sleep(1s)] })
  set_disk_fault(:slow(1s))
  settle = if command == "watch" { " --settle 0s" } else { "" }
  reload = if work is :publish { "" } else { " --reload 'sleep 1'" }
  start_command("{command} zones out{settle}{reload}")
}

test "whenever and however the folder goes, the keeper stops, and leaves what's in its place" {
  set_time_limit(120s)
  with_zones(() => {
    work = each(Work.all)
    process = start_slowly(each("publish", "watch"), work)
    wait(500ms + 1s * each(0..work.seconds))
    upheaval = each(Upheaval.all)
    upheave(upheaval)
    (in_its_place, was, reloaded) = (tree("out"), tree("old"), reloads())
    printed = process.stdout().size

    expect process.wait_for_exit(1m) == 2
    expect process.stderr().lines().last() is some(line) and line.starts_with("zonekeeper: out: ")
    expect tree("out") == in_its_place and reloads() == reloaded
    expect main_host().run_function(() => io.exists("out")) == (upheaval is not :moved | :removed)

    // Only the zone in hand may finish.
    changed = tree("old").filter(file => not was.has(file))
    expect zones.count(zone => changed.any(file => file.0.contains("{zone}."))) <= 1

    // A server that was reloading just then may have loaded anything, so that settles nothing.
    expect not process.stdout()[printed..].contains(": reloaded")
  })
}

test "a folder that's moved away and back again at any moment loses no serial or old answer" {
  with_zones(() => {
    work = each(Work.all)
    process = start_slowly("publish", work)
    wait(500ms + 1s * each(0..work.seconds))
    upheave(:moved)
    wait(each(1s, 3s))
    main_host().run_function(() => io.rename_new("old", "out", durable: false))
    _ = process.wait_for_exit(1m)

    set_disk_fault(:ok)
    expect run_command("publish zones out --reload true").exit_code == 0
    status = run_command("status out")
    expect status.exit_code == 0 and status.stdout.count("serial 45 is in service") == zones.size
    expect status.stdout.count(`TXT "3": TTL 1h, until`) == zones.size
  })
}
