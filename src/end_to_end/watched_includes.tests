// These tests run the watch command on zones that share files.
import file_details
import io
import system
import tasks
import server/scenarios {
  HostProcess, main_host, read_file, remove_file, start_command, wait, write_file,
}
import ./machine { with_tool, write }
import ../samples { brief_top }

with scenarios

// Zone a includes common/x.inc directly, b includes it through another file, and c doesn't.
fn with_shared_files(scene: fn(HostProcess)) {
  with_tool(() => {
    write("a.zone", brief_top + "$INCLUDE common/x.inc\n")
    write("b.zone", brief_top + "$INCLUDE outer.inc\n")
    write("c.zone", brief_top)
    write("outer.inc", "$INCLUDE ./common/x.inc\n")
    write("common/x.inc", "x TXT 1\n")
    process = start_command("watch zones out")
    wait(1200ms)
    expect process.stdout().count("published serial 42") == 3
    scene(process)
  })
}

// Returns what's printed from `act` until its saves have settled, which is well before a sweep
// would find them. It's sorted, since zones may settle in any order.
fn printed_after(process: HostProcess, act: fn()) -> List<Text> {
  (stdout, stderr) = (process.stdout().size, process.stderr().size)
  act()
  wait(1200ms)
  printed = process.stdout()[stdout..] + process.stderr()[stderr..]
  printed.lines().filter(line => not line.contains("old answer")).map(line => "{line}").sorted()
}

const both_published: [Text] = [
  "a: published serial 43 (1 added, 1 removed)",
  "b: published serial 43 (1 added, 1 removed)",
]

type Save = in_place | renamed_over | folder_replaced | folder_linked | through_hard_link

fn save_shared(save: Save, text: Str) {
  main_host().run_function(() => {
    match save {
      :in_place => io.open_to_write("zones/common/x.inc").write_at(0, text)
      :renamed_over => io.save("zones/common/x.inc", text)
      :folder_replaced | :folder_linked => {
        io.make_folders("zones/new")
        io.save("zones/new/x.inc", text)
        io.rename("zones/common", "zones/old")
        if save is :folder_linked {
          file_details.make_symlink("new", "zones/common")
        } else {
          io.rename("zones/new", "zones/common")
        }
      }
      :through_hard_link => {
        file_details.make_hard_link("zones/common/x.inc", "zones/alias")
        io.open_to_write("zones/alias").write_at(0, text)
      }
    }
  })
}

test "however a shared file is saved, just the zones that include it follow, each time" {
  with_shared_files(process => {
    save = each(Save.all)
    expect printed_after(process, () => save_shared(save, "x TXT 2\n")) == both_published
    expect printed_after(process, () => save_shared(:in_place, "x TXT 3\n"))
      == both_published.map(line => line.replace("43", "44"))
  })
}

test "a shared file that's removed is reported for each zone, and followed when it's back" {
  with_shared_files(process => {
    path = each("zones/common/x.inc", "zones/common")
    printed = printed_after(process, () => {
      main_host().run_function(() => io.remove_tree(system.any_path(path)))
    })

    expect printed == [
      "a.zone:5: 'common/x.inc' can't be included: no such file or folder",
      "a: no usable source, so serial 42 stays in service",
      "b: no usable source, so serial 42 stays in service",
      "outer.inc:1: './common/x.inc' can't be included: no such file or folder (included by b.zone)",
    ]
    expect printed_after(process, () => write("common/x.inc", "x TXT 2\n")) == both_published
  })
}

test "a zone that's refused for any reason is reported again when its shared file is saved" {
  with_shared_files(process => {
    write(
      "c.zone",
      brief_top + each(
        "a AA 1\n$INCLUDE outer.inc\n",
        "a TXT \"\n$INCLUDE outer.inc\n",
        "a TXT (\n$INCLUDE outer.inc\n",
        "$INCLUDE gone\n$INCLUDE outer.inc\n",
        "$INCLUDE outer.inc\n; cut sh",
      ),
    )
    wait(2s)
    expect printed_after(process, () => write("common/x.inc", "x TXT 2\n"))
      .has("c: no usable source, so serial 42 stays in service")
  })
}

test "a zone that has stopped including a file prints nothing when it's saved" {
  with_shared_files(process => {
    write("outer.inc", each("; nothing\n", "a AA 1\n"))
    wait(2s)
    expect printed_after(process, () => write("common/x.inc", "x TXT 2\n")) == [both_published[0]]
    expect printed_after(process, () => write("common/other.inc", "junk")) == []
  })
}

test "moving a record between two files within the settling time publishes nothing" {
  with_shared_files(process => {
    write("late.inc", "; nothing yet\n")
    wait(2s)
    expect printed_after(process, () => {
      // The zone hasn't been read with late.inc yet, and still has to wait for it.
      write("outer.inc", "$INCLUDE late.inc\n")
      wait(800ms)
      write("late.inc", "; still nothing\n")
      wait(800ms)
      write("b.zone", brief_top + "$INCLUDE outer.inc\nx TXT 1\n")
    }) == ["b: no change, so serial 42 stays in service"]
  })
}

test "shared files that several people save at once are published together" {
  with_shared_files(process => {
    expect printed_after(
      process,
      () => for round in 1..=9 {
        write("common/x.inc", "x TXT {round}\n")
        wait(300ms)
        write("outer.inc", "$INCLUDE common/x.inc\ny TXT {round}\n")
        wait(300ms)
      },
    ) == [both_published[0], "b: published serial 43 (2 added, 1 removed)"]
    expect read_file("out/b.zone") is some(text) and text.count(`TXT "9"`) == 2
  })
}

test "a zone that waits for an open file says so once, and again when a shared file is saved" {
  with_shared_files(process => {
    (name, waiting) = each(
      ("outer.inc", "outer.inc: it's still being written (included by b.zone)"),
      ("b.zone", "b.zone: it's still being written"),
    )
    main_host().run_function(() => {
      writer = io.open_to_write("zones/{name}")
      writer.add("; one\n")
      _ = tasks.sleep(1500ms)
      writer.add("; two\n")
      _ = tasks.sleep(1500ms)
      io.save("zones/common/x.inc", "x TXT 2\n")
      _ = tasks.sleep(1500ms)
    })

    expect process.stderr().lines() == [waiting, waiting]
    expect printed_after(process, () => {}) == [both_published[1]]
  })
}

test "a shared file that can't be read is tried again, and one that's missing isn't" {
  with_shared_files(process => {
    write("c.zone", brief_top + "$INCLUDE gone\n")
    write("common/x.inc", "x TXT 2\n")
    main_host().run_function(() => file_details.chmod("zones/common/x.inc", 0))
    wait(2s)
    expect process.stderr().contains("a.zone:5: 'common/x.inc' can't be included: ")

    // This has no event, and leaves the file as it is.
    main_host().edit_disk(disk => disk.ignores_modes = true)
    wait(40s)
    expect both_published.all(line => process.stdout().contains(line))
    expect process.stderr().count("'gone' can't be included") == 1
  })
}

test "a watcher that runs out of watches says so, and still follows shared files" {
  with_shared_files(process => {
    main_host().edit_disk(disk => disk.max_watches = 2)
    write("more/y.inc", "")
    wait(2s)
    expect process.stderr().starts_with("zonekeeper: there are too many subfolders to watch")

    write("common/x.inc", "x TXT 2\n")
    wait(12s)
    expect both_published.all(line => process.stdout().contains(line))
  })
}

test "a published folder that's below the sources takes no watch" {
  with_tool(() => {
    write("a.zone", brief_top)
    main_host().edit_disk(disk => disk.max_watches = 1)
    process = start_command("watch zones zones/out")
    wait(2s)
    expect process.stdout() == "a: published serial 42 (3 records)\n" and process.stderr() == ""
  })
}
