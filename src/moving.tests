// These tests take the published folder from under a running keeper.
import exec { Script }
import io
import server/scenarios { main_host, read_file, run_command, start_command, wait, write_file }
import ./main
import ./samples

with scenarios

const zones: [Str] = ["a", "b", "c"]

fn save_all(number: Int) {
  for zone in zones {
    write_file("zones/{zone}.zone", samples.text("www TXT {number}"))
  }
}

// Each zone is at 44 and has been edited, and backup/ has it at 42.
fn with_zones(scene: fn()) {
  scenarios.run(main.main, autostart: false, () => {
    for number in 1..=3 {
      save_all(number)
      if number == 1 { _ = run_command("publish zones backup") }
      _ = run_command("publish zones out")
    }

    save_all(4)
    scene()
  })
}

// Returns the zone of each run of the reload command so far.
fn reloads() -> List<Text> { Exec.start_settings.map(start => start.env[0].value) }

test "once the folder is moved during a reload, no other zone is published" {
  with_zones(() => {
    Exec.register("sh", Script { steps: [:sleep(3s)] })
    process = start_command("{each("publish", "watch")} zones out --reload 'sleep 3'")
    wait(2s)
    is_restored = each(false, true)
    restored: Text? = if is_restored { read_file("backup/b.zone") } else { none }
    main_host().run_function(() => {
      io.rename("out", "old")
      if is_restored { io.rename("backup", "out") }
    })

    expect process.wait_for_exit(3s) == 2 and reloads() == ["a"]
    expect process.stderr().lines().last() is some(line) and line.starts_with("zonekeeper: out: ")
    expect read_file("out/b.zone") == restored
    expect run_command("status old b").stdout.starts_with("b: serial 44 is in service\n")
  })
}
