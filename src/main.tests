// These tests run the real main on a simulated machine.
import server/scenarios { CommandResult, run_command, write_file }
import ./samples

with scenarios

const source = "zones/example.com.zone"

fn with_tool(scene: fn()) {
  text = samples.text("www 5m A 192.0.2.1")
  scenarios.run(main, autostart: false, files: [(source, text.bytes)], scene)
}

test "check reports on every file, and exits with 1 if any is bad" {
  with_tool(() => {
    expect run_command("check {source}") == CommandResult { stdout: "example.com: ok, 4 records\n" }

    write_file("example.net.zone", samples.text("www A 192.0.2"))
    expect run_command("check example.net.zone gone.zone a..b.zone notes.txt {source}")
      == CommandResult {
        exit_code: 1,
        stdout: "example.com: ok, 4 records\n",
        stderr: """
          example.net.zone:5: '192.0.2' isn't an IPv4 address
          gone.zone: no such file or folder
          a..b.zone: 'a..b' has an empty label
          notes.txt: a zone's file is named for it, as example.com.zone is

          """,
      }
  })
}
