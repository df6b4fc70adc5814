// These tests run the real main on sources that spell one zone's name in several ways.
import server/scenarios { CommandResult, read_file, run_command, write_file }
import ./main
import ./samples

with scenarios

const publish = "publish zones out"

fn save(zone: Str, number: Int) {
  write_file("zones/{zone}.zone", samples.brief_top + "www TXT {number}\n")
}

fn with_tool(scene: fn()) { scenarios.run(main.main, autostart: false, scene) }

test "a second spelling is refused, and the one with a history goes on" {
  with_tool(() => {
    save("Example.com", 1)
    _ = run_command(publish)
    save("Example.com", 2)
    save("example.com", 9)
    expect run_command(publish) == CommandResult {
      exit_code: 1,
      stdout: """
        Example.com: published serial 43 (1 added, 1 removed)
        Example.com: every old answer should have expired

        """,
      stderr: "example.com.zone: it names the same zone as zones/Example.com.zone\n",
    }

    expect read_file("out/example.com.zone") is none
    expect run_command("check zones/example.com.zone").exit_code == 0

    write_file("renamed/EXAMPLE.COM.zone", samples.brief_top)
    expect run_command("publish renamed out") == CommandResult {
      exit_code: 1,
      stdout: "Example.com: no usable source, so serial 43 stays in service\n",
      stderr: "EXAMPLE.COM.zone: it names the same zone as out/Example.com.zone\n",
    }
  })
}

test "two new spellings are both refused" {
  with_tool(() => {
    for zone in ["example.com", "example.com.", "example.edu", "example.org", `\101xample.org`] {
      save(zone, 1)
    }

    expect run_command(publish) == CommandResult {
      exit_code: 1,
      stdout: "example.edu: published serial 42 (4 records)\n",
      stderr: """
        \\101xample.org.zone: it names the same zone as zones/example.org.zone
        example.com.zone: it names the same zone as zones/example.com..zone
        example.com..zone: it names the same zone as zones/example.com.zone
        example.org.zone: it names the same zone as zones/\\101xample.org.zone

        """,
    }
  })
}
