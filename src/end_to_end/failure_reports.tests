// These tests give all that's printed when a zone's files or its reload are at fault.
import exec { Script }
import server/scenarios { CommandResult, run_command, write_file }
import ./machine { set_command, with_tool, write }
import ../zone_file

with scenarios

const publish = "publish zones out --reload 'rndc reload'"

// Its answers expire at once.
fn zone_with(address: Str) -> Text {
  """
    $TTL 0
    @ SOA ns.example.net. admin.example.net. 41 2h 30m 2w 0
      NS ns.example.net.
    www A {address}

    """
}

test "each zone reports its own failure, through several runs, and the others go on" {
  with_tool(() => {
    for zone in ["a", "b", "c"] { write("{zone}.example.zone", zone_with("192.0.2.1")) }
    write_file("out/c.example.zone", zone_with("192.0.2.7"))
    b_refused = "b.example: reload failed: it exited with 1\n"
    c_foreign = "c.example: failed: mend or remove out/c.example.zone: zonekeeper didn't write it\n"
    set_command(Script { code: 1 })
    Exec.register_once("sh", Script {})
    expect run_command(publish) == CommandResult {
      exit_code: 1,
      stdout: """
        a.example: published serial 42 (3 records)
        a.example: reloaded
        b.example: published serial 42 (3 records)

        """,
      stderr: b_refused + c_foreign,
    }

    write("a.example.zone", zone_with("192.0.2.2"))
    expect run_command(publish) == CommandResult {
      exit_code: 1,
      stdout: """
        a.example: published serial 43 (1 added, 1 removed)
        a.example: the copy hasn't been reloaded, so no expiry is known until it is
        b.example: no change, so serial 42 stays in service

        """,
      stderr: "a.example: reload failed: it exited with 1\n" + b_refused + c_foreign,
    }

    write_file("out/b.example.zone", zone_file.header)
    damage = "mend or remove out/b.example.zone: it's damaged (there's no SOA record)\n"
    expect run_command("status out") == CommandResult {
      exit_code: 1,
      stdout: """
        a.example: serial 43 is in service
          www.a.example. A 192.0.2.1: TTL 0s, from when the copy is reloaded
        a.example: the copy hasn't been reloaded, so no expiry is known until it is
        b.example: the copy hasn't been reloaded

        """,
      stderr: "b.example: failed: {damage}",
    }

    write("a.example.zone", zone_with("192.0.2"))
    set_command(Script {})
    expect run_command(publish) == CommandResult {
      exit_code: 1,
      stdout: """
        a.example: no usable source, so serial 43 stays in service
        a.example: reloaded
        a.example: every old answer should have expired

        """,
      stderr: "a.example.zone:4: '192.0.2' isn't an IPv4 address\n"
        + "b.example: failed: {damage}b.example: reload failed: {damage}"
        + c_foreign,
    }

    expect run_command("publish out zones") == CommandResult {
      exit_code: 2,
      stderr: "zonekeeper: the first folder has .ledgers, "
        + "so it holds published copies and not sources\n",
    }
  })
}

test "a folder where a copy belongs stops only that zone" {
  with_tool(() => {
    for zone in ["a", "b"] { write("{zone}.example.zone", zone_with("192.0.2.1")) }
    write_file("out/a.example.zone/notes", "in the way\n")
    expect run_command("publish zones out") == CommandResult {
      exit_code: 1,
      stdout: "b.example: published serial 42 (3 records)\n",
      stderr: "a.example: failed: \"out/a.example.zone\": it's a folder\n",
    }
  })
}

test "a damaged ledger is reported for the publication, and again for the reload" {
  with_tool(() => {
    write("a.example.zone", zone_with("192.0.2.1"))
    write_file("out/.ledgers/a.example.json", "junk\n")
    result = run_command(publish)
    damage = "mend or remove out/.ledgers/a.example.json: it's damaged ("
    expect result.exit_code == 1 and result.stdout == ""
    expect result.stderr.lines() is [first, second]
      and first.starts_with("a.example: failed: {damage}")
      and second.starts_with("a.example: can't keep track of reloads: {damage}")
  })
}

test "a copy with no ledger keeps its serial, and is reloaded" {
  with_tool(() => {
    write("a.example.zone", zone_with("192.0.2.1"))
    write_file(
      "out/a.example.zone",
      """
        ; Published by zonekeeper. Edit the source, and not this copy.
        a.example. 0 IN SOA ns.example.net. admin.example.net. 70 7200 1800 1209600 0
        a.example. 0 IN NS ns.example.net.
        www.a.example. 0 IN A 192.0.2.1

        """,
    )
    set_command(Script {})
    expect run_command(publish) == CommandResult {
      stdout: """
        a.example: published serial 70 (0 added, 0 removed)
        a.example: reloaded
        a.example: every old answer should have expired

        """,
      stderr: "a.example: the ledger is missing, "
        + "so answers that were superseded earlier may linger unreported\n",
    }
  })
}
