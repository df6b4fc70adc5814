// These tests run the real main on zones that include files.
import file_details
import sim
import system
import server/scenarios { CommandResult, main_host, read_file, run_command, write_file }
import ./machine { with_tool, write }
import ../samples { brief_top }

with scenarios

fn publish() -> CommandResult { run_command("publish zones out") }

fn write_with_directives() {
  write(
    "example.com.zone",
    """
      $INCLUDE common/soa.inc
      @ MX 10 mail.example.net.
      www A 192.0.2.1
      $include "common/office.inc" north
        TXT "web"
      $INCLUDE common/office.inc south.example.com.
      ftp A 192.0.2.2
      $GENERATE 1-2 shop$ 5m IN MX "10 mx$\{8,2}.example.net."
        TXT "files"

      """,
  )
  write(
    "2.0.192.in-addr.arpa.zone",
    """
      $INCLUDE common/soa.inc
      $GENERATE 8-13/2 $ PTR pool-$\{-8,3}-$\{0,2,x}.example.net.

      """,
  )
}

fn write_out() {
  write(
    "example.com.zone",
    brief_top + """
        MX 10 mail.example.net.
      www A 192.0.2.1
      www 1h TXT "web"
      north 1h A 192.0.2.9
      printer.north 1h A 192.0.2.10
      south 1h A 192.0.2.9
      printer.south 1h A 192.0.2.10
      ftp 1h A 192.0.2.2
      ftp 1h TXT "files"
      shop1 5m MX 10 mx09.example.net.
      shop2 5m MX 10 mx10.example.net.

      """,
  )
  write(
    "2.0.192.in-addr.arpa.zone",
    brief_top + """
      8 PTR pool-000-08.example.net.
      10 PTR pool-002-0a.example.net.
      12 PTR pool-004-0c.example.net.

      """,
  )
}

test "zones that share files follow them, and writing their records out changes nothing" {
  with_tool(() => {
    write_with_directives()
    write("example.org.zone", brief_top)
    write(
      "common/soa.inc",
      "$TTL 0\n@ SOA ns1.example.net. admin.example.net. 41 2h 30m 2w 0\n$INCLUDE common/ns.inc\n",
    )
    write("common/ns.inc", "  NS ns1.example.net.\n  NS ns2.example.net.\n")
    write("common/office.inc", "$TTL 1h\n@ A 192.0.2.9\nprinter A 192.0.2.10\n")
    expect publish() == CommandResult {
      stdout: """
        2.0.192.in-addr.arpa: published serial 42 (6 records)
        example.com: published serial 42 (14 records)
        example.org: published serial 42 (3 records)

        """,
    }

    write_out()
    expect publish() == CommandResult {
      stdout: """
        2.0.192.in-addr.arpa: no change, so serial 42 stays in service
        example.com: no change, so serial 42 stays in service
        example.org: no change, so serial 42 stays in service

        """,
    }

    write_with_directives()
    write("common/ns.inc", "  NS ns1.example.net.\n  NS ns3.example.net.\n")
    expect publish() == CommandResult {
      stdout: """
        2.0.192.in-addr.arpa: published serial 43 (1 added, 1 removed)
        2.0.192.in-addr.arpa: every old answer should have expired
        example.com: published serial 43 (1 added, 1 removed)
        example.com: every old answer should have expired
        example.org: no change, so serial 42 stays in service

        """,
    }

    write("common/office.inc", "$TTL 1h\n@ A 192.0.2.9\nprinter A 192.0.2.1")
    expect publish() == CommandResult {
      exit_code: 1,
      stdout: """
        2.0.192.in-addr.arpa: no change, so serial 43 stays in service
        example.com: no usable source, so serial 43 stays in service
        example.org: no change, so serial 42 stays in service

        """,
      stderr: "common/office.inc:3: the last line has no newline, "
        + "so the file may have been cut short (included by example.com.zone)\n",
    }
  })
}

test "check puts its folder before both names" {
  with_tool(() => {
    write("example.com.zone", brief_top + "$INCLUDE hosts.inc\n")
    write("example.org.zone", brief_top + "www A 192.0.2.1\n$INCLUDE hosts.inc\n")
    write("hosts.inc", "; Shared hosts\nweb A 192.0.2.7\nwww CNAME web\n")
    expect run_command("check zones/example.com.zone zones/example.org.zone") == CommandResult {
      exit_code: 1,
      stdout: "example.com: ok, 5 records\n",
      stderr: "zones/hosts.inc:3: www.example.org. is an alias (CNAME), "
        + "so it can't have other records (included by zones/example.org.zone)\n",
    }
  })
}

const outside = "it's outside the source's folder, or in one that can't be entered"

test "a file that's outside the folder or empty is refused, and one with only a comment isn't" {
  with_tool(() => {
    write("example.com.zone", brief_top + "$INCLUDE ../private.inc\n")
    write_file("private.inc", "www A 192.0.2.1\n")
    write("example.net.zone", brief_top + "$INCLUDE empty.inc\n")
    write("empty.inc", "")
    write("example.org.zone", brief_top + "$INCLUDE later.inc\n")
    write("later.inc", "; Nothing yet\n")
    expect publish() == CommandResult {
      exit_code: 1,
      stdout: "example.org: published serial 42 (3 records)\n",
      stderr: """
        example.com.zone:5: '../private.inc' can't be included: {outside}
        example.net.zone:5: 'empty.inc' can't be included: it's empty

        """,
    }
  })
}

test "a file is within itself under another name" {
  with_tool(() => {
    write("example.com.zone", brief_top + "$INCLUDE a.inc\n")
    write("a.inc", "$INCLUDE more/b.inc\n")
    name = each("./a.inc", "more/../more/b.inc", "example.com.zone")
    write("more/b.inc", "www A 192.0.2.1\n$INCLUDE {name}\n")
    expect run_command("check zones/example.com.zone") == CommandResult {
      exit_code: 1,
      stderr: "zones/more/b.inc:2: '{name}' can't be included: it would be within itself "
        + "(included by zones/example.com.zone)\n",
    }
  })
}

test "a name may go through .. and links, so long as it stays in the folder" {
  with_tool(() => {
    write_file("private.inc", "a TXT 1\n")
    write("sub/a.inc", "a TXT 1\n")
    main_host().run_function(() => {
      for (link, target) in [
        ("in", "sub"),
        ("up", ".."),
        ("out", "../private.inc"),
        ("dead", "no"),
      ] {
        file_details.make_symlink(system.any_path(target), "zones/{link}")
      }
    })

    (name, reason): (Str, Str?) = each(
      ("sub/../sub//a.inc", none),
      ("in/a.inc", none),
      ("/here/zones/sub/a.inc", outside),
      ("../zones/sub/a.inc", outside),
      ("up/private.inc", outside),
      ("out", outside),
      ("dead", "no such file or folder"),
      ("a.inc", "no such file or folder"),
      ("sub", "it's a folder"),
    )
    write("a.zone", brief_top + "$INCLUDE {name}\n")
    result = run_command("check zones/a.zone")
    if reason is some(text) {
      expect result.exit_code == 1
        and result.stderr.ends_with("zones/a.zone:5: '{name}' can't be included: {text}\n")
    } else {
      expect result == CommandResult { stdout: "a: ok, 4 records\n" }
    }
  })
}

test "an included file's name can't forge a line of a report" {
  with_tool(() => {
    write("a.zone", brief_top + "$INCLUDE b\\010c\n")
    write("b\nc", "a AA 1\n")
    expect publish().stderr == "b\\010c:1: 'AA' isn't a known record type (included by a.zone)\n"
  })
}

test "a record that moves between two files while they're read is never left out" {
  with_tool(() => {
    write("a.zone", brief_top + "$INCLUDE one\n$INCLUDE two\n")
    write("one", "a TXT 1\n")
    write("two", "b TXT 1\n")
    _ = publish()

    // The record is added before it's removed, so at every moment one of the files has it.
    operation = each(1..=150)
    (result, move) = sim.pause_at_file_operation(operation, 1m, publish, _ => {
      write("one", "a TXT 1\nb TXT 1\n")
      write("two", "; moved\n")
    })

    if operation == 150 { expect move is none }
    expect result.stdout == "a: no change, so serial 42 stays in service\n"
      or result.stderr.ends_with(": it's still being written (included by a.zone)\n")
    expect read_file("out/a.zone") is some(text) and text.contains("b.a. 0 IN TXT")
  })
}
