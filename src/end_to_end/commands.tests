// These tests run check, publish and status on a simulated machine.
import io
import server/scenarios {
  CommandResult, check_concurrent, checkpoint, main_host, move_clock, power_loss, read_file,
  remove_file, run_command, start_command, wait, write_file,
}
import system
import ./machine { is_served, ledger, published_copy, save, served, source, with_tool }
import ../samples
import ../zone_file
import ../zones { Version }

with scenarios

const first_records = "www 5m A 192.0.2.1"

test "check reports on every file, and exits with 1 if any is bad" {
  with_tool(first_records, () => {
    expect run_command("check {source}") == CommandResult { stdout: "example.com: ok, 4 records\n" }

    write_file("example.net.zone", samples.text("www A 192.0.2"))
    expect run_command("check example.net.zone gone.zone a..b.zone notes.txt {source}")
      == CommandResult {
        exit_code: 1,
        stdout: "example.com: ok, 4 records\n",
        stderr: """
          example.net.zone:5: '192.0.2' isn't an IPv4 address
          gone.zone: no such file or folder
          a..b.zone: 'a..b' has an empty label
          notes.txt: a zone's file is named for it, as example.com.zone is

          """,
      }
  })
}

fn publish(records: Str) -> CommandResult {
  save(records)
  run_command("publish zones out")
}

test "a change is published, and a reordering or a broken file isn't" {
  with_tool(first_records, () => {
    expect publish("a TXT 1\nb TXT 2")
      == CommandResult { stdout: "example.com: published serial 42 (5 records)\n" }
    first = read_file(published_copy)

    expect publish("b TXT 2 ; moved up\na TXT 1")
      == CommandResult { stdout: "example.com: no change, so serial 42 stays in service\n" }
    expect publish("a TXT 1\na CNAME b") == CommandResult {
      exit_code: 1,
      stdout: "example.com: no usable source, so serial 42 stays in service\n",
      stderr: "example.com.zone:6: a.example.com. is an alias (CNAME), so it can't have other records\n",
    }

    remove_file(source)
    expect run_command("publish zones out")
      == CommandResult { stdout: "example.com: no usable source, so serial 42 stays in service\n" }
    expect read_file(published_copy) == first

    expect publish("a TXT 3").stdout.lines()[0]
      == "example.com: published serial 43 (1 added, 2 removed)"
    expect is_served(43, "a TXT 3")
    expect read_file(source) == samples.text("a TXT 3")
  })
}

// A zone whose answers expire at once, with its name server's address last.
fn brief_zone(serial: u32, www: Str) -> Text {
  "$TTL 0\n@ SOA ns admin {serial} 2h 30m 2w 0\n  NS ns\nwww A {www}\nns A 192.0.2.53\n"
}

const cut_short = "the last line has no newline, so the file may have been cut short"

test "a file that was cut short in an address or a comment is refused" {
  with_tool(first_records, () => {
    whole = brief_zone(41, "192.0.2.1")
    write_file(source, whole)
    expect run_command("publish zones out")
      == CommandResult { stdout: "example.com: published serial 42 (4 records)\n" }

    (cut, line) = each(("{whole.trim_suffix("3\n")}", 5), (whole + "; mail serv", 6))
    write_file(source, cut)
    expect run_command("publish zones out") == CommandResult {
      exit_code: 1,
      stdout: "example.com: no usable source, so serial 42 stays in service\n",
      stderr: "example.com.zone:{line}: {cut_short}\n",
    }

    expect run_command("check {source}")
      == CommandResult { exit_code: 1, stderr: "{source}:{line}: {cut_short}\n" }
  })
}

test "a change counts on from the source's serial, if secondaries would take that as higher" {
  with_tool(first_records, () => {
    all_clear = "example.com: every old answer should have expired\n"
    for (serial, www, expected) in [
      (41, "192.0.2.1", "published serial 42 (4 records)\n"),
      (50, "192.0.2.1", "no change, so serial 42 stays in service\n"),
      (50, "192.0.2.2", "published serial 51 (1 added, 1 removed)\n" + all_clear),
      (4_000_000_000, "192.0.2.3", "published serial 52 (1 added, 1 removed)\n" + all_clear),
    ] {
      write_file(source, brief_zone(u32(serial), www))
      expect run_command("publish zones out") == CommandResult { stdout: "example.com: {expected}" }
    }
  })
}

test "after a restore from a backup, raising the source's serial gets past the one in service" {
  with_tool(first_records, () => {
    _ = publish("a TXT 1")
    backup = [published_copy, ledger].map(path => {
      (path, read_file(path) else panic("it was just published"))
    })

    _ = publish("a TXT 2")
    for (path, text) in backup { write_file(path, text) }
    write_file(source, samples.text("a TXT 3").replace(" 41 ", " 50 "))
    expect run_command("publish zones out").exit_code == 0
    expect is_served(51, "a TXT 3")
  })
}

test "a change to any part of the SOA but its serial is published" {
  with_tool(first_records, () => {
    _ = publish("")
    write_file(source, samples.text().replace(" 41 ", " 99 "))
    expect run_command("publish zones out").stdout.contains("no change, so serial 42")

    (before, after) = each(
      ("@ SOA", "@ 5m SOA"),
      ("SOA ns", "SOA ns2"),
      ("admin", "noc"),
      ("2h", "3h"),
      ("30m", "20m"),
      ("2w", "3w"),
      ("10m", "11m"),
    )
    write_file(source, samples.text().replace(before, after))
    expect run_command("publish zones out").stdout.lines()[0]
      == "example.com: published serial 43 (1 added, 1 removed)"
  })
}

test "one bad zone doesn't hold up the others" {
  with_tool(first_records, () => {
    write_file("zones/a.example.zone", "")
    expect publish("").exit_code == 1 and served().serial == 42
  })
}

test "a subfolder isn't a zone, whatever its name" {
  with_tool(first_records, () => {
    write_file("zones/old.zone/example.com.zone", "junk")
    expect publish("") == CommandResult { stdout: "example.com: published serial 42 (3 records)\n" }
  })
}

test "a file that the keeper didn't write is never replaced" {
  with_tool(first_records, () => {
    _ = publish("")
    expect run_command("publish zones zones/").exit_code == 2

    swapped = run_command("publish out zones")
    expect swapped.exit_code == 2 and swapped.stderr.contains("copies and not sources")

    write_file("drafts/example.com.zone", samples.text("a TXT 1"))
    mistaken = run_command("publish drafts zones")
    expect mistaken.exit_code == 1 and mistaken.stderr.contains("zonekeeper didn't write it")
    expect read_file(source) == samples.text("")
  })
}

test "swapping the folders doesn't replace a source that began as a published copy" {
  with_tool(first_records, () => {
    _ = publish("")
    edited = zone_file.render(served()) + "new 60 TXT unpublished ; by hand\n"
    write_file(source, edited)
    _ = run_command("publish out zones")
    expect read_file(source) == edited
  })
}

test "no mix-up of the two folders changes or adds a source" {
  with_tool(first_records, () => {
    _ = publish("a TXT 1")
    as_published = zone_file.render(served())
    text: Text? = each(samples.text("a TXT 2"), as_published, as_published + "b 60 TXT 3\n", none)
    if text is some(saved) { write_file(source, saved) } else { remove_file(source) }

    folders = ["zones", "./zones/", "out"]
    _ = start_command("{each("publish", "watch")} {each(folders)} {each(folders)}")
    wait(2s)
    expect read_file(source) == text
  })
}

test "a damaged ledger or copy stops its zone, and the count goes on once it's removed" {
  with_tool(first_records, () => {
    _ = publish("a TXT 1")
    _ = publish("a TXT 2")
    damaged = each(published_copy, ledger)
    write_file(damaged, zone_file.header)
    result = publish("a TXT 3")
    expect result.exit_code == 1 and result.stderr.contains("{damaged}: it's damaged")

    remove_file(damaged)
    expect publish("a TXT 3").exit_code == 0 and served().serial == 44
  })
}

test "a copy that someone has given a directive for other records is damaged" {
  with_tool(first_records, () => {
    _ = publish("")
    directive = each("$GENERATE 1-2 a 60 TXT $\n", "$INCLUDE a.inc\n")
    write_file(published_copy, zone_file.render(served()) + directive)
    expect publish("").stderr.contains("it's damaged (a copy can't have $")
  })
}

test "a copy whose serial is half way round stops its zone, until it or the ledger is removed" {
  with_tool(first_records, () => {
    _ = publish("a TXT 1")
    write_file(published_copy, zone_file.render(Version { ..served(), serial: 2_147_483_689 }))
    result = publish("a TXT 2")
    expect result.exit_code == 1 and served().zone == samples.version("a TXT 1").zone
    expect result.stderr.contains("above both the copy's 2147483689 and the ledger's 42")

    (removed, serial) = each((published_copy, 43), (ledger, 2_147_483_690))
    remove_file(removed)
    expect publish("a TXT 2").exit_code == 0 and served().serial == serial
  })
}

test "two keepers at once act as if one ran after the other" {
  with_tool(first_records, () => check_concurrent("publish zones out", "publish zones out", busy: [
    "another zonekeeper",
  ]))
}

test "whatever fails, the copy is whole, and no serial stands for two versions" {
  with_tool(first_records, () => {
    _ = publish("a TXT 1")
    save("a TXT 2")
    result = simulate(() => run_command("publish zones out"))

    seen = served()
    if seen.serial == 42 {
      expect result.exit_code != 0 and seen.zone == samples.version("a TXT 1").zone
    } else {
      expect seen == Version { serial: 43, zone: samples.version("a TXT 2").zone }
    }

    records = each("a TXT 1", "a TXT 2", "a TXT 3")
    expect publish(records).exit_code == 0
    power_loss()
    last = served()
    expect last.zone == samples.version(records).zone
      and (last == seen or last.serial > seen.serial)
    if records == "a TXT 2" { expect last.serial == 43 }
  })
}

test "a publication says how long old answers may linger" {
  with_tool(first_records, () => {
    _ = publish("www 1d A 192.0.2.1")
    save("www 5m A 192.0.2.2")
    expect run_command("publish zones out --lag 30s").stdout == """
      example.com: published serial 43 (1 added, 1 removed)
      example.com: old answers may linger until 2027-03-02T09:00:31Z (in 1d30s)

      """
  })
}

test "status lists each old answer until it expires" {
  with_tool(first_records, () => {
    _ = publish("www 1d A 192.0.2.1")
    _ = publish("www 5m A 192.0.2.2\nnew TXT 1")
    expect run_command("status out").stdout == """
      example.com: serial 43 is in service
        new.example.com. has no TXT: TTL 10m, until 2027-03-01T09:10:01Z (in 10m)
        www.example.com. A 192.0.2.1: TTL 1d, until 2027-03-02T09:00:01Z (in 1d)
      example.com: old answers may linger until 2027-03-02T09:00:01Z (in 1d)

      """

    move_clock(11m)
    expect run_command("status out example.com").stdout == """
      example.com: serial 43 is in service
        www.example.com. A 192.0.2.1: TTL 1d, until 2027-03-02T09:00:01Z (in 23h49m)
      example.com: old answers may linger until 2027-03-02T09:00:01Z (in 23h49m)

      """

    move_clock(24h)
    expect run_command("status out") == CommandResult {
      stdout: "example.com: serial 43 is in service\nexample.com: every old answer should have expired\n",
    }

    expect run_command("status out other").exit_code == 1
      and run_command("status zones").exit_code == 2
  })
}

test "a lost ledger's answers linger for the copy's longest TTL, through later edits" {
  with_tool(first_records, () => {
    _ = publish("www 1d A 192.0.2.1")
    _ = publish("www 1d A 192.0.2.2")
    remove_file(ledger)
    expect run_command("publish zones out --lag 30s") == CommandResult {
      stdout: """
        example.com: published serial 43 (0 added, 0 removed)
        example.com: old answers may linger until 2027-03-02T09:00:31Z (in 1d30s)

        """,
      stderr: "example.com: the ledger is missing, "
        + "so answers that were superseded earlier may linger unreported\n",
    }

    move_clock(1h)
    expect publish("www 1d A 192.0.2.2\nnew TXT 1").stdout.contains("until 2027-03-02T09:00:31Z")
    expect run_command("status out").stdout == """
      example.com: serial 44 is in service
        answers from before the ledger was lost: TTL 1d, until 2027-03-02T09:00:31Z (in 23h30s)
        new.example.com. has no TXT: TTL 10m, until 2027-03-01T10:10:01Z (in 10m)
      example.com: old answers may linger until 2027-03-02T09:00:31Z (in 23h30s)

      """

    move_clock(23h + 30s)
    expect run_command("status out").stdout
      == "example.com: serial 44 is in service\nexample.com: every old answer should have expired\n"
  })
}

test "whatever fails while a ledger is made again, the all-clear waits for the old copy's TTL" {
  with_tool(first_records, () => {
    _ = publish("a 1d TXT 1")
    remove_file(ledger)
    save(each("a 1d TXT 1", "a 5m TXT 1"))
    _ = simulate(() => run_command("publish zones out"))
    expect not run_command("status out").stdout.contains("expired")

    expect run_command("publish zones out").exit_code == 0
    expect run_command("status out").stdout.contains("before the ledger was lost: TTL 1d,")
  })
}

test "status doesn't pass over a zone whose ledger is missing" {
  with_tool(first_records, () => {
    _ = publish("")
    remove_file(ledger)
    expect run_command("status out")
      == CommandResult { exit_code: 1, stderr: "example.com: it has no ledger in that folder\n" }
  })
}

test "status names each copy when all of .ledgers is gone" {
  with_tool(first_records, () => {
    write_file("zones/example.net.zone", samples.text())
    _ = publish("")
    main_host().run_function(() => io.remove_tree("out/.ledgers"))
    expect run_command("status out") == CommandResult {
      exit_code: 1,
      stderr: """
        example.com: it has no ledger in that folder
        example.net: it has no ledger in that folder

        """,
    }
  })
}

test "whatever is gone, status reports each zone that's left, and 2 means that nothing is" {
  with_tool(first_records, () => {
    _ = publish("")
    write_file("out/theirs.example.zone", samples.text())
    has_copy = each(true, false)
    if not has_copy { remove_file(published_copy) }
    gone = each("nothing", ".ledgers/example.com.json", ".ledgers")
    main_host().run_function(() => io.remove_tree(system.any_path("out/{gone}")))

    result = run_command("status out")
    if has_copy or gone == "nothing" {
      expect result == run_command("status out example.com")
      expect result.exit_code == if has_copy and gone == "nothing" { 0 } else { 1 }
    } else if gone == ".ledgers" {
      expect result == CommandResult {
        exit_code: 2,
        stderr: "zonekeeper: out/.ledgers: no such file or folder\n",
      }
    } else {
      expect result == CommandResult {}
    }
  })
}

test "status says the same of a zone whether or not it's named, and nothing of others' files" {
  with_tool(first_records, () => {
    _ = publish("")
    write_file("out/theirs.example.zone", samples.text())
    write_file("out/old.zone/notes", "")
    path = each(published_copy, ledger)
    match each("kept", "removed", "damaged") {
      "removed" => remove_file(path)
      "damaged" => write_file(path, "junk")
      else => {}
    }

    expect run_command("status out") == run_command("status out example.com")
  })
}

test "status gives no all-clear for a copy that someone has edited" {
  with_tool(first_records, () => {
    _ = publish("")
    write_file(published_copy, zone_file.render(served()) + "urgent 60 TXT 1\n")
    result = run_command("status out")
    expect result.exit_code == 1 and result.stdout.contains("no expiry is known")
  })
}

test "whatever fails, an old answer's day counts from when it left service, or later" {
  with_tool(first_records, () => {
    _ = publish("a 1d TXT 1")
    save("a 5m TXT 2")
    var last_served_at = checkpoint().at
    _ = simulate(() => run_command("publish zones out"))
    if served().serial == 43 {
      expect not run_command("status out").stdout.contains("expired")
    }

    // The simulation may cut the power after that command, which undoes a copy that wasn't synced.
    was_replaced = served().serial == 43
    move_clock(12h)
    if not was_replaced { last_served_at = checkpoint().at }
    _ = publish(if was_replaced { each("a 5m TXT 3", "broken") } else { "a 5m TXT 3" })
    move_clock(24h - 1s - Duration.from_ms(checkpoint().at - last_served_at))
    expect run_command("status out").stdout.contains(`a.example.com. TXT "1": TTL 1d`)
    move_clock(13h)
    expect run_command("status out").stdout.contains("every old answer should have expired")
  })
}

test "a file's name can't forge a line of a report" {
  with_tool(first_records, () => {
    remove_file(source)
    write_file("zones/a\nexample.com.zone", samples.text())
    _ = run_command("publish zones out")
    expect run_command("status out").stdout == """
      a\\010example.com: serial 42 is in service
      a\\010example.com: every old answer should have expired

      """

    write_file("a\u{1b}b.zone", brief_zone(41, "192.0.2.1"))
    expect run_command("check a\u{1b}b.zone")
      == CommandResult { stdout: "a\\027b: ok, 4 records\n" }
  })
}

test "check counts a range's records, and refuses one that's too long without making them" {
  with_tool(first_records, () => {
    write_file("example.com.zone", samples.brief_top + "$GENERATE 0-2147483647 host$ A 192.0.2.1\n")
    write_file(
      "example.org.zone",
      samples.brief_top + """
        $generate 2147483640-2147483647/7 host$ A 192.0.2.$\{-2147483640}
        $GENERATE 0-255 pool A 198.51.100.$
        pool A 198.51.100.7

        """,
    )
    expect run_command("check example.com.zone example.org.zone") == CommandResult {
      exit_code: 1,
      stdout: "example.org: ok, 261 records\n",
      stderr: "example.com.zone:5: a zone can't generate over 1,000,000 records, so reading stops here\n",
    }
  })
}

test "check refuses a generated value that would lose its second half, but not with inner quotes" {
  with_tool(first_records, () => {
    line = "$GENERATE 1-2 k$._domainkey TXT"
    write_file("example.com.zone", "{samples.brief_top}{line} \"v=DKIM1; k=rsa\"\n")
    write_file(
      "example.org.zone",
      "{samples.brief_top}{line} {`"\"v=DKIM1; k=rsa\"" ; a comment`}\n",
    )
    result = run_command("check example.com.zone example.org.zone")
    expect result.exit_code == 1 and result.stdout == "example.org: ok, 5 records\n"
    expect result.stderr.starts_with("example.com.zone:5: a ';' here would begin a comment")
  })
}
