// These tests run the real main with --reload, and a scripted shell. test/reload.sh has a real one.
import exec { Script }
import server/scenarios {
  CommandResult, move_clock, power_loss, read_file, remove_file, run_command, start_command, wait,
  write_file,
}
import ./machine { ledger, published_copy, reloads, save, served, set_command, source, with_tool }
import ../samples
import ../zone_file

with scenarios

const publish = "publish zones out --reload 'rndc reload'"

const refusal = Script { code: 3, steps: [:stderr("connection refused\nmore\n")] }
const refused = "example.com: reload failed: it exited with 3: connection refused\n"
const reloaded = "example.com: reloaded\n"

// The command succeeds, though it writes to both of its streams.
fn with_command(scene: fn()) {
  with_tool(() => {
    set_command(Script { steps: [:stdout("zone reload queued\n"), :stderr("a warning\n")] })
    save("a TXT 1")
    scene()
  })
}

test "each new copy is reloaded, even the first, and no unchanged or refused one" {
  with_command(() => {
    write_file("zones/example.org.zone", samples.text())
    expect run_command(publish) == CommandResult {
      stdout: """
        example.com: published serial 42 (4 records)
        example.com: reloaded
        example.org: published serial 42 (3 records)
        example.org: reloaded

        """,
    }

    save("a TXT 2")
    write_file("zones/example.org.zone", samples.text("www A 192.0.2"))
    expect run_command(publish) == CommandResult {
      exit_code: 1,
      stdout: """
        example.com: published serial 43 (1 added, 1 removed)
        example.com: reloaded
        example.com: old answers may linger until 2027-03-01T10:00:01Z (in 1h)
        example.org: no usable source, so serial 42 stays in service

        """,
      stderr: "example.org.zone:5: '192.0.2' isn't an IPv4 address\n",
    }

    save("a TXT 2 ; only a comment")
    _ = run_command(publish)
    expect reloads() == ["example.com", "example.org", "example.com"]
  })
}

test "a failed reload leaves the copy and the other zones, and is tried until it succeeds" {
  with_command(() => {
    write_file("zones/example.org.zone", samples.text())
    Exec.register_once("sh", refusal)
    expect run_command(publish) == CommandResult {
      exit_code: 1,
      stdout: """
        example.com: published serial 42 (4 records)
        example.org: published serial 42 (3 records)
        example.org: reloaded

        """,
      stderr: refused,
    }

    kept = "example.com: no change, so serial 42 stays in service\n"
    other = "example.org: no change, so serial 42 stays in service\n"
    Exec.register_once("sh", refusal)
    expect run_command(publish)
      == CommandResult { exit_code: 1, stdout: kept + other, stderr: refused }
    expect run_command(publish) == CommandResult { stdout: kept + reloaded + other }
    expect run_command(publish) == CommandResult { stdout: kept + other }
    expect reloads() == ["example.com", "example.org", "example.com", "example.com"]
  })
}

test "an empty command is a mistake in the command line" {
  with_command(() => {
    result = run_command("{each("publish", "watch")} zones out --reload '{each("", " ")}'")
    expect result.exit_code == 2 and result.stdout == "" and result.stderr.contains("--reload")
    expect read_file(published_copy) is none
  })
}

test "without the option nothing is run, no reload is called for and none is forgotten" {
  with_command(() => {
    _ = run_command("publish zones out")
    expect run_command(publish).exit_code == 0 and reloads() == []

    save("a TXT 2")
    Exec.register_once("sh", refusal)
    _ = run_command(publish)
    save(each("a TXT 2", "a TXT 3"))
    expect run_command("publish zones out").exit_code == 0 and reloads().size == 1
    expect run_command(publish).stdout.contains(reloaded)
  })
}

test "a failed reload is tried again once, whether the source is changed, broken or gone" {
  with_command(() => {
    Exec.register_once("sh", refusal)
    _ = run_command(publish)
    records: Str? = each("a TXT 2", "a AA 1", none)
    if records is some(text) { save(text) } else { remove_file(source) }

    Exec.register_once("sh", refusal)
    failed = run_command(publish)
    expect failed.exit_code == 1 and failed.stderr.ends_with(refused) and reloads().size == 2
    expect run_command(publish).stdout.contains("stays in service\n" + reloaded)
    expect reloads().size == 3
  })
}

test "a copy that's missing or damaged isn't reloaded, and that's reported" {
  with_command(() => {
    Exec.register_once("sh", refusal)
    _ = run_command(publish)
    remove_file(source)
    if each(false, true) {
      remove_file(published_copy)
    } else {
      write_file(published_copy, zone_file.header)
    }

    result = run_command(publish)
    expect result.exit_code == 1 and result.stderr.contains("example.com: reload failed: ")
    expect reloads().size == 1
  })
}

test "a reload that was lost with its ledger is run when the ledger is made again" {
  with_command(() => {
    Exec.register_once("sh", refusal)
    _ = run_command(publish)
    write_file(ledger, "junk")
    expect run_command(publish).stderr.contains("can't keep track of reloads: mend or remove")
    remove_file(ledger)
    expect run_command(publish).stdout.contains("(0 added, 0 removed)\n" + reloaded)
  })
}

test "if the keeper is killed or loses power during a reload, its next run sees to it" {
  with_command(() => {
    Exec.register_once("sh", Script { steps: [:sleep(20s)] })
    process = start_command(publish)
    wait(5s)
    if each(false, true) { process.signal(:kill) } else { power_loss() }
    remove_file(source)
    expect run_command(publish).stdout.ends_with(reloaded) and reloads().size == 2
  })
}

test "whatever fails, a new copy is reloaded by the next run, and an old one never is" {
  with_command(() => {
    _ = run_command("publish zones out")
    save("a TXT 2")
    result = simulate(() => run_command(publish))
    if result.exit_code == 0 { expect result.stdout.contains(reloaded) }

    save("a AA 1")
    set_command(Script {})
    printed = result.stdout + run_command(publish).stdout
    if served().serial == 43 {
      expect printed.contains(reloaded)
    } else {
      // A power cut may have undone a copy that was in place, but whose sync had failed.
      expect reloads().is_empty() or printed.contains("serial 43 is in service\n" + reloaded)
    }

    expect not run_command(publish).stdout.contains(reloaded)
  })
}

test "there's no all-clear while the server has the old copy, and lifetimes count from the reload" {
  with_command(() => {
    _ = run_command(publish)
    save("a TXT 2")
    Exec.register_once("sh", refusal)
    unknown = "example.com: the copy hasn't been reloaded, so no expiry is known until it is\n"
    expect run_command(publish).stdout
      == "example.com: published serial 43 (1 added, 1 removed)\n" + unknown

    move_clock(24h)
    expect run_command("status out") == CommandResult {
      exit_code: 1,
      stdout: "example.com: serial 43 is in service\n"
        + "  a.example.com. TXT \"1\": TTL 1h, from when the copy is reloaded\n"
        + unknown,
    }

    expect run_command("{publish} --lag 1m").stdout == """
      example.com: no change, so serial 43 stays in service
      example.com: reloaded
      example.com: old answers may linger until 2027-03-02T10:01:01Z (in 1h1m)

      """
  })
}

test "a retry keeps the lag that the change was published with" {
  with_command(() => {
    save("a 1m TXT 1")
    _ = run_command(publish)
    save("a 1m TXT 2")
    Exec.register_once("sh", refusal)
    _ = run_command("{publish} --lag 1h")
    expect run_command(publish).stdout.ends_with("(in 1h1m)\n")

    save("a 1m TXT 3")
    _ = run_command(publish)
    expect run_command("status out").stdout.contains(`TXT "2": TTL 1m, until 2027-03-01T09:01:01Z`)
  })
}

test "a ledger from before lags were kept goes by the lag of the run that reloads" {
  with_command(() => {
    _ = run_command(publish)
    save("a TXT 2")
    Exec.register_once("sh", refusal)
    _ = run_command("{publish} --lag 1h")

    saved = read_file(ledger) else panic("it was just published")
    write_file(ledger, saved.replace(`,"lag":3600`, ""))
    expect run_command("{publish} --lag 5m").stdout.ends_with("(in 1h5m)\n")
  })
}

test "whatever fails, the run that finishes a change doesn't shorten its lag" {
  with_command(() => {
    save("a 1m TXT 1")
    _ = run_command(publish)
    save("a 1m TXT 2")
    _ = simulate(() => run_command("{each(publish, "publish zones out")} --lag 24h"))
    was_published = served().serial == 43

    set_command(Script {})
    expect run_command(publish).exit_code == 0
    if was_published {
      expect run_command("status out").stdout.contains("until 2027-03-02T")
    }
  })
}

const not_reloaded = "example.com: the copy hasn't been reloaded\n"

test "status shows a failed reload of a first copy or of added glue" {
  with_command(() => {
    has_glue = each(false, true)
    if has_glue {
      save("child NS ns.example.net.")
      _ = run_command(publish)
      save("child NS ns.example.net.\nns.child A 192.0.2.1")
    }

    Exec.register_once("sh", refusal)
    _ = run_command(publish)
    usual = """
      example.com: serial {if has_glue { 43 } else { 42 }} is in service
      example.com: every old answer should have expired

      """
    expect run_command("status out") == CommandResult { exit_code: 1, stdout: usual + not_reloaded }

    _ = run_command(publish)
    expect run_command("status out") == CommandResult { stdout: usual }
  })
}

type CopyState = kept | removed | edited | damaged

test "whatever else status has to say, it shows an owed reload, unless old answers wait for it" {
  with_command(() => {
    write_file("zones/example.org.zone", samples.text())
    cut = "child NS ns.example.net.\n"
    save(cut + "a TXT 1")
    _ = run_command(publish)
    save(cut + each("a TXT 1", "a TXT 2"))  // An earlier change may have left an answer lingering.
    _ = run_command(publish)

    has_old_answer = each(false, true)
    change = if has_old_answer { "a TXT 3\n" } else { "ns.child A 192.0.2.1\n" }
    write_file(source, ((read_file(source) else panic("it was just saved")).bytes) + change)
    Exec.register_once("sh", refusal)
    _ = run_command(publish)
    text = read_file(published_copy) else panic("it was just published")
    match each(CopyState.all) {
      :kept => {}
      :removed => remove_file(published_copy)
      :edited => write_file(published_copy, text + "urgent 60 TXT 1\n")
      :damaged => write_file(published_copy, zone_file.header)
    }

    named = run_command("status out example.com")
    other = run_command("status out example.org")
    expect named.exit_code == 1 and other.exit_code == 0
    expect named.stdout.ends_with(not_reloaded) == not has_old_answer
    expect run_command("status out")
      == CommandResult { ..named, stdout: named.stdout + other.stdout }
  })
}

const watch = "watch zones out --reload 'rndc reload'"

test "watch reloads each new copy, and tries a failure again every 30 s, whatever is saved" {
  with_command(() => {
    set_command(refusal)
    process = start_command(watch)
    wait(2s)
    expect reloads().size == 1

    records: Str? = each("a TXT 1 ; the same", "a AA 1", none)
    if records is some(text) { save(text) } else { remove_file(source) }
    wait(28s)
    expect reloads().size == 1
    wait(2s)
    expect reloads().size == 2 and process.stderr().count(refused) == 2

    set_command(Script {})
    wait(30s)
    expect process.stdout().ends_with("example.com: serial 42 is in service\n" + reloaded)
    wait(2m)
    expect reloads().size == 3

    save("a TXT 2")
    wait(2s)
    expect process.stdout().contains("published serial 43 (1 added, 1 removed)\n" + reloaded)
  })
}

test "watch tries a failed reload once at its start, without waiting for the source to settle" {
  with_command(() => {
    set_command(refusal)
    _ = run_command(publish)
    if each(false, true) { remove_file(source) }
    _ = start_command("{watch} --settle {each("0s", "1s", "1h")}")
    wait(500ms)
    expect reloads().size == 2
    wait(25s)
    expect reloads().size == 2
  })
}

test "watch reloads while a source keeps changing, and doesn't publish it" {
  with_command(() => {
    Exec.register_once("sh", refusal)
    process = start_command("{watch} --settle 5s")
    wait(6s)
    for number in 2..=20 {
      save("a TXT {number}")
      wait(2s)
    }

    expect process.stdout().ends_with(reloaded) and served().serial == 42
  })
}

test "reloads that hang all get their turns, and so does a save" {
  with_command(() => {
    set_command(refusal)
    others = ["a", "b", "c", "d", "e"]
    for zone in others { write_file("zones/{zone}.zone", samples.text()) }
    _ = run_command(publish)

    set_command(Script { steps: [:sleep(1h)] })
    _ = start_command(watch)
    wait(40s)
    save("a TXT 2")
    wait(1m)
    expect served().serial == 43
    wait(2m)
    expect others.all(zone => reloads().count(run => run == zone) >= 2)
  })
}

test "watch gives the all-clear once, counting from when the reload succeeded" {
  with_command(() => {
    process = start_command(watch)
    wait(2s)
    save("a 5m TXT 2")  // The answer before it lingers for an hour.
    wait(2s)
    set_command(refusal)
    save("a 5m TXT 3")
    wait(2s)
    move_clock(2h)
    wait(15s)
    set_command(Script {})
    wait(15s)
    expect process.stdout().lines().last() is some(line) and line.ends_with("(in 5m)")

    wait(4m + 50s)
    expect not process.stdout().contains("expired")
    wait(1m)
    expect process.stdout().count("every old answer should have expired") == 1
  })
}

test "a signal lets a reload finish" {
  with_command(() => {
    set_command(Script { steps: [:sleep(10s)] })
    process = start_command(watch)
    wait(2s)
    process.signal(:term)
    expect process.wait_for_exit(10s) == 143 and process.stdout().ends_with(reloaded)
    expect not run_command(publish).stdout.contains(reloaded)
  })
}
