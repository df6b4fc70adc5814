// These tests run the real main on files with hostile names.
import io
import server/scenarios {
  main_host, move_clock, remove_file, run_command, set_disk_fault, start_command, wait, write_file,
}
import system
import ./machine { with_tool }
import ../samples
import ../zone_file

with scenarios

fn run(arguments: Str) -> Text {
  result = run_command(arguments)
  result.stdout + result.stderr
}

// Brings about each kind of message, with `name` for the zone and in both folders' names.
fn all_that_is_printed(name: Str) -> Text {
  (from, to) = ("{name}.in", "{name}.out")
  source = "{from}/{name}.zone"
  published_copy = "{to}/{name}.zone"
  ledger = "{to}/.ledgers/{name}.json"
  publish = "publish '{from}' '{to}'"
  status = "status '{to}'"

  var printed = run(publish) + run(status) + run("check '{source}' '{name}'")
  for records in ["a TXT 1", "a TXT 1", "a AA 1\nb AA 2", "a TXT 2"] {
    write_file(source, samples.text(records))
    printed += run("check '{source}'") + run(publish) + run(status)
  }

  for path in [published_copy, ledger] {
    write_file(path, zone_file.header)
    printed += run(publish) + run(status)
    remove_file(path)
    write_file("{path}/in the way", "")
    printed += run(publish) + run(status)
    main_host().run_function(() => io.remove_tree(system.any_path(path)))
    printed += run(status) + run(publish)
  }

  watcher = start_command("watch '{from}' '{to}'")
  wait(2s)
  set_disk_fault(:full)
  move_clock(2h)
  wait(11s)
  set_disk_fault(:ok)
  main_host().run_function(() => io.rename(system.any_path(to), system.any_path("{to}.old")))
  wait(11s)
  printed + watcher.stdout() + watcher.stderr()
}

test "whatever is printed, a control character in a name comes out as a zone file spells it" {
  code = if each(true, false) { each(1..32) } else { 127 }
  with_tool(() => {
    spelled = "a\\{code.zero_pad(3)}b"
    printed = all_that_is_printed("a{Char(u8(code))}b")
    expect printed.split('\n').filter(line => line.has_controls()) == []
    expect printed.lines().filter(line => not (line.contains(spelled) or line.starts_with("  ")))
      == []

    messages = [
      "{spelled}: ok, ",
      "{spelled}: published serial",
      "{spelled}: no change",
      "{spelled}: no usable source",
      "{spelled}: serial 43 is in service",
      "{spelled}: old answers may linger",
      "{spelled}: every old answer should have expired",
      "{spelled}: the copy is unfinished",
      "{spelled}: it has no ledger",
      "{spelled}: the ledger is missing",
      "{spelled}: a zone's file is named for it",
      "{spelled}: failed: mend or remove {spelled}.out/{spelled}.zone: ",
      "{spelled}: failed: \"{spelled}.out/{spelled}.zone\": it's a folder",
      "{spelled}: can't keep track of old answers: \"{spelled}.out/.ledgers/{spelled}.json\": ",
      "{spelled}.in/{spelled}.zone: no such file",
      "\n{spelled}.zone:6: ",
      "zonekeeper: {spelled}.in: no such file",
      "zonekeeper: {spelled}.out: no such file",
    ]
    expect messages.filter(message => not printed.contains(message)) == []
  })
}
