// These tests call `run` alone. end_to_end/reload_option.tests has the whole of --reload.
import exec { FakeExec, FakeStreams, Script, Scripts }

with Exec, Scripts = FakeExec.new(), Net = FakeStreams.new()

// Returns why a command that acts as `script` does has failed, if it has.
fn reason(script: Script) -> Text? {
  Exec.register("sh", script)
  run("rndc reload", "example.com") catch failure { return "{failure}" }
  none
}

test "the shell gets the command as it is, and the zone's name only in a variable" (zone: Text) {
  if zone.has('\0') { return }  // No file's name has one.
  Exec.register("sh", Script {})
  run(`rndc reload "$ZONE"`, zone)
  expect Exec.calls == [["sh", "-c", `rndc reload "$ZONE"`]]
  expect Exec.start_settings[0].env is [variable]
    and variable.name == "ZONE"
    and variable.value == zone
}

test "only the exit code counts, whatever is printed" {
  expect reason(Script { steps: [:stdout("queued\n"), :stderr("a warning\n")] }) is none
  expect reason(Script { code: 3, steps: [:stdout("queued\n")] }) == "it exited with 3"
}

test "a failure has the first line of the errors, however they arrive" {
  pieces: List<Text> = each(
    ["no route"],
    ["no route\r\nsecond\n"],
    ["\n", " \nno ", "route", "\nsecond"],
    ["no route\n", "more\n".repeat(30_000)],
  )
  var steps = List<exec.ScriptStep>()
  for piece in pieces { steps.extend([:stderr(piece), :sleep(1s)]) }
  expect reason(Script { code: 1, steps }) == "it exited with 1: no route"
}

test "a line of errors that goes on and on is cut" {
  expect reason(Script { code: 1, steps: [:stderr("x".repeat(200_000))] })
    == "it exited with 1: " + "x".repeat(65_536)
}

test "a command has 30 seconds, and is then stopped even if it ignores signals" {
  expect reason(Script { steps: [:sleep(29.9s)] }) is none

  start = Clock.monotonic()
  script = Script { steps: [:stderr("waiting\n"), :sleep(1h)], ignores_signals: each(false, true) }
  expect reason(script) == "it was still running after 30s, so it was stopped: waiting"
  expect 30s <= Clock.monotonic() - start < 32s
}

test "a shell that can't start is a failure" {
  Exec.only_scripts = true
  expect run("true", "example.com") fails NotReloaded { status: :failed(:missing), .. }
  expect reason(Script { runnable: false }) == "sh couldn't start (it isn't a program)"
}
