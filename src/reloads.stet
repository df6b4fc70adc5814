// Runs the operator's command that makes the name server load a zone's copy.
import children { Children }
import exec

pub type ReloadCommand = Text where not it.is_blank(), "can't be empty"

// `errors` is the first line of what the command wrote to standard error, and may be empty.
pub data NotReloaded { status: exec.ExitStatus, errors: Text }

pub NotReloaded is Shown {
  fn text(self) -> Text {
    ending = match @status {
      :exited(code) => "it exited with {code}"
      :killed(signal) => "it was killed by signal {signal}"
      :timed_out => "it was still running after {time_limit}, so it was stopped"
      :failed(cause) => "sh couldn't start ({cause})"
      :not_runnable => "sh couldn't start (it isn't a program)"
      :needs_terminal | :too_large | :canceled => "it was stopped"
    }

    if @errors.is_empty() { ending } else { "{ending}: {@errors}" }
  }
}

const time_limit = 30s

// However much the command writes, no more than this is kept.
const max_error_bytes = 64 << 10

// Fails unless the command exits with 0.
pub fn run(command: ReloadCommand, zone: Str) {
  // The shell's only code is the command, whatever the zone is called. One that the library
  // rejects, as for a NUL, has no words and starts nothing.
  claim before exec.start(started, _) {
    started.words() == ["sh", "-c", command] or started.words().is_empty()
  }

  claim exec.start.calls.size == 1
  claim if succeeds {
    last Children<Int>.next returned some(:exited(_, ending)) and ending.status is :exited(0)
  }

  claim never uses files except [exec.start]

  // The name goes in a variable, so the shell never reads it as code.
  options = exec.Start {
    error: :pipe,
    env: [exec.Variable { name: "ZONE", value: zone }],
    group: :tree_until_exit,  // It may leave the name server running.
  }

  var running = Children<Int>.new(max_queued_bytes: 0), errors = List<u8>()
  started = exec.start(exec.any_program("sh", ["-c", command]), options)
  _ = running.add(0, started, time_limit, exec.StopOptions { grace: 1s, read_after: 0s })
  loop {
    running.wait()
    event = running.next() else fail NotReloaded { status: :canceled, errors: "" }
    match event {
      :error(_, bytes) => {
        text = if errors.is_empty() { bytes.trim_start() } else { bytes[..] }
        errors.extend(text.first_items(max_error_bytes - errors.size))
      }
      :exited(_, ending) => {
        if ending.status is :exited(0) { return }
        fail NotReloaded { status: ending.status, errors: errors.cut('\n').0.trim().utf8_lossy() }
      }
      :output(_, _) | :writable(_) => {}
    }
  }
}
