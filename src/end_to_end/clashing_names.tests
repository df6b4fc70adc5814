// These tests run the real main on sources that spell one zone's name in several ways.
import server/scenarios {
  CommandResult, read_file, remove_file, run_command, start_command, wait, write_file,
}
import ./machine { with_tool, write }
import ../samples

with scenarios

const publish = "publish zones out"

fn save_numbered(zone: Str, number: Int) {
  write("{zone}.zone", samples.brief_top + "www TXT {number}\n")
}

test "a second spelling is refused, and the one with a history goes on" {
  with_tool(() => {
    save_numbered("Example.com", 1)
    _ = run_command(publish)
    save_numbered("Example.com", 2)
    save_numbered("example.com", 9)
    expect run_command(publish) == CommandResult {
      exit_code: 1,
      stdout: """
        Example.com: published serial 43 (1 added, 1 removed)
        Example.com: every old answer should have expired

        """,
      stderr: "example.com.zone: it names the same zone as zones/Example.com.zone\n",
    }

    expect read_file("out/example.com.zone") is none
    expect run_command("check zones/example.com.zone").exit_code == 0

    write_file("renamed/EXAMPLE.COM.zone", samples.brief_top)
    expect run_command("publish renamed out") == CommandResult {
      exit_code: 1,
      stdout: "Example.com: no usable source, so serial 43 stays in service\n",
      stderr: "EXAMPLE.COM.zone: it names the same zone as out/Example.com.zone\n",
    }
  })
}

test "two new spellings are both refused" {
  with_tool(() => {
    for zone in ["example.com", "example.com.", "example.edu", "example.org", `\101xample.org`] {
      save_numbered(zone, 1)
    }

    expect run_command(publish) == CommandResult {
      exit_code: 1,
      stdout: "example.edu: published serial 42 (4 records)\n",
      stderr: """
        \\101xample.org.zone: it names the same zone as zones/example.org.zone
        example.com.zone: it names the same zone as zones/example.com..zone
        example.com..zone: it names the same zone as zones/example.com.zone
        example.org.zone: it names the same zone as zones/\\101xample.org.zone

        """,
    }
  })
}

// Spellings with the same `zone` name the same one.
table Spelling        | text: Str | zone: Int {
  plain               | "a.b"     | 1
  upper               | "A.B"     | 1
  dotted              | "a.b."    | 1
  by_number           | `\065.b`  | 1
  by_backslash        | `a.\b`    | 1
  one_label           | `a\.b`    | 2
  one_label_by_number | `A\046b.` | 2
  longer              | "a.b.c"   | 3
}

type Part = source | published_copy | ledger

fn path_of(spelling: Spelling, part: Part) -> Text {
  match part {
    :source => "zones/{spelling.text}.zone"
    :published_copy => "out/{spelling.text}.zone"
    :ledger => "out/.ledgers/{spelling.text}.json"
  }
}

fn has(spelling: Spelling, part: Part) -> Bool { read_file(path_of(spelling, part)) is not none }

fn has_history(spelling: Spelling) -> Bool {
  has(spelling, :published_copy) or has(spelling, :ledger)
}

// Returns the files that keep this spelling's source from being published.
fn rivals(spelling: Spelling) -> List<Text> {
  if has_history(spelling) or not has(spelling, :source) { return [] }
  Spelling.all
    .filter(other => other != spelling and other.zone == spelling.zone)
    .flat_map(other => {
      Part.all.filter(part => has(other, part)).map(part => path_of(other, part))
    })
}

type Step = save(Spelling) | break_source(Spelling) | remove(Spelling, Part) | run

test "however a zone is spelled it has one history, and just the sources that would begin another are refused" (
  steps: List<Step>,
) {
  with_tool(() => {
    write_file("zones/notes", "")
    for number, step in steps.first_items(20) + [:run] {
      match step {
        :save(spelling) => save_numbered(spelling.text, number)
        :break_source(spelling) => write_file(path_of(spelling, :source), "")
        :remove(spelling, part) => if has(spelling, part) { remove_file(path_of(spelling, part)) }
        :run => publish_and_compare()
      }
    }
  })
}

fn publish_and_compare() {
  before = Spelling.all.map(spelling => (spelling, rivals(spelling)))
  result = run_command(publish)
  for (spelling, files) in before {
    prefix = "{spelling.text}.zone: it names the same zone as "
    named = result.stderr.lines().filter_map(line => line.strip_prefix(prefix))
    if files.is_empty() {
      is_sound = read_file(path_of(spelling, :source)) is some(text) and not text.is_empty()
      expect named.is_empty() and (has(spelling, :published_copy) or not is_sound)
    } else {
      expect result.exit_code == 1 and named is [file] and files.has(file)
    }

    expect Spelling.all.count(other => other.zone == spelling.zone and has_history(other)) <= 1
  }
}

test "a subfolder, or a file that the keeper didn't publish, is no spelling" {
  with_tool(() => {
    write_file(each("zones/A.zone/notes", "out/A.zone/notes", "out/A.zone"), samples.text())
    save_numbered("a", 1)
    expect run_command(publish) == CommandResult { stdout: "a: published serial 42 (4 records)\n" }
  })
}

test "watch reports a clash once, and takes the source up however it ends" {
  with_tool(() => {
    rival = each(Part.all)
    save_numbered("A.B", 1)
    if rival is not :source { _ = run_command(publish) }
    for part in Part.all {
      if part != rival and has(:upper, part) { remove_file(path_of(:upper, part)) }
    }

    save_numbered("a.b", 2)
    process = start_command("watch zones out")
    wait(1m + 1s * each(0, 1, 2, 9))
    expect process.stderr().count("a.b.zone: it names the same zone as ") == 1
    expect not has_history(:plain)

    // It also ends when the source is given that history for its own.
    is_inherited = rival is not :source and each(false, true)
    if is_inherited {
      write_file(
        path_of(:plain, rival),
        read_file(path_of(:upper, rival)) else panic("it was kept"),
      )
    } else {
      remove_file(path_of(:upper, rival))
    }

    wait(11s)
    expect process.stdout().contains("a.b: published serial {if is_inherited { 43 } else { 42 }} ")
  })
}

test "renaming all three files keeps the serial and the old answers" {
  with_tool(() => {
    for number in 1..=2 {
      write_file("zones/A.B.zone", samples.text("www TXT {number}"))
      _ = run_command(publish)
    }

    before = run_command("status out").stdout
    for part in Part.all {
      write_file(path_of(:dotted, part), read_file(path_of(:upper, part)) else panic("it's there"))
      remove_file(path_of(:upper, part))
    }

    expect run_command(publish)
      == CommandResult { stdout: "a.b.: no change, so serial 43 stays in service\n" }
    expect run_command("status out").stdout == before.replace("A.B:", "a.b.:")
  })
}
