// The command line. Exits with 1 if a zone was refused or couldn't be handled, and with 2 if the
// command couldn't run at all.
import cli
import io
import ./reports
import ./sources
import ./zone_file { Broken }

// Publishes hand-edited zone files, and raises their serials only when their meaning changes.
type Zonekeeper =
  | check(files: Files)  // look for mistakes, and publish nothing

type Files = List<cli.File> where it.size > 0

Zonekeeper is cli.Cli

fn check(file: cli.File) -> Bool {
  path = file.path()
  (front, last_name) = file.text().cut_last('/')
  zone = sources.zone_of(last_name else front) else {
    io.print_error("{file}: a zone's file is named for it, as example.com.zone is")
    return false
  }

  sound = sources.load(path, zone) catch failure {
    io.print_error(match failure {
      Broken(broken) => reports.problems(file.text(), broken)
      io.Error(e) => "{file}: {e.reason}"
    })

    return false
  }

  Console.print(
    "{zone}: ok, {(sound.version.zone.records.size + 1).with_noun("record", "records")}"
  )
  true
}

fn main() -> u8 {
  command = cli.read<Zonekeeper>("zonekeeper") catch e { return cli.report(e) }
  match command {
    :check(files) => if files.count(file => not check(file)) == 0 { 0 } else { 1 }
  }
}
