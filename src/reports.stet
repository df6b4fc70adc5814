// Every line that the keeper prints is worded here. A mistake in a zone, or a failure with a type
// of its own, supplies only the reason that ends its line.
import io
import time
import ./ledgers { Ledger }
import ./snapshots { Unsettled }
import ./zone_file { Broken }
import ./zones { Version, Zone }

// Returns a line for each problem, in the form that editors can jump to.
pub fn problems(source: Str, broken: Broken) -> List<Text> {
  broken.problems.map(problem => about_file(source, problem.file, problem.line, problem.message))
}

// An included file's name is relative to the source's folder.
fn about_file(source: Str, included: Str?, line: Int?, message: Str) -> Text {
  at = if line is some(number) { ":{number}" } else { "" }
  name = included else return "{source}{at}: {message}"
  folder = if source.find_last('/') is some(slash) { source[..slash + 1] } else { "" }
  "{folder}{name}{at}: {message} (included by {source})"
}

pub fn unreadable(source: Str, e: io.Error) -> Text { "{source}: {e.reason}" }

pub fn misnamed(file: Str) -> Text {
  "{file}: a zone's file is named for it, as example.com.zone is"
}

// Words a failure of any type. A parameter can't have several types, so one that has been caught is
// passed as `() => fail failure`.
pub fn reason<E: Shown>(failing: fn() -> never fails io.Error | E) -> Text {
  failing() catch failure {
    match failure {
      // Its own text would escape the path in another way than output.stet does.
      io.Error(e) => "\"{e.path}\": {e.reason}"
      else => "{failure}"
    }
  }
}

pub fn failed(zone: Str, why: Str) -> Text { "{zone}: failed: {why}" }

pub table CannotStart | message: Str {
  same_folder         | "the sources and the published copies need separate folders"
  swapped             | "the first folder has .ledgers, so it holds published copies and not sources"
  locked              | "another zonekeeper is publishing to that folder"
}

pub fn cannot_start(cause: CannotStart) -> Text { "zonekeeper: {cause.message}" }

pub fn folder_error(e: io.Error) -> Text { "zonekeeper: {e.path}: {e.reason}" }

pub fn sound(zone: Str, contents: Zone) -> Text { "{zone}: ok, {size(contents)}" }

// The SOA counts too.
fn size(zone: Zone) -> Text { (zone.records.size + 1).with_noun("record", "records") }

pub fn published(zone: Str, replaced: Version?, ledger: Ledger) -> Text {
  now = ledger.version.zone
  summary = if replaced is some(before) {
    "{count_missing(now, before.zone)} added, {count_missing(before.zone, now)} removed"
  } else {
    size(now)
  }

  "{zone}: published serial {ledger.version.serial} ({summary})"
}

// Counts the records of `zone` that `other` lacks.
fn count_missing(zone: Zone, other: Zone) -> Int {
  zone.records.count(record => not other.records.has(record))
    + if zone.soa == other.soa { 0 } else { 1 }
}

pub fn kept(zone: Str, served: Version, has_sound_source: Bool) -> Text {
  why = if has_sound_source { "no change" } else { "no usable source" }
  "{zone}: {why}, so serial {served.serial} stays in service"
}

pub fn in_service(zone: Str, serial: u32) -> Text { "{zone}: serial {serial} is in service" }

pub fn reloaded(zone: Str) -> Text { "{zone}: reloaded" }

pub fn not_reloaded(zone: Str, why: Str) -> Text { "{zone}: reload failed: {why}" }

pub fn no_copy_to_reload(zone: Str) -> Text { not_reloaded(zone, "the copy is missing") }

pub fn owed_reload(zone: Str) -> Text { "{zone}: the copy hasn't been reloaded" }

pub fn untracked_reload(zone: Str, why: Str) -> Text {
  "{zone}: can't keep track of reloads: {why}"
}

pub fn untracked_expiry(zone: Str, why: Str) -> Text {
  "{zone}: can't keep track of old answers: {why}"
}

pub fn unsettled(source: Str, which: Unsettled) -> Text {
  about_file(source, which.included, none, "it's still being written")
}

pub fn clash(source: Str, other: Str) -> Text { "{source}: it names the same zone as {other}" }

pub const too_many_folders =
  "zonekeeper: there are too many subfolders to watch, so saves in them may take 10s to notice"

pub fn no_ledger(zone: Str) -> Text { "{zone}: it has no ledger in that folder" }

pub fn lost_ledger(zone: Str) -> Text {
  "{zone}: the ledger is missing, so answers that were superseded earlier may linger unreported"
}

pub fn expiry(zone: Str, ledger: Ledger, now: Moment) -> Text {
  match ledger.expiry(now) {
    :unknown => out_of_step(zone)
    :awaits_reload => "{zone}: the copy hasn't been reloaded, so no expiry is known until it is"
    :at(last) => "{zone}: old answers may linger until {deadline(last, now)}"
    :passed => "{zone}: every old answer should have expired"
  }
}

// Returns a line for the serial in service, each old answer that may still be cached, and the
// expiry.
pub fn status(zone: Str, ledger: Ledger, now: Moment) -> List<Text> {
  var lines = ledger.lingering.filter(entry => entry.expires > now).map(entry => {
    ttl = length_of_time(entry.answer.ttl)
    "  {entry.answer.describe()}: TTL {ttl}, until {deadline(entry.expires, now)}"
  })

  lines.append(ledger.pending.map(answer => {
    "  {answer.describe()}: TTL {length_of_time(answer.ttl)}, from when the copy is reloaded"
  }))

  lines.sort()
  lines.insert(0, in_service(zone, ledger.version.serial))
  lines.push(expiry(zone, ledger, now))
  lines
}

pub fn out_of_step(zone: Str) -> Text {
  "{zone}: the copy is unfinished, missing or edited, so no expiry is known until it's published"
}

// This rounds up, so that it's never early.
fn deadline(moment: Moment, now: Moment) -> Text {
  seconds_left = (moment - now).micros().ceil_div(1_000_000)
  "{time.Timestamp.of(moment.round_up(1s))} (in {length_of_time(seconds_left)})"
}

const units: [(Str, Int)] = [("d", 86_400), ("h", 3600), ("m", 60), ("s", 1)]

fn length_of_time(seconds: Int) -> Text {
  var text = "", left = seconds
  for (unit, length) in units {
    if left >= length { text.add("{left / length}{unit}") }
    left %= length
  }

  if text.is_empty() { "0s" } else { text }
}

expect length_of_time(0) == "0s"
  and length_of_time(300) == "5m"
  and length_of_time(90_001) == "1d1h1s"
