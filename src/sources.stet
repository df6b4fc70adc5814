// The engineers' files. Each is named for its zone, as example.com.zone is.
import file_details
import io
import system
import ./checks { Sound }
import ./names { Name }
import ./syntax { Problem }
import ./zone_file { Broken }

// Returns the zone that a file is for, or none for any other file, such as an editor's own.
pub fn zone_of(name: Str) -> Str? {
  if name.starts_with(".") { none } else { name.strip_suffix(".zone") }
}

pub fn file_name(zone: Str) -> Text { "{zone}.zone" }

pub fn origin_of(zone: Str) -> Name {
  names.parse(zone, names.root) catch mistake {
    fail Broken { problems: [Problem { line: none, message: mistake.message }] }
  }
}

// Someone is still writing the file, so what it holds may be only the first part.
pub data Unsettled {}

// What a watcher knew of a file when its settling time began.
pub data LastSeen { stat: io.Stat?, is_unclosed: Bool }

pub fn load(path: Path, zone: Str, seen: LastSeen? = none) -> Sound {
  // What's checked is the whole file, and it's never read while it's known to be open for writing.
  claim before io.File.read_all {
    last io.real_path(given) returned real
      and given == path
      and last io.is_open_for_writing(asked) returned is_open
      and asked == system.any_path(real)
      and (is_open == false or (is_open is none and seen?.is_unclosed != true))
  }

  claim before file_details.open_regular_file(opened) { opened == path }
  claim before checks.check(source, read_as) {
    last io.File.read_all returned contents
      and contents == source
      and last origin_of(name) returned origin_of_name
      and name == zone
      and origin_of_name == read_as
  }

  claim if succeeds {
    last checks.check returned sound and identical(sound, result)
  }

  origin = origin_of(zone)
  file = file_details.open_regular_file(path)
  source = file.fail_if_changed(() => {
    if seen is some(last) and last.stat != file.stat() { fail Unsettled {} }

    // A link has no writers, so ask about the file that it leads to, which is already open here.
    target = system.any_path(io.real_path(path))

    // Linux only tells root and the file's owner. Anyone else has just the events to go by.
    is_open = io.is_open_for_writing(target) else seen?.is_unclosed
    if is_open == true { fail Unsettled {} }
    file.read_all()
  }) catch io.Error { reason: :changed, .. } {
    fail Unsettled {}
  }

  checks.check(source, origin)
}
