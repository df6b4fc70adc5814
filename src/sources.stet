// The engineers' files. Each source is named for its zone, as example.com.zone is.
import io
import ./checks { Sound }
import ./names { Name }
import ./snapshots { ZoneSeen }
import ./syntax { Problem }
import ./zone_file { Broken }

// Returns the zone that a file is for, or none for any other file, such as an editor's own.
pub fn zone_of(name: Str) -> Str? {
  if name.starts_with(".") { none } else { name.strip_suffix(".zone") }
}

pub fn file_name(zone: Str) -> Text { "{zone}.zone" }

pub fn origin_of(zone: Str) -> Name {
  names.parse(zone, names.root) catch mistake {
    fail Broken { problems: [Problem { line: none, message: mistake.message }] }
  }
}

// `folder` is the one that the source is in.
pub fn load(folder: Path, path: Path, zone: Str, seen: ZoneSeen? = none) -> Sound {
  // What's checked is this source and its files, under this zone's name.
  claim before checks.check(source, read_as, included) {
    last snapshots.take_settled(from, file, given) returned snapshot
      and from == folder
      and file == path
      and given == seen
      and snapshot.source == source
      and identical(snapshot.included, included)
      and last origin_of(name) returned origin_of_name
      and name == zone
      and origin_of_name == read_as
  }

  claim if succeeds {
    last checks.check returned sound and identical(sound, result)
  }

  origin = origin_of(zone)
  snapshot = snapshots.take_settled(folder, path, seen)
  checks.check(snapshot.source, origin, snapshot.included) catch broken {
    fail Broken { ..broken, has_unreadable: snapshot.has_unreadable }
  }
}
