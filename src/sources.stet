// The engineers' files. Each is named for its zone, as example.com.zone is.
import file_details
import ./checks { Sound }
import ./names
import ./syntax { Problem }
import ./zone_file { Broken }

// Returns the zone that a file is for, or none for any other file, such as an editor's own.
pub fn zone_of(file_name: Str) -> Str? {
  if file_name.starts_with(".") { none } else { file_name.strip_suffix(".zone") }
}

pub fn load(file: Path, zone: Str) -> Sound {
  origin = names.parse(zone, names.root) catch mistake {
    fail Broken { problems: [Problem { line: none, message: mistake.message }] }
  }

  checks.check(file_details.open_regular_file(file).read_all(), origin)
}
