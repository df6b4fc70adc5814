// Why the order of a file's records doesn't matter.
part of zone_file

spec fn is_named_record(entry: Entry) -> Bool {
  not entry.is_indented and entry.words is [first, ..] and not first.text.starts_with("$")
}

// Returns none if either entry is refused.
fn Reader.after(self, first: Entry, second: Entry) -> Reader? {
  var reader = copy self
  reader.read_entry(first) catch _ { return none }
  reader.read_entry(second) catch _ { return none }
  reader
}

// Swapping two neighbors changes nothing but the name that an indented record below them would get.
// Any order of the records between two directives can be reached by such swaps.
pub proof fn neighbors_can_be_swapped(reader: Reader, one: Entry, other: Entry) {
  require is_named_record(one) and is_named_record(other)
  claim if reader.after(one, other) returns some(forward)
      and reader.after(other, one) returns swapped {
    swapped is some(backward)
      and forward.records == backward.records
      and forward.soa == backward.soa
      and forward.origin == backward.origin
      and forward.default_ttl == backward.default_ttl
  }
}
