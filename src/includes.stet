// The files that a zone includes. They're all read before any is parsed, so that they can be seen
// to be of one moment.
import system
import ./syntax

// How many $INCLUDE lines a zone may follow.
pub const max_lines = 1000

// What was found under each name that an $INCLUDE line gives.
pub type Includes = Map<Text, Included>
pub type Included = found(Contents) | refused(reason: Text)

// A file has the same `id` under all of its names.
pub data Contents { id: Int, text: List<u8> }

// The id of the zone's own source.
pub const source_id = 0

pub fn parse_name(word: [u8]) -> Text { system.decode_file_name(syntax.unescape(word)) }

// Returns the names in a file's $INCLUDE lines, as far as the limit. It goes on past any mistake,
// since a watcher has to know a refused zone's files too.
pub fn names_in(text: [u8]) -> List<Text> {
  // This spares a large zone with no such line from being scanned twice.
  if not text.split('$').any(rest => rest.first_items(7).equals_no_case_ascii("INCLUDE")) {
    return []
  }

  var scanner = syntax.Scanner.new(text), names = List<Text>()
  while names.size < max_lines and scanner.next_readable_entry() is some(entry) {
    if entry.is_directive("$INCLUDE") and entry.words is [_, file, ..] {
      names.push(parse_name(file.text) catch _ { continue })
    }
  }

  names
}

expect names_in("$include a\nb (\n$INCLUDE c )\n $INCLUDE d\n; $INCLUDE e\n$INCLUDE ( \"f g\" )")
  == ["a", "f g"]

expect names_in("a \"\n$INCLUDE b\nc )\n$INCLUDE \\999\nd (\n$INCLUDE e\n\"") == ["b", "e"]
