// The files that a zone includes. They're all read before any is parsed, so that they can be seen
// to be of one moment.
import system
import ./syntax

// How many $INCLUDE lines a zone may follow.
pub const max_lines = 1000

// What was found under each name that an $INCLUDE line gives.
pub type Includes = Map<Text, Included>
pub type Included = found(Contents) | refused(reason: Text)

// A file has the same `id` under all of its names.
pub data Contents { id: Int, text: List<u8> }

// The id of the zone's own source.
pub const source_id = 0

pub fn parse_name(word: [u8]) -> Text { system.decode_file_name(syntax.unescape(word)) }
