// Where each record was read, and the problems that are found there.
import ./syntax { Problem }

// `file` is none for the zone's own source.
pub data Place { file: Text?, line: Int, is_generated: Bool = false }

pub type Problems { pub list: List<Problem> = [], reported: Set<(Place, Text)> = Set() }

pub fn Problems.new() -> Problems { Problems {} }

// A $GENERATE line gets one message, however many of its records are wrong. Any other line gets
// each message once, however often its file is included.
pub fn Problems.add(edit self, place: Place, take message: Text) {
  may_repeat = place.is_generated or place.file is not none
  if may_repeat and not @reported.put((place, if place.is_generated { "" } else { message })) {
    return
  }

  @list.push(Problem { file: place.file, line: place.line, message })
}
