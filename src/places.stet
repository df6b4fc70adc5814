// Where each record was read, and the problems that are found there.
import ./syntax { Problem }

pub data Place { line: Int, is_generated: Bool = false }

pub type Problems { pub list: List<Problem> = [], reported: Set<Place> = Set() }

pub fn Problems.new() -> Problems { Problems {} }

// A $GENERATE line gets one message, however many of its records are wrong.
pub fn Problems.add(edit self, place: Place, take message: Text) {
  if place.is_generated and not @reported.put(place) { return }
  @list.push(Problem { line: place.line, message })
}
