// Finds the other ways in which a zone's name is spelled, among the names of many files.
import io
import ./names { Name }
import ./sources

// Listing every file for each new zone would make the time grow as their square. So a listing is
// used for this many times as long as it took.
const reuse = 20

pub type Namesakes { by_origin: Map<Name, List<Text>> = Map(), stale_at: MonotonicTime? = none }

pub fn Namesakes.new() -> Namesakes { Namesakes {} }

// Returns the zone's other spellings among those that `list` gives. Their files may have gone
// since.
pub fn Namesakes.find(edit self, zone: Str, list: fn() -> List<Text> fails io.Error) -> List<Text> {
  start = Clock.monotonic()
  if not (@stale_at is some(time) and start < time) {
    listed = list()
    @by_origin.clear()
    for spelling in listed { _ = @add(spelling) }
    end = Clock.monotonic()
    @stale_at = end + (end - start) * reuse
  }

  // This one may be published next, so it's remembered even if the listing missed it.
  origin = @add(zone) else return []
  @by_origin[origin].filter(spelling => spelling != zone)
}

// Returns none for a spelling that's no name at all.
fn Namesakes.add(edit self, spelling: Str) -> Name? {
  origin = sources.origin_of(spelling) catch _ { return none }
  _ = @by_origin.get_or_insert(origin, []).push_unique(spelling)
  origin
}
