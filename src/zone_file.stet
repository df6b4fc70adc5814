// Reads and writes zone files.
part expanding, proofs/record_order

import ./includes { Includes }
import ./kinds { Kind }
import ./names { Name }
import ./places { Place, Problems }
import ./ranges { Range, Template }
import ./syntax { Entry, Mistake, Problem, Word }
import ./values { Ttl, Words }
import ./zones { Record, Soa, Version, Zone }

pub data Broken {
  problems: List<Problem>,
  // an included file couldn't be read, which may mend without an edit
  has_unreadable: Bool = false,
}

// `places` has the place of each record, in the order of the zone's Set.
pub type ZoneFile { pub version: Version, places: List<Place> }

pub fn ZoneFile.place_of(self, record: Record) -> Place? {
  @places[try @version.zone.records.position(record)]
}

type Reader {
  zone_name: Name,
  is_copy: Bool = false,
  origin: Name,  // what relative names end with, which $ORIGIN changes
  default_ttl: Ttl? = none,
  owner: Name? = none,  // the name that an indented record belongs to
  soa: (u32, Soa)? = none,
  records: Set<Record> = Set(),
  places: List<Place> = [],
  problems: Problems = Problems.new(),
  file: Text? = none,                          // the included file that's being read
  open_ids: List<Int> = [includes.source_id],  // that file, and those that it's within
  include_count: Int = 0,
  generated_count: Int = 0,
  is_stopped: Bool = false,  // whether a line would have passed a limit
}

// Fails with a problem for each entry that can't be read. A published copy has to have all of its
// records written out.
pub fn parse(
  source: [u8],
  origin: Str,
  included: Includes = Map(),
  is_copy: Bool = false,
) -> ZoneFile {
  var reader = Reader { zone_name: origin, is_copy, origin }
  reader.read_file(source, included)
  if not reader.problems.list.is_empty() { fail Broken { problems: take reader.problems.list } }
  (serial, soa) = reader.soa.take()
    else fail Broken { problems: [Problem { line: none, message: "there's no SOA record" }] }

  zone = Zone { origin, soa, records: take reader.records }
  ZoneFile { version: Version { serial, zone }, places: take reader.places }
}

fn Reader.read_file(edit self, source: [u8], included: Includes) {
  // So an empty source has no SOA, and is refused.
  claim if source.is_empty() { @soa == old @soa }

  var scanner = syntax.Scanner.new(source)
  while not @is_stopped {
    // After a stray quote or parenthesis, there's no telling where the file's next entry begins.
    next = scanner.next_entry() catch problem {
      line = problem.line else panic("the scanner's problems have lines")
      return @problems.add(Place { file: @file, line }, problem.message)
    }

    entry = next else return
    place = Place { file: @file, line: entry.line, is_generated: entry.is_directive("$GENERATE") }
    {
      if place.is_generated {
        @generate(entry.words[1..], place)
      } else if entry.is_directive("$INCLUDE") {
        @include(entry.words[1..], included)
      } else {
        @read_entry(entry)
      }
    } catch mistake {
      @problems.add(place, mistake.message)
    }
  }
}

fn Reader.read_entry(edit self, entry: Entry) {
  var words = Words { rest: entry.words }
  if not entry.is_indented {
    first = words.next()
    if first.starts_with("$") { return @read_directive(first, edit words) }
    @owner = names.parse(first, @origin)
  }

  name = @owner else fail Mistake { message: "the first record needs a name, so don't indent it" }
  @add(parse_record(name, words.rest, @origin, @default_ttl), Place {
    file: @file,
    line: entry.line,
  })
}

fn Reader.read_directive(edit self, directive: [u8], edit words: Words) {
  if directive.equals_no_case_ascii("$ORIGIN") {
    @origin = names.parse(words.next(), @origin)
  } else if directive.equals_no_case_ascii("$TTL") {
    @default_ttl = values.parse_ttl(words.next())
  } else {
    fail Mistake.about(directive, "isn't supported, only $ORIGIN, $TTL, $INCLUDE and $GENERATE are")
  }

  words.finish()
}

type AnyRecord = soa(owner: Name, serial: u32, Soa) | other(Record)

fn Reader.add(edit self, take found: AnyRecord, place: Place) {
  match take found {
    :other(record) => if @records.put(record) { @places.push(place) }
    :soa(name, serial, soa) => {
      if name != @zone_name {
        fail Mistake { message: "the SOA is for {name}, but the file is named for {@zone_name}" }
      }

      if @soa is not none { fail Mistake { message: "there's already an SOA record" } }
      @soa = (serial, soa)
    }
  }
}

// This isn't given the records above, so it can't come to depend on them.
fn parse_record(name: Str, rest: [Word], origin: Str, default_ttl: Ttl?) -> AnyRecord {
  var words = Words { rest }
  (ttl, kind) = parse_heading(edit words, default_ttl)
  parse_value(name, ttl, kind, words.rest, origin)
}

// Reads what stands between a record's name and its value.
fn parse_heading(edit words: Words, default_ttl: Ttl?) -> (Ttl, Kind) {
  // The TTL and the class are both optional, and come in either order.
  var stated_ttl: Ttl? = none, word = words.next()
  loop {
    if stated_ttl is none and word is ['0'..='9', ..] {
      stated_ttl = values.parse_ttl(word)
    } else if not word.equals_no_case_ascii("IN") {
      break
    }

    word = words.next()
  }

  kind = kinds.parse(word) else fail Mistake.about(word, "isn't a known record type")

  // RFC 1035 would take the TTL of the record above, but then reordering would change the meaning.
  ttl = (stated_ttl else default_ttl)
    else fail Mistake { message: "the record has no TTL, and there's no $TTL above it" }

  (ttl, kind)
}

fn parse_value(name: Str, ttl: Ttl, kind: Kind, rest: [Word], origin: Str) -> AnyRecord {
  var words = Words { rest }
  if kind == kinds.soa { return parse_soa(name, ttl, edit words, origin) }
  :other(Record { name, kind, ttl, value: values.parse(kind, edit words, origin) })
}

fn parse_soa(name: Str, ttl: Ttl, edit words: Words, origin: Str) -> AnyRecord {
  primary = names.parse(words.next(), origin)
  contact = names.parse(words.next(), origin)
  serial = u32(values.parse_number(words.next(), u32.max_value()))
  refresh = values.parse_ttl(words.next())
  retry = values.parse_ttl(words.next())
  expire = values.parse_ttl(words.next())
  minimum = values.parse_ttl(words.next())
  words.finish()
  :soa(name, serial, Soa { ttl, primary, contact, refresh, retry, expire, minimum })
}

// This marks a published copy. A file without it is somebody's own work.
pub const header = "; Published by zonekeeper. Edit the source, and not this copy.\n"

// Writes one record on each line, in full, so that no server's defaults can change its meaning.
pub fn render(version: Version) -> Text {
  var lines = version.zone.records.map(record => "{record.line()}\n")
  lines.sort()
  "{header}{version.soa_record().line()}\n{lines.join("")}"
}
