// Finds names in a zone as a name server does (RFC 1034 section 4.3.2, and RFC 4592).
import ./kinds { Kind }
import ./names { Name }
import ./zones { Record, Zone }

// A zone's records, by name and type.
pub type Index {
  pub readonly zone: read Zone,
  sets: Map<(Name, Kind), List<read Record>>,
  // The types at each name that exists. A name with none exists if another lies below it.
  pub readonly kinds_by_name: Map<Name, List<Kind>>,
}

// Where the answers for a name come from.
pub type Source =
  | outside          // It isn't in this zone.
  | delegated(Name)  // NS records at this name hand it to other servers.
  | renamed(Name)    // A DNAME at this name, above it, maps it to another name.
  | own
  | wildcard(Name)
  | absent

pub fn Index.new(zone: Zone) -> Index {
  var index = Index { zone, sets: Map(), kinds_by_name: Map() }
  index.kinds_by_name[zone.origin] = [kinds.soa]
  for record in zone.records {
    index.add_name(record.name)
    edit set = index.sets.get_or_insert((record.name, record.kind), [])
    if set.is_empty() { index.kinds_by_name[record.name].push(record.kind) }
    set.push(record)
  }

  index
}

fn Index.add_name(edit self, name: Str) {
  var next: Str? = name
  while next is some(each) and not @kinds_by_name.has(each) {
    @kinds_by_name[each] = []
    next = names.parent(each)
  }
}

pub fn Index.records(self, name: Str, kind: Kind) -> [read Record] {
  from self

  @sets.get((name, kind)) else []
}

pub fn Index.kinds_at(self, name: Str) -> [Kind] { @kinds_by_name.get(name) else [] }

pub fn Index.has(self, name: Str, kind: Kind) -> Bool { @kinds_at(name).has(kind) }

pub fn Index.source(self, name: Str) -> Source {
  if not names.is_within(name, @zone.origin) { return :outside }

  // This goes up from the name to the origin, so the highest delegation is the one that's kept.
  var found: Source? = none, at = name
  loop {
    if @kinds_by_name.get(at) is some(present) {
      if present.has(kinds.ns) and at != @zone.origin {
        found = :delegated(at)
      } else if present.has(kinds.dname) and at != name {
        found = :renamed(at)
      } else if found is none {
        found = if at == name { :own } else { @source_below(at) }
      }
    }

    if at == @zone.origin { return found else panic("the origin always exists") }
    at = names.parent(at) else panic("the name is below the origin")
  }
}

// The source of a name that doesn't exist, where `closest` is the nearest one above it that does.
fn Index.source_below(self, closest: Str) -> Source {
  wildcard = names.wildcard_below(closest)
  if @kinds_by_name.has(wildcard) { :wildcard(wildcard) } else { :absent }
}

// Returns the records that a question gets, which may be an alias, or an empty list for "no such
// record". Returns none if the answer isn't this zone's to give.
pub fn Index.answer(self, name: Str, kind: Kind) -> [read Record]? {
  from self

  match @source(name) {
    :own => @records_or_alias(name, kind)
    :wildcard(wildcard) => @records_or_alias(wildcard, kind)
    :absent => []
    :delegated(cut) if cut == name and kind == kinds.ds => @records(name, kind)
    :delegated(_) | :renamed(_) | :outside => none
  }
}

fn Index.records_or_alias(self, name: Str, kind: Kind) -> [read Record] {
  from self

  @records(name, if @has(name, kinds.cname) { kinds.cname } else { kind })
}
