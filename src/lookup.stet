// Finds names in a zone as a name server does (RFC 1034 section 4.3.2, and RFC 4592).
part proofs/lookup

import ./kinds { Kind }
import ./names { Name }
import ./zones { Record, Zone, leads_up_to }

// A zone's records, by name and type.
pub type Index {
  pub readonly zone: read Zone,
  sets: Map<(Name, Kind), List<read Record>>,
  // The types at each name that exists. A name with none exists if another lies below it.
  pub readonly kinds_by_name: Map<Name, List<Kind>>,
}
  // The index agrees with the zone's records.
  claim every name: Text { @kinds_by_name.has(name) == @zone.has_name(name) }
  claim every record in @zone.records { is_typed(@kinds_by_name, record.name, record.kind) }
  claim has_only_types_of(@kinds_by_name, @zone) and has_only_records_of(@sets, @zone)

// Where the answers for a name come from.
pub type Source =
  | outside          // It isn't in this zone.
  | delegated(Name)  // NS records at this name hand it to other servers.
  | renamed(Name)    // A DNAME at this name, above it, maps it to another name.
  | own
  | wildcard(Name)
  | absent

pub fn Index.new(zone: Zone) -> Index {
  claim identical(result.zone, zone)

  var sets = Map<(Name, Kind), List<read Record>>(), kinds_by_name = Map<Name, List<Kind>>()
  kinds_by_name[zone.origin] = [kinds.soa]
  for record in zone.records {
    invariant has_parents(kinds_by_name, zone.origin)
    invariant every name: Text {
      if kinds_by_name.has(name) { zone.has_name(name) }
    }

    invariant has_only_types_of(kinds_by_name, zone)
    invariant has_only_records_of(sets, zone)
    invariant every key, set in sets { set.is_empty() or is_typed(kinds_by_name, key.0, key.1) }
    invariant every done in zone.records {
      _rest.has(done) or is_typed(kinds_by_name, done.name, done.kind)
    }

    add_name(edit kinds_by_name, record.name, zone.origin)
    edit set = sets.get_or_insert((record.name, record.kind), [])
    if set.is_empty() { kinds_by_name[record.name].push(record.kind) }
    set.push(record)
  }

  prove every name: Text {
    every record in zone.records {
      if leads_up_to(record.name, name, zone.origin) { kinds_by_name.has(name) }
    }
  } by {
    has_ancestors(kinds_by_name, record.name, name, zone.origin)
  }

  Index { zone, sets, kinds_by_name }
}

fn add_name(edit kinds_by_name: Map<Name, List<Kind>>, name: Str, origin: Str) {
  proved require has_parents(kinds_by_name, origin)
  claim has_parents(kinds_by_name, origin) and kinds_by_name.has(name)
  claim every other: Text {
    kinds_by_name.get(other) == (old kinds_by_name).get(other)
      or (not (old kinds_by_name).has(other)
        and kinds_by_name.get(other) is some([])
        and leads_up_to(name, other, origin))
  }

  var next: Str? = name
  while next is some(each) and not kinds_by_name.has(each) {
    invariant kinds_by_name.has(origin) and (kinds_by_name.has(name) or next == name)
    invariant every other: Text {
      if kinds_by_name.has(other) and other != origin and names.parent(other) is some(above) {
        kinds_by_name.has(above) or next == above
      }
    }

    invariant if next is some(at) {
      every top: Text {
        if leads_up_to(at, top, origin) { leads_up_to(name, top, origin) }
      }
    }

    kinds_by_name[each] = []
    next = names.parent(each)
  }
}

pub fn Index.records(self, name: Str, kind: Kind) -> [read Record] {
  from self

  @sets.get((name, kind)) else []
}

pub fn Index.kinds_at(self, name: Str) -> [Kind] { @kinds_by_name.get(name) else [] }

pub fn Index.has(self, name: Str, kind: Kind) -> Bool { @kinds_at(name).has(kind) }

pub fn Index.has_wildcards(self) -> Bool {
  @kinds_by_name.any((name, _) => names.is_wildcard(name))
}

pub fn Index.source(self, name: Str) -> Source {
  claim if result is :delegated(_) { @zone.delegates(name) }
  claim if result is :own { @zone.has_name(name) and not @zone.delegates(name) }
  claim if result is :wildcard(wildcard) {
    names.is_wildcard(wildcard) and not @zone.has_name(name)
  }

  if not names.is_within(name, @zone.origin) { return :outside }

  // This goes up from the name to the origin, so the highest delegation is the one that's kept.
  var found: Source? = none, at = name
  loop {
    invariant at.size < name.size or (at == name and found is none)
    invariant if @zone.delegates(at) or found is some(:delegated(_)) { @zone.delegates(name) }
    invariant if found is none | some(:own) { @zone.delegates(name) == @zone.delegates(at) }
    invariant if found is some(:own) { @zone.has_name(name) }
    invariant if found is none and at != name { not @zone.has_name(name) }
    invariant if found is some(:wildcard(wildcard)) {
      names.is_wildcard(wildcard) and not @zone.has_name(name)
    }

    if @kinds_by_name.get(at) is some(present) {
      if present.has(kinds.ns) and at != @zone.origin {
        found = :delegated(at)
      } else if present.has(kinds.dname) and at != name {
        found = :renamed(at)
      } else if found is none {
        found = if at == name { :own } else { @source_below(at) }
      }
    }

    if at == @zone.origin { return found else panic("the origin always exists") }
    at = names.parent(at) else panic("the name is below the origin")
  }
}

// The source of a name that doesn't exist, where `closest` is the nearest one above it that does.
fn Index.source_below(self, closest: Str) -> Source {
  wildcard = names.wildcard_below(closest)
  if @kinds_by_name.has(wildcard) { :wildcard(wildcard) } else { :absent }
}

// Returns the records that a question gets, which may be an alias, or an empty list for "no such
// record". Returns none if the answer isn't this zone's to give.
pub fn Index.answer(self, name: Str, kind: Kind) -> [read Record]? {
  from self

  match @source(name) {
    :own => @records_or_alias(name, kind)
    :wildcard(wildcard) => @records_or_alias(wildcard, kind)
    :absent => []
    :delegated(cut) if cut == name and kind == kinds.ds => @records(name, kind)
    :delegated(_) | :renamed(_) | :outside => none
  }
}

fn Index.records_or_alias(self, name: Str, kind: Kind) -> [read Record] {
  from self

  @records(name, if @has(name, kinds.cname) { kinds.cname } else { kind })
}
