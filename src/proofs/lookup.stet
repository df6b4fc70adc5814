// What holds of an index's maps while they're being built, and afterward.
part of lookup

spec fn has_parents(kinds_by_name: Map<Name, List<Kind>>, origin: Str) -> Bool {
  kinds_by_name.has(origin) and every name: Text {
    if kinds_by_name.has(name) and name != origin and names.parent(name) is some(above) {
      kinds_by_name.has(above)
    }
  }
}

spec fn is_typed(kinds_by_name: Map<Name, List<Kind>>, name: Str, kind: Kind) -> Bool {
  kinds_by_name.get(name) is some(present) and present.has(kind)
}

spec fn has_only_types_of(kinds_by_name: Map<Name, List<Kind>>, zone: Zone) -> Bool {
  every name, present in kinds_by_name {
    every kind in present { kind == kinds.soa or zone.has_type(name, kind) }
  }
}

spec fn has_only_records_of(sets: Map<(Name, Kind), List<read Record>>, zone: Zone) -> Bool {
  every key, set in sets {
    every record in set {
      zone.records.has(record) and record.name == key.0 and record.kind == key.1
    }
  }
}

proof fn has_ancestors(kinds_by_name: Map<Name, List<Kind>>, name: Str, top: Str, origin: Str) {
  decreases name.size
  require has_parents(kinds_by_name, origin)
  claim if kinds_by_name.has(name) and leads_up_to(name, top, origin) { kinds_by_name.has(top) }

  if names.parent(name) is some(above) { has_ancestors(kinds_by_name, above, top, origin) }
}
