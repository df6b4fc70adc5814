// Works out which of the answers that caches may hold are made wrong by a new version.
part proofs/old_answers

import ./kinds { Kind }
import ./lookup { Index }
import ./names { Name }
import ./values { Ttl }
import ./zones { Record, Soa, Version, Zone }

// `ttl` is the lifetime that the answer was given out with.
pub data OldAnswer { name: Name, ttl: Ttl, content: Content }

pub type Content =
  | record(Kind, Text)
  | from_wildcard(Kind, Text)  // what a wildcard gave for the name, and for those below it
  | no_record(Kind)
  | nothing_within  // any "no such record", for the name or one below it
  | forgotten       // whatever a lost ledger had noted

pub fn superseded(before: Version, after: Zone) -> List<OldAnswer> {
  claim covers(result, before.zone, after)
  claim every answer in result { is_outdated(answer, before.zone, after) }
  claim if before.zone == after { result.is_empty() }

  if before.zone == after { return [] }

  was = Index.new(before.zone)
  now = Index.new(after)
  changed = changed_sets(before.zone, after)

  var answers = hidden_wildcards(was, now) + filled_gaps(was, now, changed)
  if before.zone.soa != after.soa { answers.push(OldAnswer.of(before.soa_record())) }

  may_hand_over = changed.any(((_, kind)) => kind == kinds.ns)
  for record in before.zone.records {
    // Caches keep a name's records of one type together, so a new one outdates the others too.
    has_changed = not after.records.has(record) or changed.has((record.name, record.kind))
    if has_changed or (may_hand_over and is_handed_over(record.name, was, now)) {
      answers.push(OldAnswer.of(record))
    }
  }

  answers
}

// Stands for the answers that a lost ledger had noted. Only its copy hints at their lifetimes.
pub fn forgotten(found: Zone) -> OldAnswer {
  OldAnswer { name: found.origin, ttl: found.longest_ttl(), content: :forgotten }
}

fn OldAnswer.of(record: Record) -> OldAnswer {
  OldAnswer { name: record.name, ttl: record.ttl, content: :record(record.kind, record.value) }
}

// Returns each name and type whose records differ between the two zones.
fn changed_sets(before: Zone, after: Zone) -> Set<(Name, Kind)> {
  claim every key: (Name, Kind) { result.has(key) == is_changed(key.0, key.1, before, after) }

  differing =
    before.records.difference(after.records).union(after.records.difference(before.records))
  Set.of(differing.map(record => (record.name, record.kind)))
}

// An address below a new delegation stays in the file, but other servers now answer for it.
fn is_handed_over(name: Str, was: Index, now: Index) -> Bool {
  now.source(name) is :delegated(_) and was.source(name) is :own
}

// A wildcard stops answering for a name once that exists, whatever types it has.
fn hidden_wildcards(was: Index, now: Index) -> List<OldAnswer> {
  claim every answer in result { is_outdated(answer, was.zone, now.zone) }

  if not was.has_wildcards() { return [] }

  var answers = List<OldAnswer>()
  for name, _ in now.kinds_by_name {
    invariant every answer in answers { is_outdated(answer, was.zone, now.zone) }

    :wildcard(wildcard) = was.source(name) else continue
    for kind in was.kinds_at(wildcard) {
      for record in was.records(wildcard, kind) {
        answers.push(OldAnswer {
          name,
          ttl: record.ttl,
          content: :from_wildcard(kind, record.value),
        })
      }
    }
  }

  answers
}

// How long a cache may remember "no such record" (RFC 2308, section 5).
fn negative_ttl(soa: Soa) -> Ttl { min(soa.ttl, soa.minimum) }

// Returns the answers of "no such record" that are no longer true.
fn filled_gaps(was: Index, now: Index, changed: Set<(Name, Kind)>) -> List<OldAnswer> {
  proved require every key in changed { is_changed(key.0, key.1, was.zone, now.zone) }
  claim every answer in result { is_outdated(answer, was.zone, now.zone) }

  var gaps = List<(Name, Content)>()
  for (name, kind) in changed {
    if was.has(name, kind) { continue }
    old_records = was.answer(name, kind) else {
      // This zone answered for a delegation's DS, and an alias in its place answers for every type.
      if kind == kinds.cname and was.answer(name, kinds.ds) is some([]) {
        gaps.push((name, :no_record(kinds.ds)))
      }

      continue
    }

    if kind == kinds.ns or kind == kinds.dname {
      if not is_under_wildcard_alias(was, name) { gaps.push((name, :nothing_within)) }
    } else if old_records.is_empty() {
      gaps.push((name, :no_record(kind)))
    }
  }

  // When a name is removed, a wildcard may begin to answer for it.
  if now.has_wildcards() {
    for name, _ in was.kinds_by_name {
      :wildcard(wildcard) = now.source(name) else continue
      if now.kinds_at(wildcard).any(kind => has_gap_within(was, name, kind)) {
        gaps.push((name, :nothing_within))
      }
    }
  }

  // A gap that some later edit fills may already be cached, with the lifetime that it has so far.
  ttl = negative_ttl(was.zone.soa)
  if negative_ttl(now.zone.soa) < ttl { gaps.push((was.zone.origin, :nothing_within)) }

  gaps.map(((name, content)) => OldAnswer { name, ttl, content })
}

// Such a name gets the alias for every type, and so do those below it.
fn is_under_wildcard_alias(index: Index, name: Str) -> Bool {
  index.source(name) is :wildcard(wildcard) and index.has(wildcard, kinds.cname)
}

// Returns true if a record of this type would fill a gap at `name`, which exists, or below it.
fn has_gap_within(index: Index, name: Str, kind: Kind) -> Bool {
  if index.source(name) is :own and not index.has(name, kinds.dname) { return true }

  // Nothing below is this zone's to deny. An alias fills any gap, and a delegation has just a DS's.
  index.answer(name, if kind == kinds.cname { kinds.ds } else { kind }) is some([])
}

pub fn OldAnswer.describe(self) -> Text {
  match @content {
    :record(kind, value) => "{@name} {kinds.mnemonic(kind)} {value}"
    :from_wildcard(kind, value) => "{@name} {kinds.mnemonic(kind)} {value} (from a wildcard)"
    :no_record(kind) => "{@name} has no {kinds.mnemonic(kind)}"
    :nothing_within => "any \"no such record\" at or below {@name}"
    :forgotten => "answers from before the ledger was lost"
  }
}

// A record is listed, with the TTL that it had, if it's gone or changed, or if another of its name
// and type has come or gone.
pub spec fn covers(answers: [OldAnswer], before: Zone, after: Zone) -> Bool {
  opaque

  (every record in before.records {
    if is_changed(record.name, record.kind, before, after) { is_listed(record, answers) }
  }) and (before.soa == after.soa or any answer in answers { is_soa(answer, before) })
}

// All that may be listed: an answer with the lifetime that `before` gave it, at a name where the
// two zones differ.
pub spec fn is_outdated(answer: OldAnswer, before: Zone, after: Zone) -> Bool {
  opaque

  OldAnswer { name, ttl, content } = answer
  match content {
    :record(kind, _) => (is_soa(answer, before) and before.soa != after.soa)
      or ((any record in before.records { stands_for(answer, record) })
        and (is_changed(name, kind, before, after)
          or (after.delegates(name) and not before.delegates(name))))
    :from_wildcard(kind, value) => after.has_name(name)
      and not before.has_name(name)
      and any record in before.records {
        names.is_wildcard(record.name)
          and record.kind == kind
          and record.value == value
          and record.ttl == ttl
      }
    :no_record(kind) => ttl == gap_lifetime(before)
      and (is_new(name, kind, before, after)
        or (kind == kinds.ds and is_new(name, kinds.cname, before, after)))
    :nothing_within => ttl == gap_lifetime(before)
      and (is_new(name, kinds.ns, before, after)
        or is_new(name, kinds.dname, before, after)
        or (before.has_name(name) and not after.has_name(name))
        or (name == before.origin and gap_lifetime(after) < ttl))
    :forgotten => false
  }
}

spec fn gap_lifetime(zone: Zone) -> Int { min(zone.soa.ttl, zone.soa.minimum) }

spec fn is_new(name: Str, kind: Kind, before: Zone, after: Zone) -> Bool {
  after.has_type(name, kind) and not before.has_type(name, kind)
}

spec fn is_changed(name: Str, kind: Kind, before: Zone, after: Zone) -> Bool {
  has_extra(before, name, kind, after) or has_extra(after, name, kind, before)
}

// `zone` has a record of this name and type that `other` lacks.
spec fn has_extra(zone: Zone, name: Str, kind: Kind, other: Zone) -> Bool {
  any record in zone.records {
    record.name == name and record.kind == kind and not other.records.has(record)
  }
}

spec fn is_soa(answer: OldAnswer, zone: Zone) -> Bool {
  answer.name == zone.origin
    and answer.ttl == zone.soa.ttl
    and answer.content is :record(kind, _)
    and kind == kinds.soa
}

spec fn is_listed(record: Record, answers: [OldAnswer]) -> Bool {
  any answer in answers { stands_for(answer, record) }
}

spec fn stands_for(answer: OldAnswer, record: Record) -> Bool {
  answer.name == record.name
    and answer.ttl == record.ttl
    and answer.content is :record(kind, value)
    and kind == record.kind
    and value == record.value
}
