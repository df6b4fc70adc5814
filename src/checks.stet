// Finds records that contradict one another.
import ./includes { Includes }
import ./kinds { Kind }
import ./lookup { Index }
import ./names
import ./places { Problems }
import ./syntax { Problem }
import ./zone_file { Broken, ZoneFile }
import ./zones { Record, Version }

// A file that was read in full and has no contradictions. Only `check` can make one.
pub type Sound { pub readonly version: Version }

pub fn check(source: [u8], origin: Str, included: Includes = Map()) -> Sound {
  // A zone with a file that stops in the middle of a line is never sound.
  claim if succeeds { source.last() == '\n' }
  claim if succeeds {
    every _, found in included {
      if found is :found(file) and file.text.last() is some(byte) { byte == '\n' }
    }
  }

  refuse_if_cut_short(source, none)
  for name, found in included {
    if found is :found(file) { refuse_if_cut_short(file.text, name) }
  }

  file = zone_file.parse(source, origin, included)
  problems = contradictions(file)
  if not problems.is_empty() { fail Broken { problems } }
  Sound { version: take file.version }
}

// Any other mistake may only come of the cut, so this is reported alone.
fn refuse_if_cut_short(text: [u8], file: Str?) {
  if text.last() is none | some('\n') { return }

  line = text.count(byte => byte == '\n') + 1
  message = "the last line has no newline, so the file may have been cut short"
  fail Broken { problems: [Problem { file, line, message }] }
}

fn contradictions(file: ZoneFile) -> List<Problem> {
  zone = file.version.zone
  index = Index.new(zone)
  loops = alias_loops(index)
  var problems = Problems.new()
  if not index.has(zone.origin, kinds.ns) {
    problems.list.push(Problem { line: none, message: "{zone.origin} has no NS record" })
  }

  for record in zone.records {
    message = if loops.has(record) {
      "the alias {record.name} leads back to itself"
    } else {
      misplacement(index, record)
        else conflict(index, record)
        else bad_target(index, record)
        else continue
    }

    problems.add(file.place_of(record) else panic("each record was read somewhere"), message)
  }

  take problems.list
}

// Says why no server would give out this record from where it stands.
fn misplacement(index: Index, record: Record) -> Text? {
  Record { name, kind, .. } = record
  if names.is_wildcard(name) and (kind == kinds.ns or kind == kinds.dname) {
    return "a wildcard can't have {kinds.mnemonic(kind)} records"
  }

  match index.source(name) {
    :outside => "{name} is outside the zone {index.zone.origin}"
    :renamed(top) => "{name} is hidden by the DNAME at {top}"
    :delegated(cut) => {
      is_glue = kind == kinds.a or kind == kinds.aaaa
      is_delegation = name == cut and (kind == kinds.ns or kind == kinds.ds)
      if is_glue or is_delegation {
        none
      } else {
        "this record is hidden by the delegation of {cut}"
      }
    }
    :own if kind == kinds.ds => "{name} has a DS record, but isn't delegated"
    :own | :wildcard(_) | :absent => none
  }
}

// Says how this record disagrees with others of the same name.
fn conflict(index: Index, record: Record) -> Text? {
  Record { name, kind, ttl, value } = record
  set = index.records(name, kind)
  if kind == kinds.cname and index.kinds_at(name).size > 1 {
    "{name} is an alias (CNAME), so it can't have other records"
  } else if set.size > 1 and (kind == kinds.cname or kind == kinds.dname) {
    "{name} has more than one {kinds.mnemonic(kind)}"
  } else if set.size > 1 and kind == kinds.mx and value == "0 ." {
    "{name} both refuses mail and has a mail server"
  } else if ttl != set[0].ttl {
    "the {kinds.mnemonic(kind)} records of {name} have different TTLs, {set[0].ttl} and {ttl}"
  } else {
    none
  }
}

const names_a_host: [Kind] = [kinds.ns, kinds.mx, kinds.srv]

// Says why this zone rules out the host that the record names. Other zones' hosts aren't judged.
fn bad_target(index: Index, record: Record) -> Text? {
  if not names_a_host.has(record.kind) { return none }
  host = record.value.words().last() else panic("these values end with a name")
  if host == names.root { return none }

  // A name server inside the zone that it serves can only be found by an address given here.
  if index.source(host) is :delegated(cut) and record.kind == kinds.ns and cut == record.name {
    has_glue = index.has(host, kinds.a) or index.has(host, kinds.aaaa)
    return if has_glue { none } else { "{host} needs an address here, as glue" }
  }

  if index.source(host) is :renamed(_) {
    return "{kinds.mnemonic(record.kind)} records can't point below a DNAME, as {host} is"
  }

  ipv4 = try index.answer(host, kinds.a)
  ipv6 = try index.answer(host, kinds.aaaa)
  if ipv4 is [first, ..] and first.kind == kinds.cname {
    "{kinds.mnemonic(record.kind)} records can't point at an alias, which {host} is"
  } else if ipv4.is_empty() and ipv6.is_empty() {
    "{host} has no address in this zone"
  } else {
    none
  }
}

// Returns one alias from each loop. Each alias is followed once, however long the chains are.
fn alias_loops(index: Index) -> Set<Record> {
  var found = Set<Record>(), first_reached_from = Map<Text, Text>()
  for start in index.zone.records {
    if start.kind != kinds.cname or first_reached_from.has(start.name) { continue }

    var alias = start
    while not first_reached_from.has(alias.name) {
      first_reached_from[alias.name] = start.name
      some([next, ..]) = index.answer(alias.value, kinds.cname) else break
      if first_reached_from.get(next.name) == start.name { found.add(alias) }

      alias = next
    }
  }

  found
}
