// What a zone file means. Order, comments, spelling and the serial have no place in a Zone, so two
// files mean the same exactly when their Zones are equal.
import ./kinds { Kind }
import ./names { Name }
import ./values { Ttl }

pub data Record { name: Name, kind: Kind, ttl: Ttl, value: Text }

// The SOA record, without its serial.
pub data Soa {
  ttl: Ttl,
  primary: Name,
  contact: Name,
  refresh: Ttl,
  retry: Ttl,
  expire: Ttl,
  minimum: Ttl,
}

pub data Zone { origin: Name, soa: Soa, records: Set<Record> }

pub data Version { serial: u32, zone: Zone }

pub fn Record.line(self) -> Text { "{@name} {@ttl} IN {kinds.mnemonic(@kind)} {@value}" }

pub fn Version.soa_record(self) -> Record {
  Soa { ttl, primary, contact, refresh, retry, expire, minimum } = @zone.soa
  value = "{primary} {contact} {@serial} {refresh} {retry} {expire} {minimum}"
  Record { name: @zone.origin, kind: kinds.soa, ttl, value }
}

pub fn Zone.longest_ttl(self) -> Ttl {
  claim @is_longest_ttl(result)

  var longest = @soa.ttl
  for record in @records { longest = max(longest, record.ttl) }
  longest
}

pub spec fn Zone.is_longest_ttl(self, ttl: Int) -> Bool {
  @soa.ttl <= ttl
    and (every record in @records { record.ttl <= ttl })
    and (@soa.ttl == ttl or any record in @records { record.ttl == ttl })
}

pub spec fn Zone.has_type(self, name: Str, kind: Kind) -> Bool {
  any record in @records { record.name == name and record.kind == kind }
}

// A name exists if it has a record, or a name below it has.
pub spec fn Zone.has_name(self, name: Str) -> Bool {
  name == @origin or any record in @records { leads_up_to(record.name, name, @origin) }
}

// Going up from `name`, one comes to `top` without passing the origin.
pub spec fn leads_up_to(name: Str, top: Str, origin: Str) -> Bool {
  decreases name.size

  name == top
    or (name != origin and names.parent(name) is some(above) and leads_up_to(above, top, origin))
}

// There are NS records at `name` or above it, other than the zone's own.
pub spec fn Zone.delegates(self, name: Str) -> Bool {
  decreases name.size

  name != @origin
    and (@has_type(name, kinds.ns) or (names.parent(name) is some(above) and @delegates(above)))
}
