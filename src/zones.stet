// What a zone file means. Order, comments, spelling and the serial have no place in a Zone, so two
// files mean the same exactly when their Zones are equal.
import ./kinds { Kind }
import ./names { Name }
import ./values { Ttl }

pub data Record { name: Name, kind: Kind, ttl: Ttl, value: Text }

// The SOA record, without its serial.
pub data Soa {
  ttl: Ttl,
  primary: Name,
  contact: Name,
  refresh: Ttl,
  retry: Ttl,
  expire: Ttl,
  minimum: Ttl,
}

pub data Zone { origin: Name, soa: Soa, records: Set<Record> }

pub data Version { serial: u32, zone: Zone }

pub fn Record.line(self) -> Text { "{@name} {@ttl} IN {kinds.mnemonic(@kind)} {@value}" }

pub fn Version.soa_record(self) -> Record {
  Soa { ttl, primary, contact, refresh, retry, expire, minimum } = @zone.soa
  value = "{primary} {contact} {@serial} {refresh} {retry} {expire} {minimum}"
  Record { name: @zone.origin, kind: kinds.soa, ttl, value }
}
