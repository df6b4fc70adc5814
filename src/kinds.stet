// Record types, and the fields that each one has.

// A record type's number, as IANA assigns it.
pub type Kind = u16

pub type Field =
  | name
  | byte
  | short
  | ipv4
  | ipv6
  | string   // at most 255 bytes
  | text     // a string of any length
  | tag      // a CAA property
  | strings  // This and the rest take all the remaining words.
  | hex
  | base64
  | params

// The types that can be written by name. Others are written as in RFC 3597: TYPE99 \# 2 abcd.
pub table Known | kind: Kind | fields: [Field] {
  a             | 1          | [:ipv4]
  ns            | 2          | [:name]
  cname         | 5          | [:name]
  ptr           | 12         | [:name]
  hinfo         | 13         | [:string, :string]
  mx            | 15         | [:short, :name]
  txt           | 16         | [:strings]
  rp            | 17         | [:name, :name]
  afsdb         | 18         | [:short, :name]
  aaaa          | 28         | [:ipv6]
  srv           | 33         | [:short, :short, :short, :name]
  naptr         | 35         | [:short, :short, :string, :string, :string, :name]
  kx            | 36         | [:short, :name]
  dname         | 39         | [:name]
  ds            | 43         | [:short, :byte, :byte, :hex]
  sshfp         | 44         | [:byte, :byte, :hex]
  dnskey        | 48         | [:short, :byte, :byte, :base64]
  dhcid         | 49         | [:base64]
  tlsa          | 52         | [:byte, :byte, :byte, :hex]
  smimea        | 53         | [:byte, :byte, :byte, :hex]
  cds           | 59         | [:short, :byte, :byte, :hex]
  cdnskey       | 60         | [:short, :byte, :byte, :base64]
  openpgpkey    | 61         | [:base64]
  svcb          | 64         | [:short, :name, :params]
  https         | 65         | [:short, :name, :params]
  spf           | 99         | [:strings]
  uri           | 256        | [:short, :short, :text]
  caa           | 257        | [:byte, :tag, :text]
}

pub const a = Known.a.kind
pub const aaaa = Known.aaaa.kind
pub const cname = Known.cname.kind
pub const dname = Known.dname.kind
pub const ds = Known.ds.kind
pub const mx = Known.mx.kind
pub const ns = Known.ns.kind
pub const soa: Kind = 6  // It holds the serial, so it has a type of its own in zones.stet.
pub const srv = Known.srv.kind

// These sign the zone or depend on its signatures, and a new serial would make them false.
table Signature | kind: Kind {
  rrsig         | 46
  nsec          | 47
  nsec3         | 50
  zonemd        | 63
}

pub fn is_signature(kind: Kind) -> Bool { Signature.all.any(each => each.kind == kind) }

pub fn known(kind: Kind) -> Known? { Known.all.first_where(each => each.kind == kind) }

pub fn parse(word: [u8]) -> Kind? {
  name = (try word.utf8()).lower_ascii()
  if name == "soa" { return soa }
  if name.strip_prefix("type") is some(digits) { return u16.of(try digits.parse_digits(10)) }
  Known.from_name(name)?.kind else Signature.from_name(name)?.kind
}

pub fn mnemonic(kind: Kind) -> Text {
  if kind == soa { return "SOA" }
  if known(kind) is some(found) { found.name.upper_ascii() } else { "TYPE{kind}" }
}
