// Reads what follows a record's type, and gives each value one spelling, so that values which mean
// the same are equal texts.
part service_params

import addr
import codec
import ./kinds { Field, Kind, Known }
import ./names
import ./syntax { Mistake, Word }

// How long others may remember an answer, in seconds. The range is RFC 2181's.
pub type Ttl = Int where 0 <= it < 1 << 31

const max_string_bytes = 255
const max_value_bytes = 65_535

// The words of one entry that haven't been read yet.
pub data Words { rest: [Word] }

pub fn Words.next(edit self) -> [u8] { @next_word().text }

pub fn Words.next_word(edit self) -> Word {
  word = @rest.first() else fail Mistake { message: "the line ends too soon" }
  @rest = @rest[1..]
  word
}

// Takes all the remaining words, and needs at least one.
fn Words.join_rest(edit self) -> List<u8> {
  var joined = copy @next()
  while not @rest.is_empty() { joined.extend(@next()) }
  joined
}

pub fn Words.finish(self) {
  if @rest.first() is some(word) { fail Mistake.about(word.text, "is one word too many") }
}

// A value's text, and the number of bytes that it takes in a DNS message.
data Spelled { text: Text, size: Int }

// Reads all of `words` as the value of one record.
pub fn parse(kind: Kind, edit words: Words, origin: Str) -> Text {
  if kinds.is_signature(kind) {
    fail Mistake {
      message: "a signed zone can't be renumbered, so sign the published copy instead",
    }
  }

  known = kinds.known(kind) else return parse_opaque(kind, edit words)
  if starts_opaque(words) {
    fail Mistake {
      message: "write {kinds.mnemonic(kind)} records in their usual form, without \\#",
    }
  }

  fields = known.fields.map(field => parse_field(field, edit words, origin))
  words.finish()
  check_digest(known, fields)
  check_size(fields.sum(field => field.size))
  fields.map(field => field.text).filter(text => not text.is_empty()).join(" ")
}

// The length of a record's digest, by the number of the hash that made it.
table digest_size(known: Known, hash: Str) -> Int? {
  :ds or :cds or :sshfp | "1" => 20
  :ds or :cds or :sshfp | "2" => 32
  :ds or :cds           | "4" => 48
  :tlsa or :smimea      | "1" => 32
  :tlsa or :smimea      | "2" => 64
  _                     | _   => none
}

// A digest that was cut short in pasting can make a server refuse the whole zone.
fn check_digest(known: Known, fields: [Spelled]) {
  [hash, digest] = fields.last_items(2) else return
  if digest_size(known, hash.text) is some(size) and digest.size != size {
    fail Mistake { message: "expected a digest of {size} bytes, but found {digest.size}" }
  }
}

fn check_size(size: Int) {
  if size > max_value_bytes {
    fail Mistake { message: "the value is over {max_value_bytes} bytes long" }
  }
}

fn starts_opaque(words: Words) -> Bool {
  words.rest is [first, ..] and first.text == `\#` and not first.is_quoted
}

// Reads a value in the form of RFC 3597, which is \#, a length and the bytes in hex.
fn parse_opaque(kind: Kind, edit words: Words) -> Text {
  if kind is 0 | 41 | 128..=255 {
    fail Mistake { message: "TYPE{kind} can't be kept in a zone" }
  }

  if not starts_opaque(words) {
    fail Mistake { message: "TYPE{kind} needs \\#, a length and hex" }
  }

  _ = words.next()
  size = parse_number(words.next(), max_value_bytes)
  if size == 0 {
    words.finish()
    return `\# 0`
  }

  hex = parse_hex(words.join_rest())
  if hex.size != size {
    fail Mistake { message: "expected {size} bytes, but found {hex.size}" }
  }

  "\\# {size} {hex.text}"
}

fn parse_field(field: Field, edit words: Words, origin: Str) -> Spelled {
  match field {
    :name => {
      name = names.parse(words.next(), origin)
      Spelled { size: names.wire_size(name), text: name }
    }
    :byte => Spelled { text: "{parse_number(words.next(), 255)}", size: 1 }
    :short => Spelled { text: "{parse_number(words.next(), 65_535)}", size: 2 }
    :ipv4 => Spelled { text: parse_ipv4(words.next()), size: 4 }
    :ipv6 => Spelled { text: parse_ipv6(words.next()), size: 16 }
    :string => parse_string(words.next())
    :text => {
      bytes = syntax.unescape(words.next())
      Spelled { text: syntax.quote(bytes), size: bytes.size }
    }
    :tag => parse_tag(words.next())
    :strings => parse_strings(edit words)
    :hex => parse_hex(words.join_rest())
    :params => parse_params(edit words)
    :base64 => parse_base64(words.join_rest())
  }
}

pub fn parse_number(word: [u8], most: Int) -> Int {
  if word.parse_digits(10) is some(number) and number <= most { return number }
  fail Mistake.about(word, "isn't a number from 0 to {most}")
}

fn parse_ipv4(word: [u8]) -> Text {
  if addr.parse(word) is some(address) and address is :v4(_) { return "{address}" }
  fail Mistake.about(word, "isn't an IPv4 address")
}

fn parse_ipv6(word: [u8]) -> Text {
  if addr.parse(word) is some(address) and address is :v6(_, _) { return "{address}" }
  fail Mistake.about(word, "isn't an IPv6 address")
}

fn parse_string(word: [u8]) -> Spelled {
  bytes = syntax.unescape(word)
  if bytes.size > max_string_bytes {
    fail Mistake { message: "a string is over {max_string_bytes} bytes long, so split it in two" }
  }

  Spelled { text: syntax.quote(bytes), size: bytes.size + 1 }
}

fn parse_strings(edit words: Words) -> Spelled {
  var all = parse_string(words.next())
  while not words.rest.is_empty() {
    string = parse_string(words.next())
    all.text.add(" {string.text}")
    all.size += string.size
  }

  all
}

fn parse_tag(word: [u8]) -> Spelled {
  is_tag = 1 <= word.size <= max_string_bytes and word.all(c => c.is_letter() or c.is_digit())
  if not is_tag {
    fail Mistake.about(word, "isn't a tag of letters and digits")
  }

  Spelled { text: word.utf8_lossy().lower_ascii(), size: word.size + 1 }
}

fn parse_hex(word: [u8]) -> Spelled {
  bytes = codec.from_hex(word) else fail Mistake.about(word, "isn't hex")
  if bytes.is_empty() { fail Mistake.about(word, "is empty") }
  Spelled { text: codec.hex(bytes), size: bytes.size }
}

fn parse_base64(word: [u8]) -> Spelled {
  bytes = codec.from_base64_exact(word, codec.Base64Options { url: false, padded: true })
    else fail Mistake.about(word, "isn't base64")
  if bytes.is_empty() { fail Mistake.about(word, "is empty") }
  Spelled { text: codec.base64(bytes), size: bytes.size }
}

table seconds_in(unit: u8) -> Int? {
  'w'  => 604_800
  'd'  => 86_400
  'h'  => 3600
  'm'  => 60
  's'  => 1
  else => none
}

// Reads a number of seconds, or a length of time such as 1h30m.
pub fn parse_ttl(word: [u8]) -> Ttl {
  to_seconds(word) else fail Mistake.about(word, "isn't a time from 0 to 2147483647 seconds")
}

fn to_seconds(word: [u8]) -> Ttl? {
  if word.all(byte => byte.is_digit()) { return Ttl.of(try word.parse_digits(10)) }

  var total: Ttl = 0, rest = word
  while not rest.is_empty() {
    unit_at = try rest.find_where(byte => not byte.is_digit())
    count = try Ttl.of(try rest[..unit_at].parse_digits(10))
    total = try Ttl.of(total + count * (try seconds_in(rest[unit_at].lower_ascii())))
    rest = rest[unit_at + 1..]
  }

  total
}
