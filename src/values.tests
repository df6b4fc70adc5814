// Reads a type and a value, and returns them in their one spelling.
fn respell(line: Str) -> Text {
  var scanner = syntax.Scanner.new(line)
  entry = scanner.next_entry() else panic("the line is blank")
  var words = Words { rest: entry.words }
  kind = kinds.parse(words.next()) else panic("the type is unknown")
  "{kinds.mnemonic(kind)} {parse(kind, edit words, "example.com.")}"
}

test "each value has one spelling, which reads back as itself" {
  (written, spelled) = each(
    ("a 192.0.2.1", "A 192.0.2.1"),
    ("TYPE1 192.0.2.1", "A 192.0.2.1"),
    ("AAAA 2001:0DB8:0:0:0:0:0:1", "AAAA 2001:db8::1"),
    ("AAAA ::ffff:c000:201", "AAAA ::ffff:192.0.2.1"),
    ("MX 010 Mail", "MX 10 mail.example.com."),
    ("SRV 0 5 5060 @", "SRV 0 5 5060 example.com."),
    (`TXT Hi "\072 \"é\"" "" "\#"`, `TXT "Hi" "H \"\195\169\"" "" "#"`),
    (`CAA 0 ISSUE ca.example`, `CAA 0 issue "ca.example"`),
    (`NAPTR 1 2 u E2U+sip "!^.*$!\\1!" .`, `NAPTR 1 2 "u" "E2U+sip" "!^.*$!\\1!" .`),
    ("TLSA 3 1 0 ( AB c D )", "TLSA 3 1 0 abcd"),
    ("DNSKEY 256 3 13 aGVs bG8=", "DNSKEY 256 3 13 aGVsbG8="),
    ("HTTPS 0 Pool", "HTTPS 0 pool.example.com."),
    (`HTTPS 1 . port=08443 alpn=h3,h2 key99`, `HTTPS 1 . alpn="h3,h2" port=8443 key99`),
    (
      `SVCB 1 . ipv6hint="::2,0::1" mandatory=ipv6hint`,
      "SVCB 1 . mandatory=ipv6hint ipv6hint=::1,::2",
    ),
    (`type999 \# 2 AB CD`, `TYPE999 \# 2 abcd`),
    (`TYPE999 \# 0`, `TYPE999 \# 0`),
  )
  expect respell(written) == spelled and respell(spelled) == spelled
}

test "a bad value is refused with its reason" {
  (written, message) = each(
    ("A 192.0.2", "'192.0.2' isn't an IPv4 address"),
    ("A 192.0.2.010", "'192.0.2.010' isn't an IPv4 address"),
    ("A ::1", "'::1' isn't an IPv4 address"),
    ("AAAA 192.0.2.1", "'192.0.2.1' isn't an IPv6 address"),
    ("A 192.0.2.1 x", "'x' is one word too many"),
    ("MX 10", "the line ends too soon"),
    ("MX 65536 mail", "'65536' isn't a number from 0 to 65535"),
    ("TXT", "the line ends too soon"),
    ("TLSA 3 1 0 abc", "'abc' isn't hex"),
    ("DNSKEY 256 3 13 aGVsbG", "'aGVsbG' isn't base64"),
    (`TLSA 3 1 0 ""`, "'' is empty"),
    ("CAA 0 is-sue x", "'is-sue' isn't a tag of letters and digits"),
    (`TXT \# 1 00`, `write TXT records in their usual form, without \#`),
    (`TYPE999 \# 3 abcd`, "expected 3 bytes, but found 2"),
    (`TYPE255 \# 0`, "TYPE255 can't be kept in a zone"),
    ("HTTPS 1 . port=1 port=2", "'port' is given twice"),
    ("HTTPS 1 . mandatory=port", "'port' isn't among the other parameters"),
    ("HTTPS 1 . alpn=", "'' isn't a plain list of protocols"),
    ("HTTPS 1 . no-default-alpn", "'no-default-alpn' takes no value, and needs alpn beside it"),
    ("HTTPS 1 . ipv4hint", "'' isn't an IPv4 address"),
    ("HTTPS 1 . key3=a", "'key3' has to be written as port"),
    ("RRSIG A", "a signed zone can't be renumbered, so sign the published copy instead"),
  )
  expect respell(written) fails Mistake(mistake) and mistake.message == message
}

test "strings and values may be just as long as DNS allows" {
  longest = " {"a".repeat(255)}"
  _ = respell("TXT{longest.repeat(255)} {"a".repeat(254)}")
  expect respell("TXT{longest.repeat(256)}") fails Mistake { .. }
  expect respell("TXT{longest}a") fails Mistake { .. }
}

test "a digest has to be as long as its hash makes it" {
  (front, size) = each(
    ("DS 1 13 2", 32),
    ("CDS 1 13 4", 48),
    ("SSHFP 4 1", 20),
    ("SMIMEA 3 1 1", 32),
    ("TLSA 3 1 2", 64),
  )
  _ = respell("{front} {"ab".repeat(size)}")
  expect respell("{front} {"ab".repeat(size + each(-1, 1))}") fails Mistake { .. }
}

test "lengths of time" {
  expect parse_ttl(each("5400", "1h30m", "90M", "1H1800s")) == 5400
  expect parse_ttl("1w1d") == 691_200 and parse_ttl("2147483647") == 2_147_483_647
  bad = each("", "h", "1x", "1h30", "-1", "2147483648", "9999w", "99999999999999999999s")
  expect parse_ttl(bad) fails Mistake { .. }
}
