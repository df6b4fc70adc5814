import ./samples
import ./worlds { Question }

fn problems(source: Str) -> Text {
  _ = check(source, samples.origin) catch broken {
    lines = broken.problems.map(problem => "{problem.line else 0}: {problem.message}")
    return lines.join("; ").replace(".example.com.", "")
  }

  ""
}

test "each contradiction is reported at its line" {
  (records, expected) = each(
    ("a.example.net. A 192.0.2.1", "5: a.example.net. is outside the zone example.com."),
    ("a TXT x\na CNAME ns", "6: a is an alias (CNAME), so it can't have other records"),
    ("@ CNAME ns", "5: example.com. is an alias (CNAME), so it can't have other records"),
    ("a CNAME b\na CNAME c", "5: a has more than one CNAME; 6: a has more than one CNAME"),
    ("a 60 TXT x\na 90 TXT y", "6: the TXT records of a have different TTLs, 60 and 90"),
    ("a 60 TXT x\na 90 TXT x", "6: the TXT records of a have different TTLs, 60 and 90"),
    ("a MX 0 .\na MX 10 ns", "5: a both refuses mail and has a mail server"),
    ("a CNAME a", "5: the alias a leads back to itself"),
    ("a CNAME b\nb CNAME c\nc CNAME b", "7: the alias c leads back to itself"),
    ("* CNAME other", "5: the alias * leads back to itself"),
    ("@ MX 10 a\na CNAME ns", "5: MX records can't point at an alias, which a is"),
    ("@ NS b.a\na DNAME example.net.", "5: NS records can't point below a DNAME, as b.a is"),
    ("@ MX 10 mail.example.net", "5: mail.example.net has no address in this zone"),
    ("@ NS a\na TXT x", "5: a has no address in this zone"),
    ("_sip._udp SRV 0 0 5060 a", "5: a has no address in this zone"),
    ("sub NS ns.sub", "5: ns.sub needs an address here, as glue"),
    ("sub NS ns\nsub TXT x", "6: this record is hidden by the delegation of sub"),
    ("sub NS ns\na.sub NS ns", "6: this record is hidden by the delegation of sub"),
    ("a DNAME example.net.\nb.a A 192.0.2.1", "6: b.a is hidden by the DNAME at a"),
    ("a DS 1 1 9 ab", "5: a has a DS record, but isn't delegated"),
    ("* NS ns", "5: a wildcard can't have NS records"),
  )
  expect problems(samples.text(records)) == expected
}

expect problems(samples.text().replace("@ NS ns", "")) == "0: example.com. has no NS record"
expect problems("") == "0: there's no SOA record"

test "what only looks odd is accepted" {
  records = each(
    "a TXT x\na TXT x",
    "a 60 TXT x\na 90 A 192.0.2.1",
    "a CNAME c\nb CNAME c\nc CNAME d\nd CNAME gone",
    "@ MX 0 .\n_sip._udp SRV 0 0 0 .",
    "@ MX 10 mail.example.net.",
    "@ MX 10 mail\n* AAAA ::1",
    "sub NS ns.sub\nsub DS 1 1 9 ab\nns.sub A 192.0.2.1\n@ MX 10 mail.sub",
    "a DNAME example.net.\na TXT x",
    "a DNAME example.com.\nb CNAME b.a",  // The alias loops through the DNAME.
  )
  expect problems(samples.text(records)) == ""
}

fn is_sound(source: Str) -> Bool {
  _ = check(source, "example.") catch _ { return false }
  true
}

test "a host is accepted just if a server would give its address, or refer to other servers" {
  front = each("NS", "MX 10", "SRV 0 0 25")
  for world in worlds.small_worlds().filter(world => is_sound(world.text())) {
    for path in worlds.paths {
      is_found = world.ask(Question { path, kind: :a }).rows.any(row => row.kind is :a | :ns)
      source = "{world.text()}@ 60 {front} {worlds.full_name(path)}\n"
      expect (source, is_sound(source)) == (source, is_found)
    }
  }
}

test "wherever a file is cut, it's refused, or else has only records of the whole file" {
  rest = """
    www 300 A 192.0.2.100 ; the shop

    @ MX ( 10 ; the only one
           mail.example.net. )
    note TXT "two words" more \t
      AAAA 2001:db8::1234
    ; the end
    """
  text = samples.text(rest).replace("\n", each("\n", "\r\n"))
  whole = check(text, samples.origin).version.zone
  for size in 1..text.size {
    front = text[..size]
    if not front.ends_with("\n") {
      expect problems(front)
        == "{front.lines().size}: "
          + "the last line has no newline, so the file may have been cut short"
    } else if problems(front) == "" {
      expect whole.records.has_all(check(front, samples.origin).version.zone.records)
    }
  }
}
