// Tests of $INCLUDE and $GENERATE, through the same checks that a source gets.
import ./checks
import ./reports
import ./samples
import ./zones { Version }

fn read(records: Str, files: [(Str, Str)] = []) -> Version {
  var included = Includes()
  for at, (name, text) in files {
    included[name] = :found(includes.Contents { id: at + 1, text: copy text.bytes })
  }

  included["gone"] = :refused("it's gone")
  checks.check(samples.text(records), samples.origin, included).version
}

fn problems(records: Str, files: [(Str, Str)] = []) -> List<Text> {
  _ = read(records, files) catch broken {
    return reports.problems("z", broken).map(line => line.replace(".example.com.", ""))
  }

  []
}

test "a range means what its records do when they're written out" {
  (directive, written) = each(
    (`$GENERATE 1-2 h$ A 192.0.2.$`, "h1 A 192.0.2.1\nh2 A 192.0.2.2"),
    (`$generate 8-13/2 $ PTR p${-8,2}`, "8 PTR p00\n10 PTR p02\n12 PTR p04"),
    (`$GENERATE 2147483640-2147483647/7 a TXT $`, "a TXT 2147483640\na TXT 2147483647"),
    (`$GENERATE 1-1 a 5m IN MX "10 mx$.net."`, "a 300 MX 10 mx1.net."),
    (`$GENERATE 1-1 @ in 5m txt "a $"`, "@ 300 TXT a 1"),
    (`$GENERATE 1-1 a TXT "\"a; $\" \"\""`, `a TXT "a; 1" ""`),
    (`$GENERATE 1-1 a TXT "( a )" ; $`, "a TXT a"),
    (`$GENERATE 1-1 a TXT "a\;$"`, `a TXT "a;1"`),
    (`$GENERATE 1-1 a TXT a$;b`, "a TXT a1"),
    (`$GENERATE 1-1 $$a\$\.$ TXT \"$\ $$`, `\$a$\.1 TXT "\"1 $"`),
    (`$GENERATE 1-1 a TYPE999 "\# 1 ${9,2,X}"`, `a TYPE999 \# 1 0a`),
    ("$GENERATE 1-1 a TXT \u{feff}$", "a TXT \u{feff}1"),
    ("$GENERATE ( 1-1 a ; why\n TXT $ )", "a TXT 1"),
    ("$ORIGIN lab\n$TTL 5\n$GENERATE 1-1 a$ CNAME b$", "a1.lab 5 CNAME b1.lab"),
    ("b TXT 1\n$GENERATE 1-1 a 5 TXT $\n TXT 2", "b TXT 1\na 5 TXT 1\nb TXT 2"),
    ("a TXT 2\n$GENERATE 1-2 a TXT $\na TXT 3", "a TXT 1\na TXT 2\na TXT 3"),
  )
  expect read(directive) == read(written)
}

test "any range has just the numbers that counting gives" (start: u8, length: u8, step: u8) {
  stop = Int(start) + length
  var written = "", number = Int(start)
  while number <= stop {
    written.add("h{number} TXT {number + 3}\n")
    number += Int(step) + 1
  }

  expect read("$GENERATE {start}-{stop}/{Int(step) + 1} h$ TXT $\{3}") == read(written)
}

test "a range is checked like written records, and its line gets one message" {
  (records, expected) = each(
    (`$GENERATE`, "z:5: the line ends too soon"),
    (`$GENERATE 1-9 a$ TXT`, "z:5: the line ends too soon"),
    (`$GENERATE 1-9 a$ TXT ""`, "z:5: the line ends too soon"),
    (`$GENERATE 1-9 a$ MX 10 mx$`, "z:5: 'mx$' is one word too many"),
    (`$GENERATE 1-9 a$ CH TXT $`, "z:5: 'CH' isn't a known record type"),
    (`$GENERATE 1-9 a$ $ TXT $`, "z:5: '$' isn't a known record type"),
    (`$GENERATE 1-9 a$ TXT "\"$"`, "z:5: a quote is never closed"),
    (`$GENERATE 1-9 a$ TXT ${-3}`, "z:5: the offset -3 makes 1 negative"),
    (`$GENERATE 250-299 a$ A 192.0.2.$`, "z:5: '192.0.2.256' isn't an IPv4 address"),
    (`$GENERATE 1-9 @ SOA "a b $ 1 1 1 1"`, "z:5: there's already an SOA record"),
    (`$GENERATE 1-9 a CNAME b$`, "z:5: a has more than one CNAME"),
    (`$GENERATE 1-9 a$.net. TXT $`, "z:5: a1.net. is outside the zone example.com."),
    (
      "$GENERATE 1-9 a$ CNAME b\na7 TXT 1",
      "z:5: a7 is an alias (CNAME), so it can't have other records",
    ),
  )
  expect problems(records) == [expected]
}

test "a ';' that would begin a comment in a quoted value is a mistake" {
  value = each(`v=DKIM1; k=rsa`, `;`, `a;`, `( a ) ; $`, `( a ; b )`, `\"a;\" ; b`, `a\\; b`)
  expect problems("$GENERATE 1-2 a$ TXT \"{value}\"")
    == [`z:5: a ';' here would begin a comment, so add inner quotes, as in "\"a; b\""`]
}

test "each range that's wrong has its own message" {
  expect problems("$GENERATE 1-2 a CNAME b$\n$GENERATE 1-2 c CNAME b$")
    == ["z:5: a has more than one CNAME", "z:6: c has more than one CNAME"]
}

// The first line counts though it makes no records. test/large.sh has a million that are sound.
test "reading stops at the line that would pass a million generated records" {
  first = "$GENERATE 1-999998 a AA $\n$GENERATE 1-1 a TXT 1\n"
  mistake = "z:5: 'AA' isn't a known record type"
  limit = "a zone can't generate over 1,000,000 records, so reading stops here"
  expect problems(first + "$GENERATE 1-1 a TXT 1") == [mistake]
  expect problems(first + "$GENERATE 1-2 a TXT 1\nb AA 1") == [mistake, "z:7: {limit}"]
  expect problems("$GENERATE 0-2147483647 a A $\nb (") == ["z:5: {limit}"]
}

test "an included file means what its records do when they're written out" {
  (records, text, written) = each(
    ("$INCLUDE f", "a TXT 1\n", "a TXT 1"),
    (`$include "\102"`, "\u{feff}a TXT 1\r\n", "a TXT 1"),
    ("$INCLUDE f", "; nothing yet\n", ""),
    ("$INCLUDE f x\n$INCLUDE f y.example.com.", "@ CNAME a\n", "x CNAME a.x\ny CNAME a.y"),
    ("$ORIGIN x\n$INCLUDE f y\nb TXT 2", "a TXT 1\n", "a.y.x TXT 1\nb.x TXT 2"),
    ("$INCLUDE f\nb TXT 2", "$ORIGIN x\na TXT 1\n", "a.x TXT 1\nb TXT 2"),
    ("a TXT 1\n$INCLUDE f x\n TXT 4", " TXT 2\nb TXT 3\n", "a TXT 1\na TXT 2\nb.x TXT 3\na TXT 4"),
    ("$TTL 5\n$INCLUDE f\nb TXT 2", "a TXT 1\n$TTL 7\n", "a 5 TXT 1\nb 7 TXT 2"),
    ("$INCLUDE f x", "$INCLUDE g y\nb TXT 2\n", "g.y.x 9 TXT 1\nb.x 9 TXT 2"),
    ("$INCLUDE f x", "$GENERATE 1-2 a$ TXT $\n", "a1.x TXT 1\na2.x TXT 2"),
  )
  expect read(records, [("f", text), ("g", "$TTL 9\ng TXT 1\n")]) == read(written)
}

test "a mistake is reported in the file that has it" {
  (records, text, expected) = each(
    ("$INCLUDE", "\n", "z:5: the line ends too soon"),
    ("$INCLUDE f a b", "\n", "z:5: 'b' is one word too many"),
    ("$INCLUDE f a..b", "\n", "z:5: 'a..b' has an empty label"),
    ("$INCLUDE f", "", "z:5: 'f' can't be included: it's empty"),
    ("$INCLUDE f", "$INCLUDE gone\n", "f:1: 'gone' can't be included: it's gone (included by z)"),
    (
      "$INCLUDE f",
      "\n$INCLUDE f\n",
      "f:2: 'f' can't be included: it would be within itself (included by z)",
    ),
    ("$INCLUDE f\n$INCLUDE f", "a AA 1\n", "f:1: 'AA' isn't a known record type (included by z)"),
    ("$INCLUDE f\n$INCLUDE f", "a \"\n", "f:1: a quote is never closed (included by z)"),
    (
      "$INCLUDE f\na TXT 1",
      "\na CNAME b\n",
      "f:2: a is an alias (CNAME), so it can't have other records (included by z)",
    ),
    (
      "$INCLUDE f\na CNAME b",
      "a TXT 1\n",
      "z:6: a is an alias (CNAME), so it can't have other records",
    ),
    (
      "$INCLUDE f x\n$INCLUDE f y",
      "$GENERATE 1-2 a CNAME b$\n",
      "f:1: a.x has more than one CNAME (included by z)",
    ),
    (
      "b AA 1\n$INCLUDE f",
      "a AA 1\nb TXT 1",
      "f:2: the last line has no newline, so the file may have been cut short (included by z)",
    ),
  )
  expect problems(records, [("f", text)]) == [expected]
}

test "a parenthesis closes in the file that opened it" {
  expect problems("$INCLUDE f\n 2 )", [("f", "a TXT ( 1\n")])
    == ["f:1: '(' is never closed (included by z)", "z:6: unexpected ')'"]
}

test "no record is blamed for lacking the $TTL of a file that can't be included" {
  included = Includes.of_pairs([("gone", :refused("it's gone"))])
  expect parse("$INCLUDE gone\na TXT 1\n", samples.origin, included) fails Broken {
    problems: [Problem { line: some(1), .. }],
    ..,
  }
}

test "reading stops at the 1,001st $INCLUDE line, however it's reached" {
  limit = "a zone can't follow over 1,000 $INCLUDE lines, so reading stops here"
  nine = "$INCLUDE g\n".repeat(9)
  files = [("f", nine[..]), ("g", "a TXT 1\n"), ("bad", "a AA 1\n")]
  thousand = "$INCLUDE f\n".repeat(100)
  expect read(thousand, files) == read("a TXT 1")
  expect problems(thousand + "$INCLUDE bad\nb AA 1", files) == ["z:105: {limit}"]
  expect problems("$INCLUDE g\n{thousand}b AA 1", files) == ["f:9: {limit} (included by z)"]
}

test "generated records are counted across files and repeats" {
  records = "$GENERATE 1-999997 a AA $\n$INCLUDE f\n$INCLUDE f\nb AA 1"
  expect problems(records, [("f", "$GENERATE 1-2 a TXT 1\n")]) == [
    "z:5: 'AA' isn't a known record type",
    "f:1: a zone can't generate over 1,000,000 records, so reading stops here (included by z)",
  ]
}
