import ./samples
import ./zone_file

fn listing(before: Version, after: Version) -> Text {
  lines = superseded(before, after.zone).map(answer => "{answer.ttl} {answer.describe()}")
  lines.join("; ").replace(".example.com.", "")
}

test "each edit supersedes just these answers, with the lifetimes that they had" {
  (before, after, expected) = each(
    ("a TXT 1", "a TXT 1", ""),
    ("a 1d TXT 1\nb TXT 2", "a 5m TXT 3\nb TXT 2", `86400 a TXT "1"`),
    ("a 1d TXT 1", "a 5m TXT 1", `86400 a TXT "1"`),
    ("a 5m TXT 1", "a 1d TXT 2", `300 a TXT "1"`),
    ("a TXT 1", "", `3600 a TXT "1"`),
    ("a TXT 1", "a TXT 1\na TXT 2", `3600 a TXT "1"`),
    ("", "a 5 TXT 1", "600 a has no TXT"),
    ("a 1m CNAME ns", "a TXT 1", "60 a CNAME ns"),
    ("* 1d TXT 1", "* 1d TXT 1\na TXT 2", `86400 a TXT "1" (from a wildcard)`),
    ("* 1d TXT 1", "* 1d TXT 1\na MX 0 .", `86400 a TXT "1" (from a wildcard); 600 a has no MX`),
    ("* TXT 1\na 5 MX 0 .", "* TXT 1", `600 any "no such record" at or below a; 5 a MX 0 .`),
    ("a 1d NS ns", "b.a TXT 1", "86400 a NS ns"),
    ("* TXT 1\na 5 NS ns", "* TXT 1", "5 a NS ns"),
    ("b.* TXT 1\na 5 TXT 1", "b.* TXT 1", `5 a TXT "1"`),
    ("* 5 CNAME ns", "* 5 CNAME ns\na NS ns", "5 a CNAME ns (from a wildcard)"),
    ("a 5 NS ns", "a CNAME ns", "600 a has no DS; 5 a NS ns"),
    (
      "b.a AAAA ::1",
      "b.a AAAA ::1\na NS ns",
      `600 any "no such record" at or below a; 3600 b.a AAAA ::1`,
    ),
  )
  expect listing(samples.version(before), samples.version(after)) == expected
}

test "a lower SOA minimum doesn't shorten what's already cached" {
  after = zone_file.parse(samples.text("a TXT 1").replace("10m", "1m"), samples.origin).version
  expect listing(samples.version(), after)
    == [
      "600 a has no TXT",
      `600 any "no such record" at or below example.com.`,
      "3600 example.com. SOA ns admin 41 7200 1800 1209600 600",
    ].join("; ")
}

test "the SOA's own TTL limits how long a gap is remembered" {
  var before = samples.version(), after = samples.version("a TXT 1")
  before.zone.soa.ttl = 20
  after.zone.soa.ttl = 20
  expect listing(before, after) == "20 a has no TXT"
}
