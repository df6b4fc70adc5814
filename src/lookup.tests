import ./samples

// This is the example in RFC 4592, section 2.2.1, with an alias and a DNAME added.
const records = """
  * TXT wild
  * MX 10 host1
  sub.* TXT plain
  host1 A 192.0.2.1
  _ssh._tcp.host1 SRV 0 0 22 host1
  _ssh._tcp.host2 SRV 0 0 22 host1
  subdel NS ns.example.net.
  subdel DS 1 1 9 ab
  alias CNAME host1
  moved DNAME example.net.
  """

test "each question gets the answer that a server would give" {
  (name, kind, expected) = each(
    ("host1", "A", "192.0.2.1"),
    ("host3", "MX", "10 host1.example.com."),
    ("host3", "A", ""),
    ("foo.bar", "TXT", `"wild"`),
    ("host1", "MX", ""),
    ("host2", "MX", ""),
    ("sub.*", "MX", ""),
    ("_telnet._tcp.host1", "TXT", ""),
    ("ghost.*", "MX", ""),
    ("alias", "A", "host1.example.com."),
    ("subdel", "DS", "1 1 9 ab"),
    ("subdel", "A", "elsewhere"),
    ("host.subdel", "A", "elsewhere"),
    ("moved", "A", ""),
    ("host.moved", "A", "elsewhere"),
    ("example.net.", "A", "elsewhere"),
  )
  version = samples.version(records)
  index = Index.new(version.zone)
  answer = index.answer(names.parse(name, samples.origin), kinds.parse(kind) else panic("no type"))
  expect (answer.map(found => found.map(record => record.value).join(" ")) else "elsewhere")
    == expected
}
