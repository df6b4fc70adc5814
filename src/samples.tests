// Zones for the other tests.
import ./zone_file
import ./zones { Version }

pub const origin = "example.com."

// Returns a sound zone file, followed by `records` from line 5 on. "No such record" lasts 10m in
// it.
pub fn text(records: Str = "") -> Text {
  "$TTL 1h\n@ SOA ns admin 41 2h 30m 2w 10m\n@ NS ns\nns A 192.0.2.53\n{records}\n"
}

pub fn version(records: Str = "") -> Version { zone_file.parse(text(records), origin).version }

// The top of a zone whose answers expire at once. Its other lines begin at 5.
pub const brief_top = """
  $TTL 0
  @ SOA ns1.example.net. admin.example.net. 41 2h 30m 2w 0
    NS ns1.example.net.
    NS ns2.example.net.

  """
