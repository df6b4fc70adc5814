import random
import ./samples { origin }

const sample = """
  $TTL 1h ; the usual
  @ IN SOA ns admin (
        7   ; serial
        2h 30m 2w 10m )
    NS ns
    IN 1d MX 10 mail.example.net.
  ns 5m IN A 192.0.2.53
  $ORIGIN lab
  printer TXT "second floor; room 2"
  """

test "a file is written back in full" {
  expect render(parse(sample, origin).version) == header + """
    example.com. 3600 IN SOA ns.example.com. admin.example.com. 7 7200 1800 1209600 600
    example.com. 3600 IN NS ns.example.com.
    example.com. 86400 IN MX 10 mail.example.net.
    ns.example.com. 300 IN A 192.0.2.53
    printer.lab.example.com. 3600 IN TXT "second floor; room 2"

    """
}

fn problems(source: Str) -> List<Text> {
  _ = parse(source, origin) catch broken {
    return broken.problems.map(problem => "{problem.line else 0}: {problem.message}")
  }

  []
}

test "every bad entry is reported with its line" {
  expect problems(samples.text("a AA 1\nb CH A 192.0.2.1\n$OTHER x\n@ SOA a b 1 1 1 1 1\nc (")) == [
    "5: 'AA' isn't a known record type",
    "6: 'CH' isn't a known record type",
    "7: '$OTHER' isn't supported, only $ORIGIN, $TTL, $INCLUDE and $GENERATE are",
    "8: there's already an SOA record",
    "9: '(' is never closed",
  ]
}

test "a file needs its own SOA, names and lifetimes" {
  expect problems("") == ["0: there's no SOA record"]
  expect problems(" 1 NS a") == ["1: the first record needs a name, so don't indent it"]
  expect problems("net. 1 SOA a b 1 1 1 1 1")
    == ["1: the SOA is for net., but the file is named for example.com."]
  expect problems("@ 1 SOA a b 4294967296 1 1 1 1")
    == ["1: '4294967296' isn't a number from 0 to 4294967295"]
  expect problems("@ 1 SOA a b 1 1 1 1 1\n@ NS a")
    == ["2: the record has no TTL, and there's no $TTL above it"]
}

data Host { number: u8, minutes: u8, address: u8, is_repeated: Bool }

test "order, comments, spelling, repeats and the serial don't change the meaning" (
  hosts: List<Host>,
  seed: Int,
) {
  plain = hosts.map(host => "h{host.number} {Int(host.minutes) * 60} AAAA ::{host.address}")
  var fancy = samples.text().replace(" 41 ", " 99 ").lines()[1..].map(line => "{line}")
  for host in hosts {
    line = "H{host.number}.EXAMPLE.com.\tin {host.minutes}M aaaa ( ; why\n 0::0{host.address} )"
    fancy.grow_by(if host.is_repeated { 2 } else { 1 }, line)
  }

  var rng = random.new(seed)
  rng.shuffle(edit fancy)
  expect parse("$ttl 3600\r\n{fancy.join(" ; note\r\n\r\n")}", origin).version.zone
    == samples.version(plain.join("\n")).zone
}

test "however its lines end, a file is refused or else has the records that an editor shows" {
  endings = ["\n", "\r\n", "\r\r\n", "\r \n", "\r ; note\n", "\r", "\r\r", "\n\r"]
  one = each(endings)
  other = each(endings)
  (last, middle) = each(("b TXT 3", " TXT 2"), (" TXT 3", "b TXT 2"))
  file = parse(samples.text("a TXT 1{one}{middle}{other}{last}"), origin) catch _ {
    expect not (one.ends_with("\n") and other.ends_with("\n"))
    return
  }

  expect file.version == samples.version("a TXT 1\n{middle}\n{last}")
}

test "a damaged file is refused, or else its copy means the same" (damage: List<(u16, u8?)>) {
  var source = copy sample.bytes
  for (position, new_byte) in damage.first_items(3) {
    at = Int(position) % source.size
    if new_byte is some(byte) { source[at] = byte } else { _ = source.remove(at) }
  }

  file = parse(source, origin) catch broken {
    expect not broken.problems.is_empty()
    return
  }

  expect parse(render(file.version), origin).version == file.version
}

// The proof about swapping records would say nothing if no two were ever accepted.
test "two records that the proof swaps are both read" {
  var scanner = syntax.Scanner.new("a 60 TXT 1\n@ 60 SOA a b 1 1 1 1 1")
  (some(one), some(other)) = (scanner.next_entry(), scanner.next_entry()) else panic("it has two")
  reader = Reader { zone_name: origin, origin }.after(one, other)
  expect reader is some(both) and both.records.size == 1 and both.soa is not none
}
