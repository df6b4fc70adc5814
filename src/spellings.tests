// Tests every type of record, from the engineer's file to the copy and back.
import codec
import random { Rng }
import ./kinds { Field, Known }
import ./samples { origin }
import ./zone_file

// Each type's number and a value, written out here so that they don't come from src/kinds.stet.
const examples: [(Int, Str)] = [
  (1, "A 192.0.2.1"),
  (2, "NS ns.example.net."),
  (5, `CNAME a\046b.example.net.`),
  (12, "PTR host.example.net."),
  (13, `HINFO "PC" "a b"`),
  (15, "MX 65535 mail.example.net."),
  (16, `TXT "v=spf1; \"-all\"" "\\\000"`),
  (17, "RP admin.example.net. ."),
  (18, "AFSDB 65535 db.example.net."),
  (28, "AAAA 2001:db8::1"),
  (33, "SRV 65535 65535 65535 sip.example.net."),
  (35, `NAPTR 65535 65535 "u" "E2U+sip" "!^.*$!\\1!" .`),
  (36, "KX 65535 kx.example.net."),
  (39, "DNAME example.net."),
  (43, "DS 65535 13 0 00ff"),
  (44, "SSHFP 4 0 00ff"),
  (48, "DNSKEY 257 3 13 +/8="),
  (49, "DHCID AAIB"),
  (52, "TLSA 3 1 0 00ff"),
  (53, "SMIMEA 3 1 0 00ff"),
  (59, "CDS 65535 0 0 00"),
  (60, "CDNSKEY 257 3 0 AA=="),
  (61, "OPENPGPKEY mQIN"),
  (64, `SVCB 256 a. mandatory=alpn,key99 alpn="h3,h2" no-default-alpn dohpath="/q{?dns}" key99`),
  (65, `HTTPS 256 . port=443 ipv4hint=192.0.2.1,192.0.2.2 ech=AA== ipv6hint=::1 key65534="a B"`),
  (99, `SPF "v=spf1" "-all"`),
  (256, `URI 65535 65535 "ftp://a.example.net/Pub"`),
  (257, `CAA 128 issue "ca.example.net; a=b"`),
  (999, `TYPE999 \# 2 00ff`),
]

test "each type has its number, and is copied as it was written" {
  expect Known.all.all(known => examples.any(((number, _)) => number == known.kind))
  for (number, example) in examples {
    version = samples.version("x {example}")
    expect version.zone.records.any(record => record.name == "x.{origin}" and record.kind == number)
    expect zone_file.render(version).ends_with("\nx.{origin} 3600 IN {example}\n")
  }
}

// What means something special to some part of the reader.
const tricky: [Str] = [
  "",
  " ",
  "\t",
  "\n",
  `"`,
  `""`,
  `\`,
  `\\`,
  `\"`,
  `\ `,
  `\;`,
  `\#`,
  `\.`,
  `\000`,
  `\010`,
  `\044`,
  `\255`,
  ";",
  "(",
  "()",
  ".",
  "@",
  "$",
  "*",
  "=",
  ",",
  ":",
  "-",
  "0",
  "A",
  "é",
]

test "whatever is slipped into a record, it's refused or else it reads back as itself" {
  (_, example) = examples[each(0..examples.size)]
  line = "x.y 60 {example}"
  var accepted = 0
  for at in 0..=line.size {
    for piece in tricky {
      for rest in [line[at..], line[min(at + 1, line.size)..]] {
        file = zone_file.parse(samples.text("{line[..at]}{piece}{rest}"), origin) catch _ {
          continue
        }

        expect zone_file.parse(zone_file.render(file.version), origin).version == file.version
        accepted += 1
      }
    }
  }

  expect accepted > 100
}

// Returns the bytes that a field of this sort would hold, cut down from any bytes at all.
fn meaning(field: Field, raw: [u8]) -> List<u8> {
  padded = raw + List.filled(16, u8(0))
  some_bytes = copy padded[..raw.size.clamp(1, 40)]
  match field {
    :byte => [max(padded[0], 5)]  // The lower hashes need a digest of one length.
    :short | :params => copy padded[..2]
    :ipv4 => copy padded[..4]
    :ipv6 => copy padded[..16]
    :name => some_bytes.lower_ascii()
    :tag => some_bytes.map(byte => 'a' + byte % 26)
    :string | :text | :strings => copy raw.first_items(255)
    :hex | :base64 => some_bytes
  }
}

// Chooses among the ways to write a thing.
type Writer { rng: Rng }

fn Writer.pick(edit self, choices: [Text]) -> Text { choices[@rng.below(choices.size)] }

fn Writer.any_case(edit self, text: Str) -> Text {
  text.char_list().map(c => @pick(["{c}".lower_ascii(), "{c}".upper_ascii()])).join("")
}

fn Writer.escaped(edit self, bytes: [u8], special: Str) -> Text {
  bytes
    .map(byte => {
      var ways: List<Text> = ["\\{Int(byte).zero_pad(3)}"]
      if byte is ' '..='~' and not byte.is_digit() { ways.push("\\{Char(byte)}") }
      if byte is ' '..='~' and not special.bytes.has(byte) { ways.push("{Char(byte)}") }
      @pick(ways)
    })
    .join("")
}

fn Writer.string(edit self, bytes: [u8]) -> Text {
  quoted = "\"{@escaped(bytes, `"\`)}\""
  bare = @escaped(bytes, `"\ ;()`)

  // Without quotes, \# begins the form of RFC 3597.
  if bare == "" or bare == `\#` { quoted } else { @pick([quoted, bare]) }
}

fn Writer.number(edit self, bytes: [u8]) -> Text {
  Int(bytes.be16(0) else bytes[0]).zero_pad(@rng.below(7))
}

fn Writer.field(edit self, field: Field, bytes: [u8]) -> Text {
  match field {
    :byte | :short => @number(bytes)
    :ipv4 => bytes.map(byte => "{byte}").join(".")
    :ipv6 =>
      @any_case(bytes.chunks(2).map(pair => Int(pair.be16(0) else 0).hex(@rng.below(5))).join(":"))
    :name => @any_case(@escaped(bytes, `"\ ;().@$`) + "x" + @pick(["", ".{origin}"]))
    :tag => @any_case(bytes.utf8_lossy())
    :string | :text => @string(bytes)
    :strings => "{@string(bytes)} {@string(bytes.reversed())}"
    :hex => @split(@any_case(codec.hex(bytes)))
    :base64 => @split(codec.base64(bytes))
    :params => {
      var params = ["port={@number(bytes[..1])}", "key99={@string(bytes[1..])}"]
      @rng.shuffle(edit params)
      params.join(" ")
    }
  }
}

fn Writer.split(edit self, text: Str) -> Text {
  at = @rng.below(text.size + 1)
  "{text[..at]} {text[at..]}"
}

// A comment may hold any byte that doesn't end its line.
fn Writer.comment(edit self) -> List<u8> {
  bytes = List.filled_by(@rng.below(6), _ => u8(@rng.below(256))).filter(byte => byte != '\n')
  concat([";", @pick(["", "\"", "(", ")", `\`]), bytes, "\n"])
}

fn Writer.record(edit self, known: Known, owner: [u8], fields: [List<u8>]) -> List<u8> {
  front = @pick(["", "3600", "IN", "1h IN", "IN 60m"])
  kind = @pick(["{known.name}", "TYPE{known.kind}"])
  var text = concat([@comment(), "{@field(:name, owner)}\t{@any_case("{front} {kind}")} ("])
  for at, field in known.fields {
    text.extend(if @rng.below(2) == 0 { @comment() } else { concat([" "]) })
    text.extend(@field(field, fields[at]))
  }

  concat([text, ")", @comment()])
}

// `raw` has the bytes of the owner's name, and then of each field.
fn meanings(known: Known, raw: [List<u8>]) -> List<List<u8>> {
  List.filled_by(known.fields.size + 1, at => {
    meaning(if at == 0 { :name } else { known.fields[at - 1] }, raw.get(at) else [])
  })
}

type Change = flip_bits(at: u8, mask: u8) | upper_case | add_byte(u8) | add_space

fn Change.apply(self, edit bytes: List<u8>) {
  match self {
    :flip_bits(at, mask) => if not bytes.is_empty() { bytes[Int(at) % bytes.size] ^= mask }
    :upper_case => bytes = bytes.upper_ascii()
    :add_byte(byte) => bytes.push(byte)
    :add_space => bytes.push(' ')
  }
}

test "two records are the same just when they mean the same, however they're written" (
  raw: [List<u8>; 7],
  change: (u8, Change)?,
  seed: Int,
) {
  var writer = Writer { rng: random.new(seed) }
  for known in Known.all {
    var changed = raw
    if change is some((which, how)) {
      how.apply(edit changed[Int(which) % (known.fields.size + 1)])
    }

    both = [meanings(known, raw), meanings(known, changed)]
    versions = both.map(parts => {
      source = concat([samples.text(), writer.record(known, parts[0], parts[1..])])
      zone_file.parse(source, origin).version
    })

    expect (versions[0] == versions[1]) == (both[0] == both[1])
    expect zone_file.parse(zone_file.render(versions[0]), origin).version == versions[0]
  }
}
