// The parameters of HTTPS and SVCB records (RFC 9460), which may be written in any order.
part of values

// Each key's position is its number.
const param_keys: [Str] = [
  "mandatory", "alpn", "no-default-alpn", "port", "ipv4hint", "ech", "ipv6hint", "dohpath",
]

fn parse_param_key(word: [u8]) -> Int {
  if param_keys.find_where(name => word == name) is some(number) { return number }
  digits = word.strip_prefix("key") else fail Mistake.about(word, "isn't a known parameter")
  number = parse_number(digits, 65_534)
  if param_keys.get(number) is some(name) {
    fail Mistake.about(word, "has to be written as {name}")
  }

  number
}

fn param_name(key: Int) -> Text {
  if param_keys.get(key) is some(name) { name } else { "key{key}" }
}

fn parse_params(edit words: Words) -> Spelled {
  var given = Map<Int, List<u8>>()
  while not words.rest.is_empty() {
    (name, rest) = words.next().cut('=')

    // The scanner ends a word at a quote, so key="value" comes as two.
    is_quoted = rest is some([]) and words.rest is [next, ..] and next.is_quoted
    value = syntax.unescape(if is_quoted { words.next() } else { rest else [] })
    if given.put(parse_param_key(name), value) is not none {
      fail Mistake.about(name, "is given twice")
    }
  }

  var texts = List<Text>(), size = 0
  for key in given.keys().sorted() {
    name = param_name(key)
    value = parse_param_value(name, given[key], given)
    texts.push(if value.size == 0 { name } else { "{name}={value.text}" })
    size += 4 + value.size
  }

  Spelled { text: texts.join(" "), size }
}

fn parse_param_value(name: Str, value: [u8], given: Map<Int, List<u8>>) -> Spelled {
  match name {
    "mandatory" => parse_unordered(value, 2, item => {
      key = parse_param_key(item)
      if key == 0 or not given.has(key) {
        fail Mistake.about(item, "isn't among the other parameters")
      }

      param_name(key)
    })
    "alpn" => {
      if value.has('\\') or value.split(',').any(item => not (1 <= item.size <= max_string_bytes)) {
        fail Mistake.about(value, "isn't a plain list of protocols")
      }

      Spelled { text: syntax.quote(value), size: value.size + 1 }
    }
    "no-default-alpn" if not value.is_empty() or not given.has(parse_param_key("alpn")) => {
      fail Mistake.about(name, "takes no value, and needs alpn beside it")
    }
    "port" => Spelled { text: "{parse_number(value, 65_535)}", size: 2 }
    "ipv4hint" => parse_unordered(value, 4, parse_ipv4)
    "ech" => parse_base64(value)
    "ipv6hint" => parse_unordered(value, 16, parse_ipv6)
    else => Spelled { text: syntax.quote(value), size: value.size }
  }
}

// Reads items with commas between them, whose order means nothing.
fn parse_unordered(
  value: [u8],
  item_size: Int,
  parse_item: fn([u8]) -> Text fails Mistake,
) -> Spelled {
  items = Set.of(value.split(',').map(parse_item)).into_list().sorted()
  Spelled { text: items.join(","), size: items.size * item_size }
}
