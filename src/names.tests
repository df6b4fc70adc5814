const origin = "example.com."

test "each way to write a name gives the same text" {
  word = each("www", "WWW", "www.Example.COM.", `\119w\w`)
  expect parse(word, origin) == "www.example.com."
}

expect parse("@", origin) == origin
expect parse(".", origin) == root
expect parse("com", root) == "com."
expect parse(`first\.last`, origin) == `first\046last.example.com.`
expect parse(`a\.`, origin) == `a\046.example.com.`

test "malformed names are refused" {
  expect parse(each("", "a..b", ".a", "café"), origin) fails Mistake { .. }
}

test "labels and names may be just as long as DNS allows" {
  label = `\000`.repeat(63)
  _ = parse("{label}.{label}.{label}.{"a".repeat(61)}", root)
  expect parse("{label}.{label}.{label}.{"a".repeat(62)}", root) fails Mistake { .. }
  expect parse("{label}a", root) fails Mistake { .. }
}

test "a name reads back as itself" (label: List<u8>) {
  name = parse(label.first_items(62).map(byte => syntax.escape(byte)).join("") + "x", origin)
  expect parse(name, "other.") == name and parent(name) == origin
}

expect parent("com.") == root and parent(root) is none

expect is_within(origin, origin)
  and is_within("a.b.example.com.", origin)
  and is_within(origin, root)

expect not is_within("badexample.com.", origin) and not is_within("com.", origin)
