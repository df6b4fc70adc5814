// Returns each entry as its line number and its words.
fn scan(source: [u8]) -> List<Text> {
  var scanner = Scanner.new(source), entries = List<Text>()
  while scanner.next_entry() is some(entry) {
    entries.push("{entry.line}:{entry.words.map(word => word.text.utf8_lossy()).join("|")}")
  }

  entries
}

test "comments and blank lines are skipped" {
  expect scan("; top\n\na  b\t; c\r\n d") == ["3:a|b", "4:d"]
  expect scan([0xef, 0xbb, 0xbf, 'a', ';', 0xe9]) == ["1:a"]
}

test "parentheses join lines" { expect scan("a (b ; )\n c)d\ne") == ["1:a|b|c|d", "3:e"] }

test "quotes and escapes hide what's special" {
  expect scan(`a "b ; (c" "" d\;e "f\"g" "h\\"`) == [`1:a|b ; (c||d\;e|f\"g|h\\`]
}

test "what's left open is a problem at its line" {
  expect scan("a\nb (\nc") fails Problem {
    file: none,
    line: some(2),
    message: "'(' is never closed",
  }

  expect scan("a \"b\nc\"") fails Problem {
    file: none,
    line: some(1),
    message: "a quote is never closed",
  }

  expect scan("a )") fails Problem { message: "unexpected ')'", .. }
  expect scan("a (( b ))") fails Problem { message: "unexpected '('", .. }
  expect scan("a \\\nb") fails Problem { message: "a backslash can't continue a line", .. }
  expect scan(['a', 0]) fails Problem { message: `unexpected control character \000`, .. }
}

test "a carriage return alone doesn't join two lines" {
  expect scan("a TXT x\rb A 192.0.2.1") fails Problem { line: some(1), .. }
}

test "escapes" {
  expect unescape(`a\.\065\\`) == `a.A\`
  expect unescape(each(`\256`, `\12`, `\1a1`, `a\`)) fails Mistake { .. }
}

test "any bytes can be quoted and read back" (bytes: List<u8>) {
  quoted = quote(bytes)
  var scanner = Scanner.new(quoted)
  expect scanner.next_entry() is some(entry)
    and entry.words is [word]
    and unescape(word.text) == bytes
}
