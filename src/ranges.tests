test "a range has its start, and each step that isn't past its stop" {
  (word, size) = each(
    ("0-0", 1),
    ("8-13/2", 3),
    ("8-14/2", 4),
    ("007-010", 4),
    ("5-9/2147483647", 1),
    ("0-2147483647", 2_147_483_648),
  )
  expect Range.parse(word).size() == size
}

test "anything else is no range" {
  word = each(
    "",
    "1",
    "1-",
    "-1",
    "-1-2",
    "+1-2",
    "1-2-3",
    "1-2/",
    "1-2/-1",
    "1-2/1/1",
    "1/2-3",
    "a-b",
    "0-2147483648",
    "0-1/2147483648",
    "0-99999999999999999999",
  )
  expect Range.parse(word) fails Mistake { .. }
}

expect Range.parse("1-2/0") fails Mistake { message: "'1-2/0' has a step of 0" }
expect Range.parse("2-1") fails Mistake { message: "'2-1' stops below its start" }

fn fill(text: Str, number: Number, is_quoted: Bool = false) -> Text {
  Template.parse(Word { text, is_quoted }).fill(number).utf8_lossy()
}

test "the number is put in as each dollar sign asks" {
  (text, filled) = each(
    (`a$-$`, "a171-171"),
    (`${0}}`, "171}"),
    (`${-171}.${+1}.${9}`, "0.172.180"),
    (`${0,5}.${0,2}.${0,0}`, "00171.171.171"),
    (`${0,0,d}.${0,4,o}.${0,3,x}.${0,3,X}x`, "171.0253.0ab.0ABx"),
    (`${2147483647}`, "2147483818"),
    (`$$.\$.$$$.$${1}.\${1}`, `$.$.$171.${1}.${1}`),
    (`\\$\.\065\"`, `\\171\.\065\"`),
  )
  expect fill(text, 171) == filled
}

expect fill(`${0,255}`, 7) == "0".repeat(254) + "7"
expect fill(`\"a $\" \\`, 1, is_quoted: true) == `"a 1" \\`

test "anything else in braces is a mistake, and so is a negative result" {
  text = each(
    `${`,
    `${1`,
    `${}`,
    `${a}`,
    `${,1}`,
    `${1,}`,
    `${1,-1}`,
    `${1,256}`,
    `${1,1,}`,
    `${1,1,n}`,
    `${1,1,D}`,
    `${1,1,xx}`,
    `${1,1,x,1}`,
    `${ 1}`,
    `${-6}`,
    `${9223372036854775807}`,
  )
  expect fill(text, 5) fails Mistake { .. }
}

test "any text is filled in or refused" (text: List<u8>, is_quoted: Bool, number: Number) {
  _ = Template.parse(Word { text, is_quoted }).fill(number) catch _ { return }
}
