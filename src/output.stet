// All that the keeper prints goes through here a line at a time, so no name can begin another line.
import io
import ./syntax

pub fn print(line: Str) {
  claim before Console.print(text) { has_no_controls(text) }

  Console.print(escape_controls(line))
}

pub fn print_error(line: Str) {
  claim before io.print_error(text) { has_no_controls(text) }

  io.print_error(escape_controls(line))
}

spec fn has_no_controls(text: Str) -> Bool {
  every byte in text.bytes { byte >= 32 and byte != 127 }
}

// Writes each ASCII control character as \DDD, as zone files do.
fn escape_controls(line: Str) -> Text {
  claim has_no_controls(result)

  var text = ""
  for char in line.chars {
    code = Int(char)
    if code < 32 or code == 127 { text.add(syntax.escape(u8(code))) } else { text.push_char(char) }
  }

  text
}

expect escape_controls("a\n\t\u{7f} é\\047~") == `a\010\009\127 é\047~`
