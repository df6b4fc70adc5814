// Domain names, in one spelling each, so that equal names are equal texts.
import ./syntax { Mistake }

// An absolute name in lower case, such as "www.example.com.". Unusual bytes are written as \DDD, so
// a dot always ends a label.
pub type Name = Text

pub const root = "."

// These limits are RFC 1035's.
const max_label_bytes = 63
const max_name_bytes = 255

// Reads a name as a zone file writes it. One with no final dot is relative to `origin`.
pub fn parse(word: [u8], origin: Str) -> Name {
  if word == "@" { return origin }
  if word == root { return root }
  if not word.is_ascii() {
    fail Mistake.about(word, "isn't ASCII, so write its xn-- form")
  }

  var name = "", label = List<u8>(), at = 0
  while at < word.size {
    if word[at] == '.' {
      name.add(spell_label(label, word))
      label.clear()
      at += 1
    } else {
      label.push(syntax.next_byte(word, edit at))
    }
  }

  if not label.is_empty() or name.is_empty() {
    name.add(spell_label(label, word))
    if origin != root { name.add(origin) }
  }

  if wire_size(name) > max_name_bytes {
    fail Mistake.about(word, "makes a name of over {max_name_bytes} bytes")
  }

  name
}

fn spell_label(label: [u8], word: [u8]) -> Text {
  if label.is_empty() { fail Mistake.about(word, "has an empty label") }
  if label.size > max_label_bytes {
    fail Mistake.about(word, "has a label of over {max_label_bytes} bytes")
  }

  var text = ""
  for byte in label {
    if byte.is_letter() or byte.is_digit() or byte is '-' | '_' | '*' | '/' | '+' {
      text.push(byte.lower_ascii())
    } else {
      text.add(syntax.escape(byte))
    }
  }

  text + "."
}

// In a DNS message an escape is one byte, each dot stands for a length, and a zero ends the name.
pub fn wire_size(name: Str) -> Int {
  if name == root { 1 } else { name.size - 3 * name.count("\\") + 1 }
}

// Returns the name without its first label, or none for the root.
pub fn parent(name: Str) -> Str? {
  claim if result is some(above) { above.size < name.size }

  if name == root { return none }
  rest = try name.cut('.').1
  if rest.is_empty() { root } else { rest }
}

// Returns true if `name` is `top` or lies below it.
pub fn is_within(name: Str, top: Str) -> Bool {
  front = name.strip_suffix(top) else return false
  top == root or front.is_empty() or front.ends_with(".")
}

pub fn wildcard_below(name: Str) -> Name {
  if name == root { "*." } else { "*.{name}" }
}

pub fn is_wildcard(name: Str) -> Bool { name.starts_with("*.") }
