// Splits a zone file into entries and words (RFC 1035, section 5.1). It works on bytes, so a
// comment may be in any encoding.

// What's wrong with one entry.
pub data Mistake { message: Text }

pub fn Mistake.about(word: [u8], complaint: Str) -> Mistake {
  shown = word.map(byte => if is_printable(byte) { "{Char(byte)}" } else { escape(byte) })
  Mistake { message: "'{shown.join("")}' {complaint}" }
}

// A reason not to publish a file. It has no line if it's about the zone as a whole, and names a
// file if it's in an included one.
pub data Problem { file: Text? = none, line: Int?, message: Text }

// `text` is without its quotes, and still has its escapes.
pub data Word { text: [u8], is_quoted: Bool }

// A record or a directive. Parentheses may spread it over several lines, and `line` is the first.
pub data Entry { line: Int, is_indented: Bool, words: List<Word> }

pub fn Entry.is_directive(self, name: Str) -> Bool {
  not @is_indented and @words is [first, ..] and first.text.equals_no_case_ascii(name)
}

pub type Scanner { source: [u8], at: Size = 0, line: Int = 1, allows_comments: Bool = true }

const byte_order_mark: [u8] = [0xef, 0xbb, 0xbf]
const ends_word = ascii_set(" \t\r\n;()\"")

pub fn Scanner.new(source: [u8]) -> Scanner {
  Scanner { source: source.strip_prefix(byte_order_mark) else source }
}

// Returns the next entry that has any words, or none at the end of the file.
pub fn Scanner.next_entry(edit self) -> Entry? {
  while @at < @source.size {
    entry = @scan_entry()
    if not entry.words.is_empty() { return entry }
  }

  none
}

// Like next_entry, but passes over each line at which no entry can be read, and so loses count of
// the lines.
pub fn Scanner.next_readable_entry(edit self) -> Entry? {
  while @at < @source.size {
    start = @at
    entry = @scan_entry() catch _ {
      @at = start + (@source[start..].find('\n') else return none) + 1
      continue
    }

    if not entry.words.is_empty() { return entry }
  }

  none
}

// Returns the words of a $GENERATE line's VALUE. A comment there would drop text that the engineer
// had put in quotes, so it's refused.
pub fn split_value(text: [u8]) -> List<Word> {
  var scanner = Scanner { source: text, allows_comments: false }
  entry = scanner.next_entry() else return []
  take entry.words
}

const comment_in_value = `a ';' here would begin a comment, so add inner quotes, as in "\"a; b\""`

fn Scanner.scan_entry(edit self) -> Entry {
  var entry = Entry { line: @line, is_indented: @source[@at] is ' ' | '\t', words: [] }
  var is_in_parentheses = false
  while @source.get(@at) is some(byte) {
    match byte {
      '\r' if not is_in_parentheses => @skip_carriage_return()
      ' ' | '\t' | '\r' => @at += 1
      ';' if not @allows_comments => fail @problem(comment_in_value)
      ';' => @at += @source[@at..].find_or_end('\n')
      '\n' => {
        @at += 1
        @line += 1
        if not is_in_parentheses { break }
      }
      '(' | ')' => {
        if is_in_parentheses == (byte == '(') { fail @problem("unexpected '{Char(byte)}'") }
        is_in_parentheses = not is_in_parentheses
        @at += 1
      }
      '"' => entry.words.push(@scan_quoted())
      else => entry.words.push(Word { text: @scan_until(ends_word), is_quoted: false })
    }
  }

  if is_in_parentheses {
    fail Problem { line: entry.line, message: "'(' is never closed" }
  }

  entry
}

const blank = ascii_set(" \t\r")

// Some programs take a carriage return for a new line and some for a space, so no word may follow.
fn Scanner.skip_carriage_return(edit self) {
  @at = @source.skip(@at, blank)
  if @source.get(@at) is some(byte) and byte is not '\n' | ';' {
    fail @problem("a carriage return has no line feed after it")
  }
}

const ends_quoted = ascii_set("\"\r\n")

fn Scanner.scan_quoted(edit self) -> Word {
  @at += 1
  text = @scan_until(ends_quoted)
  if @source.get(@at) != '"' { fail @problem("a quote is never closed") }
  @at += 1
  Word { text, is_quoted: true }
}

// Takes the bytes up to the first of `ends` that isn't escaped.
fn Scanner.scan_until(edit self, ends: AsciiSet) -> [u8] {
  start = @at
  var is_escaped = false
  while @source.get(@at) is some(byte) and (is_escaped or not ends.has(byte)) {
    if byte is '\r' | '\n' { fail @problem("a backslash can't continue a line") }
    if byte < ' ' and byte != '\t' { fail @problem("unexpected control character {escape(byte)}") }
    is_escaped = byte == '\\' and not is_escaped
    @at += 1
  }

  @source[start..@at]
}

fn Scanner.problem(self, message: Str) -> Problem { Problem { line: @line, message } }

// Returns the byte that's written at `at`, plainly or as \X or \DDD, and moves past it.
pub fn next_byte(word: [u8], edit at: Int) -> u8 {
  require 0 <= at < word.size

  (byte, width) = match word[at..] {
    ['\\', '0'..='9', ..] => (decimal_byte(word, at + 1), 4)
    ['\\', ..] => (word.get(at + 1), 2)
    else => (word.get(at), 1)
  }

  at += width
  byte else fail Mistake.about(word, "has a bad escape")
}

fn decimal_byte(word: [u8], at: Int) -> u8? {
  digits = try word.slice(at, at + 3)
  u8.of(try digits.parse_digits(10))
}

pub fn unescape(word: [u8]) -> List<u8> {
  var bytes = List<u8>(), at = 0
  while at < word.size { bytes.push(next_byte(word, edit at)) }
  bytes
}

pub fn escape(byte: u8) -> Text { "\\{Int(byte).zero_pad(3)}" }

// Writes any bytes as a quoted string of printable ASCII.
pub fn quote(bytes: [u8]) -> Text {
  var text = "\""
  for byte in bytes {
    if byte is '"' | '\\' { text.push('\\') }
    if is_printable(byte) { text.push(byte) } else { text.add(escape(byte)) }
  }

  text + "\""
}

fn is_printable(byte: u8) -> Bool { byte is ' '..='~' }
