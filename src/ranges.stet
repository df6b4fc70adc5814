// The parts of a $GENERATE line: its range of numbers, and the words that they're put into.
import ./syntax { Mistake, Word }

const max_number = 2_147_483_647
const max_width = 255

pub type Number = Int where 0 <= it <= max_number
pub data Range { start: Number, stop: Number, step: Number } where start <= stop and step > 0

// Reads START-STOP or START-STOP/STEP.
pub fn Range.parse(word: [u8]) -> Range {
  (ends, by) = word.cut('/')
  (from, to) = ends.cut('-')
  (some(start), some(stop), some(step)) = (
    to_number(from),
    to_number(to else ""),
    to_number(by else "1"),
  ) else fail Mistake.about(word, "isn't START-STOP[/STEP], with numbers from 0 to {max_number}")

  if step == 0 { fail Mistake.about(word, "has a step of 0") }
  if stop < start { fail Mistake.about(word, "stops below its start") }
  Range { start, stop, step }
}

fn to_number(digits: [u8]) -> Number? { Number.of(try digits.parse_digits(10)) }

// Returns how many numbers the range has.
pub fn Range.size(self) -> Int {
  // The last one isn't past the stop, and one more would be.
  claim result >= 1 and @start + (result - 1) * @step <= @stop < @start + result * @step

  (@stop - @start) / @step + 1
}

table Base  | letter: Str | radix: Int {
  decimal   | "d"         | 10
  octal     | "o"         | 8
  hex       | "x"         | 16
  upper_hex | "X"         | 16
}

data Format { offset: Int = 0, width: Int = 0, base: Base = :decimal }

// Reads what stands between ${ and }.
fn Format.parse(text: [u8]) -> Format? {
  (offset, rest) = text.cut(',')
  (digits, letter) = (rest else "0").cut(',')
  width = try digits.parse_digits(10)
  if width > max_width { return none }

  base = try Base.all.first_where(base => base.letter == (letter else "d"))
  Format { offset: try offset.to_int(), width, base }
}

fn Format.spell(self, number: Number) -> Text {
  sum = @offset.checked_add(number)
    else fail Mistake { message: "the offset {@offset} is too large" }
  if sum < 0 {
    fail Mistake { message: "the offset {@offset} makes {number} negative" }
  }

  digits = sum.to_radix(@base.radix, @width)
  if @base is :upper_hex { digits.upper_ascii() } else { digits }
}

type Piece = text([u8]) | number(Format)

// A NAME or a VALUE, with places for the number.
pub type Template { pieces: List<Piece> }

// Other escapes than \$, and \" within quotes, are left for whatever reads the filled-in text.
pub fn Template.parse(word: Word) -> Template {
  var pieces = List<Piece>(), rest = word.text
  while not rest.is_empty() {
    (piece, size): (Piece, Int) = match rest {
      ['$' | '\\', '$', ..] => (:text(rest[1..2]), 2)
      ['\\', '"', ..] if word.is_quoted => (:text(rest[1..2]), 2)
      ['\\', _, ..] => (:text(rest[..2]), 2)
      ['$', '{', ..] => {
        end = rest.find('}') else fail Mistake.about(rest, "has no closing brace")
        format = Format.parse(rest[2..end]) else fail Mistake.about(rest[..end + 1], bad_format)
        (:number(format), end + 1)
      }
      ['$', ..] => (:number(Format {}), 1)
      else => {
        size = 1 + (rest[1..].find_in(special) else rest.size - 1)
        (:text(rest[..size]), size)
      }
    }

    pieces.push(piece)
    rest = rest[size..]
  }

  Template { pieces }
}

const special = ascii_set("$\\")

const bad_format =
  "isn't $\{OFFSET[,WIDTH[,BASE]]}, with a width up to 255 and a base of d, o, x or X"

pub fn Template.fill(self, number: Number) -> List<u8> {
  var filled = List<u8>()
  for piece in @pieces {
    match piece {
      :text(text) => filled.extend(text)
      :number(format) => filled.extend(format.spell(number))
    }
  }

  filled
}
