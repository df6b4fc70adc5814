// The directives that stand for other records.
part of zone_file

const max_generated = 1_000_000

fn Reader.generate(edit self, rest: [Word], place: Place) {
  if @is_copy { fail Mistake { message: "a copy can't have $GENERATE" } }

  var words = Words { rest }
  range = Range.parse(words.next())
  if range.size() > max_generated - @generated_count {
    @stop("a zone can't generate over {max_generated.with_commas()} records")
  }

  @generated_count += range.size()
  name = Template.parse(words.next_word())
  (ttl, kind) = parse_heading(edit words, @default_ttl)
  value = Template.parse(words.next_word())
  words.finish()

  for number in range.start..=range.stop by range.step {
    owner = names.parse(name.fill(number), @origin)
    text = value.fill(number)
    fields = syntax.split(text) catch problem { fail Mistake { message: problem.message } }
    @add(parse_value(owner, ttl, kind, fields, @origin), place)
  }
}

// Fails, and leaves the rest of the zone unread.
fn Reader.stop(edit self, limit: Str) {
  @is_stopped = true
  fail Mistake { message: "{limit}, so reading stops here" }
}
