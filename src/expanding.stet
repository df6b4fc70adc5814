// The directives that stand for other records.
part of zone_file

fn Reader.include(edit self, rest: [Word], included: Includes) {
  if @is_copy { fail Mistake { message: "a copy can't have $INCLUDE" } }

  var words = Words { rest }
  word = words.next()
  name = includes.parse_name(word)
  @include_count += 1

  // Files are looked for up to the limit, so one that nobody looked for is past it too.
  if @include_count > includes.max_lines or not included.has(name) {
    fail @stop("a zone can't follow over {includes.max_lines.with_commas()} $INCLUDE lines")
  }

  origin = if words.rest.is_empty() { copy @origin } else { names.parse(words.next(), @origin) }
  words.finish()
  match included[name] {
    :refused(reason) => fail @refuse(word, reason)
    :found(file) => {
      if @open_ids.has(file.id) { fail @refuse(word, "it would be within itself") }
      if file.text.is_empty() { fail @refuse(word, "it's empty") }

      // All is put back afterwards but the $TTL, which carries on as it does in BIND.
      outer = (replace(edit @file, name), replace(edit @origin, origin), copy @owner)
      @open_ids.push(file.id)
      @read_file(file.text, included)
      _ = @open_ids.pop()
      (@file, @origin, @owner) = outer
    }
  }
}

fn Reader.refuse(edit self, file: [u8], reason: Str) -> Mistake {
  // The zone is refused by now. The file may have set the $TTL, so no record is blamed for having
  // none.
  if @default_ttl is none { @default_ttl = 0 }
  Mistake.about(file, "can't be included: {reason}")
}

const max_generated = 1_000_000

fn Reader.generate(edit self, rest: [Word], place: Place) {
  if @is_copy { fail Mistake { message: "a copy can't have $GENERATE" } }

  var words = Words { rest }
  range = Range.parse(words.next())
  if range.size() > max_generated - @generated_count {
    fail @stop("a zone can't generate over {max_generated.with_commas()} records")
  }

  @generated_count += range.size()
  name = Template.parse(words.next_word())
  (ttl, kind) = parse_heading(edit words, @default_ttl)
  value = Template.parse(words.next_word())
  words.finish()

  for number in range.start..=range.stop by range.step {
    owner = names.parse(name.fill(number), @origin)
    text = value.fill(number)
    fields = syntax.split_value(text) catch problem { fail Mistake { message: problem.message } }
    @add(parse_value(owner, ttl, kind, fields, @origin), place)
  }
}

// Leaves the rest of the zone unread.
fn Reader.stop(edit self, limit: Str) -> Mistake {
  @is_stopped = true
  Mistake { message: "{limit}, so reading stops here" }
}
