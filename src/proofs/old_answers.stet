// Lemmas about `covers` and `is_outdated`, which the prover applies by itself.
part of old_answers

pub proof fn nothing_to_cover(answers: [OldAnswer], before: Zone, after: Zone) {
  about covers(answers, before, after)
  claim if before == after { covers(answers, before, after) }
}

pub proof fn nothing_is_outdated(answer: OldAnswer, before: Zone, after: Zone) {
  about is_outdated(answer, before, after)
  claim if before == after { not is_outdated(answer, before, after) }

  if before == after {
    delegates_alike(before, after, answer.name)
    prove before.has_name(answer.name) == after.has_name(answer.name)
  }
}

proof fn delegates_alike(one: Zone, other: Zone, name: Str) {
  decreases name.size
  require one == other
  claim one.delegates(name) == other.delegates(name)

  if names.parent(name) is some(above) { delegates_alike(one, other, above) }
}

pub proof fn more_still_covers(
  answers: [OldAnswer],
  more: [OldAnswer],
  before: Zone,
  same: Zone,
  after: Zone,
) {
  about covers(answers, before, after), covers(more, same, after)
  claim if covers(answers, before, after) and before == same {
    if every answer in answers { more.has(answer) } { covers(more, same, after) }
  }
}
