// What follows for a zone's whole history from the claims about each step of it.
part of ledgers

// How far the serial has moved in all, through versions that were numbered one after another.
spec fn distance(history: [Version]) -> Int {
  claim result >= 0

  if history.size < 2 { return 0 }
  last = history.size - 1
  distance(history[..last]) + Int(history[last].serial -% history[last - 1].serial)
}

// `plan` makes each step of such a history. However many follow a version, none takes its serial
// for other records, until the count has gone all the way round.
pub proof fn no_serial_is_reused(history: [Version]) {
  require history.size > 0 and distance(history) < 1 << 32
  require every i in 1..history.size { is_fetched(history[i], history[i - 1]) }
  claim shares_no_serial(history[0], history[history.size - 1])

  distance_tells_versions_apart(history)
}

proof fn distance_tells_versions_apart(history: [Version]) {
  require history.size > 0
  require every i in 1..history.size { is_fetched(history[i], history[i - 1]) }
  claim history[history.size - 1].serial == (history[0].serial + distance(history)) % (1 << 32)
  claim distance(history) > 0 or history[history.size - 1].zone == history[0].zone

  if history.size > 1 { distance_tells_versions_apart(history[..history.size - 1]) }
}
