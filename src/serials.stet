// Serial numbers, which wrap around (RFC 1982).
import time { Date }

// Returns true if a secondary that has `earlier` would fetch `later`.
pub fn is_after(later: u32, earlier: u32) -> Bool {
  // This is the definition in RFC 1982, section 3.2.
  claim result
    == ((earlier < later and later - earlier < 1 << 31)
      or (earlier > later and earlier - later > 1 << 31))

  0 < later -% earlier < 1 << 31
}

// Returns the serial to publish after `serial`. One in the form YYYYMMDDnn moves on to today's
// date, and any other counts up.
pub fn next(serial: u32, today: Date) -> u32 {
  claim is_after(result, serial)

  first_today = u32.of(((today.year * 100 + today.month) * 100 + today.day) * 100)
  if is_dated(serial)
      and first_today is some(dated)
      and dated > serial
      and is_after(dated, serial) {
    return dated
  }

  serial +% 1
}

// Returns a serial that a secondary would fetch whichever of the two it has, if there is one.
pub fn next_after_both(one: u32, other: u32, today: Date) -> u32? {
  claim if result is some(serial) {
    is_after(serial, one) and is_after(serial, other)
  } else {
    are_too_far_apart(one, other)
  }

  count_on(if is_after(one, other) { one } else { other }, one, other, today)
}

// Like `next_after_both`, but counts on from the engineer's serial if that's the largest number and
// isn't too far ahead.
pub fn next_after_all(in_source: u32, one: u32, other: u32, today: Date) -> u32? {
  if in_source > max(one, other) and count_on(in_source, one, other, today) is some(serial) {
    return serial
  }

  next_after_both(one, other, today)
}

// Returns the serial after `start`, if a secondary would fetch it whichever of the two it has.
fn count_on(start: u32, one: u32, other: u32, today: Date) -> u32? {
  usual = next(start, today)
  if is_after(usual, one) and is_after(usual, other) { return usual }

  // Today's date may be a step too far, where the very next number isn't.
  least = start +% 1
  if is_after(least, one) and is_after(least, other) { least } else { none }
}

pub spec fn are_too_far_apart(one: u32, other: u32) -> Bool {
  every serial: u32 { not (is_after(serial, one) and is_after(serial, other)) }
}

// The year rules out serials that count seconds since 1970, at least until 2033.
fn is_dated(serial: u32) -> Bool {
  number = Int(serial)
  Date.of(number / 1_000_000, number / 10_000 % 100, number / 100 % 100) is some(date)
    and date.year >= 1990
}
