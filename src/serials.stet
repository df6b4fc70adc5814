// Serial numbers, which wrap around (RFC 1982).
import time { Date }

// Returns true if a secondary that has `earlier` would fetch `later`.
pub fn is_after(later: u32, earlier: u32) -> Bool {
  // This is the definition in RFC 1982, section 3.2.
  claim result
    == ((earlier < later and later - earlier < 1 << 31)
      or (earlier > later and earlier - later > 1 << 31))

  0 < later -% earlier < 1 << 31
}

// Returns the serial to publish after `serial`. One in the form YYYYMMDDnn moves on to today's
// date, and any other counts up.
pub fn next(serial: u32, today: Date) -> u32 {
  claim is_after(result, serial)

  first_today = u32.of(((today.year * 100 + today.month) * 100 + today.day) * 100)
  if is_dated(serial)
      and first_today is some(dated)
      and dated > serial
      and is_after(dated, serial) {
    return dated
  }

  serial +% 1
}

// The year rules out serials that count seconds since 1970, at least until 2033.
fn is_dated(serial: u32) -> Bool {
  number = Int(serial)
  Date.of(number / 1_000_000, number / 10_000 % 100, number / 100 % 100) is some(date)
    and date.year >= 1990
}
