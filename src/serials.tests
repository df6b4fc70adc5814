test "the next serial" {
  (serial, expected) = each(
    (41, 42),
    (2026123107, 2027010800),
    (2027010800, 2027010801),
    (2027010899, 2027010900),  // The day's hundred are used up.
    (2030010100, 2030010101),  // The clock is behind.
    (1801010100, 1801010101),  // This counts seconds, and only looks like a date.
    (4294967295, 0),
  )
  expect next(u32(serial), Date { year: 2027, month: 1, day: 8 }) == expected
}

test "a clock that's far off still raises the serial" {
  expect next(2027010800, Date { year: each(0, 1970, 4200, 9999), month: 1, day: 1 }) == 2027010801
}

test "the date is passed over if some secondary would take it for a lower serial" {
  today = Date { year: 2027, month: 1, day: 8 }
  expect next_after_both(2020010100, 2019010100, today) == 2027010800
  expect next_after_both(2020010100, 4170000000, today) == 2020010101
}
