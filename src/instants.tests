expect parse("12") == 12_000_000_000
expect parse("12.5") == 12_500_000_000
expect parse("1799216919.000000001") == 1_799_216_919_000_000_001

test "anything else is refused" {
  text = each("", ".", "1.", ".5", "-1", "+1", "1.-5", "1e3", "1.2.3", " 1", "1.0000000001")
  expect parse(text) is none
}

test "a time that's too far off is refused" {
  expect parse(each("9000000000.000000001", "9223372036.9", "99999999999999999999")) is none
}

test "a time reads back as it was written" (at: Instant) { expect parse(format(at)) == at }

test "a Moment keeps the microseconds" (at: Instant) {
  expect from_moment(to_moment(at)) == at - at % 1000
}
