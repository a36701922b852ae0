test "a number is read exactly" {
  expect read("12.5") == 12.5 and read("-0.000001") == -0.000001 and read("1.5e3") == 1500
  expect read("1.50000000") == 1.5
}

test "a number that can't be held exactly is refused, with the reason" {
  expect read(each("", "ten", "1,000", "NaN", "1.2.3")) fails :not_a_number
  expect read("0.0000001") fails :too_precise
  expect read(each("10000000000000", "-1e40", "1e0013", "1e1000")) fails :too_large
}

test "a long fraction can be rounded instead" {
  expect read_rounded("12.300000000000001") == 12.3 and read_rounded("0.99999950") == 1
  expect read_rounded("-5e-7") == -0.000001 and read_rounded("4e-7") == 0
  expect read_rounded("9e-30") == 0 and read_rounded("0") == 0 and read_rounded("7") == 7
  expect read_rounded(each("99999999999999.1234567", "9223372036854.7758075")) fails :too_large
}

test "a number is shown without spare zeros" {
  expect show(100) == "100" and show(0) == "0" and show(-0.25) == "-0.25"
}

test "what is shown reads back the same" (value: Number) { expect read(show(value)) == value }
