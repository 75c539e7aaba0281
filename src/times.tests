import decimal

// The same time in each of the ways that it may be written.
fn spellings(ns: Int) -> List<Text> {
  seconds = decimal.text(ns, 9)
  ["{ns}ns", "+{ns}ns", "{decimal.text(ns, 6)}ms", "{seconds}s", "{seconds}sec", "PT{seconds}S"]
}

test "a time is read exactly if it's whole milliseconds, and is refused if not" (ms: u32) {
  extra_ns = each(0, 1, 999, 1000, 999_999)
  for word in spellings(Int(ms) * 1_000_000 + extra_ns) {
    if extra_ns == 0 {
      expect parse_exactly(word) == Duration.from_ms(ms)
    } else {
      expect parse_exactly(word) is none
    }
  }
}

test "however many zeros follow a time's point, a digit after them isn't ignored" {
  (before, unit) = each(("1", "ms"), ("1", "s"), ("1.5m1", "s"), ("1", "m30s"), ("PT1", "S"))
  zeros = "0".repeat(each(5..40))
  expect parse_exactly("{before}.{zeros}{unit}") is some(length)
    and length == parse_exactly("{before}{unit}")
  expect parse_exactly("{before}.{zeros}1{unit}") is none
}

test "a long fraction is read just if it comes to whole milliseconds" {
  expect parse_exactly("0.0009765625d") == 84_375ms
  expect parse_exactly(each("0.0166666666667m", "1000000.1ns", "1000.0001us")) is none
}
