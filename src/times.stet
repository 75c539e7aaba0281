// Reads a time exactly. The library's reader rounds, which would ignore part of a script.
import time

// Returns none unless the word is a whole number of milliseconds, and isn't negative.
pub fn parse_exactly(word: Str) -> Duration? {
  length = try exact_length(word)
  if length < 0s or length.micros() % 1000 != 0 or has_ignored_digit(word) { return none }
  length
}

// The library rounds down to the microsecond. That takes a negative time away from zero, so the two
// signs give the same length only if nothing was rounded.
fn exact_length(word: Str) -> Duration? {
  length = try time.parse_duration(word)
  negated = try time.parse_duration("-{word.trim_prefix("+").trim_prefix("-")}")
  if length.abs() == negated.abs() { length } else { none }
}

const digits = ascii_set("0123456789")

// No longer fraction of any unit, even of a year, comes to whole milliseconds.
const max_places = 10

// The library drops whatever is finer than a nanosecond, for both signs alike. So a fraction's last
// digit, apart from zeros, has to make a difference.
fn has_ignored_digit(word: Str) -> Bool {
  for point, byte in word.bytes {
    if byte != '.' { continue }
    end = word.bytes.skip(point + 1, digits)
    places = word[point + 1..end].trim_end_chars("0").size
    if places == 0 { continue }

    shortened = "{word[..point + places]}0{word[end..]}"
    if places > max_places or exact_length(shortened) == exact_length(word) { return true }
  }

  false
}
