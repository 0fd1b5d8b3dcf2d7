// The letters and numbers that volunteers are shown.
import unicode
import ./spelling

// Letters sort first, and then numbers by length, so that 9 comes before 10.
pub type Symbol { digit_count: Int, pub readonly label: Text }

pub Symbol is Ordered

// Reads one letter of any script, in either case, or a whole number.
pub fn Symbol.parse(typed: Str) -> Symbol? {
  text = spelling.as_seen(typed)
  first = try text.chars.first()
  if text.chars.all(c => unicode.is_digit(c)) {
    return Symbol { digit_count: text.char_count(), label: text }
  }

  if not unicode.is_letter(first) or unicode.grapheme_count(text) != 1 { return none }

  // One character at a time, so that ß stays one letter and doesn't become SS.
  var capital = ""
  for c in unicode.nfc(text).chars { capital.push_char(unicode.upper_char(c)) }
  Symbol { digit_count: 0, label: capital }
}
