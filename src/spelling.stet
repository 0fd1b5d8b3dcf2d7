// Text that looks the same has to match. Otherwise a character that was pasted in unseen could
// hide a withdrawal, or make one session or symbol count as two.
import unicode

// Drops invisible characters and surrounding spaces, and puts one plain space between words.
pub fn as_seen(text: Str) -> Text {
  if text.bytes.all(byte => byte is '!'..='~') { return text }

  var visible = ""
  for c in text.chars {
    if not unicode.is_default_ignorable(c) { visible.push_char(c) }
  }

  words = unicode.split_where(visible, c => is_word_space(c))
  words.filter(word => not word.is_empty()).join(" ")
}

// True for a space of any kind, but not for a tab or a line break.
pub fn is_word_space(c: Char) -> Bool { c.is_space() and not c.is_unsafe_to_print() }

// Two ids, session labels or headings are the same if their keys are.
pub fn key_of(label: Str) -> Text { unicode.name_key(as_seen(label)) }

// Labels are printed. One with a line break may be other people's rows, caught by a stray quote.
pub fn is_label(text: Str) -> Bool {
  not as_seen(text).is_empty()
    and not text.chars.any(c => c.is_unsafe_to_print() or c is '\n' | '\r')
}

// True if `long` is all digits, and is `short` with any number of zeros before it.
pub spec fn is_zero_padded(long: [u8], short: [u8]) -> Bool {
  long.all(byte => byte is '0'..='9')
    and long.ends_with(short)
    and every at in 0..long.size - short.size { long[at] == '0' }
}

// Returns the digits that follow any leading zeros, or none if the key has anything but 0 to 9.
pub fn significant_digits(key: Str) -> List<u8>? {
  if not key.bytes.all(byte => byte.is_digit()) { return none }
  key.bytes[key.bytes.skip(0, "0")..]
}

pub proof fn padding_keeps_digits(long: Str, short: Str) {
  claim if is_zero_padded(long, short) {
    significant_digits(long) is not none and significant_digits(long) == significant_digits(short)
  }
}
