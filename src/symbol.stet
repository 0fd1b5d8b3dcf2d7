// The letters and numbers that volunteers are shown.
import unicode
import ./spelling

// Letters sort first, and then numbers by length, so that 9 comes before 10.
pub type Symbol { digit_count: Int, pub readonly label: Text }

pub Symbol is Ordered

pub type SymbolKind = letters | numbers

pub fn Symbol.kind(self) -> SymbolKind {
  if @digit_count > 0 { :numbers } else { :letters }
}

// Reads one letter of any script, in either case, or a whole number.
pub fn Symbol.parse(typed: Str) -> Symbol? {
  text = spelling.as_seen(typed)
  first = try text.chars.first()
  if text.chars.all(c => unicode.is_digit(c)) {
    return Symbol { digit_count: text.char_count(), label: text }
  }

  if not unicode.is_letter(first) or unicode.grapheme_count(text) != 1 { return none }

  // Accents are taken apart first, since some accented letters exist in only one case.
  var capital = ""
  for c in unicode.nfd(text).chars {
    capital.push_char(if unicode.is_letter(c) { capital_of(c) } else { c })
  }

  Symbol { digit_count: 0, label: unicode.nfc(capital) }
}

// A letter with no capital of its own stays small, so ß doesn't become SS, nor ı the capital of i.
fn capital_of(letter: Char) -> Char {
  folded = unicode.fold_char(letter)
  capital = unicode.upper_char(folded)
  if unicode.fold_char(capital) == folded { capital } else { folded }
}
