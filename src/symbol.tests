fn symbol(text: Str) -> Symbol { Symbol.parse(text) else panic("not a symbol") }

test "a letter is one symbol however it's typed" {
  expect symbol("a") == symbol("A")
  expect symbol("e\u{301}") == symbol("É")
  expect symbol("ς") == symbol("σ")
  expect symbol("é") != symbol("e")
  expect symbol("ß").label == "ß"
}

test "words and punctuation aren't symbols" {
  expect Symbol.parse(each("", " ", "AB", "A1", "-1", "1.5", "?", "A\n", "\u{3164}")) is none
}

test "letters come first, and numbers are in numeric order" {
  symbols = ["10", "b", "9", "Ж", "A", "0"].map(text => symbol(text))
  expect symbols.sorted().map(s => s.label).join(" ") == "A B Ж 0 9 10"
}

test "a symbol of any script is a letter or a number" {
  expect symbol(each("a", "O", "É", "Ж", "三")).kind() == :letters
  expect symbol(each("0", "07", "10", "٣")).kind() == :numbers
}

test "a dotless ı isn't an i" { expect symbol("ı") != symbol("i") }

test "ß and İ are each one symbol in both cases" {
  (small, capital) = each(("ß", "ẞ"), ("i\u{307}", "İ"))
  expect symbol(small) == symbol(capital)
}

test "every letter is one symbol in all of its cases, and stays the same letter" {
  for code in 0..0x2_0000 {
    c = Char.of(u32(code)) else continue
    if not unicode.is_letter(c) or unicode.is_default_ignorable(c) { continue }

    // Unicode's case folding says which letters differ only in case.
    typed = "{c}"
    key = unicode.name_key(typed)
    expect unicode.name_key(symbol(typed).label) == key
    for other in [unicode.lower(typed), unicode.upper(typed), unicode.nfd(typed)] {
      if unicode.name_key(other) == key and unicode.grapheme_count(other) == 1 {
        expect symbol(other) == symbol(typed)
      }
    }
  }
}
