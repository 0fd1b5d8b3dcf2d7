fn luv(hex: Str) -> Luv { (Rgb.parse(hex) else panic("not a color")).to_luv() }

test "matches the published CIELUV values" {
  published = [
    ("#000000", Luv { lightness: 0.0, u: 0.0, v: 0.0 }),
    ("#0a0a0a", Luv { lightness: 2.74, u: 0.0, v: 0.0 }),
    ("#808080", Luv { lightness: 53.59, u: 0.0, v: 0.0 }),
    ("#ffffff", Luv { lightness: 100.0, u: 0.0, v: 0.0 }),
    ("#ff0000", Luv { lightness: 53.24, u: 175.02, v: 37.76 }),
    ("#00ff00", Luv { lightness: 87.73, u: -83.08, v: 107.40 }),
    ("#0000FF", Luv { lightness: 32.30, u: -9.40, v: -130.34 }),
  ]

  for (hex, expected) in published { expect luv(hex).distance_to(expected) < 0.02 }
}

test "a distance uses all three coordinates" {
  from = Luv { lightness: 10.0, u: -1.0, v: 2.0 }
  expect from.distance_to(Luv { lightness: 12.0, u: 2.0, v: -4.0 }) == 7.0
}

test "every distance is a number, and the same in both directions" (a: Rgb, b: Rgb) {
  distance = a.to_luv().distance_to(b.to_luv())
  expect 0.0 <= distance < 300.0
  expect distance == b.to_luv().distance_to(a.to_luv())
}

test "a color's hex code reads back" (color: Rgb) { expect Rgb.parse(color.hex()) == color }

test "only #rrggbb is a color" {
  text = each("", "0", "000000", "#000", "#00000000", "#-10000", "#gg0000", "#ééé", "transparent")
  expect Rgb.parse(text) is none
}

test "a stray pick doesn't move the center" {
  expect center_of([luv("#ff0000"), luv("#00ff00"), luv("#ff0000")]) == luv("#ff0000")
  expect center_of([luv("#000000"), luv("#ffffff")]).lightness == 50.0
}
