fn name_of_hex(hex: Str) -> ColorName { name_of(Rgb.parse(hex) else panic("not a color")) }

// None of these is a reference shade.
table familiar_examples(name: ColorName) -> Str {
  :red    => "#e50000 #ff2020 #c00000 #800000 #ed1c24"
  :orange => "#f97306 #ff8c00 #ff7f50 #ffa040"
  :yellow => "#ffff14 #ffe135 #f0e68c #fff44f"
  :green  => "#15b01a #228b22 #32cd32 #006400 #556b2f #98fb98 #2e8b57"
  :blue   => "#0343df #191970 #add8e6 #00bfff #6495ed #0047ab"
  :purple => "#7e1e9c #663399 #8a2be2 #b19cd9 #9400d3"
  :pink   => "#ff81c0 #ffb6c1 #f4c2c2 #ff66cc"
  :brown  => "#653700 #964b00 #5c4033 #d2b48c #7b3f00"
  :black  => "#010101 #080808 #1a1a1a #000010 #1f0000 #2a2a2a"
  :gray   => "#929591 #696969 #d3d3d3 #778899"
  :white  => "#fefefe #fffff0 #f8f8ff #f5f5f5"
}

test "familiar colors get their everyday names" {
  name = each(ColorName.all)
  for hex in familiar_examples(name).words() { expect (hex, name_of_hex(hex)) == (hex, name) }
}

test "no shade is listed under two names" {
  name = each(ColorName.all)
  for hex in reference_shades(name).words() { expect name_of_hex(hex) == name }
}

test "a neutral color is never given a hue" {
  for level in 0..=255 {
    gray = Rgb { red: u8(level), green: u8(level), blue: u8(level) }
    expect name_of(gray) is :black | :gray | :white
  }
}

test "a primary keeps its name as it darkens" {
  for level in 96..=255 {
    expect name_of(Rgb { red: u8(level), green: 0, blue: 0 }) == :red
    expect name_of(Rgb { red: 0, green: u8(level), blue: 0 }) == :green
    expect name_of(Rgb { red: 0, green: 0, blue: u8(level) }) == :blue
  }
}
