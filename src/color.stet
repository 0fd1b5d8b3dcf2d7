// Screen colors, and distances between them in CIELUV, a space where equal steps look about equal.
import colors

// A color in sRGB.
pub data Rgb { red: u8, green: u8, blue: u8 }

pub Rgb is Ordered

// Reads exactly #rrggbb. The # is required because a spreadsheet rewrites bare digits such as
// 00e100 as a number.
pub fn Rgb.parse(text: Str) -> Rgb? {
  claim if result is not none { text.starts_with("#") and text.size == 7 }

  digits = try text.bytes.strip_prefix("#")
  if digits.size != 6 { return none }
  Rgb {
    red: try parse_channel(digits[0..2]),
    green: try parse_channel(digits[2..4]),
    blue: try parse_channel(digits[4..6]),
  }
}

fn parse_channel(digits: [u8]) -> u8? { u8.of(try digits.parse_digits(16)) }

pub fn Rgb.hex(self) -> Text { "#{@red.hex(2)}{@green.hex(2)}{@blue.hex(2)}" }

// A color in CIELUV. Lightness runs from 0 for black to 100 for white, and grays have u = v = 0.
pub data Luv { lightness: F64, u: F64, v: F64 }

// CIE XYZ, which the conversion passes through.
type Xyz { x: F64, y: F64, z: F64 }

fn Xyz.of_light(red: F64, green: F64, blue: F64) -> Xyz {
  Xyz {
    x: 0.4124564 * red + 0.3575761 * green + 0.1804375 * blue,
    y: 0.2126729 * red + 0.7151522 * green + 0.0721750 * blue,
    z: 0.0193339 * red + 0.1191920 * green + 0.9503041 * blue,
  }
}

// Returns u' and v', which black doesn't have.
fn Xyz.chromaticity(self) -> (F64, F64) {
  scale = @x + 15.0 * @y + 3.0 * @z
  (4.0 * @x / scale, 9.0 * @y / scale)
}

const white = Xyz.of_light(1.0, 1.0, 1.0)  // D65
const light_of_channel = List.filled_by(256, level => colors.srgb_to_linear(F64(level) / 255.0))

pub fn Rgb.to_luv(self) -> Luv {
  if self == (Rgb { red: 0, green: 0, blue: 0 }) { return Luv { lightness: 0.0, u: 0.0, v: 0.0 } }

  xyz = Xyz.of_light(light_of_channel[@red], light_of_channel[@green], light_of_channel[@blue])
  luminance = xyz.y / white.y
  lightness = if luminance > 216.0 / 24389.0 {
    116.0 * luminance.cbrt() - 16.0
  } else {
    24389.0 / 27.0 * luminance
  }

  (u, v) = xyz.chromaticity()
  (white_u, white_v) = white.chromaticity()
  Luv { lightness, u: 13.0 * lightness * (u - white_u), v: 13.0 * lightness * (v - white_v) }
}

pub fn Luv.distance_to(self, other: Luv) -> F64 {
  ((@lightness - other.lightness).powi(2) + (@u - other.u).powi(2) + (@v - other.v).powi(2)).sqrt()
}

// Returns the median of each coordinate. Unlike a mean, a few stray picks can't pull it far.
pub fn center_of(points: [Luv]) -> Luv {
  require not points.is_empty()
  claim never panics

  Luv {
    lightness: median(points.map(point => point.lightness)),
    u: median(points.map(point => point.u)),
    v: median(points.map(point => point.v)),
  }
}

fn median(take values: List<F64>) -> F64 {
  require not values.is_empty()

  values.sort_by(value => value)
  (values[(values.size - 1) / 2] + values[values.size / 2]) / 2.0
}
