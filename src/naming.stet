// Everyday names for colors.
import colors
import ./color { Rgb }

// The eleven basic color terms of English.
pub type ColorName =
  | red
  | orange
  | yellow
  | green
  | blue
  | purple
  | pink
  | brown
  | black
  | gray
  | white

// A name covers an uneven region, so each has several shades: pale, dark, dull and vivid.
table reference_shades(name: ColorName) -> Text {
  :red    => "#ff0000 #dc143c #b22222 #8b0000 #800020 #ff4040 #cd5050 #ff3000 #580808 #400008"
  :orange => "#ffa500 #ff8000 #ff6010 #d86818 #ff8850 #ffb060 #ffc898 #e09020"
  :yellow => "#ffff00 #ffd700 #ffff70 #ffffb0 #f0e080 #d8c020 #f8c830 #d8d840 #fff4c0"
  :green  => "#00ff00 #00b000 #008000 #004800 #0c280c #a8f020 #90ee90 #c8f0c8 #80b030 #808000 "
    + "#485020 #709070 #a0b888 #30c090 #00ffa8 #107860 #184838 #90f0c8 #c8f898 #509088"
  :blue   => "#0000ff #000080 #080840 #4169e1 #1e90ff #87ceeb #c0e0f8 #00ffff #a8f8f8 #00b0d0 "
    + "#4682b4 #107088 #183858 #90a8f0 #4040e0 #383880 #0000b8 "
    + "#70a0b8 #506890 #6078d8 #285868"
  :purple => "#800080 #8000ff #4b0082 #300838 #9932cc #c020e0 #9370db #c080f0 #c8a8e8 #e0d0f8 "
    + "#886898 #583068 #681050 #a050a0 #9890b8"
  :pink   =>
    "#ffc0cb #ffd8e4 #ffd8d0 #ff69b4 #ff1493 #ff00ff #ff90e8 #ffc0f0 #ff9090 #d87093 #d09898 "
      + "#c71585 #ff6080"
  :brown  => "#8b4513 #a0522d #603010 #38200c #584030 #886848 #b08040 #c8a878 #886010 #885048 "
    + "#504010 #d8c4a4"
  :black  => "#202020"
  :gray   => "#404040 #606060 #808080 #a0a0a0 #c0c0c0 #d8d8d8 #788490 #c8c4b8"
  :white  => "#ffffff #f0f0f0 #fff8e8"
}

// Names are matched in Oklab, because CIELUV puts dark blue nearer to violet than to other blues.
type Oklab { lightness: F64, a: F64, b: F64 }

fn Oklab.of(color: Rgb) -> Oklab {
  (lightness, a, b) = colors.rgb(color.red, color.green, color.blue).to_oklab()
  Oklab { lightness, a, b }
}

// A name depends more on hue than on lightness, so lightness counts for less.
const lightness_weight = 0.4

fn Oklab.mismatch(self, other: Oklab) -> F64 {
  lightness = lightness_weight * (@lightness - other.lightness)
  lightness.powi(2) + (@a - other.a).powi(2) + (@b - other.b).powi(2)
}

type Shade { name: ColorName, point: Oklab }

fn shades_of(name: ColorName) -> List<Shade> {
  codes = reference_shades(name)
  codes.words().map(hex => {
    Shade { name, point: Oklab.of(Rgb.parse(hex) else panic("a shade is a hex code")) }
  })
}

const shades = ColorName.all.flat_map(name => shades_of(name))

// Oklab finds a strong hue in some colors that are too dark for a screen to show one.
const dimmest_visible_channel = 40

// Returns the name of the nearest reference shade.
pub fn name_of(color: Rgb) -> ColorName {
  if max(color.red, max(color.green, color.blue)) < dimmest_visible_channel { return :black }

  point = Oklab.of(color)
  nearest = shades.min_by(shade => shade.point.mismatch(point)) else panic("there are shades")
  nearest.name
}

// Returns the name that has more than half of `out_of` votes. Any votes beyond the voters' own,
// such as answers of no color, are for no name.
pub fn majority<T>(voters: [T], out_of: Int, vote: fn(T) -> ColorName?) -> ColorName? {
  require voters.size <= out_of
  claim every name: ColorName {
    (result == name) == (2 * voters.count(voter => vote(voter) == name) > out_of)
  }

  for name in ColorName.all {
    if 2 * voters.count(voter => vote(voter) == name) > out_of { return name }
  }

  none
}
