// A design, with the color that it's known by.
import ./design { Design }

// The page and the GPU each take a color in their own way.
pub table Hue | title: Str | css: Literal | hex: u32 {
  poppy       | "Poppy"    | "#ff4f42"    | 0xff4f42
  gold        | "Gold"     | "#ffd12e"    | 0xffd12e
  teal        | "Teal"     | "#1fe3cf"    | 0x1fe3cf
  violet      | "Violet"   | "#b06cff"    | 0xb06cff
  pink        | "Pink"     | "#ff7ac2"    | 0xff7ac2
  snow        | "Snow"     | "#fbf7ee"    | 0xfbf7ee
  blue        | "Blue"     | "#3d87ff"    | 0x3d87ff
  orange      | "Orange"   | "#ff9124"    | 0xff9124
}

pub data Entry { hue: Hue, design: Design }

expect Hue.all.all(hue => "{hue.css}" == "#{hue.hex.hex(6)}")
