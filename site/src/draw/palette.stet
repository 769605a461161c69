// The colors of seeds and their paint.
import shading { Rgb, srgb }
import ../rules/entry { Hue }

pub const hue_colors = Hue.all.map(hue => srgb(hue.hex))

// Even where a wing catches the sun, this is darker than any part of a Snow seed.
const dull_gray = srgb(0x707070)

pub fn color_or_gray(hue: Hue?) -> Rgb { hue.map(it => hue_colors[Int(it)]) else dull_gray }
