// The colors that the page tests look for. They're spelled apart from the code that paints them.
import test_tabs { TestColor }

fn opaque(rgb: Int) -> TestColor {
  TestColor { r: rgb >> 16, g: (rgb >> 8) & 0xff, b: rgb & 0xff, a: 255 }
}

pub const white = opaque(0xffffff)

// A bead has one of these, by her light and charge there. The sun and the lander are gold too.
pub const gold = opaque(0xffc857)
pub const shadow_blue = opaque(0x6f9bff)
pub const lasting_violet = opaque(0xc08bff)
pub const empty_red = opaque(0xff6b6b)
pub const out_of_reach_gray = opaque(0x9aa0b4)

pub const find_teal = opaque(0x6ff0e0)
pub const visor_orange = opaque(0xf0a030)
pub const unlit_solar_panel = opaque(0x3a4a8c)

pub const chart_paper = opaque(0xece3cc)
pub const crossing_red = opaque(0xc2381f)
