// Colors for pictures that are painted a pixel at a time. Each channel runs from 0 to 255.

pub data Color { red: Int, green: Int, blue: Int }

pub fn Color.new(red: Int, green: Int, blue: Int) -> Color { Color { red, green, blue } }

// `share` is how much of the other color there is, in 256ths.
pub fn Color.mixed(self, other: Color, share: Int) -> Color {
  Color(
    @red + (((other.red - @red) * share) >> 8),
    @green + (((other.green - @green) * share) >> 8),
    @blue + (((other.blue - @blue) * share) >> 8),
  )
}

// A rectangle, with four bytes for each pixel, as a canvas wants them.
pub fn blank_pixels(width: Int, height: Int) -> List<u8> { List.filled(width * height * 4, u8(0)) }

// The four bytes of an opaque pixel, with red as the lowest.
pub fn Color.packed(self) -> u32 { u32(@red | (@green << 8) | (@blue << 16) | (255 << 24)) }
