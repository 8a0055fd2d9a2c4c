// Colors for pictures that are painted a pixel at a time. Each channel runs from 0 to 255.

pub data Color { red: Int, green: Int, blue: Int }

pub fn Color.new(red: Int, green: Int, blue: Int) -> Color { Color { red, green, blue } }

// `share` is how much of the other color there is, in 256ths.
pub fn Color.mixed(self, other: Color, share: Int) -> Color {
  Color(
    @red + (((other.red - @red) * share) >> 8),
    @green + (((other.green - @green) * share) >> 8),
    @blue + (((other.blue - @blue) * share) >> 8),
  )
}

// An opaque square, with four bytes for each pixel, as a canvas wants them.
pub fn blank_pixels(side: Int) -> List<u8> { List.filled(side * side * 4, u8(255)) }

pub fn put_pixel(edit pixels: [u8], index: Int, color: Color) {
  pixels[index * 4] = u8(color.red)
  pixels[index * 4 + 1] = u8(color.green)
  pixels[index * 4 + 2] = u8(color.blue)
}
