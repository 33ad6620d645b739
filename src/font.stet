// The few characters that labels need, each five cells wide and seven high.

pub const width = 5
pub const height = 7

// A character's rows from the top down, with the leftmost cell in the highest bit. '^' is an arrow.
table glyph(character: u8) -> [u8; height]? {
  '0'  => [0b01110, 0b10001, 0b10001, 0b10001, 0b10001, 0b10001, 0b01110]
  '1'  => [0b00100, 0b01100, 0b00100, 0b00100, 0b00100, 0b00100, 0b01110]
  '2'  => [0b01110, 0b10001, 0b00001, 0b00010, 0b00100, 0b01000, 0b11111]
  '3'  => [0b11110, 0b00001, 0b00001, 0b01110, 0b00001, 0b00001, 0b11110]
  '4'  => [0b00010, 0b00110, 0b01010, 0b10010, 0b11111, 0b00010, 0b00010]
  '5'  => [0b11111, 0b10000, 0b11110, 0b00001, 0b00001, 0b10001, 0b01110]
  '6'  => [0b00110, 0b01000, 0b10000, 0b11110, 0b10001, 0b10001, 0b01110]
  '7'  => [0b11111, 0b00001, 0b00010, 0b00100, 0b01000, 0b01000, 0b01000]
  '8'  => [0b01110, 0b10001, 0b10001, 0b01110, 0b10001, 0b10001, 0b01110]
  '9'  => [0b01110, 0b10001, 0b10001, 0b01111, 0b00001, 0b00010, 0b01100]
  'C'  => [0b01110, 0b10001, 0b10000, 0b10000, 0b10000, 0b10001, 0b01110]
  'R'  => [0b11110, 0b10001, 0b10001, 0b11110, 0b10100, 0b10010, 0b10001]
  '.'  => [0b00000, 0b00000, 0b00000, 0b00000, 0b00000, 0b01100, 0b01100]
  '/'  => [0b00001, 0b00001, 0b00010, 0b00100, 0b01000, 0b10000, 0b10000]
  '^'  => [0b00100, 0b01110, 0b11111, 0b00100, 0b00100, 0b00100, 0b00100]
  ' '  => [0b00000, 0b00000, 0b00000, 0b00000, 0b00000, 0b00000, 0b00000]
  else => none
}

pub fn is_inked(character: u8, column: Size, row: Size) -> Bool {
  require column < width, row < height

  rows = glyph(character) else panic("labels only use the font's characters")
  (rows[row] >> (width - 1 - column)) & 1 == 1
}
