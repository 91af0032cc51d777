// Gray pictures in the PGM format, which Netpbm defines.

pub const white: u16 = 65535

// The start of a plain picture, after which each pixel's level is written in decimal.
pub fn header(columns: Int, rows: Int) -> Text { "P2\n{columns} {rows}\n{white}\n" }

pub type White = Int where 1 <= it <= 65535

// The levels run row by row from the top left.
pub type Picture {
  pub readonly columns: Int,
  pub readonly rows: Int,
  pub readonly white: White,
  pub readonly levels: List<u16>,
}
  claim @levels.size == @columns * @rows

pub table Error | message: Str {
  not_pgm       | "it isn't a PGM picture, which starts with P2 or P5"
  bad_header    | "its header needs a width, a height and a white level from 1 to 65535"
  bad_level     | "a pixel isn't a number from 0 to the white level"
  too_short     | "it has fewer pixels than its header says"
  too_long      | "there's more data after its last pixel"
  half_pixel    | "it ends in the middle of a pixel"
}

// Reads a plain (P2) or a raw (P5) picture.
pub fn decode(bytes: [u8]) -> Picture {
  if not bytes.starts_with("P") { fail Error.not_pgm }
  var reader = Reader { rest: bytes }
  magic = reader.word()
  is_plain = magic == "P2".bytes
  if not is_plain and magic != "P5".bytes { fail Error.not_pgm }

  columns = reader.header_number()
  rows = reader.header_number()
  brightest = White.of(reader.header_number()) else fail Error.bad_header
  count = columns.checked_mul(rows) else fail Error.too_short
  levels = if is_plain { reader.plain_levels() } else { reader.raw_levels(brightest) }
  if levels.size < count { fail Error.too_short }
  if levels.size > count { fail Error.too_long }
  if levels.any(level => level > brightest) { fail Error.bad_level }
  Picture { columns, rows, white: brightest, levels }
}

type Reader { rest: [u8] }

// Skips spaces and comments, and returns the next word, which is empty at the end.
fn Reader.word(edit self) -> [u8] {
  @rest = @rest.trim_start()
  while @rest.starts_with("#") {
    end = @rest.find_where(byte => byte is '\n' | '\r') else @rest.size
    @rest = @rest[end..].trim_start()
  }

  size = @rest.find_where(byte => byte.is_space() or byte == '#') else @rest.size
  word = @rest[..size]
  @rest = @rest[size..]
  word
}

fn Reader.header_number(edit self) -> Int {
  if @word().parse_digits(10) is some(digits) and Int.of(digits) is some(number) { return number }
  fail Error.bad_header
}

fn Reader.plain_levels(edit self) -> List<u16> {
  var levels = List<u16>()
  loop {
    word = @word()
    if word.is_empty() { return levels }
    number = word.parse_digits(10) else fail Error.bad_level
    levels.push(u16.of(number) else fail Error.bad_level)
  }
}

fn Reader.raw_levels(self, brightest: White) -> List<u16> {
  // Just one space ends the header, since the first pixel may look like another.
  separator = @rest.first() else fail Error.too_short
  if not separator.is_space() { fail Error.bad_header }
  raster = @rest[1..]
  if brightest < 256 { return raster.map(byte => u16(byte)) }
  if raster.size % 2 == 1 { fail Error.half_pixel }
  List.filled_by(raster.size / 2, at => u16(raster[2 * at]) * 256 + raster[2 * at + 1])
}
