// Gray pictures in the PGM format, which Netpbm defines.

pub const white: u16 = 65535

// The start of a plain picture, after which each pixel's level is written in decimal.
pub fn header(columns: Int, rows: Int) -> Text { "P2\n{columns} {rows}\n{white}\n" }
