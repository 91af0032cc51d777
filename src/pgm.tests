fn raw(head: Str, raster: [u8]) -> List<u8> { concat([head.bytes, raster]) }

test "a plain picture may have comments and any spacing" {
  expect decode("P2 # gray\r\n#\n3\t1#\n9\n0 9\n 4")
    == Picture { columns: 3, rows: 1, white: 9, levels: [0, 9, 4] }
}

test "a comment in a picture ends at an LF or a CR" {
  ending = each("\n", "\r", "\r\n")
  expect decode("P2 #a{ending}2 1 9 #b{ending}3 4").levels == [3, 4]
}

test "raw pixels follow the white level after one space, and no comment" {
  expect decode(
    each("P5 1 1 255#", "P5 1 1 255#a", "P5 1 1 255#\na", "P5 1 1 255#\n\na")
  ) fails :bad_header
  expect decode("P5 1 1 255\n#\na") fails :too_long
}

test "raw pixels that look like spaces or comments are still pixels" {
  expect decode("P5\n3 1\n255\n\n# ").levels == [10, 35, 32]
}

test "above a white of 255, a raw pixel is two bytes, with the high one first" {
  expect decode(raw("P5 2 1 256\n", [1, 0, 0, 1])).levels == [256, 1]
}

test "what's written reads back" (levels: List<u16>) {
  text = header(levels.size, 1) + levels.map(level => "{level}\n").join("")
  expect decode(text) == Picture { columns: levels.size, rows: 1, white, levels }
}

test "a malformed picture is refused" {
  expect decode(each("", "P6 1 1 255\nabc", "P21 1 1 1")) fails :not_pgm
  expect decode(each("P2 1 1", "P2 -1 1 1 1", "P2 1 1 0 0", "P2 1 1 65536 0")) fails :bad_header
}

test "nothing may come before the P2 or P5" {
  expect decode(each(" P2 1 1 1 1", "# A note\nP5 1 1 255\na")) fails :not_pgm
}

test "a level out of range is refused" {
  expect decode(
    each("P2 1 1 9 10", "P2 1 1 9 -1", "P2 1 1 9 0.5", "P2 1 1 9 65536", "P5 1 1 9\na")
  ) fails :bad_level
}

test "the pixels have to be as many as the header says" {
  expect decode(each("P2 2 1 9 1", "P5 2 1 255\na", "P5 1 1 255")) fails :too_short
  expect decode("P5 9000000000000 9000000000000 255\na") fails :too_short
  expect decode("P2 1 1 9 1 1") fails :too_long
  expect decode("P5 1 1 255\r\na") fails :too_long
  expect decode("P5 1 1 65535\na") fails :half_pixel
}

test "a damaged picture never panics" (position: u8, new_byte: u8?, is_plain: Bool) {
  var bytes = raw(if is_plain { "P2 #c\n2 1 300\n7 30" } else { "P5 #c\n1 2 65535\nabcd" }, [])
  index = Int(position) % bytes.size
  if new_byte is some(byte) { bytes[index] = byte } else { bytes.truncate(index) }
  _ = decode(bytes) catch _ { return }
}
