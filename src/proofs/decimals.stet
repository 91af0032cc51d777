// How a number's digits give its value.
part of decimals

proof fn padded_digits_read_back(number: Int, width: Int) {
  require width >= 1, 0 <= number < big.power(10, width)
  decreases width
  claim zero_padded(number, width).size == width
  claim every digit in zero_padded(number, width) { '0' <= digit <= '9' }
  claim value_of_digits(zero_padded(number, width), 10) == number

  if width > 1 { padded_digits_read_back(number / 10, width - 1) }
}

proof fn digits_take_a_byte_each(number: Int) {
  require number >= 0
  decreases number
  claim decimal(number).char_count() == decimal(number).size

  if number >= 10 { digits_take_a_byte_each(number / 10) }
}
