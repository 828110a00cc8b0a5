// Why every row's number fits the margin.
part of drawing

proof fn larger_number_is_no_shorter(small: Int, large: Int) {
  require 0 <= small <= large
  decreases large
  claim signed_decimal(small).size <= signed_decimal(large).size

  if small >= 10 { larger_number_is_no_shorter(small / 10, large / 10) }
}

proof fn digits_take_one_byte(number: Int) {
  claim signed_decimal(number).char_count() == signed_decimal(number).size

  ascii_takes_one_byte(signed_decimal(number))
}

proof fn ascii_takes_one_byte(text: [u8]) {
  require every byte in text { byte < 128 }
  claim text.char_count() == text.size

  if text.size > 0 { ascii_takes_one_byte(text[..text.size - 1]) }
}
