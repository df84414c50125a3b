part of run_text

proof fn ends_in_number(text: [u8], number: Int) {
  require last_number(text) == 0 and number >= 0

  spec longer = text + signed_decimal(number)
  claim last_number(longer) == number and up_to_last_letter(longer) == up_to_last_letter(text)

  ends_in_digits(text, signed_decimal(number))
}

proof fn ends_in_digits(text: [u8], digits: [u8]) {
  require last_number(text) == 0 and every digit in digits { digit is '0'..='9' }
  claim last_number(text + digits) == value_of_digits(digits, 10)
  claim up_to_last_letter(text + digits) == up_to_last_letter(text)

  if digits.size > 0 { ends_in_digits(text, digits[..digits.size - 1]) }
}

// So `read` may give up as soon as the part that it has read is too long.
proof fn only_grows(text: [u8], at: Int) {
  require 0 <= at <= text.size
  claim meaning(text[..at]).size <= meaning(text).size

  if at < text.size { only_grows(text[..text.size - 1], at) }
}
