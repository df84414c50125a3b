part of run_text

proof fn ends_in_number(text: [u8], number: Int) {
  require last_number(text) == 0 and number >= 0

  spec longer = text + signed_decimal(number)
  claim last_number(longer) == number and up_to_last_letter(longer) == up_to_last_letter(text)
}

// So `read` may give up as soon as the part that it has read is too long.
proof fn only_grows(text: [u8], at: Int) {
  require 0 <= at <= text.size
  claim meaning(text[..at]).size <= meaning(text).size

  if at < text.size { only_grows(text[..text.size - 1], at) }
}
