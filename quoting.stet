// Turns what the caller wrote, which may be any bytes, into text that a refusal can quote.

// Each byte that isn't part of a UTF-8 character is given by number, as in <0xD7>.
pub fn quote(written: [u8]) -> Text {
  var text = "", at = 0
  while at < written.size {
    if written.decode_char(at) is some((symbol, size)) {
      text.push_char(symbol)
      at += size
    } else {
      text.add("<0x{Int(written[at]).hex(2).upper_ascii()}>")
      at += 1
    }
  }

  text
}
