expect quote(concat(["é", [0xE2, 0x80], "x"])) == "é<0xE2><0x80>x"

test "UTF-8 is quoted as it is, even around a stray byte" (before: Text, byte: u8, after: Text) {
  stray = byte | 0x80
  expect quote(before) == before
  expect quote(concat([before, [stray], after]))
    == "{before}<0x{Int(stray).hex(2).upper_ascii()}>{after}"
}
