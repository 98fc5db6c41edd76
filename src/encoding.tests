test "a file may be in UTF-8 or in Shift_JIS" {
  text = each("", "id", "ﾔﾏﾀﾞ やまだ", "José", "Satō")
  expect decode(text.bytes) == text
  expect decode([0xd4, 0xcf, 0xc0, 0xde, 0x20, 0x87, 0x8a, 0x82, 0xa0]) == "ﾔﾏﾀﾞ ㈱あ"
  expect decode([0x82]) is none
}

test "Shift_JIS that happens to be valid UTF-8 is still read as katakana" {
  expect decode([0xd0, 0xb7, 0x20, 0xcf, 0xb2]) == "ﾐｷ ﾏｲ"
  expect decode([0xc3, 0xb2]) == "ﾃｲ"
  expect decode(concat(["ABC", [0xd0, 0xb7]])) == "ABCﾐｷ"
}

test "an accented name isn't read as katakana, though its bytes could be" {
  text = each("Yūko", "Ryū", "Ūno", "émile", "Tomáš Müller")
  expect decode(text.bytes) == text
}
