// Guesses a file's encoding, and decodes it.
import ./python_text { PythonText }

// Whether the UTF-8 of an accented letter stands beside a plain letter, as in José or Yūko.
fn has_accented_word(bytes: [u8]) -> Bool {
  for at, byte in bytes {
    if byte is not 0xc3..=0xc7 { continue }
    if bytes.get(at - 1) is some(before) and before.is_letter() { return true }
    if bytes.get(at + 2) is some(after) and after.is_letter() { return true }
  }

  false
}

// A few names in Shift_JIS, such as ﾐｷ ﾏｲ and ﾃｲ, are also valid UTF-8 for other letters.
fn looks_like_narrow_kana(bytes: [u8]) -> Bool {
  not bytes.is_ascii()
    and bytes.all(byte => byte < 0x80 or 0xa1 <= byte <= 0xdf)
    and not has_accented_word(bytes)
}

// Japanese banks and spreadsheets mostly write Shift_JIS, and other programs write UTF-8.
pub fn decode(bytes: [u8]) -> Text? {
  if not looks_like_narrow_kana(bytes) and bytes.utf8() is some(text) { return text }
  PythonText.decode_shift_jis(bytes)
}
